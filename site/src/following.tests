// Where a followed beetle is in the window.
import shading { Vec2, vec2 }
import test_tabs { BoundingBox, css, wait }
import ./helpers/colors { brightness, colors_at, colors_round, differences, is_magenta }
import ./helpers/visit {
  Layout, crowd, keep_clear, layout_of, open_pond, play, press_keys, spot_of, tap_at, twin, undrawn,
}
import ./senses
import ./world { World }

with test_tabs

const phone = (390, 800)

// The first beetle of the raft at the bottom left, which begins at its center.
const bottom_left = 130

// Whether all of a beetle's body, which is 2 cm long, is in the window and clear of its covers.
fn is_in_sight(world: World, beetle: Size, layout: Layout) -> Bool {
  at = world.pond.beetles[beetle].at
  (first, last) = (spot_of(world, at - 1) * layout.size, spot_of(world, at + 1) * layout.size)
  body = BoundingBox {
    x: F64(first.x),
    y: F64(first.y),
    width: F64(last.x - first.x),
    height: F64(last.y - first.y),
  }

  first == first.max(Vec2.zero())
    and last == last.min(layout.size)
    and not layout.covers.any(cover => cover.overlaps(body))
}

test "on a phone, a beetle from the central raft is still above the panel after 42 seconds" {
  set_time_limit(30m)
  tab = open_pond(size: phone, has_touch_screen: true)
  var world = twin(2, size: phone)
  play(tab, edit world, 18)
  press_keys(tab, ["3", "x", "e"])
  world.obey(:follow(vec2(0.5, 0.5)))
  play(tab, edit world, 420)
  expect tab.texts(css("aside h2")) == ["Beetle 91"]
  expect is_in_sight(world, 90, layout_of(tab))
}

test "on a phone, a beetle from the bottom left is in sight, takes a tap, and gives the whole pond back" {
  set_time_limit(30m)
  tab = open_pond(size: phone, is_drawn: true, has_touch_screen: true)
  var world = twin(2, size: phone)
  press_keys(tab, ["p", "3"])
  at = world.pond.beetles[bottom_left].at
  places = List.filled_by(30, k => world.pond.beetles[k * 16].at + 0.6)
  wait(100ms)
  whole_pond = colors_at(tab, world, places)

  tap_at(tab, world, at, by_finger: true)
  world.obey(:follow(spot_of(world, at)))
  tab.press("e")
  undrawn(tab, () => play(tab, edit world, 30, pace: 0))
  expect tab.texts(css("aside h2")) == ["Beetle {bottom_left + 1}"]
  expect is_in_sight(world, bottom_left, layout_of(tab))

  // The marker's ring shows that the page has it just where the twin does.
  wait(100ms)
  expect colors_round(tab, world, at, senses.sight).all(color => brightness(color) > 400)

  tab.tap("Dye")
  tap_at(tab, world, at, by_finger: true)
  undrawn(tab, () => wait(500ms))
  dyed = world.pond.beetles.count(beetle => (beetle.at - at).length() < 5)
  expect tab.has_text(css(".dyed p"), "{dyed} alive")
  wait(100ms)
  expect colors_round(tab, world, at, 1.1).any(is_magenta)

  tab.click("Wash off")
  tab.tap("Stop following")
  undrawn(tab, () => wait(4900ms))
  wait(100ms)
  expect differences(colors_at(tab, twin(2, size: phone), places), whole_pond) == 0
}

test "the keys go on acting on a followed beetle that the panel has moved from the middle" {
  set_time_limit(30m)
  tab = open_pond(size: phone, has_touch_screen: true)
  press_keys(tab, ["p", "3", "x", "e"])
  wait(5s)
  card = tab.texts(css("aside"))
  tab.press("x")
  wait(500ms)
  expect card.size == 1 and tab.texts(css("aside")) == card

  tab.press("left")
  expect tab.bounding_box(css(".aim")).y < 350.0
}

// Follows a beetle for so many frames, or until it's taken. Leaving out the first 3 seconds, it has
// to be in sight for 95% of the time, and never be hidden for over 3 seconds unless it bolts.
fn expect_in_sight(take world: World, beetle: Size, layout: Layout, frames: Int, pace: F32 = 1) {
  world.obey(:follow(spot_of(world, world.pond.beetles[beetle].at)))
  keep_clear(edit world, layout)
  frames_a_second = if pace == 1 { 10 } else { 30 }
  var seen = 0, hidden = 0, hidden_on_end = 0
  for frame in 0..frames {
    world.advance(1 / F32(frames_a_second), pace)
    diary = world.diary else panic("it's followed")
    expect diary.beetle == beetle
    if diary.doing == :taken { break }
    if frame < 3 * frames_a_second { continue }

    is_seen = is_in_sight(world, beetle, layout)
    if is_seen { seen += 1 } else { hidden += 1 }
    hidden_on_end = if is_seen or diary.doing == :bolting { 0 } else { hidden_on_end + 1 }
    expect hidden_on_end <= 3 * frames_a_second
  }

  expect seen > 0 and seen >= (seen + hidden) * 95 / 100
}

// The page's own layout while it follows a beetle, with a hint above the toolbar.
fn following_layout(size: (Int, Int), has_panel: Bool = true) -> Layout {
  tab = open_pond(size: size, has_touch_screen: true)
  crowd(tab, has_panel: has_panel)
  layout = layout_of(tab)
  tab.close()
  layout
}

test "with the panel open, a beetle from each raft is in sight for three minutes" {
  set_time_limit(30m)
  size = each((390, 800), (800, 390), (1366, 700))
  layout = following_layout(size)
  for beetle in [0, 130, 230, 340, 420] {
    expect_in_sight(twin(2, size: size), beetle, layout, 1800)
  }
}

test "in any window, with the panel open or closed, the beetles nearest to each bank are in sight" {
  set_time_limit(30m)
  size = each((360, 640), (390, 660), (667, 320), (720, 1000), (1000, 700), (1600, 600))
  world = twin(2, size: size)
  numbers = List.filled_by(world.pond.beetles.size, k => k)
  for (has_panel, pace) in [(true, F32(1)), (true, F32(3)), (false, F32(1))] {
    layout = following_layout(size, has_panel: has_panel)
    for way in [vec2(1, 0), vec2(-1, 0), vec2(0, 1), vec2(0, -1)] {
      beetle =
        numbers.max_by(k => world.pond.beetles[k].at.dot(way)) else panic("there are beetles")
      expect_in_sight(world, beetle, layout, 200, pace: pace)
    }
  }
}
