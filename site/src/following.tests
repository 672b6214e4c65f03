// Where a followed beetle is in the window. A twin of the page's world tells a test where to look.
import page { Rect }
import shading { Vec2, direction, vec2 }
import test_tabs { BoundingBox, BrowserTab, TestColor, css, open_blank_tab, wait }
import ./app { seed }
import ./senses
import ./viewing { brightness, differences, is_magenta }
import ./world { World }

with test_tabs

const canvas = css("canvas")

// The first beetle of the raft at the bottom left, which begins at its center.
const bottom_left = 130

// `size` is the window's, and `covers` are the parts of the page that lie over the water.
data Layout { size: Vec2, covers: List<BoundingBox> }

fn open_at(width: Int, height: Int) -> BrowserTab {
  tab = open_blank_tab()
  tab.add_gpu()
  tab.add_touch_screen()
  tab.resize(width, height)
  tab.set_frame_rate(10)
  tab.visit("/")
  tab.set_gpu_drawing(false)
  wait(200ms)
  tab
}

// The world of a page that has just been opened at this size.
fn twin_at(width: Int, height: Int) -> World {
  var world = World(seed, F32(width) / F32(height))
  for _ in 0..2 { world.advance(0.1, 1) }
  world
}

fn layout_of(tab: BrowserTab) -> Layout {
  window = tab.bounding_box(canvas)
  Layout {
    size: vec2(F32(window.width), F32(window.height)),
    covers: tab.bounding_boxes(css(".panel, .hint")),
  }
}

fn keep_clear(edit world: World, layout: Layout) {
  world.keep_clear_of(
    layout.covers.map(box => Rect { x: box.x, y: box.y, width: box.width, height: box.height }),
    Rect { x: 0, y: 0, width: F64(layout.size.x), height: F64(layout.size.y) },
  )
}

// Lets the page run for so many frames, and its twin with it.
fn play(tab: BrowserTab, edit world: World, frames: Int, pace: F32 = 1) {
  wait(100ms * frames)
  keep_clear(edit world, layout_of(tab))
  for _ in 0..frames { world.advance(0.1, pace) }
}

// Where a place on the pond is in the window, from (0, 0) to (1, 1).
fn spot_of(world: World, at: Vec2) -> Vec2 {
  camera = world.lens.camera()
  (at - camera.top_left) / camera.size
}

// Whether all of a beetle's body, which is 2 cm long, is in the window and clear of its covers.
fn is_in_sight(world: World, beetle: Size, layout: Layout) -> Bool {
  at = world.pond.beetles[beetle].at
  (first, last) = (spot_of(world, at - 1) * layout.size, spot_of(world, at + 1) * layout.size)
  body = BoundingBox {
    x: F64(first.x),
    y: F64(first.y),
    width: F64(last.x - first.x),
    height: F64(last.y - first.y),
  }

  first == first.max(Vec2.zero())
    and last == last.min(layout.size)
    and not layout.covers.any(cover => cover.overlaps(body))
}

fn tap(tab: BrowserTab, spot: Vec2) {
  at = spot * layout_of(tab).size
  tab.finger_down(canvas, F64(at.x), F64(at.y))
  tab.finger_up()
}

// Draws a frame of a paused pond, and gives its colors at these places.
fn look(tab: BrowserTab, world: World, places: [Vec2]) -> List<TestColor> {
  tab.set_gpu_drawing(true)
  wait(100ms)
  tab.set_gpu_drawing(false)
  size = layout_of(tab).size
  places
    .map(place => spot_of(world, place) * size)
    .map(at => tab.color_at(canvas, F64(at.x), F64(at.y)))
}

fn round_about(center: Vec2, radius: F32) -> List<Vec2> {
  List.filled_by(8, k => center + direction(F32(k)) * radius)
}

test "on a phone, a beetle from the central raft is still above the panel after 42 seconds" {
  set_time_limit(20m)
  tab = open_at(390, 800)
  var world = twin_at(390, 800)
  play(tab, edit world, 18)
  for letter in ["3", "x", "e"] { tab.press(letter) }
  world.obey(:follow(vec2(0.5, 0.5)))
  play(tab, edit world, 420)
  expect tab.texts(css("aside h2")) == ["Beetle 91"]
  expect is_in_sight(world, 90, layout_of(tab))
}

test "on a phone, a beetle from the bottom left is in sight, takes a tap, and gives the whole pond back" {
  set_time_limit(20m)
  tab = open_at(390, 800)
  var world = twin_at(390, 800)
  for letter in ["p", "3"] { tab.press(letter) }
  at = world.pond.beetles[bottom_left].at
  places = List.filled_by(30, k => world.pond.beetles[k * 16].at + 0.6)
  whole_pond = look(tab, world, places)

  tap(tab, spot_of(world, at))
  world.obey(:follow(spot_of(world, at)))
  tab.press("e")
  play(tab, edit world, 30, pace: 0)
  expect tab.texts(css("aside h2")) == ["Beetle {bottom_left + 1}"]
  expect is_in_sight(world, bottom_left, layout_of(tab))

  // The marker's ring shows that the page has it just where the twin does.
  expect look(tab, world, round_about(at, senses.sight)).all(color => brightness(color) > 400)

  tab.tap("Dye")
  tap(tab, spot_of(world, at))
  wait(500ms)
  dyed = world.pond.beetles.count(beetle => (beetle.at - at).length() < 5)
  expect tab.has_text(css(".dyed p"), "{dyed} alive")
  expect look(tab, world, round_about(at, 1.1)).any(is_magenta)

  tab.click("Wash off")
  tab.tap("Stop following")
  wait(4900ms)
  expect differences(look(tab, twin_at(390, 800), places), whole_pond) == 0
}

test "the keys go on acting on a followed beetle that the panel has moved from the middle" {
  set_time_limit(20m)
  tab = open_at(390, 800)
  for letter in ["p", "3", "x", "e"] { tab.press(letter) }
  wait(5s)
  card = tab.texts(css("aside"))
  tab.press("x")
  wait(500ms)
  expect card.size == 1 and tab.texts(css("aside")) == card

  tab.press("left")
  expect tab.bounding_box(css(".aim")).y < 350.0
}

// Follows a beetle for so many frames, or until it's taken. Leaving out the first 3 seconds, it has
// to be in sight for 95% of the time, and never be hidden for over 3 seconds unless it bolts.
fn expect_in_sight(take world: World, beetle: Size, layout: Layout, frames: Int, pace: F32 = 1) {
  world.obey(:follow(spot_of(world, world.pond.beetles[beetle].at)))
  keep_clear(edit world, layout)
  frames_a_second = if pace == 1 { 10 } else { 30 }
  var seen = 0, hidden = 0, hidden_on_end = 0
  for frame in 0..frames {
    world.advance(1 / F32(frames_a_second), pace)
    story = world.diary else panic("it's followed")
    expect story.beetle == beetle
    if story.doing == :taken { break }
    if frame < 3 * frames_a_second { continue }

    is_seen = is_in_sight(world, beetle, layout)
    if is_seen { seen += 1 } else { hidden += 1 }
    hidden_on_end = if is_seen or story.doing == :bolting { 0 } else { hidden_on_end + 1 }
    expect hidden_on_end <= 3 * frames_a_second
  }

  expect seen > 0 and seen >= (seen + hidden) * 95 / 100
}

// The page's own layout while it follows a beetle, with a hint above the toolbar.
fn following_layout(width: Int, height: Int, has_panel: Bool = true) -> Layout {
  tab = open_at(width, height)
  for letter in ["p", "3", "x", "1"] { tab.press(letter) }
  if has_panel { tab.press("e") }
  wait(500ms)
  layout = layout_of(tab)
  tab.close()
  layout
}

test "with the panel open, a beetle from each raft is in sight for three minutes" {
  set_time_limit(30m)
  (width, height) = each((390, 800), (800, 390), (1366, 700))
  layout = following_layout(width, height)
  for beetle in [0, 130, 230, 340, 420] {
    expect_in_sight(twin_at(width, height), beetle, layout, 1800)
  }
}

test "in any window, with the panel open or closed, the beetles nearest to each bank are in sight" {
  set_time_limit(30m)
  (width, height) = each((360, 640), (390, 660), (667, 320), (720, 1000), (1000, 700), (1600, 600))
  world = twin_at(width, height)
  numbers = List.filled_by(world.pond.beetles.size, k => k)
  for (has_panel, pace) in [(true, F32(1)), (true, F32(3)), (false, F32(1))] {
    layout = following_layout(width, height, has_panel: has_panel)
    for way in [vec2(1, 0), vec2(-1, 0), vec2(0, 1), vec2(0, -1)] {
      beetle =
        numbers.max_by(k => world.pond.beetles[k].at.dot(way)) else panic("there are beetles")
      expect_in_sight(world, beetle, layout, 200, pace: pace)
    }
  }
}
