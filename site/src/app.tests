import shading { Vec2 }
import test_tabs { BrowserTab, TestColor, becomes_true, css, open_tab, wait }
import ./art/daylight { Daylight }
import ./art/spray
import ./dye { Dye }
import ./helpers/colors {
  beetle_colors, brightness, color_at, colors_along, colors_at, colors_round, is_blazing, is_ember,
  is_golden, is_ice, is_magenta, is_reddish,
}
import ./helpers/visit {
  canvas, open_pond, open_water, press_arrows, press_keys, slide, spot_of, tap_at, twin, undrawn,
  window_size,
}
import ./pond { Pond }
import ./senses

with test_tabs

test "each beetle is drawn where it is, in the color of its hunger" {
  set_time_limit(12m)
  (tab, world) = (open_pond(is_drawn: true), twin(2))
  expect beetle_colors(tab, world, 85, 100).count(is_ember) >= 18
  expect beetle_colors(tab, world, 0, 15).count(is_ice) >= 18
}

test "a browser with no GPU is told so" {
  expect open_tab("/").is_visible("This page needs WebGPU.")
}

fn contrast(colors: [TestColor]) -> Int {
  levels = colors.map(brightness)
  (levels.max() else 0) - (levels.min() else 0)
}

test "the deep water is a smooth blue-green, and pebbles show in the shallows" {
  set_time_limit(12m)
  (tab, world) = (open_pond(is_drawn: true), twin(2))
  deep = colors_along(tab, world, shading.vec2(-4, -30), 15)
  expect deep.all(color => color.b > color.r + 20 and color.g > color.r + 20)
  expect contrast(deep) < 30
  expect contrast(colors_along(tab, world, shading.vec2(76, -55), 25)) > 50
}

// The brightness at twelve places round a circle.
fn levels_round(tab: BrowserTab, world: World, center: Vec2, radius: F32) -> List<Int> {
  places = List.filled_by(12, k => center + shading.direction(F32(k) * 0.5236) * radius)
  colors_at(tab, world, places).map(brightness)
}

// How many of the levels have clearly changed.
fn changes(before: [Int], after: [Int]) -> Int {
  List.filled_by(before.size, k => (after[k] - before[k]).abs()).count(change => change > 20)
}

test "a tap drops bread there, which makes ripples" {
  set_time_limit(12m)
  (tab, world) = (open_pond(is_drawn: true), twin(2))
  var pond = copy world.pond
  still = levels_round(tab, world, open_water, 7.6)
  tap_at(tab, world, open_water)
  undrawn(tab, () => wait(1100ms))
  wait(100ms)
  pond.drop_bread(open_water, 8)
  for _ in 0..72 { pond.step() }

  bread = pond.crumbs.filter(crumb => crumb.kind == :bread)
  expect bread.count(crumb => is_golden(color_at(tab, world, crumb.at))) == 8
  expect changes(still, levels_round(tab, world, open_water, 7.6)) >= 6
}

test "after a right click, the beetles leave sparks where they have just been" {
  set_time_limit(12m)
  (tab, world) = (open_pond(is_drawn: true), twin(2))
  var pond = copy world.pond
  middle = pond.beetles[0].at
  pixel = spot_of(world, middle) * window_size(tab)
  tab.point_at(canvas, F64(pixel.x), F64(pixel.y))
  tab.right_click(canvas)
  pond.slap(middle)

  wait(600ms)
  for _ in 0..30 { pond.step() }
  passed = pond.beetles.filter(beetle => beetle.speed > 30).map(beetle => beetle.at)
  for _ in 0..6 { pond.step() }
  expect passed.size > 30
  expect colors_at(tab, world, passed[..30]).count(color => brightness(color) > 400) >= 27
}

test "a slap on open water throws up spray, and sends out a ring" {
  set_time_limit(12m)
  (tab, world) = (open_pond(is_drawn: true), twin(2))
  var pond = copy world.pond
  still = levels_round(tab, world, open_water, 13.6)
  tab.click("Slap")
  tap_at(tab, world, open_water)
  pond.slap(open_water)

  wait(300ms)
  for _ in 0..18 { pond.step() }
  drops = spray.drops(pond.ripples).filter(drop => drop.brightness == 1 and drop.radius > 0.4)
  expect drops.size > 10
  expect drops[..10].all(drop => is_blazing(color_at(tab, world, drop.at - drop.streak / 2)))

  // The ring is looked for once it has left most of the spray behind.
  wait(200ms)
  expect changes(still, levels_round(tab, world, open_water, 13.6)) >= 7
}

test "the pike is a dark shape behind its snout" {
  set_time_limit(12m)
  (tab, world) = (open_pond(is_drawn: true), twin(2))
  pike = world.pond.fish[0]
  back = pike.at - pike.heading * 10
  beside = back + pike.heading.perpendicular() * 9
  expect brightness(color_at(tab, world, back)) < brightness(color_at(tab, world, beside)) - 25
}

test "the lilies have green leaves, and flowers with golden hearts" {
  set_time_limit(12m)
  (tab, world) = (open_pond(is_drawn: true), twin(2))
  pads = world.pond.shore.pads.filter(pad => world.pond.shore.has(pad.at * 1.03))
  expect pads.count(pad => pad.has_flower) >= 2 and pads.size > 15
  for pad in pads {
    color = color_at(tab, world, pad.at + shading.vec2(0.1, -0.1) * pad.radius)
    if pad.has_flower { expect is_golden(color) }
  }

  leaves = pads.filter(pad => not pad.has_flower)[..10].map(pad => color_at(tab, world, pad.at))
  expect leaves.count(color => color.g > color.b + 15 and color.g > color.r) >= 8
}

test "with the colors off, no beetle shows its hunger" {
  set_time_limit(12m)
  tab = open_pond(is_drawn: true)
  tab.click("Color by hunger")
  wait(100ms)
  colors = beetle_colors(tab, twin(3), 85, 100)
  expect colors.size == 20 and colors.count(is_ember) == 0
}

test "pausing holds the beetles still, and fast forward runs three times as fast" {
  set_time_limit(12m)
  tab = open_pond(is_drawn: true)
  undrawn(tab, () => {
    tab.click("Pause")
    wait(1s)
  })

  wait(100ms)
  expect beetle_colors(tab, twin(2), 85, 100).count(is_ember) >= 18

  // A frame never takes more than six steps, so fast forward needs more frames.
  undrawn(tab, () => {
    tab.set_frame_rate(30)
    wait(100ms)
    tab.press("f")
    tab.press("p")
    wait(300ms)
    tab.press("p")
  })

  wait(40ms)
  expect beetle_colors(tab, twin(11), 85, 100).count(is_ember) >= 18
}

test "touching the water ends a pause, and following a beetle doesn't" {
  set_time_limit(12m)
  (tab, world) = (open_pond(), twin(2))
  for (tool, is_still_paused) in [("Crumbs", "false"), ("Slap", "false"), ("Follow", "true")] {
    tab.click("Pause")
    tab.click(tool)
    expect tab.attribute("Pause", "aria-pressed") == "true"
    tap_at(tab, world, open_water)
    expect tab.attribute("Pause", "aria-pressed") == is_still_paused
  }
}

test "zooming in spreads the beetles out from the middle of the window" {
  set_time_limit(12m)
  (tab, world) = (open_pond(is_drawn: true), twin(2))
  tab.click("Pause")
  tab.press("i")
  tab.press("i")
  wait(100ms)
  starving = List.filled_by(130, k => k).filter(k => world.pond.hunger(k) >= 85)
  expect starving.size > 5
  expect starving.all(k => is_ember(color_at(tab, world, world.pond.beetles[k].at * 2.25)))
}

test "the pond carries on from where it was when the GPU comes back" {
  set_time_limit(12m)
  tab = open_pond(is_drawn: true)
  tab.click("Pause")
  undrawn(tab, () => {
    tab.lose_gpu(missing_for: 3s)
    expect becomes_true(3s, () => tab.is_visible("This page needs WebGPU."))
    expect becomes_true(5s, () => tab.is_visible("Pause"))
  })

  wait(200ms)
  expect beetle_colors(tab, twin(2), 85, 100).count(is_ember) >= 18
}

test "the help opens by its key, and closes again" {
  set_time_limit(12m)
  tab = open_pond()
  tab.press("?")
  expect tab.has_text(css("dialog"), "a full one slips back in")
  expect tab.has_text(css("dialog"), "rim and middle go by each beetle's own estimate")
  expect tab.has_text(css("dialog"), "A beetle never holds more than 200, where 100 is full")
  tab.click("Back to the pond")
  expect tab.count(css("dialog")) == 0
}

test "the heading tells how the rim and the middle are faring" {
  set_time_limit(12m)
  tab = open_pond()
  tab.resize(960, 600)
  wait(15s)
  tab.click("Pause")
  wait(1s)

  [rim, middle] = census.take_census(twin(152).pond)[..] else panic("there are two zones")
  expect rim.score.meals > 10 and middle.score.meals < 5
  expect tab.texts(css("dt")) == ["At the rim", "In the middle"]
  expect tab.texts(css("dd")) == [
    "{rim.hunger else 0}% hungry",
    "{rim.score.meals} meals",
    "{rim.score.taken} taken",
    "{middle.hunger else 0}% hungry",
    middle.score.meals.with_noun("meal", "meals"),
    "{middle.score.taken} taken",
  ]
}

test "following a beetle tells its story, and brings it to the middle with a ring round it" {
  set_time_limit(12m)
  (tab, world) = (open_pond(is_drawn: true), twin(2))
  undrawn(tab, () => {
    tab.click("Pause")
    tab.click("Follow")
    tap_at(tab, world, world.pond.beetles[100].at)
    wait(5s)
    expect tab.texts(css("aside h2")) == ["Beetle 101"]
    depth = world.pond.beetles[100].place.depth()
    expect tab.is_visible("{world.pond.hunger(100)}% hungry, feels {depth}% of the way in")

    // The chart's dot is further right nearer the rim, and higher when hungrier.
    expect tab.attribute(css("aside circle"), "cx") == "{10 + (100 - depth) * 18 / 10}"
    expect tab.attribute(css("aside circle"), "cy") == "{110 - world.pond.hunger(100)}"
  })

  wait(100ms)
  ring = colors_round(tab, world, Vec2.zero(), senses.sight * 2.8)
  expect ring.all(color => brightness(color) > 400)

  undrawn(tab, () => {
    tab.click("Stop following")
    wait(5s)
    expect tab.count(css("aside")) == 0
  })

  wait(100ms)
  expect beetle_colors(tab, world, 85, 100).count(is_ember) >= 18
}

test "a drag sprinkles crumbs along its way, and midges fall by themselves" {
  set_time_limit(12m)
  (tab, world) = (open_pond(is_drawn: true), twin(2))
  var pond = copy world.pond
  undrawn(tab, () => {
    tab.point_at(canvas, 240.0, 40.0)
    tab.pointer_down()
    for x in [280.0, 320.0, 360.0] {
      tab.point_at(canvas, x, 40.0)
      pond.drop_bread(shading.vec2(F32(x) / 320 - 1, -0.8) * pond.shore.half_size, 1)
    }

    tab.pointer_up()
    wait(1900ms)
  })

  wait(100ms)
  for _ in 0..120 { pond.step() }

  bread = pond.crumbs.filter(crumb => crumb.kind == :bread)
  expect bread.count(crumb => is_golden(color_at(tab, world, crumb.at))) == 3
  midges = pond.crumbs.filter(crumb => crumb.kind == :midge)
  expect midges.size >= 3 and midges.all(midge => color_at(tab, world, midge.at).g > 130)
}

test "a pinch zooms about the fingers, and the wheel zooms back out" {
  set_time_limit(12m)
  (tab, world) = (open_pond(is_drawn: true), twin(2))
  tab.click("Pause")
  tab.finger_down(canvas, 320.0, 200.0, finger: 1)
  tab.finger_down(canvas, 380.0, 200.0, finger: 2)
  tab.finger_move(canvas, 440.0, 200.0, finger: 2)
  tab.finger_up(finger: 2)
  tab.finger_up(finger: 1)
  wait(100ms)
  starving = List.filled_by(130, k => k).filter(k => world.pond.hunger(k) >= 85)
  expect starving.all(k => is_ember(color_at(tab, world, world.pond.beetles[k].at * 2)))

  // However far the wheel turns, one event zooms out by only about a quarter.
  for _ in 0..3 { tab.scroll_by(canvas, 0.0, 2000.0) }
  wait(100ms)
  expect beetle_colors(tab, world, 85, 100).count(is_ember) >= 18
}

test "the toolbar fits a small phone" {
  set_time_limit(12m)
  tab = open_pond()
  tab.resize(340, 640)
  wait(200ms)
  box = tab.bounding_box(css(".toolbar"))
  expect box.x >= 0.0 and box.x + box.width <= 340.0
}

test "at night the water is dark blue, and the moon shows in it" {
  set_time_limit(20m)
  tab = open_pond(is_drawn: true)
  undrawn(tab, () => {
    tab.resize(160, 100)
    wait(150s)
    tab.resize(640, 400)
  })

  wait(100ms)

  world = twin(0)
  moon = Daylight.at(150.3).toward.xy() * world.pond.shore.half_size * 0.75
  expect colors_along(tab, world, moon - shading.vec2(3, 0), 10).count(is_blazing) >= 5
  water = colors_along(tab, world, shading.vec2(30, -52), 10)
  expect water.count(color => color.b > color.g + 10 and brightness(color) < 130) >= 8
}

test "dye shows by night too, with the colors on or off" {
  set_time_limit(30m)
  (tab, world) = (open_pond(is_drawn: true), twin(1502))
  undrawn(tab, () => {
    wait(150s)
    press_keys(tab, ["p", "4"])
    tap_at(tab, world, world.pond.beetles[0].at)
  })

  wait(200ms)
  expect halos(tab, world, [0]) == 1
  tab.press("h")
  wait(100ms)
  expect halos(tab, world, [0]) == 1
}

test "a drag with the slap tool stirs up the beetles that it passes" {
  set_time_limit(12m)
  (tab, world) = (open_pond(), twin(2))
  tab.click("Follow")
  tap_at(tab, world, world.pond.beetles[0].at)
  wait(3s)
  expect not tab.is_visible("Bolting")

  tab.click("Slap")
  tab.point_at(canvas, 280.0, 200.0)
  tab.pointer_down()
  tab.point_at(canvas, 320.0, 200.0)
  tab.pointer_up()
  expect becomes_true(1s, () => tab.is_visible("Bolting"))
}

test "a tap that slips a little still drops crumbs" {
  set_time_limit(12m)
  tab = open_pond()
  tab.click("Pause")
  slide(tab, 8)
  expect tab.attribute("Pause", "aria-pressed") == "false"
}

test "every press touches the water, however far it moves, unless it's canceled or a pinch" {
  set_time_limit(12m)
  tab = open_pond()
  for tool in ["Crumbs", "Slap"] {
    tab.click(tool)
    for by_finger in [false, true] {
      for pixels in 0..=40 by 5 {
        tab.press("p")
        slide(tab, pixels, by_finger: by_finger)
        expect tab.attribute("Pause", "aria-pressed") == "false"
      }
    }
  }

  tab.press("p")
  tab.finger_down(canvas, 300.0, 100.0)
  tab.cancel_touch()
  for finger in 1..=2 {
    tab.finger_down(canvas, 250.0 + F64(finger) * 50.0, 100.0, finger: finger)
  }

  for finger in 1..=2 { tab.finger_up(finger: finger) }
  expect tab.attribute("Pause", "aria-pressed") == "true"
}

test "with the follow tool, any short press picks a beetle, and a long one only looks around" {
  set_time_limit(12m)
  tab = open_pond()
  tab.click("Follow")
  for pixels in 0..=40 by 5 {
    tab.press("0")
    slide(tab, pixels)
    wait(500ms)
    expect tab.is_visible("Stop following") == (pixels <= 25)
  }
}

test "in a short window, the help opens at its title" {
  set_time_limit(12m)
  tab = open_pond()
  tab.press("?")
  expect tab.bounding_box(css("dialog h2")).y >= 0.0
}

test "the start of every panel is in sight, on a phone, a tablet or a laptop" {
  set_time_limit(12m)
  tab = open_pond()
  for (width, height) in [(340, 640), (390, 660), (667, 320), (820, 1100), (1280, 600)] {
    tab.resize(width, height)
    for (keys, selector) in [("0", "h1"), ("3", ".toolbar"), ("x", "aside"), ("?", "dialog h2")] {
      tab.press(keys)
      wait(500ms)
      box = tab.bounding_box(css(selector))
      expect 0.0 <= box.x <= F64(width) - box.width and 0.0 <= box.y <= F64(height) - box.height
    }

    tab.press("escape")
  }
}

// The colors at the places that ten starving beetles have left since `earlier`.
fn starving_trails(tab: BrowserTab, earlier: Pond, world: World) -> List<TestColor> {
  var places = List<Vec2>()
  for k, beetle in earlier.beetles {
    is_clear = world.pond.beetles.all(other => (other.at - beetle.at).length() > 1.2)
    if world.pond.hunger(k) >= 85 and is_clear and places.size < 10 { places.push(beetle.at) }
  }

  colors_at(tab, world, places)
}

test "turning the colors off in a pause takes them out of the trails too" {
  set_time_limit(12m)
  (tab, earlier, world) = (open_pond(is_drawn: true), twin(2).pond, twin(5))
  wait(300ms)
  tab.press("p")
  expect starving_trails(tab, earlier, world).count(is_reddish) >= 5
  tab.press("h")
  wait(100ms)
  expect starving_trails(tab, earlier, world).count(is_reddish) == 0
}

test "once the colors are off, paused or not, nothing across a raft shows hunger" {
  set_time_limit(20m)
  (tab, world) = (open_pond(is_drawn: true), twin(0))
  places = List.filled_by(30, k => world.pond.beetles[k * 4].at)
  wait(300ms)
  if each(true, false) { tab.press("p") }
  expect colors_at(tab, world, places).count(is_reddish) >= 5
  tab.press("h")
  wait(100ms)
  expect colors_at(tab, world, places).count(is_reddish) == 0
}

// The place of the beetle that the card is about.
fn followed_place(tab: BrowserTab, world: World) -> Vec2? {
  titles = tab.texts(css("aside h2"))
  title = try titles.first()
  number = try (try title.strip_prefix("Beetle ")).to_int()
  world.pond.beetles[number - 1].at
}

test "the keys alone can follow a beetle of the raft at the bottom left" {
  set_time_limit(12m)
  (tab, world) = (open_pond(), twin(2))
  press_keys(tab, ["p", "3"])
  press_arrows(tab, -15, 12)
  tab.press("x")
  wait(500ms)
  expect followed_place(tab, world) is some(at) and (at - world.pond.beetles[130].at).length() < 15
}

test "the keys alone can follow, feed and slap at each of the rafts" {
  set_time_limit(20m)
  (tab, world) = (open_pond(), twin(2))
  home = world.pond.beetles[each(0, 130, 230, 340, 420)].at
  presses = home / world.pond.shore.half_size * 25
  press_keys(tab, ["p", "3"])
  press_arrows(tab, presses.x.to_int_clamped(-25, 25), presses.y.to_int_clamped(-25, 25))
  tab.press("x")
  wait(3s)
  expect followed_place(tab, world) is some(at) and (at - home).length() < 6

  // That beetle is now in the middle of the picture, and the keys are aimed at it.
  press_keys(tab, ["1", "x"])
  expect becomes_true(1s, () => tab.is_visible("Swallowing a meal"))
  press_keys(tab, ["2", "x"])
  expect becomes_true(1s, () => tab.is_visible("Bolting"))
}

test "zoomed in, the arrows move the picture in every direction" {
  set_time_limit(20m)
  (tab, world) = (open_pond(), twin(2))
  (first, across, down) = each((130, -45, 45), (230, 45, -45))
  press_keys(tab, ["p", "3", "i", "i", "i"])
  press_arrows(tab, across, down)
  tab.press("x")
  wait(500ms)
  expect followed_place(tab, world) is some(at)
    and (at - world.pond.beetles[first].at).length() < 11
}

test "the arrows repeat when held, and show where they aim until the pointer takes over" {
  set_time_limit(12m)
  tab = open_pond()
  expect tab.count(css(".aim")) == 0
  press_arrows(tab, 0, -10)
  tab.key_down("right")
  for _ in 0..4 { tab.key_repeat("right") }
  tab.key_up("right")
  expect tab.count(css(".aim")) == 1
  box = tab.bounding_box(css(".aim"))
  expect (box.x + box.width / 2.0 - 384.0).hypot(box.y + box.height / 2.0 - 120.0) < 1.0
  slide(tab, 0)
  expect tab.count(css(".aim")) == 0
}

// How many of these beetles have dye on the water beside them. A neighbor may hide part of a ring.
fn halos(tab: BrowserTab, world: World, beetles: [Int]) -> Int {
  beetles.count(k => {
    [0, 1, 2, 3, 4, 5].any(angle => {
      is_magenta(
        color_at(tab, world, world.pond.beetles[k].at + shading.direction(F32(angle)) * 1.4)
      )
    })
  })
}

test "dye shows at once in a pause, with the colors on or off, and leaves hunger showing" {
  set_time_limit(20m)
  (tab, world) = (open_pond(is_drawn: true), twin(2))
  var dye = Dye()
  dye.dab(world.pond, world.pond.beetles[0].at)
  (dyed, others) = (dye.beetles.map(k => Int(k)), List.filled_by(10, k => 120 + k))
  press_keys(tab, ["p", "4"])
  expect halos(tab, world, dyed) == 0

  tap_at(tab, world, world.pond.beetles[0].at)
  wait(100ms)
  expect tab.attribute("Pause", "aria-pressed") == "true"
  expect halos(tab, world, dyed) == dyed.size and halos(tab, world, others) == 0
  (starving, full) =
    (dyed.filter(k => world.pond.hunger(k) >= 68), dyed.filter(k => world.pond.hunger(k) <= 20))
  expect starving.size >= 2
    and starving.all(k => is_ember(color_at(tab, world, world.pond.beetles[k].at)))
  expect full.size >= 2 and full.all(k => is_ice(color_at(tab, world, world.pond.beetles[k].at)))

  tab.press("h")
  wait(100ms)
  expect halos(tab, world, dyed) == dyed.size and halos(tab, world, others) == 0
}

test "a quick drag paints dye along all of its way, and doesn't end a pause" {
  set_time_limit(20m)
  (tab, world) = (open_pond(is_drawn: true), twin(2))
  tab.click("Pause")
  tab.click("Dye")

  // The pointer jumps right over the middle raft.
  tab.point_at(canvas, 240.0, 200.0)
  tab.pointer_down()
  tab.point_at(canvas, 420.0, 200.0)
  tab.pointer_up()
  wait(100ms)

  raft = List.filled_by(130, k => k)
  under = raft.filter(k => world.pond.beetles[k].at.y.abs() < 4)[..20]
  expect halos(tab, world, under) == 20
  expect halos(tab, world, raft.filter(k => world.pond.beetles[k].at.y.abs() > 9)[..10]) == 0
  expect tab.attribute("Pause", "aria-pressed") == "true"
}

test "when there's no room for some of its crumbs, a tap or a drag is told so, once and briefly" {
  set_time_limit(12m)
  tab = open_pond()

  // No midge has fallen in the opening pond, so these make just 296.
  press_keys(tab, ["p", "e"])
  for control in ["None", "Start again", "Close the panel"] { tab.click(control) }
  press_arrows(tab, 0, -16)
  for _ in 0..37 { tab.press("x") }
  wait(100ms)
  expect tab.count(css(".toast")) == 0

  tab.press("x")
  wait(100ms)
  expect tab.is_visible("The pond has no room for more crumbs.")
  tab.press("p")
  wait(4s)
  expect tab.count(css(".toast")) == 0

  for _ in 0..3 { slide(tab, 30) }
  wait(100ms)
  expect tab.count(css(".toast")) == 1
}

test "the heading folds down to its title, and unfolds again" {
  set_time_limit(12m)
  tab = open_pond()
  (width, height) = each((960, 600), (390, 800))
  tab.resize(width, height)
  whole = tab.bounding_box(css(".heading"))
  tab.click("Fold the heading")
  folded = tab.bounding_box(css(".heading"))
  expect tab.texts(css(".heading")) == ["The Hungry Edge"]
  expect folded.height < 45.0 and folded.width <= whole.width
  tab.click("Unfold the heading")
  expect tab.is_visible("Starving") and tab.bounding_box(css(".heading")) == whole
}

test "each tool's hint goes once that tool has been used, by a tap, a drag or a key" {
  set_time_limit(12m)
  tab = open_pond()
  pixels = each(some(0), some(40), none)
  for tool in controls.Tool.all {
    tab.click(tool.label)

    // These work whichever tool is chosen, so they aren't a use of it.
    tab.right_click(canvas)
    tab.scroll_by(canvas, 0.0, 100.0)
    expect tab.texts(css(".hint")) == [tool.hint]
    if pixels is some(far) { slide(tab, far) } else { tab.press("x") }
    expect tab.count(css(".hint")) == 0
  }

  tab.click("Crumbs")
  expect tab.count(css(".hint")) == 0
}
