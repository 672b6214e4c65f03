import shading { Vec2, direction, vec2 }
import test_tabs { BrowserTab, TestColor, wait }
import ../helpers/colors {
  beetle_colors, brightness, color_at, colors_along, colors_at, is_blazing, is_ember, is_golden,
  is_ice, is_reddish,
}
import ../helpers/visit {
  canvas, open_pond, open_water, press_keys, spot_of, tap_at, twin, undrawn, window_size,
}
import ../world { World }
import ./daylight { Daylight }
import ./spray

with test_tabs

// ## The water and its plants

fn contrast(colors: [TestColor]) -> Int {
  levels = colors.map(brightness)
  (levels.max() else 0) - (levels.min() else 0)
}

test "the deep water is a smooth blue-green, and pebbles show in the shallows" {
  set_time_limit(30m)
  (tab, world) = (open_pond(is_drawn: true), twin(2))
  deep = colors_along(tab, world, vec2(-4, -30), 15)
  expect deep.all(color => color.b > color.r + 20 and color.g > color.r + 20)
  expect contrast(deep) < 30
  expect contrast(colors_along(tab, world, vec2(76, -55), 25)) > 50
}

test "the lilies have green leaves, and flowers with golden hearts" {
  set_time_limit(30m)
  (tab, world) = (open_pond(is_drawn: true), twin(2))
  pads = world.pond.shore.pads.filter(pad => world.pond.shore.has(pad.at * 1.03))
  expect pads.count(pad => pad.has_flower) >= 2 and pads.size > 15
  for pad in pads {
    color = color_at(tab, world, pad.at + vec2(0.1, -0.1) * pad.radius)
    if pad.has_flower { expect is_golden(color) }
  }

  leaves = pads.filter(pad => not pad.has_flower)[..10].map(pad => color_at(tab, world, pad.at))
  expect leaves.count(color => color.g > color.b + 15 and color.g > color.r) >= 8
}

test "at night the water is dark blue, and the moon shows in it" {
  set_time_limit(30m)
  tab = open_pond(is_drawn: true)
  undrawn(tab, () => {
    tab.resize(160, 100)
    wait(150s)
    tab.resize(640, 400)
  })

  wait(100ms)

  world = twin(0)
  moon = Daylight.at(150.3).toward.xy() * world.pond.shore.half_size * 0.75
  expect colors_along(tab, world, moon - vec2(3, 0), 10).count(is_blazing) >= 5
  water = colors_along(tab, world, vec2(30, -52), 10)
  expect water.count(color => color.b > color.g + 10 and brightness(color) < 130) >= 8
}

// ## The beetles and the pike

test "each beetle is drawn where it is, in the color of its hunger" {
  set_time_limit(30m)
  (tab, world) = (open_pond(is_drawn: true), twin(2))
  expect beetle_colors(tab, world, 85, 100).count(is_ember) >= 18
  expect beetle_colors(tab, world, 0, 15).count(is_ice) >= 18
}

test "with the colors off, no beetle shows its hunger" {
  set_time_limit(30m)
  tab = open_pond(is_drawn: true)
  tab.click("Color by hunger")
  wait(100ms)
  colors = beetle_colors(tab, twin(3), 85, 100)
  expect colors.size == 20 and colors.count(is_ember) == 0
}

test "once the colors are off, paused or not, nothing across a raft shows hunger" {
  set_time_limit(30m)
  (tab, world) = (open_pond(is_drawn: true), twin(0))
  places = List.filled_by(30, k => world.pond.beetles[k * 4].at)
  wait(300ms)
  if each(true, false) { tab.press("p") }
  expect colors_at(tab, world, places).count(is_reddish) >= 5
  tab.press("h")
  wait(100ms)
  expect colors_at(tab, world, places).count(is_reddish) == 0
}

test "the pike is a dark shape behind its snout" {
  set_time_limit(30m)
  (tab, world) = (open_pond(is_drawn: true), twin(2))
  pike = world.pond.pikes[0]
  back = pike.at - pike.heading * 10
  beside = back + pike.heading.perpendicular() * 9
  expect brightness(color_at(tab, world, back)) < brightness(color_at(tab, world, beside)) - 25
}

test "three pike are drawn, and go on being drawn as they leave" {
  set_time_limit(30m)
  tab = open_pond(is_drawn: true)
  press_keys(tab, ["p", "e"])
  for control in ["3 pike", "Start again", each("3 pike", "0 pike")] { tab.click(control) }
  tab.press("e")
  wait(100ms)

  world = twin(0)
  for pike in Pond(1, 1.6, pike_count: 3).pikes {
    back = pike.at - pike.heading * 9
    beside = back + pike.heading.perpendicular() * 7
    expect brightness(color_at(tab, world, back)) < brightness(color_at(tab, world, beside)) - 20
  }
}

// ## Crumbs and slaps

// The brightness at twelve places round a circle.
fn levels_round(tab: BrowserTab, world: World, center: Vec2, radius: F32) -> List<Int> {
  places = List.filled_by(12, k => center + direction(F32(k) * 0.5236) * radius)
  colors_at(tab, world, places).map(brightness)
}

// How many of the levels have clearly changed.
fn changes(before: [Int], after: [Int]) -> Int {
  List.filled_by(before.size, k => (after[k] - before[k]).abs()).count(change => change > 20)
}

test "a tap drops bread there, which makes ripples" {
  set_time_limit(30m)
  (tab, world) = (open_pond(is_drawn: true), twin(2))
  var pond = copy world.pond
  still = levels_round(tab, world, open_water, 7.6)
  tap_at(tab, world, open_water)
  undrawn(tab, () => wait(1100ms))
  wait(100ms)
  pond.drop_bread(open_water, 8)
  for _ in 0..72 { pond.step() }

  bread = pond.crumbs.filter(crumb => crumb.kind == :bread)
  expect bread.count(crumb => is_golden(color_at(tab, world, crumb.at))) == 8
  expect changes(still, levels_round(tab, world, open_water, 7.6)) >= 6
}

test "a slap on open water throws up spray, and sends out a ring" {
  set_time_limit(30m)
  (tab, world) = (open_pond(is_drawn: true), twin(2))
  var pond = copy world.pond
  still = levels_round(tab, world, open_water, 13.6)
  tab.click("Slap")
  tap_at(tab, world, open_water)
  pond.slap(open_water)

  wait(300ms)
  for _ in 0..18 { pond.step() }
  drops = spray.drops(pond.ripples).filter(drop => drop.brightness == 1 and drop.radius > 0.4)
  expect drops.size > 10
  expect drops[..10].all(drop => is_blazing(color_at(tab, world, drop.at - drop.streak / 2)))

  // The ring is looked for once it has left most of the spray behind.
  wait(200ms)
  expect changes(still, levels_round(tab, world, open_water, 13.6)) >= 7
}

test "after a right click, the beetles leave sparks where they have just been" {
  set_time_limit(30m)
  (tab, world) = (open_pond(is_drawn: true), twin(2))
  var pond = copy world.pond
  middle = pond.beetles[0].at
  pixel = spot_of(world, middle) * window_size(tab)
  tab.point_at(canvas, F64(pixel.x), F64(pixel.y))
  tab.right_click(canvas)
  pond.slap(middle)

  wait(600ms)
  for _ in 0..30 { pond.step() }
  passed = pond.beetles.filter(beetle => beetle.speed > 30).map(beetle => beetle.at)
  for _ in 0..6 { pond.step() }
  expect passed.size > 30
  expect colors_at(tab, world, passed[..30]).count(color => brightness(color) > 400) >= 27
}
