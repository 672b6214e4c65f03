import shading { Vec2 }
import test_tabs { BrowserTab, becomes_true, css, wait }
import ./helpers/colors { color_at, is_ember }
import ./helpers/visit { open_pond, press_arrows, press_keys, slide, twin }
import ./world { World }

with test_tabs

test "zooming in spreads the beetles out from the middle of the window" {
  set_time_limit(30m)
  (tab, world) = (open_pond(is_drawn: true), twin(2))
  tab.click("Pause")
  tab.press("i")
  tab.press("i")
  wait(100ms)
  starving = List.filled_by(130, k => k).filter(k => world.pond.hunger(k) >= 85)
  expect starving.size > 5
  expect starving.all(k => is_ember(color_at(tab, world, world.pond.beetles[k].at * 2.25)))
}

test "the arrows repeat when held, and show where they aim until the pointer takes over" {
  set_time_limit(30m)
  tab = open_pond()
  expect tab.count(css(".aim")) == 0
  press_arrows(tab, 0, -10)
  tab.key_down("right")
  for _ in 0..4 { tab.key_repeat("right") }
  tab.key_up("right")
  expect tab.count(css(".aim")) == 1
  box = tab.bounding_box(css(".aim"))
  expect (box.x + box.width / 2.0 - 384.0).hypot(box.y + box.height / 2.0 - 120.0) < 1.0
  slide(tab, 0)
  expect tab.count(css(".aim")) == 0
}

// The place of the beetle that the card is about.
fn followed_place(tab: BrowserTab, world: World) -> Vec2? {
  titles = tab.texts(css("aside h2"))
  title = try titles.first()
  number = try (try title.strip_prefix("Beetle ")).to_int()
  world.pond.beetles[number - 1].at
}

test "the keys alone can follow a beetle of the raft at the bottom left" {
  set_time_limit(30m)
  (tab, world) = (open_pond(), twin(2))
  press_keys(tab, ["p", "3"])
  press_arrows(tab, -15, 12)
  tab.press("x")
  wait(500ms)
  expect followed_place(tab, world) is some(at) and (at - world.pond.beetles[130].at).length() < 15
}

test "the keys alone can follow, feed and slap at each of the rafts" {
  set_time_limit(30m)
  (tab, world) = (open_pond(), twin(2))
  home = world.pond.beetles[each(0, 130, 230, 340, 420)].at
  presses = home / world.pond.shore.half_size * 25
  press_keys(tab, ["p", "3"])
  press_arrows(tab, presses.x.to_int_clamped(-25, 25), presses.y.to_int_clamped(-25, 25))
  tab.press("x")
  wait(3s)
  expect followed_place(tab, world) is some(at) and (at - home).length() < 6

  // That beetle is now in the middle of the picture, and the keys are aimed at it.
  press_keys(tab, ["1", "x"])
  expect becomes_true(1s, () => tab.is_visible("Swallowing a meal"))
  press_keys(tab, ["2", "x"])
  expect becomes_true(1s, () => tab.is_visible("Bolting"))
}

test "zoomed in, the arrows move the picture in every direction" {
  set_time_limit(30m)
  (tab, world) = (open_pond(), twin(2))
  (first, across, down) = each((130, -45, 45), (230, 45, -45))
  press_keys(tab, ["p", "3", "i", "i", "i"])
  press_arrows(tab, across, down)
  tab.press("x")
  wait(500ms)
  expect followed_place(tab, world) is some(at)
    and (at - world.pond.beetles[first].at).length() < 11
}
