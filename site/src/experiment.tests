import shading
import test_tabs { BrowserTab, becomes_true, css, role, wait }
import ./pond
import ./viewing {
  beetle_colors, brightness, color_on, is_ember, is_golden, is_magenta, open_pond, open_water,
  tap_at, twin,
}

with test_tabs

const panel = css(".experiment")

fn chosen(tab: BrowserTab) -> List<Text> { tab.texts(css(".experiment [aria-pressed=true]")) }

test "the panel is closed at first, and opens and closes from the toolbar or by E" {
  set_time_limit(12m)
  tab = open_pond()
  tab.set_gpu_drawing(false)
  expect tab.count(panel) == 0
  tab.click("Experiment")
  expect chosen(tab) == ["Usual", "1"]
  tab.press("e")
  expect tab.count(panel) == 0
  tab.press("e")
  expect tab.count(panel) == 1
  tab.click("Experiment")
  expect tab.count(panel) == 0
}

// Presses Tab until this control has the focus, and then presses it.
fn press_by_keys(tab: BrowserTab, control: Str) {
  for _ in 0..15 {
    if not tab.is_focused(control) { tab.press("tab") }
  }

  expect tab.is_focused(control)
  tab.press("enter")
}

test "the panel works by the keys alone, and so do the tools while it has the focus" {
  set_time_limit(12m)
  tab = open_pond()
  tab.set_gpu_drawing(false)
  tab.press("e")
  for control in ["Start again", "Swarm", "3 pike", "Wash off"] { press_by_keys(tab, control) }
  expect chosen(tab) == ["Swarm", "3"]

  for letter in ["3", "left", "x"] { tab.press(letter) }
  expect becomes_true(1s, () => tab.is_visible("Stop following"))
  tab.press("escape")
  expect tab.count(panel) == 0 and tab.is_focused(role(:button, "Experiment"))
}

test "starting again in a pause shows the opening pond, with no food, trails or dye, and stays paused" {
  set_time_limit(20m)
  (tab, opening) = (open_pond(), twin(0))
  var world = twin(2)
  tab.press("4")
  tap_at(tab, world, world.beetles[0].at)
  for letter in ["2", "x", "1"] { tab.press(letter) }
  tap_at(tab, world, open_water)
  world.slap(shading.Vec2.zero())
  world.drop_bread(open_water, 8)
  wait(800ms)
  tab.press("p")

  // These are places on what was open water, where there are now sparks and bread.
  for _ in 0..42 { world.step() }
  sparks = world.beetles[..130].map(beetle => beetle.at).filter(at => 21 < at.length() < 28)[..8]
  for _ in 0..6 { world.step() }
  bread = world.crumbs.filter(crumb => crumb.kind == :bread).map(crumb => crumb.at)
  expect sparks.all(at => brightness(color_on(tab, world, at)) > 400)
  expect bread.count(at => is_golden(color_on(tab, world, at))) >= 6

  for letter in ["3", "x", "e"] { tab.press(letter) }
  tab.click("Start again")
  tab.press("e")
  wait(300ms)
  expect tab.attribute("Pause", "aria-pressed") == "true" and tab.count(css("aside")) == 0
  expect (sparks + bread).all(at => brightness(color_on(tab, world, at)) < 250)
  expect opening.beetles[..10].all(
    beetle => not is_magenta(color_on(tab, world, beetle.at + shading.vec2(1.3, 0)))
  )
  expect beetle_colors(tab, opening, 85, 100).count(is_ember) >= 18
}

test "three pike are drawn, and go on being drawn as they leave" {
  set_time_limit(20m)
  tab = open_pond()
  for letter in ["p", "e"] { tab.press(letter) }
  for control in ["3 pike", "Start again", each("3 pike", "0 pike")] { tab.click(control) }
  tab.press("e")
  wait(100ms)

  var world = pond.Pond(1, 1.6, pike: 3)
  for pike in world.fish {
    back = pike.at - pike.heading * 9
    beside = back + pike.heading.perpendicular() * 7
    expect brightness(color_on(tab, world, back)) < brightness(color_on(tab, world, beside)) - 20
  }
}
