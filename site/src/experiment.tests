import shading { Vec2, vec2 }
import test_tabs { BoundingBox, BrowserTab, becomes_true, css, role, wait }
import ./helpers/colors {
  beetle_colors, brightness, color_at, colors_at, is_ember, is_golden, is_magenta,
}
import ./helpers/measures { central_raft }
import ./helpers/visit {
  canvas, crowd, open_pond, open_water, play, press_keys, tap_at, twin, undrawn,
}
import ./plot { Line }

with test_tabs

const panel = css(".experiment")

fn chosen(tab: BrowserTab) -> List<Text> { tab.texts(css(".experiment [aria-pressed=true]")) }

test "the panel is closed at first, and opens and closes from the toolbar or by E" {
  set_time_limit(30m)
  tab = open_pond()
  expect tab.count(panel) == 0
  tab.click("Experiment")
  expect chosen(tab) == ["Usual", "1"]
  tab.press("e")
  expect tab.count(panel) == 0
  tab.press("e")
  expect tab.count(panel) == 1
  tab.click("Experiment")
  expect tab.count(panel) == 0
}

// Presses Tab until this control has the focus, and then presses it.
fn press_by_keys(tab: BrowserTab, control: Str) {
  for _ in 0..15 {
    if not tab.is_focused(control) { tab.press("tab") }
  }

  expect tab.is_focused(control)
  tab.press("enter")
}

test "the panel works by the keys alone, and so do the tools while it has the focus" {
  set_time_limit(30m)
  tab = open_pond()
  tab.press("e")
  for control in ["Start again", "Swarm", "3 pike", "Wash off"] { press_by_keys(tab, control) }
  expect chosen(tab) == ["Swarm", "3"]

  press_keys(tab, ["3", "left", "x"])
  expect becomes_true(1s, () => tab.is_visible("Stop following"))
  tab.press("escape")
  expect tab.count(panel) == 0 and tab.is_focused(role(:button, "Experiment"))
}

test "starting again in a pause shows the opening pond, with no food, trails or dye, and stays paused" {
  set_time_limit(30m)
  (tab, opening, world) = (open_pond(is_drawn: true), twin(0), twin(2))
  var pond = copy world.pond
  tab.press("4")
  tap_at(tab, world, world.pond.beetles[0].at)
  press_keys(tab, ["2", "x", "1"])
  tap_at(tab, world, open_water)
  pond.slap(Vec2.zero())
  pond.drop_bread(open_water, 8)
  wait(800ms)
  tab.press("p")

  // These are places on what was open water, where there are now sparks and bread.
  for _ in 0..42 { pond.step() }
  sparks = pond.beetles[..130].map(beetle => beetle.at).filter(at => 21 < at.length() < 28)[..8]
  for _ in 0..6 { pond.step() }
  bread = pond.crumbs.filter(crumb => crumb.kind == :bread).map(crumb => crumb.at)
  expect colors_at(tab, world, sparks).all(color => brightness(color) > 400)
  expect colors_at(tab, world, bread).count(is_golden) >= 6

  press_keys(tab, ["3", "x", "e"])
  tab.click("Start again")
  tab.press("e")
  wait(300ms)
  expect tab.attribute("Pause", "aria-pressed") == "true" and tab.count(css("aside")) == 0
  expect colors_at(tab, world, sparks + bread).all(color => brightness(color) < 250)
  expect opening.pond.beetles[..10].all(
    beetle => not is_magenta(color_at(tab, world, beetle.at + vec2(1.3, 0)))
  )
  expect beetle_colors(tab, opening, 85, 100).count(is_ember) >= 18
}

test "starting again leaves the tool, its hint, the colors, fast forward and the pause as they were" {
  set_time_limit(30m)
  tab = open_pond(size: (960, 600))
  press_keys(tab, ["4", "x", "h", "f", "p", "e"])
  tab.click("Start again")
  wait(500ms)
  pressed = ["Dye", "Color by hunger", "Fast forward", "Pause"].map(
    control => tab.attribute(control, "aria-pressed") == "true"
  )
  expect pressed == [true, false, true, true] and tab.count(css(".hint")) == 0

  // Every estimate starts blank, so nobody is in the middle until the pond has run a little.
  hungers = css(".heading dd:first-of-type")
  expect tab.texts(hungers) == ["43% hungry", "Nobody"]
  press_keys(tab, ["f", "p"])
  expect becomes_true(3s, () => tab.texts(hungers)[1].ends_with("% hungry"))
}

fn path_of(tab: BrowserTab, line: Line) -> Text? {
  tab.attribute(css("path.line-{line.name}"), "d")
}

test "the panel shows the record that was kept while it was closed, and starting again clears it" {
  set_time_limit(30m)
  tab = open_pond()
  var world = twin(2)
  play(tab, edit world, 98)
  at_ten = copy world.pond.tally

  // One stroke dyes the raft that the pike is about to strike.
  tab.press("4")
  for y in [60.0, 80.0, 100.0, 120.0, 140.0, 160.0, 180.0, 200.0, 220.0] {
    tab.point_at(canvas, 20.0, y)
    tab.pointer_down()
    tab.point_at(canvas, 620.0, y)
    tab.pointer_up()
    world.obey(:paint(vec2(20.0 / 640, F32(y) / 400), vec2(620.0 / 640, F32(y) / 400)))
  }

  play(tab, edit world, 600)
  press_keys(tab, ["p", "e"])
  wait(500ms)
  (rim, middle) = (world.pond.tally.since(at_ten).rim, world.pond.tally.since(at_ten).middle)
  (alive, at_rim, taken) = (world.dye.beetles.size, world.dye.at_rim(world.pond), world.dye.taken)
  expect at_ten.rim.meals > 0 and rim.taken > 0 and alive > at_rim > taken > 0
  expect tab.texts(css(".figures dt")) == ["At the rim", "In the middle"]
  expect tab.texts(css(".figures dd")) == [
    "{rim.meals} meals, {rim.taken} taken",
    "{middle.meals.with_noun("meal", "meals")}, {middle.taken} taken",
  ]
  expect tab.texts(css(".dyed p")) == ["{alive} alive, {at_rim} at the rim, {taken} taken"]
  expect world.record.points.size == 71
  for line in Line.all { expect path_of(tab, line) == line.path(world.record.points) }
  expect tab.texts(css(".chart .minute")) == ["0:00", "1:00", "2:00", "3:00", "4:00", "5:00"]

  for control in ["Usual", "None", "2 pike", "Wash off"] { tab.click(control) }
  wait(100ms)
  expect tab.texts(css("text.change")) == ["None", "2 pike"]
  expect tab.attribute(css("line.change:nth-last-of-type(1)"), "x1") == "70"
  expect tab.texts(css(".dyed p")) == ["0 alive, 0 at the rim, 0 taken"]

  tab.click("Start again")
  wait(100ms)
  expect chosen(tab) == ["None", "2"] and tab.count(css(".change")) == 0
  expect tab.texts(css(".figures dd")) == ["0 meals, 0 taken", "0 meals, 0 taken"]
  expect path_of(tab, :middle) == "" and path_of(tab, :dyed) == ""
}

// How many dyed beetles the panel says are alive, and how many are at the rim.
fn dyed_figures(tab: BrowserTab) -> (Int, Int) {
  numbers = tab.texts(css(".dyed p"))[0].words().list().filter_map(word => word.to_int())
  (numbers[0], numbers[1])
}

test "the first visit in README.md goes as it says" {
  set_time_limit(30m)
  (tab, world) = (open_pond(), twin(300))
  wait(29_800ms)
  tab.press("p")
  tab.click("Dye")
  tap_at(tab, world, central_raft(world.pond))
  tab.press("e")
  wait(500ms)
  (alive, at_rim) = dyed_figures(tab)
  expect 12 <= alive <= 24 and at_rim <= 2

  tab.press("p")
  wait(1m)
  expect dyed_figures(tab).1 * 2 >= alive
  wait(2m)
  expect dyed_figures(tab).1 * 2 < alive
}

test "a condition that's chosen just as the GPU goes still reaches the pond" {
  set_time_limit(30m)
  tab = open_pond()
  tab.press("e")
  tab.lose_gpu(missing_for: 3s)
  tab.click("Swarm")
  expect becomes_true(10s, () => tab.texts(css("text.change")) == ["Swarm"])
}

fn is_inside(inner: BoundingBox, outer: BoundingBox) -> Bool {
  outer.x <= inner.x
    and inner.x + inner.width <= outer.x + outer.width + 1.0
    and outer.y <= inner.y + 1.0
    and inner.y + inner.height <= outer.y + outer.height + 1.0
}

test "on a phone, every button is in sight, and all of the panel can be reached while following" {
  set_time_limit(30m)
  (width, height) = each((390, 800), (800, 390), (360, 640))
  window = BoundingBox { x: 0.0, y: 0.0, width: F64(width), height: F64(height) }
  tab = open_pond(size: (width, height), has_touch_screen: true)
  crowd(tab)

  (box, card, buttons) = (
    tab.bounding_box(panel),
    tab.bounding_box(css("aside")),
    tab.bounding_boxes(css(".toolbar button")),
  )
  expect buttons.size == 9
    and buttons.all(button => is_inside(button, window) and not button.overlaps(box))
  expect is_inside(box, window) and box.width * box.height < window.width * window.height / 2.0
  expect is_inside(card, window)
    and not card.overlaps(box)
    and not tab.overflows_horizontally(panel)

  for part in [css(".chart"), "Wash off", "3 pike", "Swarm", "Start again"] {
    tab.focus(part)
    expect is_inside(tab.bounding_box(part), box)
    if part == "Wash off" {
      expect tab.bounding_boxes(css(".figures")).all(figures => is_inside(figures, box))
    }
  }

  expect tab.bounding_boxes(css(".chart text")).all(text => text.height >= 11.0)
  tab.finger_down(canvas, window.width * 0.35, window.height * 0.4)
  tab.finger_up()
  expect tab.attribute("Pause", "aria-pressed") == "false"
}

test "on a phone, the card is clear of the panel and the toolbar, and is as legible as the record" {
  set_time_limit(30m)
  (width, height) = each((390, 800), (800, 390), (360, 640), (667, 320))
  tab = open_pond(size: (width, height), has_touch_screen: true)
  crowd(tab)
  card = tab.bounding_box(css("aside"))
  expect [panel, css(".toolbar")].all(other => not card.overlaps(tab.bounding_box(other)))

  line = tab.bounding_box(css(".reserve"))
  expect is_inside(line, card) and 14.0 <= line.height < 20.0

  (labels, chart) = (tab.bounding_boxes(css("aside text")), tab.bounding_box(css("aside > svg")))
  legible = tab.bounding_boxes(css(".chart text"))[0].height
  expect labels.size == 4
  for k, label in labels {
    expect label.height >= max(legible, 11.0) and is_inside(label, chart)
    expect not labels[..k].any(other => other.overlaps(label))
  }
}

test "the panel says that it goes on below, for just as long as it does" {
  set_time_limit(30m)
  (width, height) = each((390, 800), (800, 390))
  tab = open_pond(size: (width, height), has_touch_screen: true)
  crowd(tab)
  box = tab.bounding_box(panel)
  expect not is_inside(tab.bounding_box("Wash off"), box)
  expect is_inside(tab.bounding_box("More"), box)

  tab.tap("More")
  expect becomes_true(1s, () => not tab.is_visible("More"))
  expect tab.bounding_boxes(css(".figures")).all(figures => is_inside(figures, box))

  tab.scroll_by(panel, 0.0, -500.0)
  expect becomes_true(1s, () => tab.is_visible("More"))
  tab.focus("More")
  tab.resize(1000, 700)
  expect becomes_true(1s, () => not tab.is_visible("More"))

  // The button had the focus when it went, and the panel still hears the keys.
  tab.press("escape")
  expect tab.count(panel) == 0
}

test "Escape closes the panel after a click on the water or on a tool, and undoes neither" {
  set_time_limit(30m)
  (tab, world) = (open_pond(is_drawn: true), twin(2))
  var pond = copy world.pond
  undrawn(tab, () => {
    tab.click("Experiment")
    tap_at(tab, world, open_water)
    tab.press("escape")
    expect tab.count(panel) == 0

    wait(1100ms)
  })

  wait(100ms)
  pond.drop_bread(open_water, 8)
  for _ in 0..72 { pond.step() }
  bread = pond.crumbs.filter(crumb => crumb.kind == :bread)
  expect bread.count(crumb => is_golden(color_at(tab, world, crumb.at))) == 8

  for control in ["Experiment", "Dye"] { tab.click(control) }
  tab.press("escape")
  expect tab.count(panel) == 0 and tab.attribute("Dye", "aria-pressed") == "true"
}

test "one Escape closes the help alone, a second closes the panel, and a third changes nothing" {
  set_time_limit(30m)
  tab = open_pond()
  press_keys(tab, ["p", "3", "x"])
  tab.click("Experiment")
  if each(true, false) { tab.click("About this pond") } else { tab.press("?") }
  wait(1s)
  expect tab.count(css("dialog")) == 1

  tab.press("escape")
  wait(1s)
  expect tab.count(css("dialog")) == 0 and tab.count(panel) == 1
  tab.press("escape")
  wait(1s)
  expect tab.count(panel) == 0

  (card, switches) = (tab.texts(css("aside")), tab.texts(css("[aria-pressed=true]")))
  tab.press("escape")
  wait(1s)
  expect tab.count(panel) == 0 and tab.texts(css("[aria-pressed=true]")) == switches
  expect card.size == 1 and tab.texts(css("aside")) == card
}

test "whatever was last clicked, and even with a tooltip showing, Escape closes the topmost thing" {
  set_time_limit(30m)
  tab = open_pond()
  tab.resize(1000, 700)
  shows_tip = each(false, true)
  press_keys(tab, ["p", "3", "x", "e"])
  wait(500ms)
  places = tab.bounding_boxes(css("canvas, aside, .chart, button"))
  expect places.size >= 25

  for place in places {
    if tab.count(css("aside")) == 0 {
      press_keys(tab, ["3", "x"])
      wait(500ms)
    }

    if tab.count(panel) == 0 { tab.press("e") }
    tab.point_at(css("main"), place.x + place.width / 2.0, place.y + place.height / 2.0)
    tab.pointer_down()
    tab.pointer_up()
    if tab.count(css("dialog")) == 1 {
      // Holding the key down is still one press.
      tab.key_down("escape")
      tab.key_repeat("escape")
      tab.key_up("escape")
      expect tab.count(css("dialog")) == 0 and tab.count(panel) == 1
    }

    if shows_tip {
      for control in ["Dye", "Fast forward"] { tab.hover(control) }
      expect becomes_true(1s, () => tab.is_visible(role(:tooltip)))
    }

    tab.press("escape")
    expect tab.count(panel) == 0
  }
}
