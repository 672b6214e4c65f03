import test_tabs { BrowserTab, css, wait }
import ./pond { Pond }
import ./viewing { open_pond, tap_at, twin }

with test_tabs

// Opens the page, pauses it, and follows this beetle. `world` is the page's pond at that moment.
fn follow(world: Pond, beetle: Size) -> BrowserTab {
  tab = open_pond()
  tab.set_gpu_drawing(false)
  for letter in ["p", "3"] { tab.press(letter) }
  tap_at(tab, world, world.beetles[beetle].at)
  wait(5s)
  expect tab.texts(css("aside h2")) == ["Beetle {beetle + 1}"]
  tab
}

test "the card says what its beetle holds, which changes along with its hunger" {
  set_time_limit(12m)
  var world = twin(2)
  beetle = world.larder.reserves.find(30) else panic("some beetle holds 30")
  tab = follow(world, beetle)
  expect tab.is_visible("Holds 30 of 200") and tab.has_text(css("aside"), "70% hungry")

  // The beetle is now in the middle of the picture, where the keys drop crumbs.
  for letter in ["1", "x"] { tab.press(letter) }
  wait(1s)
  tab.press("p")
  wait(500ms)
  world.drop_bread(world.beetles[beetle].at, 8)
  for _ in 0..60 { world.step() }
  held = world.larder.reserves[beetle]
  expect held > 100
  expect tab.texts(css(".held")) == ["Holds {held} of 200"]
  expect tab.texts(css("aside p")).any(line => line.starts_with("0% hungry"))
}

test "a minute after its beetle is taken, the card still has its last amount" {
  set_time_limit(20m)
  var world = twin(2), before = copy world.larder.reserves
  while world.just_taken.is_empty() {
    before = copy world.larder.reserves
    world.step()
  }

  victim = world.just_taken[0]
  expect before[victim] > 0
  tab = follow(twin(2), victim)
  tab.press("p")
  for time in [1s * (world.steps / 60 + 1), 1m] {
    wait(time)
    expect tab.is_visible("Taken by the pike")
    expect tab.texts(css(".held")) == ["Holds {before[victim]} of 200"]
  }
}

// The points of the card's chart. There's one for the start, one a second, and one for now.
fn chart(tab: BrowserTab) -> List<Text> {
  points = tab.attribute(css("aside polyline"), "points") else panic("the chart has a line")
  points.split(' ').list().map(point => Text(point))
}

test "picking the followed beetle again keeps its card and its chart, which goes on" {
  set_time_limit(20m)
  tab = follow(twin(2), 0)
  tab.press("p")
  wait(90s)
  tab.press("p")
  wait(3s)
  (card, points) = (tab.texts(css("aside")), chart(tab))
  expect points.size == 92 and not tab.is_visible("Taken by the pike")

  tab.press("x")
  wait(1s)
  expect tab.texts(css("aside")) == card and chart(tab) == points

  tab.press("p")
  wait(10s)
  tab.press("p")
  wait(500ms)
  expect chart(tab).size == 102 and chart(tab)[..91] == points[..91]
}

test "the newcomer that has a taken beetle's number starts a new chart" {
  set_time_limit(20m)
  var world = twin(2)
  while world.just_taken.is_empty() { world.step() }
  (victim, frames) = (world.just_taken[0], world.steps / 6 + 20)
  tab = follow(twin(2), victim)
  tab.press("p")
  wait(100ms * (frames - 2))
  tab.press("p")
  wait(500ms)
  expect tab.is_visible("Taken by the pike") and chart(tab).size > 10

  for _ in 0..3 { tab.press("o") }
  wait(3s)
  world = twin(frames)
  tap_at(tab, world, world.beetles[victim].at)
  wait(500ms)
  expect tab.texts(css("aside h2")) == ["Beetle {victim + 1}"]
  expect not tab.is_visible("Taken by the pike") and Set.of(chart(tab)).size == 1
}
