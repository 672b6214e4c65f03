import shading { Vec2 }
import test_tabs { BrowserTab, css, wait }
import ./helpers/colors { beetle_colors, brightness, colors_round, is_ember }
import ./helpers/visit { open_pond, press_keys, tap_at, twin, undrawn }
import ./senses

with test_tabs

// Pauses a page that has just been opened, and follows this beetle.
fn follow(tab: BrowserTab, beetle: Size) {
  world = twin(2)
  press_keys(tab, ["p", "3"])
  tap_at(tab, world, world.pond.beetles[beetle].at)
  wait(5s)
  expect tab.texts(css("aside h2")) == ["Beetle {beetle + 1}"]
}

test "following a beetle shows its card, and brings it to the middle with a ring round it" {
  set_time_limit(30m)
  (tab, world) = (open_pond(is_drawn: true), twin(2))
  undrawn(tab, () => {
    tab.click("Pause")
    tab.click("Follow")
    tap_at(tab, world, world.pond.beetles[100].at)
    wait(5s)
    expect tab.texts(css("aside h2")) == ["Beetle 101"]
    depth = world.pond.beetles[100].place.depth()
    expect tab.is_visible("{world.pond.hunger(100)}% hungry, feels {depth}% of the way in")

    // The chart's dot is further right nearer the rim, and higher when hungrier.
    expect tab.attribute(css("aside circle"), "cx") == "{10 + (100 - depth) * 18 / 10}"
    expect tab.attribute(css("aside circle"), "cy") == "{110 - world.pond.hunger(100)}"
  })

  wait(100ms)
  ring = colors_round(tab, world, Vec2.zero(), senses.sight * 2.8)
  expect ring.all(color => brightness(color) > 400)

  undrawn(tab, () => {
    tab.click("Stop following")
    wait(5s)
    expect tab.count(css("aside")) == 0
  })

  wait(100ms)
  expect beetle_colors(tab, world, 85, 100).count(is_ember) >= 18
}

test "the card says what its beetle holds, which changes along with its hunger" {
  set_time_limit(30m)
  tab = open_pond()
  var pond = twin(2).pond
  beetle = pond.larder.reserves.find(30) else panic("some beetle holds 30")
  follow(tab, beetle)
  expect tab.is_visible("Holds 30 of 200") and tab.has_text(css("aside"), "70% hungry")

  // The beetle is now in the middle of the picture, where the keys drop crumbs.
  press_keys(tab, ["1", "x"])
  wait(1s)
  tab.press("p")
  wait(500ms)
  pond.drop_bread(pond.beetles[beetle].at, 8)
  for _ in 0..60 { pond.step() }
  reserve = pond.larder.reserves[beetle]
  expect reserve > 100
  expect tab.texts(css(".reserve")) == ["Holds {reserve} of 200"]
  expect tab.texts(css("aside p")).any(line => line.starts_with("0% hungry"))
}

test "a minute after its beetle is taken, the card still has its last amount" {
  set_time_limit(30m)
  tab = open_pond()
  var pond = twin(2).pond, before = copy pond.larder.reserves
  while pond.just_taken.is_empty() {
    before = copy pond.larder.reserves
    pond.step()
  }

  victim = pond.just_taken[0]
  expect before[victim] > 0
  follow(tab, victim)
  tab.press("p")
  for time in [1s * (pond.steps / 60 + 1), 1m] {
    wait(time)
    expect tab.is_visible("Taken by the pike")
    expect tab.texts(css(".reserve")) == ["Holds {before[victim]} of 200"]
  }
}

// The points of the card's chart. There's one for the start, one a second, and one for now.
fn chart(tab: BrowserTab) -> List<Text> {
  points = tab.attribute(css("aside polyline"), "points") else panic("the chart has a line")
  points.split(' ').list().map(point => Text(point))
}

test "picking the followed beetle again keeps its card and its chart, which goes on" {
  set_time_limit(30m)
  tab = open_pond()
  follow(tab, 0)
  tab.press("p")
  wait(90s)
  tab.press("p")
  wait(3s)
  (card, points) = (tab.texts(css("aside")), chart(tab))
  expect points.size == 92 and not tab.is_visible("Taken by the pike")

  tab.press("x")
  wait(1s)
  expect tab.texts(css("aside")) == card and chart(tab) == points

  tab.press("p")
  wait(10s)
  tab.press("p")
  wait(500ms)
  expect chart(tab).size == 102 and chart(tab)[..91] == points[..91]
}

test "the newcomer that has a taken beetle's number starts a new chart" {
  set_time_limit(30m)
  tab = open_pond()
  var pond = twin(2).pond
  while pond.just_taken.is_empty() { pond.step() }
  (victim, frames) = (pond.just_taken[0], pond.steps / 6 + 20)
  follow(tab, victim)
  tab.press("p")
  wait(100ms * (frames - 2))
  tab.press("p")
  wait(500ms)
  expect tab.is_visible("Taken by the pike") and chart(tab).size > 10

  for _ in 0..3 { tab.press("o") }
  wait(3s)
  world = twin(frames)
  tap_at(tab, world, world.pond.beetles[victim].at)
  wait(500ms)
  expect tab.texts(css("aside h2")) == ["Beetle {victim + 1}"]
  expect not tab.is_visible("Taken by the pike") and Set.of(chart(tab)).size == 1
}
