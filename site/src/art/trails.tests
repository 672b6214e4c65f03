import test_tabs { BrowserTab, TestColor, wait }
import ../helpers/colors { brightness, colors_at, differences, is_reddish }
import ../helpers/visit { canvas, open_pond, press_keys, slide, twin, undrawn }
import ../pond { Pond }
import ../world { World }

with test_tabs

const size = (800, 500)

// Slaps the central raft, and lets 0.9 seconds pass. The keys are pressed just after the slap.
fn burst(tab: BrowserTab, keys: [Text] = []) {
  press_keys(tab, ["2", "x"])
  press_keys(tab, keys)
  wait(900ms)
}

fn pause(tab: BrowserTab) {
  tab.press("p")
  wait(100ms)
}

// Places that beetles passed 0.3 seconds before the burst was paused. The first twenty are on its
// sparks, and the other twenty on the other rafts' trails.
fn passed_places() -> List<Vec2> {
  var pond = twin(2).pond
  pond.slap(Vec2.zero())
  for _ in 0..36 { pond.step() }
  bolting = pond.beetles.filter(beetle => beetle.speed > 30)[..20]
  calm = List.filled_by(20, k => pond.beetles[130 + k * 18])
  (bolting + calm).map(beetle => beetle.at)
}

test "the sparks and the trails look the same after zooming or following in a pause" {
  set_time_limit(30m)
  (tab, world, places) = (open_pond(size: size, is_drawn: true), twin(2), passed_places())
  burst(tab)
  pause(tab)
  before = colors_at(tab, world, places)
  expect before[..20].all(color => brightness(color) > 400)

  for letter in ["i", "o"] {
    for _ in 0..4 { tab.press(letter) }
    wait(100ms)
  }

  expect differences(colors_at(tab, world, places), before) == 0

  press_keys(tab, ["3", "x"])
  undrawn(tab, () => wait(1900ms))
  wait(100ms)
  tab.press("0")
  undrawn(tab, () => wait(4900ms))
  wait(100ms)
  expect differences(colors_at(tab, world, places), before) == 0
}

type Detour = wheel_in_corner | drag | follow_and_turn | lose_gpu

fn take_detour(tab: BrowserTab, detour: Detour) {
  match detour {
    :wheel_in_corner => {
      tab.point_at(canvas, 700.0, 100.0)
      for _ in 0..8 { tab.scroll_by(canvas, 0.0, -2000.0) }
    }
    :drag => {
      press_keys(tab, ["3", "i", "i"])
      slide(tab, 400, by_finger: true)
    }
    :follow_and_turn => {
      press_keys(tab, ["3", "x"])
      tab.resize(250, 400)
      undrawn(tab, () => wait(1900ms))
      wait(100ms)
      tab.resize(800, 500)
    }
    :lose_gpu => {
      tab.lose_gpu(missing_for: 1s)
      undrawn(tab, () => wait(5900ms))
      wait(100ms)
    }
  }

  wait(100ms)
}

test "a paused pond has all of its trails, wherever the picture was before the pause or has been since" {
  set_time_limit(30m)
  (plain, world, places) = (open_pond(size: size, is_drawn: true), twin(2), passed_places())
  burst(plain)
  running = colors_at(plain, world, places)
  pause(plain)
  whole = colors_at(plain, world, places)
  expect differences(whole, running) == 0

  // Every spark is where it should be in a closer picture too.
  plain.press("i")
  wait(100ms)
  closer = places[..20].map(place => place * 1.5)
  expect colors_at(plain, world, closer).all(color => brightness(color) > 400)
  plain.close()

  // Here most of the trails are made out of sight.
  tab = open_pond(size: size, is_drawn: true)
  burst(tab, keys: ["i", "i", "i", "i"])
  pause(tab)
  for detour in Detour.all {
    take_detour(tab, detour)
    tab.press("0")
    undrawn(tab, () => wait(4900ms))
    wait(100ms)
    expect differences(colors_at(tab, world, places), whole) == 0
  }
}

// The colors at the places that ten starving beetles have left since `earlier`.
fn starving_trails(tab: BrowserTab, earlier: Pond, world: World) -> List<TestColor> {
  var places = List<Vec2>()
  for k, beetle in earlier.beetles {
    is_clear = world.pond.beetles.all(other => (other.at - beetle.at).length() > 1.2)
    if world.pond.hunger(k) >= 85 and is_clear and places.size < 10 { places.push(beetle.at) }
  }

  colors_at(tab, world, places)
}

test "turning the colors off in a pause takes them out of the trails too" {
  set_time_limit(30m)
  (tab, earlier, world) = (open_pond(is_drawn: true), twin(2).pond, twin(5))
  wait(300ms)
  tab.press("p")
  expect starving_trails(tab, earlier, world).count(is_reddish) >= 5
  tab.press("h")
  wait(100ms)
  expect starving_trails(tab, earlier, world).count(is_reddish) == 0
}
