import shading { vec2 }
import test_tabs { BrowserTab, TestColor, css, wait }
import ../viewing { brightness, differences, open_pond, slide, twin }

with test_tabs

const canvas = css("canvas")
const window_size = vec2(800, 500)

// Slaps the central raft, and lets 0.9 seconds pass. The keys are pressed just after the slap.
fn open_burst(keys: [Text] = []) -> BrowserTab {
  tab = open_pond()
  tab.resize(800, 500)
  for letter in ["2", "x"] { tab.press(letter) }
  for letter in keys { tab.press(letter) }
  wait(900ms)
  tab
}

fn pause(tab: BrowserTab) {
  tab.press("p")
  wait(100ms)
}

// Spots in the window, from (0, 0) to (1, 1), that beetles passed 0.3 seconds before the burst was
// paused. The first twenty are on its sparks, and the other twenty on the other rafts' trails.
fn passed_spots() -> List<Vec2> {
  var world = twin(2)
  world.slap(Vec2.zero())
  for _ in 0..36 { world.step() }
  bolting = world.beetles.filter(beetle => beetle.speed > 30)[..20]
  calm = List.filled_by(20, k => world.beetles[130 + k * 18])
  (bolting + calm).map(beetle => (beetle.at / world.shore.half_size + 1) / 2)
}

fn colors_at(tab: BrowserTab, spots: [Vec2]) -> List<TestColor> {
  spots.map(spot => tab.color_at(canvas, F64(spot.x * window_size.x), F64(spot.y * window_size.y)))
}

// Lets time pass, and draws only its last frame.
fn skip(tab: BrowserTab, time: Duration) {
  tab.set_gpu_drawing(false)
  wait(time - 100ms)
  tab.set_gpu_drawing(true)
  wait(100ms)
}

test "the sparks and the trails look the same after zooming or following in a pause" {
  set_time_limit(30m)
  (tab, spots) = (open_burst(), passed_spots())
  pause(tab)
  before = colors_at(tab, spots)
  expect before[..20].all(color => brightness(color) > 400)

  for letter in ["i", "o"] {
    for _ in 0..4 { tab.press(letter) }
    wait(100ms)
  }

  expect differences(colors_at(tab, spots), before) == 0

  for letter in ["3", "x"] { tab.press(letter) }
  skip(tab, 2s)
  tab.press("0")
  skip(tab, 5s)
  expect differences(colors_at(tab, spots), before) == 0
}

type Detour = wheel_in_corner | drag | follow_and_turn | lose_gpu

fn take_detour(tab: BrowserTab, detour: Detour) {
  match detour {
    :wheel_in_corner => {
      tab.point_at(canvas, 700.0, 100.0)
      for _ in 0..8 { tab.scroll_by(canvas, 0.0, -2000.0) }
    }
    :drag => {
      for letter in ["3", "i", "i"] { tab.press(letter) }
      slide(tab, 400, by_finger: true)
    }
    :follow_and_turn => {
      for letter in ["3", "x"] { tab.press(letter) }
      tab.resize(250, 400)
      skip(tab, 2s)
      tab.resize(800, 500)
    }
    :lose_gpu => {
      tab.lose_gpu(missing_for: 1s)
      skip(tab, 6s)
    }
  }

  wait(100ms)
}

test "a paused pond has all of its trails, wherever the picture was before the pause or has been since" {
  set_time_limit(30m)
  (plain, spots) = (open_burst(), passed_spots())
  running = colors_at(plain, spots)
  pause(plain)
  whole = colors_at(plain, spots)
  expect differences(whole, running) == 0

  // Every spark is where it should be in a closer picture too.
  plain.press("i")
  wait(100ms)
  closer = spots[..20].map(spot => (spot - 0.5) * 1.5 + 0.5)
  expect colors_at(plain, closer).all(color => brightness(color) > 400)
  plain.close()

  // Here most of the trails are made out of sight.
  tab = open_burst(keys: ["i", "i", "i", "i"])
  pause(tab)
  for detour in Detour.all {
    take_detour(tab, detour)
    tab.press("0")
    skip(tab, 5s)
    expect differences(colors_at(tab, spots), whole) == 0
  }
}
