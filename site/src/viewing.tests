// Helpers that open the page with a GPU, and look at its picture.
import shading { Vec2 }
import test_tabs { BrowserTab, TestColor, css, open_blank_tab, wait }
import ./app { seed }
import ./pond { Pond }

const width = 640
const height = 400

// The page's GPU is drawn in software, so it's given few frames, and draws only those we look at.
pub fn open_pond() -> BrowserTab {
  tab = open_blank_tab()
  tab.add_gpu()
  tab.resize(width, height)
  tab.set_frame_rate(10)
  tab.visit("/")
  wait(200ms)
  tab
}

// The same pond as the page's, after so many frames. It tells a test where to look.
pub fn twin(frames: Int) -> Pond {
  var world = Pond(seed, F32(width) / F32(height))
  for _ in 0..frames * 6 { world.step() }
  world
}

pub fn on_screen(world: Pond, at: Vec2) -> (F64, F64) {
  share = (at / world.shore.half_size + 1) / 2
  (F64(share.x) * F64(width), F64(share.y) * F64(height))
}

pub fn color_on(tab: BrowserTab, world: Pond, at: Vec2) -> TestColor {
  (x, y) = on_screen(world, at)
  tab.color_at(css("canvas"), x, y)
}

// The colors at the first twenty beetles whose hunger is in this range.
pub fn beetle_colors(tab: BrowserTab, world: Pond, least: Int, most: Int) -> List<TestColor> {
  var colors = List<TestColor>()
  for k, beetle in world.beetles {
    if least <= world.hunger(k) <= most and colors.size < 20 {
      colors.push(color_on(tab, world, beetle.at))
    }
  }

  colors
}

// The colors at the places that ten starving beetles have left since `earlier`.
pub fn starving_trails(tab: BrowserTab, earlier: Pond, world: Pond) -> List<TestColor> {
  var colors = List<TestColor>()
  for k, beetle in earlier.beetles {
    is_clear = world.beetles.all(other => (other.at - beetle.at).length() > 1.2)
    if world.hunger(k) >= 85 and is_clear and colors.size < 10 {
      colors.push(color_on(tab, world, beetle.at))
    }
  }

  colors
}

// The sun's glint is a warm white, which doesn't count.
pub fn is_reddish(color: TestColor) -> Bool { color.r > color.g + 15 }

pub fn is_ember(color: TestColor) -> Bool { color.r > 150 and color.r > color.b + 40 }
pub fn is_ice(color: TestColor) -> Bool { color.b > 150 and color.b > color.r + 30 }

pub fn is_magenta(color: TestColor) -> Bool { color.r > color.g + 60 and color.b > color.g + 40 }

pub fn brightness(color: TestColor) -> Int { color.r + color.g + color.b }

// The colors at every other pixel along a row, starting from this place.
pub fn colors_along(tab: BrowserTab, world: Pond, from: Vec2, count: Size) -> List<TestColor> {
  (x, y) = on_screen(world, from)
  List.filled_by(count, k => tab.color_at(css("canvas"), x + F64(k) * 2.0, y))
}

pub fn contrast(colors: [TestColor]) -> Int {
  levels = colors.map(brightness)
  (levels.max() else 0) - (levels.min() else 0)
}

pub fn tap_at(tab: BrowserTab, world: Pond, at: Vec2) {
  (x, y) = on_screen(world, at)
  tab.point_at(css("canvas"), x, y)
  tab.pointer_down()
  tab.pointer_up()
}

// Presses the water, moves this many pixels to the right, and lets go.
pub fn slide(tab: BrowserTab, pixels: Int, by_finger: Bool = false) {
  (canvas, end) = (css("canvas"), 300.0 + F64(pixels))
  if by_finger {
    tab.finger_down(canvas, 300.0, 100.0)
    tab.finger_move(canvas, end, 100.0)
    tab.finger_up()
  } else {
    tab.point_at(canvas, 300.0, 100.0)
    tab.pointer_down()
    tab.point_at(canvas, end, 100.0)
    tab.pointer_up()
  }
}

// Presses the arrows so many times to the right and down, or the other way if that's negative.
pub fn press_arrows(tab: BrowserTab, across: Int, down: Int) {
  for _ in 0..across.abs() {
    tab.press(if across < 0 { "left" } else { "right" })
  }

  for _ in 0..down.abs() {
    tab.press(if down < 0 { "up" } else { "down" })
  }
}

// The place of the beetle that the card is about.
pub fn followed_place(tab: BrowserTab, world: Pond) -> Vec2? {
  titles = tab.texts(css("aside h2"))
  title = try titles.first()
  number = try (try title.strip_prefix("Beetle ")).to_int()
  world.beetles[number - 1].at
}

pub const open_water = shading.vec2(0, -36)

pub fn is_golden(color: TestColor) -> Bool { color.r > 150 and color.r > color.b }

pub fn is_blazing(color: TestColor) -> Bool { brightness(color) > 480 }

// The brightness at twelve places round a circle.
pub fn levels_round(tab: BrowserTab, world: Pond, center: Vec2, radius: F32) -> List<Int> {
  List.filled_by(12, k => {
    brightness(color_on(tab, world, center + shading.direction(F32(k) * 0.5236) * radius))
  })
}

// How many of the levels have clearly changed.
pub fn changes(before: [Int], after: [Int]) -> Int {
  List.filled_by(before.size, k => (after[k] - before[k]).abs()).count(change => change > 20)
}

// How many of the colors differ by more than rounding.
pub fn differences(these: [TestColor], those: [TestColor]) -> Int {
  List.filled_by(these.size, k => (these[k], those[k])).count(((a, b)) => {
    max((a.r - b.r).abs(), max((a.g - b.g).abs(), (a.b - b.b).abs())) > 2
  })
}
