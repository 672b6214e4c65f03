// Helpers that read the picture of a page that's drawn, and judge its colors. Each `world` is the
// page's twin, from visit.tests.
import shading { Vec2, direction, vec2 }
import test_tabs { BrowserTab, TestColor }
import ../world { World }
import ./visit { canvas, spot_of, window_size }

// ## Reading

pub fn colors_at(tab: BrowserTab, world: World, places: [Vec2]) -> List<TestColor> {
  size = window_size(tab)
  colors = places
    .map(place => spot_of(world, place) * size)
    .map(pixel => tab.color_at(canvas, F64(pixel.x), F64(pixel.y)))

  // A page that was opened without `is_drawn` is blank, and would pass any test of what isn't
  // there.
  expect colors.all(color => color.a == 255)
  colors
}

pub fn color_at(tab: BrowserTab, world: World, place: Vec2) -> TestColor {
  colors_at(tab, world, [place])[0]
}

// The colors at every other pixel along a row, starting from this place.
pub fn colors_along(tab: BrowserTab, world: World, from: Vec2, count: Size) -> List<TestColor> {
  gap = 2 * world.viewpoint.lens.camera().size.x / window_size(tab).x
  colors_at(tab, world, List.filled_by(count, k => from + vec2(F32(k) * gap, 0)))
}

// The colors at eight places round a circle.
pub fn colors_round(tab: BrowserTab, world: World, center: Vec2, radius: F32) -> List<TestColor> {
  colors_at(tab, world, List.filled_by(8, k => center + direction(F32(k)) * radius))
}

// The colors at the first twenty beetles whose hunger is in this range.
pub fn beetle_colors(tab: BrowserTab, world: World, least: Int, most: Int) -> List<TestColor> {
  var places = List<Vec2>()
  for k, beetle in world.pond.beetles {
    if least <= world.pond.hunger(k) <= most and places.size < 20 { places.push(beetle.at) }
  }

  colors_at(tab, world, places)
}

// ## Judging

pub fn brightness(color: TestColor) -> Int { color.r + color.g + color.b }

// The sun's glint is a warm white, which doesn't count.
pub fn is_reddish(color: TestColor) -> Bool { color.r > color.g + 15 }

pub fn is_ember(color: TestColor) -> Bool { color.r > 150 and color.r > color.b + 40 }
pub fn is_ice(color: TestColor) -> Bool { color.b > 150 and color.b > color.r + 30 }
pub fn is_magenta(color: TestColor) -> Bool { color.r > color.g + 60 and color.b > color.g + 40 }
pub fn is_golden(color: TestColor) -> Bool { color.r > 150 and color.r > color.b }
pub fn is_blazing(color: TestColor) -> Bool { brightness(color) > 480 }

// How many of the colors differ by more than rounding.
pub fn differences(these: [TestColor], those: [TestColor]) -> Int {
  List.filled_by(these.size, k => (these[k], those[k])).count(((a, b)) => {
    max((a.r - b.r).abs(), max((a.g - b.g).abs(), (a.b - b.b).abs())) > 2
  })
}
