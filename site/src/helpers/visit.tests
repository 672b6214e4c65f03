// Helpers that open the page, act on it as a viewer does, and keep a twin of its world, which tells
// a test where to look. colors.tests reads the picture.
//
// Every test that opens the pond begins with `set_time_limit(30m)`, which Stet needs as a literal
// in the test itself. The slowest takes about five minutes on a busy machine with four cores, so
// the limit only stops one that hangs, even on a much slower machine. It's no check of the page's
// speed.
import page { Rect }
import shading { Vec2, vec2 }
import test_tabs { BoundingBox, BrowserTab, css, open_blank_tab, wait }
import ../app { seed }
import ../world { World }

const usual_size = (640, 400)

pub const canvas = css("canvas")

// A place that's well clear of the opening pond's rafts.
pub const open_water = vec2(0, -36)

// ## The page

// The page after its first two frames, in a window of this size. Its GPU is drawn in software,
// which is slow. So it gets ten frames a second, and draws them only for a test that reads the
// picture.
pub fn open_pond(
  size: (Int, Int) = usual_size,
  is_drawn: Bool = false,
  has_touch_screen: Bool = false,
) -> BrowserTab {
  tab = open_blank_tab()
  tab.add_gpu()
  if has_touch_screen { tab.add_touch_screen() }
  tab.resize(size.0, size.1)
  tab.set_frame_rate(10)
  tab.set_gpu_drawing(is_drawn)
  tab.visit("/")
  wait(200ms)
  tab
}

// Spares a page that's drawn from drawing during these steps. Let a frame pass before you look.
pub fn undrawn(tab: BrowserTab, steps: fn()) {
  tab.set_gpu_drawing(false)
  steps()
  tab.set_gpu_drawing(true)
}

// `size` is the window's, and `covers` are the parts of the page that lie over the water.
pub data Layout { size: Vec2, covers: List<BoundingBox> }

pub fn layout_of(tab: BrowserTab) -> Layout {
  Layout { size: window_size(tab), covers: tab.bounding_boxes(css(".panel, .hint")) }
}

pub fn window_size(tab: BrowserTab) -> Vec2 {
  window = tab.bounding_box(canvas)
  vec2(F32(window.width), F32(window.height))
}

// ## Its twin

// The world of a page that has been left alone for so many frames.
pub fn twin(frames: Int, size: (Int, Int) = usual_size) -> World {
  var world = World(seed, F32(size.0) / F32(size.1))
  for _ in 0..frames { world.advance(0.1, 1) }
  expect world.pond.steps == frames * 6
  world
}

// Lets the page run for so many frames, and its twin with it.
pub fn play(tab: BrowserTab, edit world: World, frames: Int, pace: F32 = 1) {
  wait(100ms * frames)
  keep_clear(edit world, layout_of(tab))
  for _ in 0..frames { world.advance(0.1, pace) }
}

pub fn keep_clear(edit world: World, layout: Layout) {
  world.keep_clear_of(
    layout.covers.map(box => Rect { x: box.x, y: box.y, width: box.width, height: box.height }),
    Rect { x: 0, y: 0, width: F64(layout.size.x), height: F64(layout.size.y) },
  )
}

// Where a place on the pond is in the window, from (0, 0) to (1, 1).
pub fn spot_of(world: World, place: Vec2) -> Vec2 {
  camera = world.viewpoint.lens.camera()
  (place - camera.top_left) / camera.size
}

// ## The viewer

pub fn tap_at(tab: BrowserTab, world: World, place: Vec2, by_finger: Bool = false) {
  pixel = spot_of(world, place) * window_size(tab)
  if by_finger {
    tab.finger_down(canvas, F64(pixel.x), F64(pixel.y))
    tab.finger_up()
  } else {
    tab.point_at(canvas, F64(pixel.x), F64(pixel.y))
    tab.pointer_down()
    tab.pointer_up()
  }
}

// Presses the water, moves this many pixels to the right, and lets go.
pub fn slide(tab: BrowserTab, pixels: Int, by_finger: Bool = false) {
  end = 300.0 + F64(pixels)
  if by_finger {
    tab.finger_down(canvas, 300.0, 100.0)
    tab.finger_move(canvas, end, 100.0)
    tab.finger_up()
  } else {
    tab.point_at(canvas, 300.0, 100.0)
    tab.pointer_down()
    tab.point_at(canvas, end, 100.0)
    tab.pointer_up()
  }
}

pub fn press_keys(tab: BrowserTab, keys: [Text]) {
  for letter in keys { tab.press(letter) }
}

// Presses the arrows so many times to the right and down, or the other way if that's negative.
pub fn press_arrows(tab: BrowserTab, across: Int, down: Int) {
  for _ in 0..across.abs() {
    tab.press(if across < 0 { "left" } else { "right" })
  }

  for _ in 0..down.abs() {
    tab.press(if down < 0 { "up" } else { "down" })
  }
}

// Pauses, and covers as much of the water as the page can: with the card of the beetle in the
// middle, a hint above the toolbar, and the panel.
pub fn crowd(tab: BrowserTab, has_panel: Bool = true) {
  press_keys(tab, ["p", "3", "x", "1"])
  if has_panel { tab.press("e") }
  wait(500ms)
}
