// Which part of the pond the window shows. A spot in the window runs from (0, 0) to (1, 1).
import shading { Camera2d, Vec2, clamp, exp, mix }

const closest: F32 = 8

// `whole` is the size of what's shown at a zoom of 1. Only `track` takes the picture beyond that.
pub type Lens { whole: Vec2, center: Vec2 = Vec2.zero(), pub readonly zoom: F32 = 1 }

// `half_view` is half the size of the whole picture, as the shore has it.
pub fn Lens.new(half_view: Vec2) -> Lens { Lens { whole: half_view * 2 } }

pub fn Lens.refit(edit self, half_view: Vec2) {
  overhang = @overhang()
  @whole = half_view * 2
  @keep_within(overhang)
}

pub fn Lens.camera(self) -> Camera2d {
  size = @whole / @zoom
  Camera2d { top_left: @center - size / 2, size }
}

pub fn Lens.place_of(self, spot: Vec2) -> Vec2 { @center + (spot - 0.5) * @whole / @zoom }

// Zooms by `scale`, and moves so that the place that was at `from` in the window is now at `to`.
pub fn Lens.drag(edit self, from: Vec2, to: Vec2, scale: F32) {
  (grabbed, overhang) = (@place_of(from), @overhang())
  @zoom = clamp(@zoom * scale, 1, closest)
  @center += grabbed - @place_of(to)
  @keep_within(overhang)
}

// Eases a little of the way toward a zoom, and toward having `place` at `spot` in the window.
// `freedom` runs from 0 to 1, and is how readily it goes beyond the whole picture for that.
pub fn Lens.track(edit self, place: Vec2, spot: Vec2, zoom: F32, freedom: F32, seconds: F32) {
  @zoom = ease(@zoom, clamp(zoom, 1, closest), seconds)
  wanted = @center + place - @place_of(spot)
  @move_toward(within(wanted, @slack()).mix(wanted, freedom), seconds)
}

// Eases a little of the way toward the whole picture.
pub fn Lens.go_home(edit self, seconds: F32) {
  overhang = @overhang()
  @zoom = ease(@zoom, 1, seconds)
  @move_toward(Vec2.zero(), seconds)
  @keep_within(overhang.map(share => ease(share, 0, seconds)))
}

// Eases a little of the way back from beyond the whole picture.
pub fn Lens.come_inside(edit self, seconds: F32) {
  @keep_within(@overhang().map(share => ease(share, 0, seconds)))
}

fn Lens.move_toward(edit self, center: Vec2, seconds: F32) {
  @center = @center.mix(center, 1 - exp(seconds * -0.7 * @zoom))
}

// It arrives within five seconds, by a last step that's too small to see.
fn ease(from: F32, to: F32, seconds: F32) -> F32 {
  if (to - from).abs() < 0.0002 { to } else { mix(from, to, 1 - exp(seconds * -2.5)) }
}

// How far the center can go each way, and still show nothing beyond the whole picture.
fn Lens.slack(self) -> Vec2 { (@whole - @whole / @zoom) / 2 }

// How far it does show beyond that, as a share of the whole.
fn Lens.overhang(self) -> Vec2 { (@center.abs() - @slack()).max(Vec2.zero()) / @whole }

fn Lens.keep_within(edit self, overhang: Vec2) {
  @center = within(@center, @slack() + overhang * @whole)
}

fn within(at: Vec2, limit: Vec2) -> Vec2 { at.max(limit * -1).min(limit) }
