// Which part of the pond the window shows. A spot in the window runs from (0, 0) to (1, 1).
import shading { Camera2d, Vec2, clamp, exp, mix, vec2 }

const closest: F32 = 8

// `whole` is the size of what's shown at a zoom of 1.
pub type Lens { whole: Vec2, center: Vec2 = Vec2.zero(), pub readonly zoom: F32 = 1 }

// `aspect` is the window's width over its height.
pub fn Lens.new(pond_half_size: Vec2, aspect: F32) -> Lens {
  Lens { whole: vec2(aspect, 1) * (2 * max(pond_half_size.y, pond_half_size.x / aspect)) }
}

pub fn Lens.refit(edit self, pond_half_size: Vec2, aspect: F32) {
  @whole = Lens(pond_half_size, aspect).whole
  @keep_inside()
}

pub fn Lens.camera(self) -> Camera2d {
  size = @whole / @zoom
  Camera2d { top_left: @center - size / 2, size }
}

pub fn Lens.place_of(self, spot: Vec2) -> Vec2 { @center + (spot - 0.5) * @whole / @zoom }

// Zooms by `scale`, and moves so that the place that was at `from` in the window is now at `to`.
pub fn Lens.drag(edit self, from: Vec2, to: Vec2, scale: F32) {
  held = @place_of(from)
  @zoom = clamp(@zoom * scale, 1, closest)
  @center += held - @place_of(to)
  @keep_inside()
}

// Eases a little of the way toward a place and a zoom.
pub fn Lens.glide(edit self, center: Vec2, zoom: F32, seconds: F32) {
  @zoom = mix(@zoom, clamp(zoom, 1, closest), 1 - exp(seconds * -2.5))
  @center = @center.mix(center, 1 - exp(seconds * -0.7 * @zoom))
  @keep_inside()
}

fn Lens.keep_inside(edit self) {
  slack = (@whole - @whole / @zoom) / 2
  @center = @center.max(slack * -1).min(slack)
}
