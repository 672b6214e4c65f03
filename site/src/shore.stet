// The edge of the open water. The middle of the pond is the origin, and y runs down.
import shading { Vec2, vec2 }

const area: F32 = 23_000

// How far from the bank a beetle begins to turn away.
const margin: F32 = 22

pub type Shore { pub readonly half_size: Vec2 }

// The pond takes the window's shape, within reason, and always has the same area.
pub fn Shore.new(aspect: F32) -> Shore {
  stretch = aspect.clamp(0.4, 2.5).sqrt()
  Shore { half_size: vec2(stretch, 1 / stretch) * (area.sqrt() / 2) }
}

pub fn Shore.has(self, at: Vec2) -> Bool { at.x.abs() < @half_size.x and at.y.abs() < @half_size.y }

// The velocity that turns a swimmer back toward open water.
pub fn Shore.push(self, at: Vec2) -> Vec2 {
  limit = @half_size - margin
  back = at.max(limit * -1).min(limit) - at
  back * min(back.length() * 0.025, 1)
}
