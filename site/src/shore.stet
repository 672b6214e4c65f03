// The edge of the open water. The middle of the pond is the origin, and y runs down.
import shading { Vec2, direction, random, vec2 }

const area: F32 = 23_000

// How far from the bank a beetle begins to turn away.
const margin: F32 = 22

// A lily pad. `luck` runs from 0 to 1, and makes each one look different.
pub data Pad { at: Vec2, radius: F32, luck: F32, has_flower: Bool }

// The lilies grow in beds. Each is a place on the bank, as a share of the pond's half size, and a
// number of pads.
const beds: List<(Vec2, Int)> = [
  (vec2(-1, -0.95), 9),
  (vec2(0.98, 1), 10),
  (vec2(-0.97, 1), 5),
  (vec2(1.02, -0.9), 5),
  (vec2(0.12, -1.07), 4),
  (vec2(-0.1, 1.08), 3),
  (vec2(-1.05, 0.08), 3),
  (vec2(1.05, 0.05), 2),
]

// `half_view` is half the size of the whole picture, which goes beyond the bank in a very long
// window.
pub type Shore {
  pub readonly half_size: Vec2,
  pub readonly half_view: Vec2,
  pub readonly pads: List<Pad>,
}

// The pond takes the window's shape, within reason, and always has the same area. `aspect` is the
// window's width over its height.
pub fn Shore.new(aspect: F32) -> Shore {
  stretch = aspect.clamp(0.4, 2.5).sqrt()
  half_size = vec2(stretch, 1 / stretch) * (area.sqrt() / 2)
  Shore { half_size, half_view: half_view_of(half_size, aspect), pads: grow_lilies(half_size) }
}

// The smallest picture of the window's shape that has all of the pond in it.
fn half_view_of(half_size: Vec2, aspect: F32) -> Vec2 {
  vec2(aspect, 1) * max(half_size.y, half_size.x / aspect)
}

// Each pad takes the first free place on a spiral out from the middle of its bed.
fn grow_lilies(half_size: Vec2) -> List<Pad> {
  var pads = List<Pad>()
  for bed, (share, count) in beds {
    for k in 0..count {
      luck = random(bed * 20 + k)
      radius = 8.2 - F32(k) / F32(count) * 4.5 - luck * 1.2
      for turn in 0..400 {
        at = share * half_size + direction(F32(turn) * 2.4 + luck) * (F32(turn).sqrt() * 1.5)
        is_in_sight = (at.abs() - half_size).x < 1 and (at.abs() - half_size).y < 1
        if is_in_sight and pads.all(pad => (pad.at - at).length() > (pad.radius + radius) * 0.9) {
          pads.push(Pad { at, radius, luck, has_flower: count > 3 and k == count / 3 })
          break
        }
      }
    }
  }

  pads
}

pub fn Shore.has(self, at: Vec2) -> Bool { at.x.abs() < @half_size.x and at.y.abs() < @half_size.y }

// The velocity that turns a swimmer back toward open water.
pub fn Shore.push(self, at: Vec2) -> Vec2 {
  limit = @half_size - margin
  back = at.max(limit * -1).min(limit) - at
  if back == Vec2.zero() { return back }

  // A pad pushes only toward the open water, so that nobody is trapped behind one.
  overlap = @pads.sum(pad => max(pad.radius + 2.5 - (pad.at - at).length(), 0))
  back * min(back.length() * 0.025, 1) + back.normalize_or_zero() * (overlap * 4)
}
