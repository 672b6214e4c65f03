// The mark on the beetle that's being followed: a ring at the edge of its sight, a thread to each
// body that it sees, and an arrow for where it thinks that the middle is.
import shading { Quad, Rgba, Vec2, abs, direction, white }
import ../pond { Pond }
import ../senses
import ./scene { Scene, distance_to_line }

// A mark is a line, or with a `radius`, the outline round one.
pub data Mark { from: Vec2, to: Vec2, radius: F32 = 0, opacity: F32 = 1 }

pub fn marks(pond: Pond, number: Size) -> List<Mark> {
  beetle = pond.beetles[number]
  at = beetle.at
  seen = senses.sense(number, at, pond.bodies(), []).neighbors
  var all = seen.map(neighbor => Mark {
    from: at + neighbor.offset.normalize_or_zero() * 1.4,
    to: at + neighbor.offset,
    opacity: 0.25,
  })

  all.push(Mark { from: at, to: at, radius: 1.4 })
  all.push(Mark { from: at, to: at, radius: senses.sight, opacity: 0.7 })
  inward = beetle.place.inward()
  if inward == Vec2.zero() { return all }

  tip = at + inward * (senses.sight + 2.6)
  all.push(Mark { from: at + inward * senses.sight, to: tip })
  for side in [F32(-2.6), 2.6] {
    all.push(Mark { from: tip, to: tip + inward.rotate(direction(side)) })
  }

  all
}

pub fn Mark.quad(self, scene: Scene) -> Quad {
  Quad.square(@from.mix(@to, 0.5), (@to - @from).length() / 2 + @radius + scene.pixel * 3 + 0.1)
}

pub fn Mark.color_at(self, at: Vec2, scene: Scene) -> Rgba {
  outside = abs(distance_to_line(at, @from, @to) - @radius) - max(scene.pixel * 0.7, 0.04)
  (white * 1.6).with_alpha(scene.coverage(outside) * @opacity)
}
