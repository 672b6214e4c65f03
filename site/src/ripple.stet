// Ripples, which carry all of the pond's news. Distances are in centimeters, and a beetle is about
// two long.
import shading { Vec2 }

// A ripple is a ring that spreads at `speed` until it has gone `reach`. Behind its front comes a
// train of waves, which is `train` wide. A murmur is the long, low part of a wake, which carries
// from one raft to the next.
pub table Cause | speed: F32 | reach: F32 | train: F32 {
  wake          | 10         | 17         | 4
  murmur        | 16         | 50         | 3
  food          | 7          | 14         | 4
  fin           | 18         | 24         | 4
  splash        | 30         | 34         | 7
}

pub data Ripple { cause: Cause, origin: Vec2, power: F32 = 1, radius: F32 = 0 }

pub fn spread(edit ripples: List<Ripple>, seconds: F32) {
  for edit ripple in ripples { ripple.radius += ripple.cause.speed * seconds }
  ripples.retain(ripple => ripple.radius < ripple.cause.reach)
}

// Whether the ripple's waves are passing under this place now.
pub fn Ripple.touches(self, at: Vec2) -> Bool {
  claim if result { (@origin - at).length_squared() <= @radius * @radius }

  if (@origin.x - at.x).abs() > @radius { return false }
  square = (@origin - at).length_squared()
  square <= @radius * @radius and square.sqrt() >= @radius - @cause.train
}

// A ripple fades evenly as it spreads, and ends at nothing.
pub fn Ripple.strength(self) -> F32 { @power * (1 - @radius / @cause.reach) }
