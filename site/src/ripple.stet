// Ripples, which carry all of the pond's news. Distances are in centimeters, and a beetle is about
// two long.
import shading { Vec2 }

// A ripple is a ring that spreads at `speed` until it has gone `reach`. Behind its front comes a
// train of waves, which is `train` wide. A murmur is the long, low part of a wake, which carries
// from one raft to the next.
pub table Cause | speed: F32 | reach: F32 | train: F32 {
  wake          | 10         | 17         | 4
  murmur        | 16         | 50         | 3
  food          | 7          | 14         | 4
  fin           | 18         | 24         | 4
  splash        | 30         | 34         | 7
}

// `maker` is the number of the beetle that made a wake or a murmur.
pub data Ripple { cause: Cause, origin: Vec2, power: F32 = 1, radius: F32 = 0, maker: Size? = none }

pub fn spread(edit ripples: List<Ripple>, seconds: F32) {
  claim every ripple in ripples { ripple.radius < ripple.cause.reach <= 50 }

  for edit ripple in ripples { ripple.radius += ripple.cause.speed * seconds }
  ripples.retain(ripple => ripple.radius < ripple.cause.reach)
}

pub spec fn after_spreading(ripples: List<Ripple>, seconds: F32) -> List<Ripple> {
  var next = ripples
  spread(edit next, seconds)
  next
}

// Whether the ripple's waves are passing under this place now.
pub fn Ripple.touches(self, at: Vec2) -> Bool {
  spec distance_squared = (@origin - at).length_squared()
  spec is_ahead_of_tail = distance_squared.sqrt() >= @radius - @cause.train
  claim if result { distance_squared <= @radius * @radius and is_ahead_of_tail }

  // This leaves out only the front's very edge, where rounding decides.
  claim if 0 <= @radius <= 100 and distance_squared < @radius * @radius {
    result == is_ahead_of_tail
  }

  if (@origin.x - at.x).abs() > @radius {
    proof if 0 <= @radius <= 100 { one_axis_rules_out(@origin - at, @radius) }
    return false
  }

  square = (@origin - at).length_squared()
  square <= @radius * @radius and square.sqrt() >= @radius - @cause.train
}

// A beetle pays no heed to its own ripples, which would pass for company.
pub fn Ripple.is_felt_by(self, beetle: Size, at: Vec2) -> Bool { @touches(at) and @maker != beetle }

// `spread` drops a ripple at its reach, so a wake only ever tells of a beetle that was close by.
pub proof fn a_wake_is_felt_only_nearby(wake: Ripple, at: Vec2) {
  require wake.cause == :wake, wake.radius < wake.cause.reach, wake.touches(at)
  claim (wake.origin - at).length_squared() <= 17 * 17
}

// The cheap test in `touches` turns away no place that's inside the ring, however floats round.
proof fn one_axis_rules_out(offset: Vec2, radius: F32) {
  require 0 <= radius <= 100, offset.x.abs() > radius
  claim not (offset.length_squared() < radius * radius)

  x = offset.x
  prove not (offset.length_squared() < x * x)
}

// A ripple fades evenly as it spreads, and ends at nothing.
pub fn Ripple.strength(self) -> F32 { @power * (1 - @radius / @cause.reach) }
