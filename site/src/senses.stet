// All that a beetle can know of the pond: the bodies near it, and the ripples passing under it.
// Only `sense` can make a Senses, and everything in one is measured from the beetle itself.
import shading { Vec2 }
import ./ripple { Cause, Ripple }

pub const sight: F32 = 5

pub data Body { at: Vec2, velocity: Vec2 }

pub data Neighbor { offset: Vec2, velocity: Vec2 }

// A ripple as it's felt. It tells which way its source lies, but not how far off.
pub data Tremor { cause: Cause, toward: Vec2, strength: F32 }

pub type Senses { pub readonly neighbors: List<Neighbor>, pub readonly tremors: List<Tremor> }

pub fn Senses.wakes(self) -> List<Tremor> { @tremors.filter(tremor => tremor.cause == :wake) }

// A beetle's own body is at no distance, so it isn't a neighbor.
pub fn Body.is_near(self, at: Vec2) -> Bool {
  claim result == (0 < (@at - at).length_squared() < 5 * 5)

  // Most bodies are far off, and the first test is a cheap way to rule them out.
  (@at.x - at.x).abs() < sight and 0 < (@at - at).length_squared() < sight * sight
}

fn Body.seen_from(self, at: Vec2) -> Neighbor { Neighbor { offset: @at - at, velocity: @velocity } }

fn feel(ripple: Ripple, at: Vec2) -> Tremor {
  toward = (ripple.origin - at).normalize_or_zero()
  Tremor { cause: ripple.cause, toward, strength: ripple.strength() }
}

// `beetle` is the number of the one that's sensing, and `at` is where it is.
pub fn sense(beetle: Size, at: Vec2, bodies: [Body], ripples: [Ripple]) -> Senses {
  claim result.neighbors.size == bodies.count(body => body.is_near(at))
  claim result.tremors.size
    == ripples.count(ripple => ripple.touches(at) and ripple.maker != beetle)

  // Each near body is seen where it truly is, and each passing ripple is felt as what it is.
  spec near = bodies.filter(body => body.is_near(at))
  claim every k, body in near {
    identical(result.neighbors[k], Neighbor { offset: body.at - at, velocity: body.velocity })
  }

  spec passing = ripples.filter(ripple => ripple.touches(at) and ripple.maker != beetle)
  claim every k, ripple in passing {
    toward = (ripple.origin - at).normalize_or_zero()
    identical(result.tremors[k], Tremor {
      cause: ripple.cause,
      toward,
      strength: ripple.strength(),
    })
  }

  Senses {
    neighbors: bodies.filter(body => body.is_near(at)).map(body => body.seen_from(at)),
    tremors: ripples
      .filter(ripple => ripple.is_felt_by(beetle, at))
      .map(ripple => feel(ripple, at)),
  }
}

// Take away every body that's out of sight, and every ripple that's the beetle's own or isn't
// passing under it, and it senses exactly the same.
pub proof fn only_what_is_near_is_sensed(
  beetle: Size,
  at: Vec2,
  bodies: [Body],
  ripples: [Ripple],
) {
  claim identical(
    sense(beetle, at, bodies, ripples),
    sense(
      beetle,
      at,
      bodies.filter(body => body.is_near(at)),
      ripples.filter(ripple => ripple.is_felt_by(beetle, at)),
    ),
  )
}

// The wakes of others that are passing under a beetle.
pub spec fn passing_wakes(beetle: Size, at: Vec2, ripples: [Ripple]) -> [Ripple] {
  ripples.filter(ripple => ripple.cause == :wake and ripple.touches(at) and ripple.maker != beetle)
}

// The wakes that a beetle feels owe nothing to any other ripple.
pub proof fn wakes_are_felt_alone(beetle: Size, at: Vec2, bodies: [Body], ripples: [Ripple]) {
  claim identical(
    sense(beetle, at, bodies, ripples).wakes(),
    passing_wakes(beetle, at, ripples).map(ripple => feel(ripple, at)),
  )

  sifting_keeps_causes(beetle, at, ripples)
  felt = ripples.filter(ripple => ripple.is_felt_by(beetle, at)).map(ripple => feel(ripple, at))
  prove identical(sense(beetle, at, bodies, ripples).tremors, felt)
}

proof fn sifting_keeps_causes(beetle: Size, at: Vec2, ripples: [Ripple]) {
  spec felt =
    ripples.filter(ripple => ripple.is_felt_by(beetle, at)).map(ripple => feel(ripple, at))
  claim identical(
    felt.filter(tremor => tremor.cause == :wake),
    passing_wakes(beetle, at, ripples).map(ripple => feel(ripple, at)),
  )

  if ripples.size > 0 {
    sifting_keeps_causes(beetle, at, ripples[..ripples.size - 1])
  }
}
