import shading { direction, vec2 }
import ./ripple { Ripple }
import ./senses { Body }

fn spot(seed: u8, distance: u8) -> Vec2 { direction(F32(seed)) * (F32(distance) / 40) }

// This is proved too, but with more room for rounding, and only of ordinary numbers.
test "a hungrier beetle never wishes to go inward faster" (
  around: List<(u8, u8)>,
  food: (u8, u8),
  hungers: (Hunger, Hunger),
  fear: Fear,
) {
  bodies = around.map(((angle, distance)) => Body {
    at: spot(angle, distance),
    velocity: spot(distance, angle),
  })

  wakes = bodies.map(body => Ripple { cause: :wake, origin: body.at, radius: body.at.length() + 1 })
  felt = senses.sense(0, Vec2.zero(), bodies, wakes)
  var estimate = Place()
  for _ in 0..20 { estimate.reckon(felt) }

  fed = Mood { hunger: min(hungers.0, hungers.1), fear, spin: 1, scent: spot(food.0, food.1) / 6 }
  hungrier = Mood { ..fed, hunger: max(hungers.0, hungers.1) }
  change = wish(felt, estimate, hungrier) - wish(felt, estimate, fed)
  expect change.dot(estimate.inward()) < 0.001
}

test "a hungry beetle chases food harder than a full one" {
  (outward, inward) = (direction(0), direction(0) * -1)
  full = Mood { hunger: 0, fear: 0, spin: 1, scent: outward }
  expect chase_food(inward, Mood { ..full, hunger: 100 }).x > chase_food(inward, full).x * 4 > 0
}

// The estimate of a beetle at the origin that has long had these bodies around it.
fn settled(bodies: [Body]) -> (Senses, Place) {
  felt = senses.sense(0, Vec2.zero(), bodies, [])
  var estimate = Place()
  for _ in 0..40 { estimate.reckon(felt) }
  (felt, estimate)
}

test "a beetle with one companion keeps up with it, and hurries toward it even when starving" {
  (felt, estimate) = settled([Body { at: vec2(4, 0), velocity: vec2(0, 3) }])
  wished = wish(felt, estimate, Mood { hunger: 100, fear: 0, spin: 0, scent: Vec2.zero() })

  // Its urge of 20 gives 1.2, straying gives 4, and any beetle leans in by 2.35.
  expect (wished - vec2(7.55, 6)).length() < 0.01
}
