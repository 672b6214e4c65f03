import shading { direction }
import ./ripple { Ripple }
import ./senses { Body }

fn spot(seed: u8, distance: u8) -> Vec2 { direction(F32(seed)) * (F32(distance) / 40) }

// This is proved too, but with more room for rounding, and only of ordinary numbers.
test "a hungrier beetle never wishes to go inward faster" (
  around: List<(u8, u8)>,
  food: (u8, u8),
  hungers: (Hunger, Hunger),
  fear: Fear,
) {
  bodies = around.map(((angle, distance)) => Body {
    at: spot(angle, distance),
    velocity: spot(distance, angle),
  })

  wakes = bodies.map(body => Ripple { cause: :wake, origin: body.at, radius: body.at.length() + 1 })
  felt = senses.sense(Vec2.zero(), bodies, wakes)
  var estimate = Place()
  for _ in 0..20 { estimate.reckon(felt) }

  fed = Mood { hunger: min(hungers.0, hungers.1), fear, spin: 1, scent: spot(food.0, food.1) / 6 }
  hungrier = Mood { ..fed, hunger: max(hungers.0, hungers.1) }
  change = wish(felt, estimate, hungrier) - wish(felt, estimate, fed)
  expect change.dot(estimate.inward()) < 0.001
}

test "a hungry beetle chases food harder than a full one" {
  (outward, inward) = (direction(0), direction(0) * -1)
  full = Mood { hunger: 0, fear: 0, spin: 1, scent: outward }
  expect chase_food(inward, Mood { ..full, hunger: 100 }).x > chase_food(inward, full).x * 4 > 0
}
