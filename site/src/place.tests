import shading { direction, vec2 }
import ./ripple { Cause, Ripple }
import ./senses { Body }

// A still raft of radius 12 around the origin, whose wakes have spread by different amounts.
fn estimate_in_raft(at: Vec2, strangers: [Body] = [], others: [Ripple] = []) -> Place {
  raft = List.filled_by(120, k => Body {
    at: direction(F32(k) * 2.4) * (F32(k).sqrt() * 1.1),
    velocity: Vec2.zero(),
  })

  var place = Place()
  for round in 0..40 {
    wakes = List.filled_by(raft.size, k => Ripple {
      cause: :wake,
      origin: raft[k].at,
      radius: shading.random(k + round * 1000) * 17,
    })

    place.reckon(senses.sense(0, at, raft + strangers, wakes + others))
  }

  place
}

test "the estimate falls from the middle of a raft to open water" {
  depths = [0, 6, 12, 40].map(x => estimate_in_raft(vec2(F32(x), 0)).depth())
  expect depths[0] > 90 and 45 < depths[1] < 80 and 10 < depths[2] < 35 and depths[3] == 0
}

test "the way in is found from every side" {
  outward = direction(F32(each(0..6)))
  expect estimate_in_raft(outward * 10).inward().dot(outward) < -0.9
}

test "a crowd that's out of sight changes nothing" {
  crowd = List.filled(50, Body { at: vec2(17.1, 0), velocity: Vec2.zero() })
  expect estimate_in_raft(vec2(12, 0), crowd) == estimate_in_raft(vec2(12, 0))
}

test "of the ripples that pass under a beetle, only a wake tells of its place" {
  cause = Cause.all[each(0..Cause.all.size)]
  passing = [Ripple { cause, origin: vec2(12, 8), radius: 9 }]
  is_unchanged = estimate_in_raft(vec2(12, 0), others: passing) == estimate_in_raft(vec2(12, 0))
  expect is_unchanged == (cause != :wake)
}

test "a beetle that's alone has no way in" {
  expect estimate_in_raft(vec2(40, 0)).inward() == Vec2.zero()
}
