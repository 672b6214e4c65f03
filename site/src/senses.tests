import shading { vec2 }

pub fn resting(x: F32, y: F32) -> Body { Body { at: vec2(x, y), velocity: Vec2.zero() } }

test "a beetle sees near bodies from where it is, but neither far ones nor its own" {
  bodies = [resting(10, 10), resting(13, 10), resting(10, 5.1), resting(15.1, 10)]
  offsets = sense(0, vec2(10, 10), bodies, []).neighbors.map(neighbor => neighbor.offset)
  expect offsets == [vec2(3, 0), vec2(0, 5.1 - F32(10))]
}

test "a ripple is felt only while it passes, and points back to its source" {
  var ripples: List<Ripple> = [Ripple { cause: :food, origin: vec2(7, 0) }]
  var felt_at = List<F32>()
  while ripples.first() is some(ring) {
    for tremor in sense(0, vec2(0, 0), [], ripples).tremors {
      expect tremor.cause == :food and tremor.toward == vec2(1, 0)
      felt_at.push(ring.radius)
    }

    ripple.spread(edit ripples, 0.125)
  }

  expect felt_at == [7, 7.875, 8.75, 9.625, 10.5]
}

test "each kind of ripple is felt from its front to its tail, in every direction" {
  (cause, width) = each((Cause.wake, 4), (:murmur, 3), (:food, 4), (:fin, 4), (:splash, 7))
  ring = Ripple { cause, origin: vec2(3, -2), radius: 10 }
  for turn in 0..16 {
    way = shading.direction(F32(turn) * 0.3927)
    distances = [F32(10.01), 9.99, 10.01 - F32(width), 9.99 - F32(width)]
    felt = distances.map(distance => sense(0, ring.origin + way * distance, [], [ring]).tremors)
    expect felt.map(tremors => tremors.size) == [0, 1, 1, 0]
    expect felt[1][0].toward.dot(way) < -0.999
  }
}

test "each kind of ripple carries as far as it should, however many there are" {
  (cause, reach) = each((Cause.wake, 17), (:murmur, 50), (:food, 14), (:fin, 24), (:splash, 34))
  var ripples = List.filled(3000, Ripple { cause, origin: vec2(3, -2) }), furthest: F32 = 0
  while ripples.last() is some(ring) {
    expect ripples.size == 3000 and ring.origin == vec2(3, -2)
    furthest = ring.radius
    ripple.spread(edit ripples, 1.0 / 60.0)
  }

  expect F32(reach) - 0.6 < furthest < F32(reach)
}
