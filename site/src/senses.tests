import shading { vec2 }

fn resting(x: F32, y: F32) -> Body { Body { at: vec2(x, y), velocity: Vec2.zero() } }

test "a beetle sees near bodies from where it is, but neither far ones nor its own" {
  bodies = [resting(10, 10), resting(13, 10), resting(10, 5.1), resting(15.1, 10)]
  offsets = sense(vec2(10, 10), bodies, []).neighbors.map(neighbor => neighbor.offset)
  expect offsets == [vec2(3, 0), vec2(0, 5.1 - F32(10))]
}

test "a ripple is felt only while it passes, and points back to its source" {
  var ripples: List<Ripple> = [Ripple { cause: :food, origin: vec2(7, 0) }]
  var felt_at = List<F32>()
  while ripples.first() is some(ring) {
    for tremor in sense(vec2(0, 0), [], ripples).tremors {
      expect tremor.cause == :food and tremor.toward == vec2(1, 0)
      felt_at.push(ring.radius)
    }

    ripple.spread(edit ripples, 0.125)
  }

  expect felt_at == [7, 7.875, 8.75, 9.625, 10.5]
}
