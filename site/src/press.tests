import shading { vec2 }

// Where each of these moves along a row uses the tool from, if it does.
fn uses(edit press: Press, moves: [F64], spacing: F64) -> List<F32?> {
  var x = 0.0, found = List<F32?>()
  for pixels in moves {
    x += pixels
    found.push(press.move(vec2(F32(x), 0), pixels, spacing).map(from => from.x))
  }

  found
}

test "a press is a tap, once, unless it has gone 26 pixels" {
  (last_move, is_tap) = each((5.9, true), (6.0, false))
  var press = Press(Vec2.zero(), 1)
  _ = uses(edit press, [10, 10, last_move], 26)
  expect press.end() == is_tap
  expect not press.end()
}

test "a drag first uses its tool from where it began, and then at its spacing" {
  var sprinkling = Press(Vec2.zero(), 1), painting = Press(Vec2.zero(), 1)
  expect uses(edit sprinkling, [20, 20, 20, 6, 1], 26) == [none, 0, none, 60, none]
  expect uses(edit painting, [20, 20, 20, 6, 1], 0) == [none, 0, 40, 60, 66]
}

test "a pinch never uses the tool, even once a finger has left" {
  var press = Press(Vec2.zero(), 2)
  expect not press.end()
  expect uses(edit press, [100], 0) == [none]
  expect not press.end()
}
