import shading { vec2 }

fn is_near(a: Vec2, b: Vec2) -> Bool { (a - b).length() < 0.001 }

test "at first the whole picture shows" {
  expect Lens(vec2(80, 50)).camera() == Camera2d { top_left: vec2(-80, -50), size: vec2(160, 100) }
}

test "zooming keeps the place under the pointer" {
  var lens = Lens(vec2(80, 50))
  lens.drag(vec2(0.75, 0.25), vec2(0.75, 0.25), 4)
  expect is_near(lens.place_of(vec2(0.75, 0.25)), vec2(40, -25))
  expect is_near(lens.camera().size, vec2(40, 25))
}

test "unless it has followed a beetle there, no drag or zoom takes the picture beyond the pond" (
  moves: List<(i8, i8, u8)>,
) {
  var lens = Lens(vec2(80, 50))
  for (x, y, scale) in moves {
    lens.drag(vec2(0.5, 0.5), vec2(F32(x), F32(y)) / 50, F32(scale) / 50)
    for corner in [lens.place_of(vec2(0, 0)), lens.place_of(vec2(1, 1))] {
      expect corner.x.abs() < 80.001 and corner.y.abs() < 50.001
    }
  }
}

test "a picture that has gone beyond the pond doesn't jump when it's touched, and then comes back" {
  var lens = Lens(vec2(80, 50))
  for _ in 0..100 { lens.track(vec2(-78, 48), vec2(0.5, 0.3), 2.8, 1, 0.1) }
  expect is_near(lens.place_of(vec2(0.5, 0.3)), vec2(-78, 48))

  lens.drag(vec2(0.5, 0.3), vec2(0.5, 0.3), 1.1)
  lens.refit(vec2(80, 50))
  lens.go_home(0)
  expect is_near(lens.place_of(vec2(0.5, 0.3)), vec2(-78, 48))

  for _ in 0..50 { lens.come_inside(0.1) }
  expect is_near(lens.place_of(vec2(0, 1)), vec2(-80, 50))
}
