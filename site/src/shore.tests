test "the pond takes the window's shape, within reason, and keeps its area" {
  (window, shape) = each((F32(0.1), F32(0.4)), (0.5, 0.5), (1.6, 1.6), (9, 2.5))
  size = Shore(window).half_size * 2
  expect (size.x / size.y - shape).abs() < 0.001 and (size.x * size.y - 23_000).abs() < 1
}

test "the whole picture has all of the pond, whatever the window's shape" {
  expect half_view_of(vec2(80, 50), 1.6) == vec2(80, 50)
  expect half_view_of(vec2(80, 50), 4) == vec2(200, 50)
  expect half_view_of(vec2(80, 50), 0.5) == vec2(80, 160)

  aspect: F32 = each(0.2, 0.49, 1, 1.6, 2.05, 6)
  shore = Shore(aspect)
  expect shore.half_view == half_view_of(shore.half_size, aspect)
}
