test "the pond takes the window's shape, within reason, and keeps its area" {
  (window, shape) = each((F32(0.1), F32(0.4)), (0.5, 0.5), (1.6, 1.6), (9, 2.5))
  size = Shore(window).half_size * 2
  expect (size.x / size.y - shape).abs() < 0.001 and (size.x * size.y - 23_000).abs() < 1
}
