import ./watching { distance_of, distances, run_for, swirl }

test "a raft holds together, and keeps swirling" {
  var world = Pond(each(1, 2), 1.6, rafts: [80])
  for _ in 0..4 {
    run_for(edit world, 5)
    expect distances(world).all(distance => distance < 20)
    expect swirl(world).abs() > 0.6
  }
}

test "hungry beetles work outward, and full ones slip inward" {
  var world = Pond(each(1, 2), 1.6, rafts: [80])
  run_for(edit world, 20)
  expect distance_of(world, 75, 100) > distance_of(world, 0, 40) * 1.5
}
