import ./watching { distance_of, distances, mean, run_for, swirl }

test "a raft holds together, and keeps swirling" {
  var world = Pond(each(1, 2), 1.6, rafts: [80])
  for _ in 0..4 {
    run_for(edit world, 5)
    for k, distance in distances(world) {
      // Only a hungry beetle leaves, to dash at food, and it stays within reach of the wakes.
      expect distance < 20 or (world.hunger(k) > 70 and distance < 30)
    }

    expect swirl(world).abs() > 0.6
  }
}

test "hungry beetles work outward, and full ones slip inward" {
  var world = Pond(each(1, 2), 1.6, rafts: [80])
  run_for(edit world, 20)
  expect distance_of(world, 75, 100) > distance_of(world, 0, 40) * 1.5
}

test "each beetle goes out to the rim to feed, and back in to digest" {
  set_time_limit(120s)
  var world = Pond(1, 1.6, rafts: [80])
  var has_been_out = List.filled(80, false), has_come_back = List.filled(80, false)
  var meals = List<F32>(), everyone = List<F32>()
  for _ in 0..240 {
    run_for(edit world, 1)
    usual = mean(distances(world))
    for k, distance in distances(world) {
      everyone.push(distance)
      if world.beetles[k].since_meal < 1 { meals.push(distance) }
      if distance > usual * 1.3 { has_been_out[k] = true }
      if has_been_out[k] and distance < usual * 0.6 { has_come_back[k] = true }
    }
  }

  expect has_come_back.count(has => has) >= 70
  expect meals.size > 80 and mean(meals) > mean(everyone) * 1.4
}

test "bread beside a raft is all found and eaten" {
  var world = Pond(1, 1.6, rafts: [80])
  run_for(edit world, 5)
  world.drop_bread(watching.center(world) + vec2(-20, 0), 6)
  run_for(edit world, 15)
  expect world.crumbs.all(crumb => crumb.kind != :bread) and world.larder.lost == 0
}

test "bread that nobody finds sinks, and there's a limit to how much floats" {
  var world = Pond(1, 1.6, rafts: [])
  world.drop_bread(Vec2.zero(), 1000)
  expect world.crumbs.size == 300 and world.larder.afloat.size == 300
  run_for(edit world, 40)
  expect world.crumbs.is_empty() and world.larder.lost == world.larder.supplied
}
