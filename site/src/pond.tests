import ./watching { distance_of, distances, mean, run_for, swirl }

test "a raft holds together, and keeps swirling" {
  var world = Pond(each(1, 2), 1.6, rafts: [80], has_fish: false)
  for _ in 0..4 {
    run_for(edit world, 5)
    for k, distance in distances(world) {
      // Only a hungry beetle leaves, to dash at food, and it stays within reach of the wakes.
      expect distance < 20 or (world.hunger(k) > 70 and distance < 30)
    }

    expect swirl(world).abs() > 0.6
  }
}

test "hungry beetles work outward, and full ones slip inward" {
  var world = Pond(each(1, 2), 1.6, rafts: [80], has_fish: false)
  run_for(edit world, 20)
  expect distance_of(world, 75, 100) > distance_of(world, 0, 40) * 1.5
}

test "each beetle goes out to the rim to feed, and back in to digest" {
  set_time_limit(120s)
  var world = Pond(1, 1.6, rafts: [80], has_fish: false)
  var has_been_out = List.filled(80, false), has_come_back = List.filled(80, false)
  var meals = List<F32>(), everyone = List<F32>()
  for _ in 0..240 {
    run_for(edit world, 1)
    usual = mean(distances(world))
    for k, distance in distances(world) {
      everyone.push(distance)
      if world.beetles[k].since_meal < 1 { meals.push(distance) }
      if distance > usual * 1.3 { has_been_out[k] = true }
      if has_been_out[k] and distance < usual * 0.6 { has_come_back[k] = true }
    }
  }

  expect has_come_back.count(has => has) >= 70
  expect meals.size > 80 and mean(meals) > mean(everyone) * 1.4
}

test "bread beside a raft is all found and eaten" {
  var world = Pond(1, 1.6, rafts: [80], has_fish: false)
  run_for(edit world, 5)
  world.drop_bread(watching.center(world) + vec2(-20, 0), 6)
  run_for(edit world, 15)
  expect world.crumbs.all(crumb => crumb.kind != :bread) and world.larder.lost == 0
}

test "bread that nobody finds sinks, and there's a limit to how much floats" {
  var world = Pond(1, 1.6, rafts: [])
  world.drop_bread(Vec2.zero(), 1000)
  expect world.crumbs.size == 300 and world.larder.afloat.size == 300
  run_for(edit world, 40)
  expect world.crumbs.is_empty() and world.larder.lost == world.larder.supplied
}

fn bolting(world: Pond) -> Int { world.beetles.count(beetle => beetle.nerves.is_bolting()) }

test "a slap scatters a raft, which then calms down and regroups" {
  var world = Pond(each(1, 2, 3), 1.6, rafts: [80], has_fish: false)
  run_for(edit world, 5)
  spread = mean(distances(world))
  expect bolting(world) == 0

  world.slap(watching.center(world) + vec2(3, 0))
  run_for(edit world, 1)
  expect bolting(world) == 80 and mean(distances(world)) > spread * 2

  run_for(edit world, 4)
  expect bolting(world) == 0

  // A slap may split off a small raft, but hardly any beetle is left on its own.
  run_for(edit world, 30)
  rafts = watching.rafts(world)
  expect rafts[0] >= 45 and rafts.filter(size => size >= 10).sum() >= 74
}

test "a slap across the pond goes unnoticed" {
  var world = Pond(1, 1.6, rafts: [80], has_fish: false)
  world.slap(vec2(70, 0))
  for _ in 0..3 {
    run_for(edit world, 1)
    expect bolting(world) == 0
  }
}

test "however much the water is slapped, the beetles stay on the pond" {
  var world = Pond(1, each(0.45, 1.6), rafts: [40, 40])
  for round in 0..30 {
    world.slap(world.beetles[round].at * 0.9)
    run_for(edit world, 1)
    expect world.beetles.all(beetle => world.shore.has(beetle.at))
  }
}

test "the fish takes beetles from the rim, and newcomers keep up the numbers" {
  set_time_limit(3m)
  var world = Pond(each(1, 2), 1.6, rafts: [80])
  run_for(edit world, 240)
  (rim, middle) = (world.tally.rim, world.tally.middle)
  expect rim.taken >= 3 and middle.taken == 0
  expect rim.meals > middle.meals * 10
  expect world.beetles.size == 80 and world.larder.lost > 0
}

fn run_until_stalked(edit world: Pond) {
  while world.fish?.mode != :stalking { world.step() }
}

test "beetles feel the fish coming before it strikes" {
  var world = Pond(1, 1.6, rafts: [80])
  run_until_stalked(edit world)
  expect world.beetles.all(beetle => beetle.nerves.fear() == 0)
  while world.fish?.mode == :stalking { world.step() }
  expect world.fish?.mode == :lunging and bolting(world) == 0
  expect world.beetles.count(beetle => beetle.nerves.fear() > 10) >= 3
}

test "a slap near the fish calls off its hunt, and a far one doesn't" {
  var world = Pond(1, 1.6, rafts: [80])
  run_until_stalked(edit world)
  snout = world.fish?.at else panic("there's a fish")
  world.slap(snout + vec2(40, 0))
  expect world.fish?.mode == :stalking
  world.slap(snout + vec2(10, 0))
  expect world.fish?.mode == :diving
}

test "the rafts stay apart, and are neither all starving nor all full, some minutes on" {
  set_time_limit(5m)
  var world = Pond(1, 1.6)
  run_for(edit world, 240)
  sizes = watching.rafts(world)
  expect sizes[0] < 200 and sizes.count(size => size >= 40) >= 4

  hungers = List.filled_by(world.beetles.size, k => world.hunger(k))
  expect hungers.count(hunger => hunger < 30) > 80 and hungers.count(hunger => hunger > 70) > 80
}

test "when the window changes shape, the beetles swim back into it" {
  var world = Pond(1, 2.4, rafts: [30, 30, 30])
  world.reshape(0.45)
  expect world.beetles.any(beetle => not world.shore.has(beetle.at))
  run_for(edit world, 10)
  expect world.beetles.all(beetle => world.shore.has(beetle.at))
}

test "a newcomer starts at the bank, with none of the food of the beetle that was taken" {
  var world = Pond(1, 1.6, rafts: [80])
  reserve = world.larder.reserves[7]
  world.lose(7)
  expect world.hunger(7) == 100 and world.larder.lost == reserve > 0
  expect not world.shore.has(world.beetles[7].at * 1.02)
}
