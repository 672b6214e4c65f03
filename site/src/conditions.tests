import shading { Vec2 }
import ./census
import ./pond { Pond, steps_a_second }
import ./watching { run_for }

// The mean hunger at the rim, and in the middle.
fn hungers(world: Pond) -> List<Int?> { census.take_census(world).map(zone => zone.hunger) }

// How many midges fall in this time. A crumb is of age 0 only in the step that drops it.
fn count_midges(edit world: Pond, seconds: Int) -> Int {
  var count = 0
  for _ in 0..seconds * steps_a_second {
    world.step()
    count += world.crumbs.count(crumb => crumb.kind == :midge and crumb.age == 0)
  }

  count
}

test "midges fall at none, half, once or three times the usual rate" {
  set_time_limit(5m)

  // A raft of 80 usually gets 0.816 a second, which is 196 in these four minutes.
  (midges, least, most) = each(
    (Midges.absent, 0, 0),
    (Midges.few, 70, 126),
    (Midges.usual, 156, 236),
    (Midges.swarm, 518, 658),
  )
  var world = Pond(1, 1.6, rafts: [80], has_fish: false)
  world.set_midges(midges)
  expect least <= count_midges(edit world, 240) <= most
}

test "with no midges everyone starves, until they fall again" {
  set_time_limit(5m)
  var world = Pond(1, 1.6, midges: :absent)
  run_for(edit world, 150)
  expect world.tally.rim.meals == 0 and world.tally.middle.meals == 0
  expect hungers(world) == [100, 100]

  world.set_midges(:usual)
  run_for(edit world, 15)
  expect world.tally.rim.meals > 10
}

test "a swarm feeds the rim, and leaves room for bread" {
  set_time_limit(5m)
  var world = Pond(1, 1.6, midges: :swarm), most_afloat = 0
  for _ in 0..180 * steps_a_second {
    world.step()
    most_afloat = max(most_afloat, world.crumbs.size)
  }

  expect most_afloat == 200
  expect hungers(world)[0] is some(rim) and rim < 45
  afloat = world.crumbs.size
  expect world.drop_bread(Vec2.zero(), 8) and world.crumbs.size == afloat + 8
}

test "bread counts toward the 200 crumbs at which midges stop" {
  var world = Pond(1, 1.6, rafts: [80], midges: :swarm)
  (bread, midges) = each((199, 1), (200, 0), (300, 0))
  world.drop_bread(world.shore.half_size, bread)
  expect count_midges(edit world, 3) == midges
}

test "bread is dropped as far as there's room, and any that's refused is reported" {
  var world = Pond(1, 1.6, rafts: [])
  (afloat, has_room) = each((292, true), (293, false), (296, false), (300, false))
  expect world.drop_bread(Vec2.zero(), afloat)
  expect world.drop_bread(Vec2.zero(), 8) == has_room and world.crumbs.size == 300
}
