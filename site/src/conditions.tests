import shading { Vec2 }
import ./census
import ./fish { Fish, Mode }
import ./lens { Lens }
import ./pond { Pond, steps_a_second }
import ./watching { run_for }

// The mean hunger at the rim, and in the middle.
fn hungers(world: Pond) -> List<Int?> { census.take_census(world).map(zone => zone.hunger) }

// How many midges fall in this time. A crumb is of age 0 only in the step that drops it.
fn count_midges(edit world: Pond, seconds: Int) -> Int {
  var count = 0
  for _ in 0..seconds * steps_a_second {
    world.step()
    count += world.crumbs.count(crumb => crumb.kind == :midge and crumb.age == 0)
  }

  count
}

test "midges fall at none, half, once or three times the usual rate" {
  set_time_limit(5m)

  // A raft of 80 usually gets 0.816 a second, which is 196 in these four minutes.
  (midges, least, most) = each(
    (Midges.absent, 0, 0),
    (Midges.few, 70, 126),
    (Midges.usual, 156, 236),
    (Midges.swarm, 518, 658),
  )
  var world = Pond(1, 1.6, rafts: [80], pike: 0)
  world.set_midges(midges)
  expect least <= count_midges(edit world, 240) <= most
}

test "with no midges everyone starves, until they fall again" {
  set_time_limit(5m)
  var world = Pond(1, 1.6, midges: :absent)
  run_for(edit world, 150)
  expect world.tally.rim.meals == 0 and world.tally.middle.meals == 0
  expect hungers(world) == [100, 100]

  world.set_midges(:usual)
  run_for(edit world, 15)
  expect world.tally.rim.meals > 10
}

test "a swarm feeds the rim, and leaves room for bread" {
  set_time_limit(5m)
  var world = Pond(1, 1.6, midges: :swarm), most_afloat = 0
  for _ in 0..180 * steps_a_second {
    world.step()
    most_afloat = max(most_afloat, world.crumbs.size)
  }

  expect most_afloat == 200
  expect hungers(world)[0] is some(rim) and rim < 45
  afloat = world.crumbs.size
  expect world.drop_bread(Vec2.zero(), 8) and world.crumbs.size == afloat + 8
}

test "bread counts toward the 200 crumbs at which midges stop" {
  var world = Pond(1, 1.6, rafts: [80], midges: :swarm)
  (bread, midges) = each((199, 1), (200, 0), (300, 0))
  world.drop_bread(world.shore.half_size, bread)
  expect count_midges(edit world, 3) == midges
}

test "bread is dropped as far as there's room, and any that's refused is reported" {
  var world = Pond(1, 1.6, rafts: [])
  (afloat, has_room) = each((292, true), (293, false), (296, false), (300, false))
  expect world.drop_bread(Vec2.zero(), afloat)
  expect world.drop_bread(Vec2.zero(), 8) == has_room and world.crumbs.size == 300
}

fn taken(world: Pond) -> Int { world.tally.rim.taken + world.tally.middle.taken }

// Whether any of its spine is in the window, as the lens has it when it shows the whole pond.
fn shows(world: Pond, aspect: F32, pike: Fish) -> Bool {
  half = Lens(world.shore.half_size, aspect).camera().size / 2
  List
    .filled_by(31, k => pike.at - pike.heading * F32(k))
    .any(at => (at / half).max_abs_component() < 1)
}

test "a pike that's removed as it lunges takes nobody, and three that are added take more than one did" {
  set_time_limit(10m)
  var world = Pond(1, 1.6)
  while world.fish[0].mode != :lunging { world.step() }
  world.set_pike(0)
  expect world.fish.is_empty() and shows(world, 1.6, world.leaving[0])
  run_for(edit world, 300)
  expect taken(world) == 0 and world.leaving.is_empty()

  // One pike takes about 20 in ten minutes, and three about 60.
  world.set_pike(3)
  run_for(edit world, 600)
  expect taken(world) > 40 and world.tally.rim.taken > world.tally.middle.taken * 4
  expect world.beetles.size == 490
}

test "in a window of any shape, pike swim in from outside the picture, and go only once they're out of it" {
  aspect: F32 = each(0.2, 0.49, 1, 1.6, 2.05, 6)
  var world = Pond(1, aspect, rafts: [20], pike: 0)
  world.set_pike(3)
  expect world.fish.size == 3 and world.fish.all(pike => not shows(world, aspect, pike))
  run_for(edit world, 1)
  expect world.fish.all(pike => shows(world, aspect, pike))

  run_for(edit world, each(0, 12, 40))
  world.set_pike(0)
  for _ in 0..20 * steps_a_second {
    before = copy world.leaving
    world.step()
    expect before.count(pike => shows(world, aspect, pike)) <= world.leaving.size
  }

  expect world.leaving.is_empty()
}

test "a slap doesn't turn a pike that's leaving back into a hunter" {
  var world = Pond(1, 1.6, rafts: [80])
  world.set_pike(0)
  world.slap(world.leaving[0].at)
  run_for(edit world, 15)
  expect world.leaving.is_empty() and world.fish.is_empty() and taken(world) == 0
}

test "a slap drives off only the pike that it's near" {
  var world = Pond(1, 1.6, rafts: [20], pike: 3)
  near = each(0..3)
  world.slap(world.fish[near].at)
  for k, pike in world.fish {
    expect pike.mode == if k == near { Mode.diving } else { Mode.prowling }
  }
}

test "three pike go their own ways, and each of them hunts" {
  set_time_limit(5m)
  var world = Pond(1, 1.6, pike: 3), has_lunged = [false; 3], together = 0
  for _ in 0..120 * steps_a_second {
    world.step()
    for k, pike in world.fish {
      if pike.mode == :lunging { has_lunged[k] = true }
      if (pike.at - world.fish[(k + 1) % 3].at).length() < 15 { together += 1 }
    }
  }

  expect has_lunged.all(has => has) and together < 3 * 120 * steps_a_second / 10
}

test "pike that are added and removed in a pause are never seen" {
  var world = Pond(1, each(0.2, 1.6, 6), rafts: [])
  for _ in 0..10 {
    world.set_pike(3)
    world.set_pike(1)
  }

  expect world.leaving.is_empty() and world.fish == [Fish(world.shore, 0)]
}
