import shading { Vec2 }
import ./census
import ./helpers/measures { run_for, total }
import ./lens { Lens }
import ./pike { Pike }
import ./pond { Pond, steps_a_second }

// The mean hunger at the rim, and in the middle.
fn hungers(pond: Pond) -> List<Int?> { census.take_census(pond).map(zone => zone.hunger) }

// How many midges fall in this time. A crumb is of age 0 only in the step that drops it.
fn count_midges(edit pond: Pond, seconds: Int) -> Int {
  var count = 0
  for _ in 0..seconds * steps_a_second {
    pond.step()
    count += pond.crumbs.count(crumb => crumb.kind == :midge and crumb.age == 0)
  }

  count
}

test "midges fall at none, half, once or three times the usual rate" {
  set_time_limit(5m)

  // A raft of 80 usually gets 0.816 a second, which is 196 in these four minutes.
  (midges, least, most) = each(
    (Midges.absent, 0, 0),
    (Midges.few, 70, 126),
    (Midges.usual, 156, 236),
    (Midges.swarm, 518, 658),
  )
  var pond = Pond(1, 1.6, rafts: [80], pike_count: 0)
  pond.set_midges(midges)
  expect least <= count_midges(edit pond, 240) <= most
}

test "with no midges everyone starves, until they fall again" {
  set_time_limit(5m)
  var pond = Pond(1, 1.6, midges: :absent)
  run_for(edit pond, 150)
  expect total(pond.tally).meals == 0
  expect hungers(pond) == [100, 100]

  pond.set_midges(:usual)
  run_for(edit pond, 15)
  expect pond.tally.rim.meals > 10
}

test "a swarm feeds the rim, and leaves room for bread" {
  set_time_limit(5m)
  var pond = Pond(1, 1.6, midges: :swarm), most_afloat = 0
  for _ in 0..180 * steps_a_second {
    pond.step()
    most_afloat = max(most_afloat, pond.crumbs.size)
  }

  expect most_afloat == 200
  expect hungers(pond)[0] is some(rim) and rim < 45
  afloat = pond.crumbs.size
  expect pond.drop_bread(Vec2.zero(), 8) and pond.crumbs.size == afloat + 8
}

test "bread counts toward the 200 crumbs at which midges stop" {
  var pond = Pond(1, 1.6, rafts: [80], midges: :swarm)
  (bread, midges) = each((199, 1), (200, 0), (300, 0))
  pond.drop_bread(pond.shore.half_size, bread)
  expect count_midges(edit pond, 3) == midges
}

test "bread is dropped as far as there's room, and any that's refused is reported" {
  var pond = Pond(1, 1.6, rafts: [])
  (afloat, has_room) = each((292, true), (293, false), (296, false), (300, false))
  expect pond.drop_bread(Vec2.zero(), afloat)
  expect pond.drop_bread(Vec2.zero(), 8) == has_room and pond.crumbs.size == 300
}

// Whether any of its spine is in the window, as the lens has it when it shows the whole pond.
fn shows(pond: Pond, pike: Pike) -> Bool {
  half = Lens(pond.shore.half_view).camera().size / 2
  List
    .filled_by(31, k => pike.at - pike.heading * F32(k))
    .any(at => (at / half).max_abs_component() < 1)
}

test "a pike that's removed as it lunges takes nobody, and three that are added take more than one did" {
  set_time_limit(10m)
  var pond = Pond(1, 1.6)
  while pond.pikes[0].mode != :lunging { pond.step() }
  pond.set_pike_count(0)
  expect pond.pikes.is_empty() and shows(pond, pond.leaving[0])
  run_for(edit pond, 300)
  expect total(pond.tally).taken == 0 and pond.leaving.is_empty()

  // One pike takes about 20 in ten minutes, and three about 60.
  pond.set_pike_count(3)
  run_for(edit pond, 600)
  expect total(pond.tally).taken > 40 and pond.tally.rim.taken > pond.tally.middle.taken * 4
  expect pond.beetles.size == 490
}

test "in a window of any shape, pike swim in from outside the picture, and go only once they're out of it" {
  aspect: F32 = each(0.2, 0.49, 1, 1.6, 2.05, 6)
  var pond = Pond(1, aspect, rafts: [20], pike_count: 0)
  pond.set_pike_count(3)
  expect pond.pikes.size == 3 and pond.pikes.all(pike => not shows(pond, pike))
  run_for(edit pond, 1)
  expect pond.pikes.all(pike => shows(pond, pike))

  run_for(edit pond, each(0, 12, 40))
  pond.set_pike_count(0)
  for _ in 0..20 * steps_a_second {
    before = copy pond.leaving
    pond.step()
    expect before.count(pike => shows(pond, pike)) <= pond.leaving.size
  }

  expect pond.leaving.is_empty()
}

test "a slap doesn't turn a pike that's leaving back into a hunter" {
  var pond = Pond(1, 1.6, rafts: [80])
  pond.set_pike_count(0)
  pond.slap(pond.leaving[0].at)
  run_for(edit pond, 15)
  expect pond.leaving.is_empty() and pond.pikes.is_empty() and total(pond.tally).taken == 0
}

test "pike that are added and removed in a pause are never seen" {
  var pond = Pond(1, each(0.2, 1.6, 6), rafts: [])
  for _ in 0..10 {
    pond.set_pike_count(3)
    pond.set_pike_count(1)
  }

  expect pond.leaving.is_empty() and pond.pikes == [Pike(pond.shore, 0)]
}
