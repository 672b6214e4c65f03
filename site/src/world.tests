import ./record { Change }

// Moves the world on to this second of the pond's time, at 60 frames a second.
fn play_until(edit world: World, second: Int, pace: F32 = 1) {
  while world.pond.steps < second * 60 { world.advance(step_seconds, pace) }
}

// The spot in the window of the very middle of the central raft.
fn central_raft(world: World) -> Vec2 {
  var total = Vec2.zero()
  for beetle in world.pond.beetles[..130] { total += beetle.at }
  (total / 130 / world.pond.shore.half_size + 1) / 2
}

test "beetles that are dyed in the middle come out to the rim, and go back in as they feed" {
  set_time_limit(5m)
  var world = World(1, 1.6)
  play_until(edit world, 30)
  world.obey(:dab(central_raft(world)))
  expect 15 <= world.dye.beetles.size <= 25 and world.dye.at_rim(world.pond) <= 2
  expect world.record.points.all(point => point.dyed is none)

  play_until(edit world, 240)
  shares = world.record.points[31..].map(point => point.dyed else panic("they're dyed"))
  peak = shares.find_where(share => share > 50) else panic("they never came out")
  expect peak < 120 and shares[peak..].any(share => share < 35)

  world.obey(:wash_off)
  play_until(edit world, 242)
  expect world.record.points[240..].map(point => point.dyed is none) == [false, true, true]
}

test "the record goes by pond time, through fast forward and a pause" {
  set_time_limit(10m)
  var world = World(1, 1.6)
  play_until(edit world, 100)
  play_until(edit world, 250, pace: 3)
  for _ in 0..600 { world.advance(step_seconds, 0) }
  play_until(edit world, 360)
  at_six = copy world.pond.tally
  play_until(edit world, 420, pace: 3)

  expect world.record.points.map(point => Int(point.second)) == List.filled_by(301, k => 120 + k)
  expect world.record.points.all(point => point.rim is not none and point.middle is not none)
  expect world.record.last_minute() == world.pond.tally.since(at_six)
  expect world.record.last_minute().rim.meals > 100
}

test "each change of conditions is marked at its moment, and choosing the same again isn't" {
  var world = World(1, 1.6)
  for setting in [Setting.midges(:usual), :pike(1), :midges(:absent)] { world.obey(:set(setting)) }
  play_until(edit world, 2)
  for setting in [Setting.pike(3), :midges(:usual), :pike(3)] { world.obey(:set(setting)) }
  expect world.pond.midges == :usual and world.pond.fish.size == 3
  expect world.record.changes == [
    Change { step: 0, setting: :midges(:absent) },
    Change { step: 120, setting: :pike(3) },
    Change { step: 120, setting: :midges(:usual) },
  ]
}
