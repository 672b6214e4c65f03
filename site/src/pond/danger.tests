import ../helpers/measures { bolting, lone_rafts, run_all_for, run_for, total }
import ../pike { Mode }

// ## Slaps

test "a slap across the pond goes unnoticed" {
  var pond = Pond(1, 1.6, rafts: [80], pike_count: 0)
  pond.slap(vec2(70, 0))
  for _ in 0..3 {
    run_for(edit pond, 1)
    expect bolting(pond) == 0
  }
}

test "however much the water is slapped, the beetles stay on the pond" {
  var pond = Pond(1, each(0.45, 1.6), rafts: [40, 40])
  for round in 0..30 {
    pond.slap(pond.beetles[round].at * 0.9)
    run_for(edit pond, 1)
    expect pond.beetles.all(beetle => pond.shore.has(beetle.at))
  }
}

fn run_until_stalked(edit pond: Pond) {
  while pond.pikes[0].mode != :stalking { pond.step() }
}

test "a slap near the pike calls off its hunt, and a far one doesn't" {
  var pond = Pond(1, 1.6, rafts: [80])
  run_until_stalked(edit pond)
  snout = pond.pikes[0].at
  pond.slap(snout + vec2(40, 0))
  expect pond.pikes[0].mode == :stalking
  pond.slap(snout + vec2(10, 0))
  expect pond.pikes[0].mode == :diving
}

test "a slap drives off only the pike that it's near" {
  var pond = Pond(1, 1.6, rafts: [20], pike_count: 3)
  near = each(0..3)
  pond.slap(pond.pikes[near].at)
  for k, pike in pond.pikes {
    expect pike.mode == if k == near { Mode.diving } else { Mode.prowling }
  }
}

// ## Hunting

test "beetles feel the pike coming before it strikes" {
  set_time_limit(2m)
  var ponds = lone_rafts(8, pike_count: 1)
  for edit pond in ponds {
    run_until_stalked(edit pond)
    expect pond.beetles.all(beetle => beetle.nerves.fear() == 0)
    while pond.pikes[0].mode == :stalking { pond.step() }
    expect pond.pikes[0].mode == :lunging and bolting(pond) == 0
  }

  // About twelve in each raft are wary by now.
  expect ponds.sum(pond => pond.beetles.count(beetle => beetle.nerves.fear() > 10)) >= 8 * 6
}

test "the pike takes beetles from the rim, and newcomers keep up the numbers" {
  set_time_limit(5m)
  var ponds = lone_rafts(6, pike_count: 1)
  run_all_for(edit ponds, 240)
  for pond in ponds {
    expect pond.tally.rim.taken >= 3
    expect pond.beetles.size == 80 and pond.larder.lost > 0
  }

  // About one catch in 80, and one meal in 60, is of a beetle that felt itself to be in the middle.
  (rim, middle) = (ponds.map(pond => pond.tally.rim), ponds.map(pond => pond.tally.middle))
  expect rim.sum(score => score.taken) > middle.sum(score => score.taken) * 7
  expect rim.sum(score => score.meals) > middle.sum(score => score.meals) * 25
}

test "three pike go their own ways, and each of them hunts" {
  set_time_limit(5m)
  var pond = Pond(1, 1.6, pike_count: 3), has_lunged = [false; 3], together = 0
  for _ in 0..120 * steps_a_second {
    pond.step()
    for k, pike in pond.pikes {
      if pike.mode == :lunging { has_lunged[k] = true }
      if (pike.at - pond.pikes[(k + 1) % 3].at).length() < 15 { together += 1 }
    }
  }

  expect has_lunged.all(has => has) and together < 3 * 120 * steps_a_second / 10
}

// ## Being taken

test "a newcomer starts at the bank, with none of the food of the beetle that was taken" {
  var pond = Pond(1, 1.6, rafts: [80])
  reserve = pond.larder.reserves[7]
  pond.lose(7)
  expect pond.hunger(7) == 100 and pond.larder.lost == reserve > 0
  expect not pond.shore.has(pond.beetles[7].at * 1.02)
}

test "a beetle that two pike strike together is taken once" {
  var (pond, victim) = about_to_lose()
  pond.pikes.push(pond.pikes[0])
  pond.step()
  expect pond.pikes.all(pike => pike.mode == :diving) and pond.just_taken == [victim]
  expect total(pond.tally).taken == 1
}

test "two pike can each take a beetle in the same step" {
  var (pond, victim) = about_to_lose()
  other = (victim + 1) % 80

  // A second pike lunges at a beetle that's on its own, far from the first.
  var lone = placed([vec2(60, 40)]), pike = Pike(lone.shore, 1)
  while pike.mode != :lunging {
    _ = pike.hunt(step_seconds, lone.bodies())
    pike.swim(step_seconds, 0, lone.shore, lone.bodies())
  }

  pond.beetles[other] = Beetle(pike.at, vec2(1, 0), 1, 0.5)
  pond.pikes.push(pike)
  pond.step()
  expect pond.just_taken == [victim, other]
  expect pond.hunger(victim) == 100 and pond.hunger(other) == 100
  expect total(pond.tally).taken == 2
}
