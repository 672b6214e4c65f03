// What comes of the beetles' rules: rafts that hold together, sort themselves, and regroup.
import shading { Vec2, direction, vec2 }
import ./beetle { Beetle }
import ./helpers/measures {
  bolting, distance_of, distances, lone_rafts, mean, run_all_for, run_for, swirl,
}
import ./pond { Pond, set_down }

test "a raft holds together, and keeps swirling" {
  set_time_limit(2m)
  var ponds = lone_rafts(8), strays = 0, spreads = List<F32>(), swirls = List<F32>()
  for _ in 0..4 {
    run_all_for(edit ponds, 5)
    for pond in ponds {
      // A hungry beetle may leave to dash at food, but it stays within reach of the wakes.
      for k, distance in distances(pond) {
        if distance >= (if pond.hunger(k) > 70 { 30 } else { 20 }) { strays += 1 }
      }

      spreads.push(mean(distances(pond)))
      swirls.push(swirl(pond).abs())
    }
  }

  // Of these 2,560 sightings, about one is of a stray. The spread is about 8.6, and the swirl 0.92.
  expect strays <= 10
  expect 7.5 < mean(spreads) < 9.5
  expect swirls.all(amount => amount > 0.6) and mean(swirls) > 0.85
}

test "hungry beetles work outward, and full ones slip inward" {
  var pond = Pond(each(1, 2), 1.6, rafts: [80], pike_count: 0)
  run_for(edit pond, 20)
  expect distance_of(pond, 75, 100) > distance_of(pond, 0, 40) * 1.5
}

test "each beetle goes out to the rim to feed, and back in to digest" {
  set_time_limit(120s)
  var pond = Pond(1, 1.6, rafts: [80], pike_count: 0)
  var has_been_out = List.filled(80, false), has_come_back = List.filled(80, false)
  var meals = List<F32>(), everyone = List<F32>()
  for _ in 0..240 {
    run_for(edit pond, 1)
    usual = mean(distances(pond))
    for k, distance in distances(pond) {
      everyone.push(distance)
      if pond.beetles[k].since_meal < 1 { meals.push(distance) }
      if distance > usual * 1.3 { has_been_out[k] = true }
      if has_been_out[k] and distance < usual * 0.6 { has_come_back[k] = true }
    }
  }

  expect has_come_back.count(has => has) >= 70
  expect meals.size > 80 and mean(meals) > mean(everyone) * 1.4
}

test "the rafts stay apart, and are neither all starving nor all full, some minutes on" {
  set_time_limit(5m)
  var pond = Pond(1, 1.6)
  run_for(edit pond, 240)
  sizes = measures.rafts(pond)
  expect sizes[0] < 200 and sizes.count(size => size >= 40) >= 4

  hungers = List.filled_by(pond.beetles.size, k => pond.hunger(k))
  expect hungers.count(hunger => hunger < 30) > 80 and hungers.count(hunger => hunger > 70) > 80
}

// The mean size of each pond's largest raft.
fn largest_raft(ponds: [Pond]) -> F32 { mean(ponds.map(pond => F32(measures.rafts(pond)[0]))) }

// The mean number of beetles in each pond that are in a raft of ten or more.
fn in_rafts(ponds: [Pond]) -> F32 {
  mean(ponds.map(pond => F32(measures.rafts(pond).filter(size => size >= 10).sum())))
}

test "a slap scatters a raft, which then calms down and regroups" {
  set_time_limit(5m)
  var ponds = lone_rafts(24)
  for edit pond in ponds {
    run_for(edit pond, 5)
    spread = mean(distances(pond))
    expect bolting(pond) == 0

    pond.slap(measures.center(pond) + vec2(3, 0))
    run_for(edit pond, 1)
    expect bolting(pond) == 80 and mean(distances(pond)) > spread * 2

    run_for(edit pond, 4)
    expect bolting(pond) == 0
  }

  // Half a minute on, a raft may still be in two or three parts, but hardly any beetle is on its
  // own. These two means are about 66 and 77.
  run_all_for(edit ponds, 30)
  expect largest_raft(ponds) >= 50 and in_rafts(ponds) >= 73

  // After a minute, the parts have nearly always joined up. The means are about 77 and 78.6.
  run_all_for(edit ponds, 30)
  expect largest_raft(ponds) >= 70 and in_rafts(ponds) >= 76
}

// How long a beetle that's set down here takes to join a raft in the middle, up to five minutes.
fn seconds_to_rejoin(seed: Int, at: Vec2) -> Int {
  var pond = Pond(seed, 1.6, rafts: [60], pike_count: 0), seconds = 0
  set_down(edit pond, 0, Beetle(at, direction(F32(seed)), 1, shading.random(seed)))
  while seconds < 300 and (pond.beetles[0].at - measures.center(pond)).length() > 15 {
    run_for(edit pond, 1)
    seconds += 1
  }

  seconds
}

test "a stray finds its way back to a raft from anywhere on the pond" {
  set_time_limit(5m)
  waits = List.filled_by(24, k => seconds_to_rejoin(k, direction(F32(k) * 2.4) * vec2(80, 50)))

  // The mean is about 16 seconds, and the longest about 40.
  expect waits.sum() / waits.size <= 30 and waits.all(seconds => seconds < 180)
}
