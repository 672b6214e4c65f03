import ./diary { Diary }
import ./helpers/measures {
  distance_of, distances, lone_rafts, mean, run_all_for, run_for, swirl, total,
}

test "a raft holds together, and keeps swirling" {
  set_time_limit(2m)
  var ponds = lone_rafts(8), strays = 0, spreads = List<F32>(), swirls = List<F32>()
  for _ in 0..4 {
    run_all_for(edit ponds, 5)
    for pond in ponds {
      // A hungry beetle may leave to dash at food, but it stays within reach of the wakes.
      for k, distance in distances(pond) {
        if distance >= (if pond.hunger(k) > 70 { 30 } else { 20 }) { strays += 1 }
      }

      spreads.push(mean(distances(pond)))
      swirls.push(swirl(pond).abs())
    }
  }

  // Of these 2,560 sightings, about one is of a stray. The spread is about 8.6, and the swirl 0.92.
  expect strays <= 10
  expect 7.5 < mean(spreads) < 9.5
  expect swirls.all(amount => amount > 0.6) and mean(swirls) > 0.85
}

test "hungry beetles work outward, and full ones slip inward" {
  var pond = Pond(each(1, 2), 1.6, rafts: [80], pike_count: 0)
  run_for(edit pond, 20)
  expect distance_of(pond, 75, 100) > distance_of(pond, 0, 40) * 1.5
}

test "each beetle goes out to the rim to feed, and back in to digest" {
  set_time_limit(120s)
  var pond = Pond(1, 1.6, rafts: [80], pike_count: 0)
  var has_been_out = List.filled(80, false), has_come_back = List.filled(80, false)
  var meals = List<F32>(), everyone = List<F32>()
  for _ in 0..240 {
    run_for(edit pond, 1)
    usual = mean(distances(pond))
    for k, distance in distances(pond) {
      everyone.push(distance)
      if pond.beetles[k].since_meal < 1 { meals.push(distance) }
      if distance > usual * 1.3 { has_been_out[k] = true }
      if has_been_out[k] and distance < usual * 0.6 { has_come_back[k] = true }
    }
  }

  expect has_come_back.count(has => has) >= 70
  expect meals.size > 80 and mean(meals) > mean(everyone) * 1.4
}

test "bread beside a raft is all found and eaten" {
  var pond = Pond(1, 1.6, rafts: [80], pike_count: 0)
  run_for(edit pond, 5)
  pond.drop_bread(measures.center(pond) + vec2(-20, 0), 6)
  run_for(edit pond, 15)
  expect pond.crumbs.all(crumb => crumb.kind != :bread) and pond.larder.lost == 0
}

test "bread that nobody finds sinks, and there's a limit to how much floats" {
  var pond = Pond(1, 1.6, rafts: [])
  pond.drop_bread(Vec2.zero(), 1000)
  expect pond.crumbs.size == 300 and pond.larder.afloat.size == 300
  run_for(edit pond, 40)
  expect pond.crumbs.is_empty() and pond.larder.lost == pond.larder.supplied
}

fn bolting(pond: Pond) -> Int { pond.beetles.count(beetle => beetle.nerves.is_bolting()) }

// The mean size of each pond's largest raft.
fn largest_raft(ponds: [Pond]) -> F32 { mean(ponds.map(pond => F32(measures.rafts(pond)[0]))) }

// The mean number of beetles in each pond that are in a raft of ten or more.
fn in_rafts(ponds: [Pond]) -> F32 {
  mean(ponds.map(pond => F32(measures.rafts(pond).filter(size => size >= 10).sum())))
}

test "a slap scatters a raft, which then calms down and regroups" {
  set_time_limit(5m)
  var ponds = lone_rafts(24)
  for edit pond in ponds {
    run_for(edit pond, 5)
    spread = mean(distances(pond))
    expect bolting(pond) == 0

    pond.slap(measures.center(pond) + vec2(3, 0))
    run_for(edit pond, 1)
    expect bolting(pond) == 80 and mean(distances(pond)) > spread * 2

    run_for(edit pond, 4)
    expect bolting(pond) == 0
  }

  // Half a minute on, a raft may still be in two or three parts, but hardly any beetle is on its
  // own. These two means are about 66 and 77.
  run_all_for(edit ponds, 30)
  expect largest_raft(ponds) >= 50 and in_rafts(ponds) >= 73

  // After a minute, the parts have nearly always joined up. The means are about 77 and 78.6.
  run_all_for(edit ponds, 30)
  expect largest_raft(ponds) >= 70 and in_rafts(ponds) >= 76
}

test "a slap across the pond goes unnoticed" {
  var pond = Pond(1, 1.6, rafts: [80], pike_count: 0)
  pond.slap(vec2(70, 0))
  for _ in 0..3 {
    run_for(edit pond, 1)
    expect bolting(pond) == 0
  }
}

test "however much the water is slapped, the beetles stay on the pond" {
  var pond = Pond(1, each(0.45, 1.6), rafts: [40, 40])
  for round in 0..30 {
    pond.slap(pond.beetles[round].at * 0.9)
    run_for(edit pond, 1)
    expect pond.beetles.all(beetle => pond.shore.has(beetle.at))
  }
}

test "the pike takes beetles from the rim, and newcomers keep up the numbers" {
  set_time_limit(5m)
  var ponds = lone_rafts(6, pike_count: 1)
  run_all_for(edit ponds, 240)
  for pond in ponds {
    expect pond.tally.rim.taken >= 3
    expect pond.beetles.size == 80 and pond.larder.lost > 0
  }

  // About one catch in 80, and one meal in 60, is of a beetle that felt itself to be in the middle.
  (rim, middle) = (ponds.map(pond => pond.tally.rim), ponds.map(pond => pond.tally.middle))
  expect rim.sum(score => score.taken) > middle.sum(score => score.taken) * 7
  expect rim.sum(score => score.meals) > middle.sum(score => score.meals) * 25
}

fn run_until_stalked(edit pond: Pond) {
  while pond.pikes[0].mode != :stalking { pond.step() }
}

test "beetles feel the pike coming before it strikes" {
  set_time_limit(2m)
  var ponds = lone_rafts(8, pike_count: 1)
  for edit pond in ponds {
    run_until_stalked(edit pond)
    expect pond.beetles.all(beetle => beetle.nerves.fear() == 0)
    while pond.pikes[0].mode == :stalking { pond.step() }
    expect pond.pikes[0].mode == :lunging and bolting(pond) == 0
  }

  // About twelve in each raft are wary by now.
  expect ponds.sum(pond => pond.beetles.count(beetle => beetle.nerves.fear() > 10)) >= 8 * 6
}

test "a slap near the pike calls off its hunt, and a far one doesn't" {
  var pond = Pond(1, 1.6, rafts: [80])
  run_until_stalked(edit pond)
  snout = pond.pikes[0].at
  pond.slap(snout + vec2(40, 0))
  expect pond.pikes[0].mode == :stalking
  pond.slap(snout + vec2(10, 0))
  expect pond.pikes[0].mode == :diving
}

test "the rafts stay apart, and are neither all starving nor all full, some minutes on" {
  set_time_limit(5m)
  var pond = Pond(1, 1.6)
  run_for(edit pond, 240)
  sizes = measures.rafts(pond)
  expect sizes[0] < 200 and sizes.count(size => size >= 40) >= 4

  hungers = List.filled_by(pond.beetles.size, k => pond.hunger(k))
  expect hungers.count(hunger => hunger < 30) > 80 and hungers.count(hunger => hunger > 70) > 80
}

test "when the window changes shape, the beetles swim back into it" {
  var pond = Pond(1, 2.4, rafts: [30, 30, 30])
  pond.reshape(0.45)
  expect pond.beetles.any(beetle => not pond.shore.has(beetle.at))
  run_for(edit pond, 10)
  expect pond.beetles.all(beetle => pond.shore.has(beetle.at))
}

test "a newcomer starts at the bank, with none of the food of the beetle that was taken" {
  var pond = Pond(1, 1.6, rafts: [80])
  reserve = pond.larder.reserves[7]
  pond.lose(7)
  expect pond.hunger(7) == 100 and pond.larder.lost == reserve > 0
  expect not pond.shore.has(pond.beetles[7].at * 1.02)
}

// A pond with nothing in it but beetles at these places.
fn placed(places: [Vec2]) -> Pond {
  var pond = Pond(1, 1.6, rafts: [places.size], pike_count: 0)
  for k, at in places { pond.beetles[k] = Beetle(at, vec2(1, 0), 1, 0.5) }
  pond
}

test "in the pond, a beetle sees another that's 4.99 off, and not one that's 5.01 off" {
  (here, way) = (vec2(20, -10), direction(F32(each(0..6))))
  var near = placed([here, here + way * 4.99]), far = placed([here, here + way * 5.01])

  // The first beetle thinks in the fifth step.
  (near.steps, far.steps) = (4, 4)
  near.step()
  far.step()
  expect near.beetles[0].place.inward().dot(way) > 0.999
  expect far.beetles[0].place.inward() == Vec2.zero()
}

test "each beetle leaves a wake every second and a half, just where it is" {
  var pond = Pond(1, 1.6, rafts: [20]), wakes = List.filled(20, 0)
  for _ in 0..180 {
    pond.step()
    for ring in pond.ripples.filter(ring => ring.cause == :wake and ring.radius == 0) {
      maker = pond.beetles.find_where(beetle => beetle.at == ring.origin)
      expect ring.maker == maker
      wakes[maker else panic("a wake came from where no beetle is")] += 1
    }
  }

  expect wakes.all(count => count == 2)
}

test "in one step, each crumb goes whole to its nearest beetle, and is counted once" {
  var pond = placed([vec2(0, 0), vec2(1.5, 0), vec2(30, 0)])
  pond.larder = Larder([10, 80, 0])
  for (value, at) in [
    (41, vec2(0.6, 0)), (52, vec2(0.9, 0)), (63, vec2(1.5, 1.2)), (74, vec2(30, 1.4)),
  ] {
    pond.drop(:bread, Value(value), at, Vec2.zero())
  }

  pond.step()
  expect pond.larder.reserves == [10 + 41, 80 + 52 + 63, 0]
  expect pond.crumbs.size == 1 and pond.larder.afloat.values() == [74]
  expect pond.beetles.map(beetle => beetle.since_meal < 1) == [true, true, false]
  expect pond.tally == Tally { rim: tally.Score { meals: 3 } }

  // Nothing is eaten twice.
  pond.step()
  expect pond.larder.reserves == [51, 195, 0] and pond.tally.rim.meals == 3
}

test "a beetle that eats nothing burns 3 in four seconds, and a stuffed one twice that" {
  var pond = placed([vec2(0, 0), vec2(30, 0), vec2(-30, 0)])
  pond.larder = Larder([50, 150, 2])
  run_for(edit pond, 4)
  expect pond.larder.reserves == [47, 144, 0]
}

// Beetles that hold these amounts, in a row, with crumbs of these values just beside the first. All
// of them are within reach, and none digests in the next step.
fn at_table(reserves: List<Size>, values: [Int], kind: food.Kind = :bread) -> Pond {
  var pond = placed(List.filled_by(reserves.size, k => vec2(F32(k) * 0.3, 0)))
  pond.set_midges(:absent)
  pond.larder = Larder(reserves)
  for value in values { pond.drop(kind, Value(value), vec2(-0.2, 0), Vec2.zero()) }
  pond
}

fn values_afloat(pond: Pond) -> List<Int> {
  pond.crumbs.map(crumb => pond.larder.afloat.get(crumb.id) else panic("it's afloat"))
}

test "a followed beetle's diary has what it holds, along with its hunger" {
  var pond = at_table([30], [55]), diary = Diary(pond, 0)
  expect (diary.now.reserve, diary.now.hunger) == (30, 70)
  pond.step()
  diary.observe(pond)
  expect (diary.now.reserve, diary.now.hunger) == (85, 15)
}

test "a beetle can eat its way to exactly 200" {
  var pond = at_table([130], [70])
  pond.step()
  expect pond.larder.reserves == [200] and pond.hunger(0) == 0
  expect total(pond.tally).meals == 1 and pond.crumbs.is_empty()
}

test "an empty beetle eats three crumbs that it reaches together" {
  var pond = at_table([0], [40, 55, 70])
  pond.step()
  expect pond.larder.reserves == [165] and total(pond.tally).meals == 3
}

test "bread or a midge that won't fit is left whole, and is no meal" {
  reserve = each(126, 199, 200)
  var pond = at_table([reserve], [75], kind: each(food.Kind.bread, food.Kind.midge))
  pond.step()
  expect pond.larder.reserves == [reserve] and values_afloat(pond) == [75]
  expect total(pond.tally).meals == 0 and pond.beetles[0].since_meal > 2
}

test "of a tap's eight crumbs, the nearest beetle eats those that fit, and the next has the rest" {
  var pond = at_table([20, 90], [70, 60, 55, 45, 70, 40, 65, 50])
  pond.step()
  expect pond.larder.reserves == [20 + 70 + 60 + 45, 90 + 55 + 40]
  expect values_afloat(pond) == [70, 65, 50] and total(pond.tally).meals == 5
}

test "a beetle eats a crumb that it left, once it has burned enough" {
  var pond = at_table([146], [55])
  pond.step()
  expect total(pond.tally).meals == 0
  pond.larder.digest(0)
  pond.step()
  expect pond.larder.reserves == [144 + 55] and total(pond.tally).meals == 1
}

type Helpings = List<u8> where it.size <= 8
type Diners = List<u8> where 1 <= it.size <= 3

test "crumbs are shared out as a plain model says" (diners: Diners, helpings: Helpings) {
  var reserves = diners.map(amount => Size(amount % 201)), left = List<Int>()
  values = helpings.map(helping => 100 - Int(helping) % 61)
  var pond = at_table(reserves, values)
  pond.step()

  for value in values {
    if reserves.find_where(amount => amount + value <= 200) is some(k) {
      reserves[k] += value
    } else {
      left.push(value)
    }
  }

  expect pond.larder.reserves == reserves and values_afloat(pond) == left
  expect total(pond.tally).meals == values.size - left.size
}

test "a beetle that holds 200 burns 3 and then 2, and is hungry again in 60 to 70 seconds" {
  var pond = at_table([200], []), amounts: List<Size> = [200]
  for _ in 0..60 * steps_a_second {
    pond.step()
    if pond.larder.reserves[0] != amounts.last() { amounts.push(pond.larder.reserves[0]) }
  }

  expect amounts[..3] == [200, 197, 195] and pond.hunger(0) == 0
  run_for(edit pond, 10)
  expect pond.hunger(0) > 0
}

test "a raft that's tapped 120 times in a swarm fills up to 200, and no further" {
  set_time_limit(2m)
  var pond = Pond(1, 1.6, rafts: [80], midges: :swarm), most = 0
  for tap in 0..120 {
    pond.drop_bread(pond.beetles[tap % 80].at, 8)
    for _ in 0..30 {
      pond.step()
      most = max(most, pond.larder.reserves.max() else 0)
    }
  }

  expect most == 200
}

// A lone raft, in which the pike will take this beetle in the next step.
fn about_to_lose() -> (Pond, Size) {
  var pond = Pond(1, 1.6, rafts: [80]), before = copy pond
  while pond.just_taken.is_empty() {
    before = copy pond
    pond.step()
  }

  (before, pond.just_taken[0])
}

test "a beetle that's taken as it eats takes the whole crumb with it" {
  var (before, victim) = about_to_lose()
  (reserve, lost) = (before.larder.reserves[victim], before.larder.lost)
  before.drop(:bread, 55, before.beetles[victim].at, Vec2.zero())
  before.step()
  expect before.just_taken == [victim] and before.larder.reserves[victim] == 0
  expect before.larder.lost == lost + reserve + 55
}

test "the diary of a beetle that's taken keeps its last amount, whatever the newcomer eats" {
  set_time_limit(2m)
  var (pond, victim) = about_to_lose()
  pond.crumbs.clear()
  pond.larder = Larder(List.filled(80, 12))
  var diary = Diary(pond, victim)
  for step in 0..60 * steps_a_second {
    if step == 30 * steps_a_second { pond.drop(:midge, 100, pond.beetles[victim].at, Vec2.zero()) }

    pond.step()
    diary.observe(pond)
    expect diary.doing == :taken and diary.now.reserve == 12
  }

  expect pond.larder.reserves[victim] > 50
}

test "a midge lands on open water, and drifts with the breeze" {
  var pond = Pond(1, 1.6), midges = 0
  for _ in 0..10 * steps_a_second {
    (bodies, earlier) = (pond.bodies(), copy pond.crumbs)
    pond.step()
    for crumb in pond.crumbs {
      if earlier.first_where(was => was.id == crumb.id) is some(was) {
        expect 2.3 < (crumb.at - was.at).length() / step_seconds < 2.5
      } else {
        expect pond.shore.has(crumb.at) and bodies.all(body => (body.at - crumb.at).length() > 7)
        midges += 1
      }
    }
  }

  expect midges >= 20
}

test "a beetle that's alone on the pond doesn't take its own wake for a raft" {
  var pond = placed([vec2(0, 0)])
  run_for(edit pond, 2)
  expect pond.beetles[0].place.inward() == Vec2.zero()
}

type Meddling = slap(i8, i8) | feed(i8, i8) | leave_alone
type Meddlings = List<Meddling> where 1 <= it.size <= 10

test "with no other beetle on the pond, nothing gives one a place in a raft" (
  start: (i8, i8),
  meddlings: Meddlings,
) {
  var pond = placed([vec2(F32(start.0), F32(start.1)) * 0.4])
  for meddling in meddlings {
    at = pond.beetles[0].at
    match meddling {
      :slap(x, y) => pond.slap(at + vec2(F32(x), F32(y)) / 8)
      :feed(x, y) => pond.drop_bread(at + vec2(F32(x), F32(y)) / 8, 8)
      :leave_alone => {}
    }

    run_for(edit pond, 2)
    expect pond.beetles[0].place == place.Place()
  }
}

// How long a beetle that's set down here takes to join a raft in the middle, up to five minutes.
fn seconds_to_rejoin(seed: Int, at: Vec2) -> Int {
  var pond = Pond(seed, 1.6, rafts: [60], pike_count: 0), seconds = 0
  pond.beetles[0] = Beetle(at, direction(F32(seed)), 1, shading.random(seed))
  while seconds < 300 and (pond.beetles[0].at - measures.center(pond)).length() > 15 {
    run_for(edit pond, 1)
    seconds += 1
  }

  seconds
}

test "a stray finds its way back to a raft from anywhere on the pond" {
  set_time_limit(5m)
  waits = List.filled_by(24, k => seconds_to_rejoin(k, direction(F32(k) * 2.4) * vec2(80, 50)))

  // The mean is about 16 seconds, and the longest about 40.
  expect waits.sum() / waits.size <= 30 and waits.all(seconds => seconds < 180)
}

test "a beetle that two pike strike together is taken once" {
  var (pond, victim) = about_to_lose()
  pond.pikes.push(pond.pikes[0])
  pond.step()
  expect pond.pikes.all(pike => pike.mode == :diving) and pond.just_taken == [victim]
  expect total(pond.tally).taken == 1
}

test "two pike can each take a beetle in the same step" {
  var (pond, victim) = about_to_lose()
  other = (victim + 1) % 80

  // A second pike lunges at a beetle that's on its own, far from the first.
  var lone = placed([vec2(60, 40)]), pike = Pike(lone.shore, 1)
  while pike.mode != :lunging {
    _ = pike.hunt(step_seconds, lone.bodies())
    pike.swim(step_seconds, 0, lone.shore, lone.bodies())
  }

  pond.beetles[other] = Beetle(pike.at, vec2(1, 0), 1, 0.5)
  pond.pikes.push(pike)
  pond.step()
  expect pond.just_taken == [victim, other]
  expect pond.hunger(victim) == 100 and pond.hunger(other) == 100
  expect total(pond.tally).taken == 2
}
