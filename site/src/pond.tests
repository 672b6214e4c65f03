import ./diary { Diary }
import ./watching { distance_of, distances, lone_rafts, mean, run_all_for, run_for, swirl }

test "a raft holds together, and keeps swirling" {
  set_time_limit(2m)
  var worlds = lone_rafts(8), strays = 0, spreads = List<F32>(), swirls = List<F32>()
  for _ in 0..4 {
    run_all_for(edit worlds, 5)
    for world in worlds {
      // A hungry beetle may leave to dash at food, but it stays within reach of the wakes.
      for k, distance in distances(world) {
        if distance >= (if world.hunger(k) > 70 { 30 } else { 20 }) { strays += 1 }
      }

      spreads.push(mean(distances(world)))
      swirls.push(swirl(world).abs())
    }
  }

  // Of these 2,560 sightings, about one is of a stray. The spread is about 8.6, and the swirl 0.92.
  expect strays <= 10
  expect 7.5 < mean(spreads) < 9.5
  expect swirls.all(amount => amount > 0.6) and mean(swirls) > 0.85
}

test "hungry beetles work outward, and full ones slip inward" {
  var world = Pond(each(1, 2), 1.6, rafts: [80], pike: 0)
  run_for(edit world, 20)
  expect distance_of(world, 75, 100) > distance_of(world, 0, 40) * 1.5
}

test "each beetle goes out to the rim to feed, and back in to digest" {
  set_time_limit(120s)
  var world = Pond(1, 1.6, rafts: [80], pike: 0)
  var has_been_out = List.filled(80, false), has_come_back = List.filled(80, false)
  var meals = List<F32>(), everyone = List<F32>()
  for _ in 0..240 {
    run_for(edit world, 1)
    usual = mean(distances(world))
    for k, distance in distances(world) {
      everyone.push(distance)
      if world.beetles[k].since_meal < 1 { meals.push(distance) }
      if distance > usual * 1.3 { has_been_out[k] = true }
      if has_been_out[k] and distance < usual * 0.6 { has_come_back[k] = true }
    }
  }

  expect has_come_back.count(has => has) >= 70
  expect meals.size > 80 and mean(meals) > mean(everyone) * 1.4
}

test "bread beside a raft is all found and eaten" {
  var world = Pond(1, 1.6, rafts: [80], pike: 0)
  run_for(edit world, 5)
  world.drop_bread(watching.center(world) + vec2(-20, 0), 6)
  run_for(edit world, 15)
  expect world.crumbs.all(crumb => crumb.kind != :bread) and world.larder.lost == 0
}

test "bread that nobody finds sinks, and there's a limit to how much floats" {
  var world = Pond(1, 1.6, rafts: [])
  world.drop_bread(Vec2.zero(), 1000)
  expect world.crumbs.size == 300 and world.larder.afloat.size == 300
  run_for(edit world, 40)
  expect world.crumbs.is_empty() and world.larder.lost == world.larder.supplied
}

fn bolting(world: Pond) -> Int { world.beetles.count(beetle => beetle.nerves.is_bolting()) }

// The mean size of each pond's largest raft.
fn largest_raft(worlds: [Pond]) -> F32 { mean(worlds.map(world => F32(watching.rafts(world)[0]))) }

// The mean number of beetles in each pond that are in a raft of ten or more.
fn in_rafts(worlds: [Pond]) -> F32 {
  mean(worlds.map(world => F32(watching.rafts(world).filter(size => size >= 10).sum())))
}

test "a slap scatters a raft, which then calms down and regroups" {
  set_time_limit(5m)
  var worlds = lone_rafts(24)
  for edit world in worlds {
    run_for(edit world, 5)
    spread = mean(distances(world))
    expect bolting(world) == 0

    world.slap(watching.center(world) + vec2(3, 0))
    run_for(edit world, 1)
    expect bolting(world) == 80 and mean(distances(world)) > spread * 2

    run_for(edit world, 4)
    expect bolting(world) == 0
  }

  // Half a minute on, a raft may still be in two or three parts, but hardly any beetle is on its
  // own. These two means are about 66 and 77.
  run_all_for(edit worlds, 30)
  expect largest_raft(worlds) >= 50 and in_rafts(worlds) >= 73

  // After a minute, the parts have nearly always joined up. The means are about 77 and 78.6.
  run_all_for(edit worlds, 30)
  expect largest_raft(worlds) >= 70 and in_rafts(worlds) >= 76
}

test "a slap across the pond goes unnoticed" {
  var world = Pond(1, 1.6, rafts: [80], pike: 0)
  world.slap(vec2(70, 0))
  for _ in 0..3 {
    run_for(edit world, 1)
    expect bolting(world) == 0
  }
}

test "however much the water is slapped, the beetles stay on the pond" {
  var world = Pond(1, each(0.45, 1.6), rafts: [40, 40])
  for round in 0..30 {
    world.slap(world.beetles[round].at * 0.9)
    run_for(edit world, 1)
    expect world.beetles.all(beetle => world.shore.has(beetle.at))
  }
}

test "the fish takes beetles from the rim, and newcomers keep up the numbers" {
  set_time_limit(5m)
  var worlds = lone_rafts(6, pike: 1)
  run_all_for(edit worlds, 240)
  for world in worlds {
    expect world.tally.rim.taken >= 3
    expect world.beetles.size == 80 and world.larder.lost > 0
  }

  // About one catch in 80, and one meal in 60, is of a beetle that felt itself to be in the middle.
  (rim, middle) = (worlds.map(world => world.tally.rim), worlds.map(world => world.tally.middle))
  expect rim.sum(score => score.taken) > middle.sum(score => score.taken) * 7
  expect rim.sum(score => score.meals) > middle.sum(score => score.meals) * 25
}

fn run_until_stalked(edit world: Pond) {
  while world.fish[0].mode != :stalking { world.step() }
}

test "beetles feel the fish coming before it strikes" {
  set_time_limit(2m)
  var worlds = lone_rafts(8, pike: 1)
  for edit world in worlds {
    run_until_stalked(edit world)
    expect world.beetles.all(beetle => beetle.nerves.fear() == 0)
    while world.fish[0].mode == :stalking { world.step() }
    expect world.fish[0].mode == :lunging and bolting(world) == 0
  }

  // About twelve in each raft are wary by now.
  expect worlds.sum(world => world.beetles.count(beetle => beetle.nerves.fear() > 10)) >= 8 * 6
}

test "a slap near the fish calls off its hunt, and a far one doesn't" {
  var world = Pond(1, 1.6, rafts: [80])
  run_until_stalked(edit world)
  snout = world.fish[0].at
  world.slap(snout + vec2(40, 0))
  expect world.fish[0].mode == :stalking
  world.slap(snout + vec2(10, 0))
  expect world.fish[0].mode == :diving
}

test "the rafts stay apart, and are neither all starving nor all full, some minutes on" {
  set_time_limit(5m)
  var world = Pond(1, 1.6)
  run_for(edit world, 240)
  sizes = watching.rafts(world)
  expect sizes[0] < 200 and sizes.count(size => size >= 40) >= 4

  hungers = List.filled_by(world.beetles.size, k => world.hunger(k))
  expect hungers.count(hunger => hunger < 30) > 80 and hungers.count(hunger => hunger > 70) > 80
}

test "when the window changes shape, the beetles swim back into it" {
  var world = Pond(1, 2.4, rafts: [30, 30, 30])
  world.reshape(0.45)
  expect world.beetles.any(beetle => not world.shore.has(beetle.at))
  run_for(edit world, 10)
  expect world.beetles.all(beetle => world.shore.has(beetle.at))
}

test "a newcomer starts at the bank, with none of the food of the beetle that was taken" {
  var world = Pond(1, 1.6, rafts: [80])
  reserve = world.larder.reserves[7]
  world.lose(7)
  expect world.hunger(7) == 100 and world.larder.lost == reserve > 0
  expect not world.shore.has(world.beetles[7].at * 1.02)
}

// A pond with nothing in it but beetles at these places.
fn placed(places: [Vec2]) -> Pond {
  var world = Pond(1, 1.6, rafts: [places.size], pike: 0)
  for k, at in places { world.beetles[k] = Beetle(at, vec2(1, 0), 1, 0.5) }
  world
}

test "in the pond, a beetle sees another that's 4.99 off, and not one that's 5.01 off" {
  (here, way) = (vec2(20, -10), direction(F32(each(0..6))))
  var near = placed([here, here + way * 4.99]), far = placed([here, here + way * 5.01])

  // The first beetle thinks in the fifth step.
  (near.steps, far.steps) = (4, 4)
  near.step()
  far.step()
  expect near.beetles[0].place.inward().dot(way) > 0.999
  expect far.beetles[0].place.inward() == Vec2.zero()
}

test "each beetle leaves a wake every second and a half, just where it is" {
  var world = Pond(1, 1.6, rafts: [20]), wakes = List.filled(20, 0)
  for _ in 0..180 {
    world.step()
    for ring in world.ripples.filter(ring => ring.cause == :wake and ring.radius == 0) {
      maker = world.beetles.find_where(beetle => beetle.at == ring.origin)
      expect ring.maker == maker
      wakes[maker else panic("a wake came from where no beetle is")] += 1
    }
  }

  expect wakes.all(count => count == 2)
}

test "in one step, each crumb goes whole to its nearest beetle, and is counted once" {
  var world = placed([vec2(0, 0), vec2(1.5, 0), vec2(30, 0)])
  world.larder = Larder([10, 80, 0])
  for (value, at) in [
    (41, vec2(0.6, 0)), (52, vec2(0.9, 0)), (63, vec2(1.5, 1.2)), (74, vec2(30, 1.4)),
  ] {
    world.drop(:bread, Value(value), at, Vec2.zero())
  }

  world.step()
  expect world.larder.reserves == [10 + 41, 80 + 52 + 63, 0]
  expect world.crumbs.size == 1 and world.larder.afloat.values() == [74]
  expect world.beetles.map(beetle => beetle.since_meal < 1) == [true, true, false]
  expect world.tally == Tally { rim: tally.Score { meals: 3 } }

  // Nothing is eaten twice.
  world.step()
  expect world.larder.reserves == [51, 195, 0] and world.tally.rim.meals == 3
}

test "a beetle that eats nothing burns 3 in four seconds, and a stuffed one twice that" {
  var world = placed([vec2(0, 0), vec2(30, 0), vec2(-30, 0)])
  world.larder = Larder([50, 150, 2])
  run_for(edit world, 4)
  expect world.larder.reserves == [47, 144, 0]
}

// Beetles that hold these amounts, in a row, with crumbs of these values just beside the first. All
// of them are within reach, and none digests in the next step.
fn at_table(held: List<Size>, values: [Int], kind: food.Kind = :bread) -> Pond {
  var world = placed(List.filled_by(held.size, k => vec2(F32(k) * 0.3, 0)))
  world.set_midges(:absent)
  world.larder = Larder(held)
  for value in values { world.drop(kind, Value(value), vec2(-0.2, 0), Vec2.zero()) }
  world
}

fn meals_in(world: Pond) -> Int { world.tally.rim.meals + world.tally.middle.meals }

fn values_afloat(world: Pond) -> List<Int> {
  world.crumbs.map(crumb => world.larder.afloat.get(crumb.id) else panic("it's afloat"))
}

test "a followed beetle's diary has what it holds, along with its hunger" {
  var world = at_table([30], [55]), story = Diary(world, 0)
  expect (story.now.held, story.now.hunger) == (30, 70)
  world.step()
  story.observe(world)
  expect (story.now.held, story.now.hunger) == (85, 15)
}

test "a beetle can eat its way to exactly 200" {
  var world = at_table([130], [70])
  world.step()
  expect world.larder.reserves == [200] and world.hunger(0) == 0
  expect meals_in(world) == 1 and world.crumbs.is_empty()
}

test "an empty beetle eats three crumbs that it reaches together" {
  var world = at_table([0], [40, 55, 70])
  world.step()
  expect world.larder.reserves == [165] and meals_in(world) == 3
}

test "bread or a midge that won't fit is left whole, and is no meal" {
  held = each(126, 199, 200)
  var world = at_table([held], [75], kind: each(food.Kind.bread, food.Kind.midge))
  world.step()
  expect world.larder.reserves == [held] and values_afloat(world) == [75]
  expect meals_in(world) == 0 and world.beetles[0].since_meal > 2
}

test "of a tap's eight crumbs, the nearest beetle eats those that fit, and the next has the rest" {
  var world = at_table([20, 90], [70, 60, 55, 45, 70, 40, 65, 50])
  world.step()
  expect world.larder.reserves == [20 + 70 + 60 + 45, 90 + 55 + 40]
  expect values_afloat(world) == [70, 65, 50] and meals_in(world) == 5
}

test "a beetle eats a crumb that it left, once it has burned enough" {
  var world = at_table([146], [55])
  world.step()
  expect meals_in(world) == 0
  world.larder.digest(0)
  world.step()
  expect world.larder.reserves == [144 + 55] and meals_in(world) == 1
}

type Helpings = List<u8> where it.size <= 8
type Diners = List<u8> where 1 <= it.size <= 3

test "crumbs are shared out as a plain model says" (diners: Diners, helpings: Helpings) {
  var held = diners.map(amount => Size(amount % 201)), left = List<Int>()
  values = helpings.map(helping => 100 - Int(helping) % 61)
  var world = at_table(held, values)
  world.step()

  for value in values {
    if held.find_where(amount => amount + value <= 200) is some(k) {
      held[k] += value
    } else {
      left.push(value)
    }
  }

  expect world.larder.reserves == held and values_afloat(world) == left
  expect meals_in(world) == values.size - left.size
}

test "a beetle that holds 200 burns 3 and then 2, and is hungry again in 60 to 70 seconds" {
  var world = at_table([200], []), amounts: List<Size> = [200]
  for _ in 0..60 * steps_a_second {
    world.step()
    if world.larder.reserves[0] != amounts.last() { amounts.push(world.larder.reserves[0]) }
  }

  expect amounts[..3] == [200, 197, 195] and world.hunger(0) == 0
  run_for(edit world, 10)
  expect world.hunger(0) > 0
}

test "a raft that's tapped 120 times in a swarm fills up to 200, and no further" {
  set_time_limit(2m)
  var world = Pond(1, 1.6, rafts: [80], midges: :swarm), most = 0
  for tap in 0..120 {
    world.drop_bread(world.beetles[tap % 80].at, 8)
    for _ in 0..30 {
      world.step()
      most = max(most, world.larder.reserves.max() else 0)
    }
  }

  expect most == 200
}

// A lone raft, in which the pike will take this beetle in the next step.
fn about_to_lose() -> (Pond, Size) {
  var world = Pond(1, 1.6, rafts: [80]), before = copy world
  while world.just_taken.is_empty() {
    before = copy world
    world.step()
  }

  (before, world.just_taken[0])
}

test "a beetle that's taken as it eats takes the whole crumb with it" {
  var (before, victim) = about_to_lose()
  (reserve, lost) = (before.larder.reserves[victim], before.larder.lost)
  before.drop(:bread, 55, before.beetles[victim].at, Vec2.zero())
  before.step()
  expect before.just_taken == [victim] and before.larder.reserves[victim] == 0
  expect before.larder.lost == lost + reserve + 55
}

test "the diary of a beetle that's taken keeps its last amount, whatever the newcomer eats" {
  set_time_limit(2m)
  var (world, victim) = about_to_lose()
  world.crumbs.clear()
  world.larder = Larder(List.filled(80, 12))
  var story = Diary(world, victim)
  for step in 0..60 * steps_a_second {
    if step == 30 * steps_a_second {
      world.drop(:midge, 100, world.beetles[victim].at, Vec2.zero())
    }

    world.step()
    story.observe(world)
    expect story.doing == :taken and story.now.held == 12
  }

  expect world.larder.reserves[victim] > 50
}

test "a midge lands on open water, and drifts with the breeze" {
  var world = Pond(1, 1.6), midges = 0
  for _ in 0..10 * steps_a_second {
    (bodies, earlier) = (world.bodies(), copy world.crumbs)
    world.step()
    for crumb in world.crumbs {
      if earlier.first_where(was => was.id == crumb.id) is some(was) {
        expect 2.3 < (crumb.at - was.at).length() / step_seconds < 2.5
      } else {
        expect world.shore.has(crumb.at) and bodies.all(body => (body.at - crumb.at).length() > 7)
        midges += 1
      }
    }
  }

  expect midges >= 20
}

test "a beetle that's alone on the pond doesn't take its own wake for a raft" {
  var world = placed([vec2(0, 0)])
  run_for(edit world, 2)
  expect world.beetles[0].place.inward() == Vec2.zero()
}

type Meddling = slap(i8, i8) | feed(i8, i8) | leave_alone
type Meddlings = List<Meddling> where 1 <= it.size <= 10

test "with no other beetle on the pond, nothing gives one a place in a raft" (
  start: (i8, i8),
  meddlings: Meddlings,
) {
  var world = placed([vec2(F32(start.0), F32(start.1)) * 0.4])
  for meddling in meddlings {
    at = world.beetles[0].at
    match meddling {
      :slap(x, y) => world.slap(at + vec2(F32(x), F32(y)) / 8)
      :feed(x, y) => world.drop_bread(at + vec2(F32(x), F32(y)) / 8, 8)
      :leave_alone => {}
    }

    run_for(edit world, 2)
    expect world.beetles[0].place == place.Place()
  }
}

// How long a beetle that's set down here takes to join a raft in the middle, up to five minutes.
fn seconds_to_rejoin(seed: Int, at: Vec2) -> Int {
  var world = Pond(seed, 1.6, rafts: [60], pike: 0), seconds = 0
  world.beetles[0] = Beetle(at, direction(F32(seed)), 1, shading.random(seed))
  while seconds < 300 and (world.beetles[0].at - watching.center(world)).length() > 15 {
    run_for(edit world, 1)
    seconds += 1
  }

  seconds
}

test "a stray finds its way back to a raft from anywhere on the pond" {
  set_time_limit(5m)
  waits = List.filled_by(24, k => seconds_to_rejoin(k, direction(F32(k) * 2.4) * vec2(80, 50)))

  // The mean is about 16 seconds, and the longest about 40.
  expect waits.sum() / waits.size <= 30 and waits.all(seconds => seconds < 180)
}

test "a beetle that two pike strike together is taken once" {
  var (world, victim) = about_to_lose()
  world.fish.push(world.fish[0])
  world.step()
  expect world.fish.all(pike => pike.mode == :diving) and world.just_taken == [victim]
  expect world.tally.rim.taken + world.tally.middle.taken == 1
}

test "two pike can each take a beetle in the same step" {
  var (world, victim) = about_to_lose()
  other = (victim + 1) % 80

  // A second pike lunges at a beetle that's on its own, far from the first.
  var lone = placed([vec2(60, 40)]), pike = Fish(lone.shore, 1)
  while pike.mode != :lunging {
    _ = pike.hunt(step_seconds, lone.bodies())
    pike.swim(step_seconds, 0, lone.shore, lone.bodies())
  }

  world.beetles[other] = Beetle(pike.at, vec2(1, 0), 1, 0.5)
  world.fish.push(pike)
  world.step()
  expect world.just_taken == [victim, other]
  expect world.hunger(victim) == 100 and world.hunger(other) == 100
  expect world.tally.rim.taken + world.tally.middle.taken == 2
}
