import ../helpers/measures { run_for, total }

// ## Bread and midges on the water

test "a midge lands on open water, and drifts with the breeze" {
  var pond = Pond(1, 1.6), midges = 0
  for _ in 0..10 * steps_a_second {
    (bodies, earlier) = (pond.bodies(), copy pond.crumbs)
    pond.step()
    for crumb in pond.crumbs {
      if earlier.first_where(was => was.id == crumb.id) is some(was) {
        expect 2.3 < (crumb.at - was.at).length() / step_seconds < 2.5
      } else {
        expect pond.shore.has(crumb.at) and bodies.all(body => (body.at - crumb.at).length() > 7)
        midges += 1
      }
    }
  }

  expect midges >= 20
}

test "bread beside a raft is all found and eaten" {
  var pond = Pond(1, 1.6, rafts: [80], pike_count: 0)
  run_for(edit pond, 5)
  pond.drop_bread(measures.center(pond) + vec2(-20, 0), 6)
  run_for(edit pond, 15)
  expect pond.crumbs.all(crumb => crumb.kind != :bread) and pond.larder.lost == 0
}

test "bread that nobody finds sinks, and there's a limit to how much floats" {
  var pond = Pond(1, 1.6, rafts: [])
  pond.drop_bread(Vec2.zero(), 1000)
  expect pond.crumbs.size == 300 and pond.larder.afloat.size == 300
  run_for(edit pond, 40)
  expect pond.crumbs.is_empty() and pond.larder.lost == pond.larder.supplied
}

// ## Each crumb is eaten once, and whole

fn values_afloat(pond: Pond) -> List<Int> {
  pond.crumbs.map(crumb => pond.larder.afloat.get(crumb.id) else panic("it's afloat"))
}

test "in one step, each crumb goes whole to its nearest beetle, and is counted once" {
  var pond = placed([vec2(0, 0), vec2(1.5, 0), vec2(30, 0)])
  pond.larder = Larder([10, 80, 0])
  for (value, at) in [
    (41, vec2(0.6, 0)), (52, vec2(0.9, 0)), (63, vec2(1.5, 1.2)), (74, vec2(30, 1.4)),
  ] {
    pond.drop(:bread, Value(value), at, Vec2.zero())
  }

  pond.step()
  expect pond.larder.reserves == [10 + 41, 80 + 52 + 63, 0]
  expect pond.crumbs.size == 1 and pond.larder.afloat.values() == [74]
  expect pond.beetles.map(beetle => beetle.since_meal < 1) == [true, true, false]
  expect pond.tally == Tally { rim: tally.Score { meals: 3 } }

  // Nothing is eaten twice.
  pond.step()
  expect pond.larder.reserves == [51, 195, 0] and pond.tally.rim.meals == 3
}

test "an empty beetle eats three crumbs that it reaches together" {
  var pond = at_table([0], [40, 55, 70])
  pond.step()
  expect pond.larder.reserves == [165] and total(pond.tally).meals == 3
}

test "a beetle that's taken as it eats takes the whole crumb with it" {
  var (before, victim) = about_to_lose()
  (reserve, lost) = (before.larder.reserves[victim], before.larder.lost)
  drop_on(edit before, victim, :bread, 55)
  before.step()
  expect before.just_taken == [victim] and before.larder.reserves[victim] == 0
  expect before.larder.lost == lost + reserve + 55
}

type Helpings = List<u8> where it.size <= 8
type Diners = List<u8> where 1 <= it.size <= 3

test "crumbs are shared out as a plain model says" (diners: Diners, helpings: Helpings) {
  var reserves = diners.map(amount => Size(amount % 201)), left = List<Int>()
  values = helpings.map(helping => 100 - Int(helping) % 61)
  var pond = at_table(reserves, values)
  pond.step()

  for value in values {
    if reserves.find_where(amount => amount + value <= 200) is some(k) {
      reserves[k] += value
    } else {
      left.push(value)
    }
  }

  expect pond.larder.reserves == reserves and values_afloat(pond) == left
  expect total(pond.tally).meals == values.size - left.size
}

// ## No beetle ever holds more than 200

test "a beetle can eat its way to exactly 200" {
  var pond = at_table([130], [70])
  pond.step()
  expect pond.larder.reserves == [200] and pond.hunger(0) == 0
  expect total(pond.tally).meals == 1 and pond.crumbs.is_empty()
}

test "bread or a midge that won't fit is left whole, and is no meal" {
  reserve = each(126, 199, 200)
  var pond = at_table([reserve], [75], kind: each(food.Kind.bread, food.Kind.midge))
  pond.step()
  expect pond.larder.reserves == [reserve] and values_afloat(pond) == [75]
  expect total(pond.tally).meals == 0 and pond.beetles[0].since_meal > 2
}

test "of a tap's eight crumbs, the nearest beetle eats those that fit, and the next has the rest" {
  var pond = at_table([20, 90], [70, 60, 55, 45, 70, 40, 65, 50])
  pond.step()
  expect pond.larder.reserves == [20 + 70 + 60 + 45, 90 + 55 + 40]
  expect values_afloat(pond) == [70, 65, 50] and total(pond.tally).meals == 5
}

test "a beetle eats a crumb that it left, once it has burned enough" {
  var pond = at_table([146], [55])
  pond.step()
  expect total(pond.tally).meals == 0
  pond.larder.digest(0)
  pond.step()
  expect pond.larder.reserves == [144 + 55] and total(pond.tally).meals == 1
}

test "a raft that's tapped 120 times in a swarm fills up to 200, and no further" {
  set_time_limit(2m)
  var pond = Pond(1, 1.6, rafts: [80], midges: :swarm), most = 0
  for tap in 0..120 {
    pond.drop_bread(pond.beetles[tap % 80].at, 8)
    for _ in 0..30 {
      pond.step()
      most = max(most, pond.larder.reserves.max() else 0)
    }
  }

  expect most == 200
}
