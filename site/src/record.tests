import ./helpers/measures { total }
import ./tally { Score }

fn watch_for(edit pond: Pond, dye: Dye, edit record: Record, steps: Int) {
  for _ in 0..steps {
    pond.step()
    record.observe(pond, dye)
  }
}

test "at every step, the last minute has just the meals and the losses of its 3,600 steps" {
  set_time_limit(5m)
  var pond = Pond(1, 1.6, rafts: [40], midges: :swarm, pike_count: 3), record = Record(pond)

  // Each event is found from outside the tally, and kept with its step.
  var meals = List<Int>(), losses = List<Int>()
  for step in 1..=150 * 60 {
    before = copy pond.crumbs
    watch_for(edit pond, Dye(), edit record, 1)
    for crumb in before {
      if not pond.larder.afloat.has(crumb.id) and crumb.age < 2399 { meals.push(step) }
    }

    for _ in pond.just_taken { losses.push(step) }
    minute = total(record.last_minute())
    expect minute.meals == meals.count(at => at > step - 3600)
    expect minute.taken == losses.count(at => at > step - 3600)
  }

  expect meals.count(at => at < 5400) > 30 and losses.count(at => at < 5400) > 3
}

test "the rim and the middle are counted apart" {
  earlier = Tally { rim: Score { meals: 10, taken: 1 }, middle: Score { meals: 3, taken: 2 } }
  now = Tally { rim: Score { meals: 50, taken: 8 }, middle: Score { meals: 5, taken: 3 } }
  expect now.since(earlier)
    == Tally { rim: Score { meals: 40, taken: 7 }, middle: Score { meals: 2, taken: 1 } }
}

test "a point has the mean hungers and the dyed share of its own second" {
  var pond = Pond(1, 1.6, rafts: [80]), record = Record(pond), dye = Dye()
  dye.paint(pond, pond.beetles[0].at, pond.beetles[79].at)
  watch_for(edit pond, dye, edit record, 600)

  (deep, shallow) = (
    List.filled_by(80, k => k).filter(k => pond.beetles[k].place.depth() >= 55),
    List.filled_by(80, k => k).filter(k => pond.beetles[k].place.depth() < 55),
  )
  expect record.points.size == 11
  expect record.points[10] == Point {
    second: 10,
    rim: shallow.sum(k => Int(pond.hunger(k))) / shallow.size,
    middle: deep.sum(k => Int(pond.hunger(k))) / deep.size,
    dyed: shallow.count(k => dye.beetles.has(k)) * 100 / dye.beetles.size,
    washes: 0,
  }
}

test "there's nothing to record where there's nobody to measure" {
  var pond = Pond(1, 1.6, rafts: [1], pike_count: 0), record = Record(pond)
  watch_for(edit pond, Dye(), edit record, 120)
  expect record.points.all(
    point => point.rim is not none and point.middle is none and point.dyed is none
  )
}

test "a change is kept for as long as its moment is on the chart" {
  var pond = Pond(1, 1.6, rafts: []), record = Record(pond)
  watch_for(edit pond, Dye(), edit record, 10 * 60 + 30)
  record.mark(pond, :pike(2))
  watch_for(edit pond, Dye(), edit record, 300 * 60)
  expect record.points[0].second == 10
    and record.changes == [Change { step: 630, setting: :pike(2) }]
  watch_for(edit pond, Dye(), edit record, 30)
  expect record.points[0].second == 11 and record.changes.is_empty()
}
