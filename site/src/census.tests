import ./helpers/measures { lone_rafts, run_all_for }

test "the rim is hungrier than the middle, and gets the meals" {
  set_time_limit(2m)
  var ponds = lone_rafts(8), lead = 0, rim_meals = 0, middle_meals = 0
  run_all_for(edit ponds, 30)
  for pond in ponds {
    [rim, middle] = take_census(pond)[..] else panic("there are two zones")
    expect (rim.zone, middle.zone) == (:rim, :middle)
    lead += (rim.hunger else 0) - (middle.hunger else 100)
    rim_meals += rim.score.meals
    middle_meals += middle.score.meals
  }

  // In each pond, the rim is hungrier by about 36, and has had about 15 meals.
  expect lead > 8 * 28
  expect rim_meals > 8 * 10 and middle_meals <= 2
}

test "the census counts each beetle in its own zone" {
  var pond = Pond(1, 1.6, rafts: [80])
  measures.run_for(edit pond, 10)
  var shallow = List<Int>(), deep = List<Int>()
  for k, beetle in pond.beetles {
    if beetle.place.depth() < 55 { shallow.push(pond.hunger(k)) } else { deep.push(pond.hunger(k)) }
  }

  [rim, middle] = take_census(pond)[..] else panic("there are two zones")
  expect rim.hunger == shallow.sum() / shallow.size and middle.hunger == deep.sum() / deep.size
  expect rim.score == pond.tally.rim and middle.score == pond.tally.middle
}

test "an empty zone has no hunger to show" {
  expect take_census(Pond(1, 1.6, rafts: [])).all(zone => zone.hunger is none)
}

test "three minutes into a visit, the rim is about 70% hungry, and has had nearly all the meals" {
  set_time_limit(5m)
  var pond = Pond(1, each(1.6, 390.0 / 800))
  measures.run_for(edit pond, 180)
  [rim, middle] = take_census(pond)[..] else panic("there are two zones")
  (some(outer), some(inner)) = (rim.hunger, middle.hunger) else panic("both have beetles")

  // The rim is usually 70 to 75% hungry and the middle about 40%, with under one meal in 100.
  expect 63 <= outer <= 77 and inner <= outer - 20
  expect rim.score.meals > middle.score.meals * 19
}
