import ./watching { run_for }

test "the rim is hungrier than the middle, and gets the meals" {
  var world = Pond(1, 1.6, rafts: [80], has_fish: false)
  run_for(edit world, 30)
  [rim, middle] = take_census(world)[..] else panic("there are two zones")
  expect (rim.zone, middle.zone) == (:rim, :middle)
  expect (rim.hunger else 0) > (middle.hunger else 100) + 25
  expect rim.score.meals > 5 and middle.score.meals == 0
}

test "an empty zone has no hunger to show" {
  expect take_census(Pond(1, 1.6, rafts: [])).all(zone => zone.hunger is none)
}
