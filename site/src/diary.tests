import ./watching

test "a diary records a whole trip, out to the rim hungry and back in fed" {
  set_time_limit(2m)
  var world = Pond(1, 1.6, rafts: [80], has_fish: false)
  var diary = Diary(world, 0), doings = Set<Doing>()
  for _ in 0..250 * 60 {
    world.step()
    diary.observe(world)
    doings.add(diary.doing)
  }

  expect diary.entries.size == 240 and diary.now.hunger == world.hunger(0)
  expect diary.entries.any(entry => entry.hunger > 70 and entry.depth < 35)
  expect diary.entries.any(entry => entry.hunger < 30 and entry.depth > 75)
  expect doings.has(:at_rim) and doings.has(:eating) and doings.has(:going_in)
}

test "a diary ends with its beetle, and doesn't go on with the newcomer" {
  set_time_limit(2m)
  var world = Pond(1, 1.6, rafts: [80])
  var diaries = List.filled_by(80, k => Diary(world, k))
  while world.just_taken is none {
    world.step()
    for edit diary in diaries { diary.observe(world) }
  }

  ended = diaries.filter(diary => diary.doing == :taken)
  expect ended.size == 1 and world.just_taken == ended[0].beetle

  var last = copy ended[0]
  watching.run_for(edit world, 1)
  last.observe(world)
  expect last == ended[0]
}
