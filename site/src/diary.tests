import ./helpers/measures
import ./pond { about_to_lose, at_table, drop_on, restock }

test "a followed beetle's diary has what it holds, along with its hunger" {
  var pond = at_table([30], [55]), diary = Diary(pond, 0)
  expect (diary.now.reserve, diary.now.hunger) == (30, 70)
  pond.step()
  diary.observe(pond)
  expect (diary.now.reserve, diary.now.hunger) == (85, 15)
}

test "a diary records a whole trip, out to the rim hungry and back in fed" {
  set_time_limit(2m)
  var pond = Pond(1, 1.6, rafts: [80], pike_count: 0)
  var diaries = List.filled_by(80, k => Diary(pond, k)), doings = List.filled(80, Set<Doing>())
  for _ in 0..250 * 60 {
    pond.step()
    for k in 0..80 {
      diaries[k].observe(pond)
      doings[k].add(diaries[k].doing)
    }
  }

  var whole_trips = 0
  for k, diary in diaries {
    expect diary.entries.size == 240 and diary.now.hunger == pond.hunger(k)
    was_out = diary.entries.any(entry => entry.hunger > 70 and entry.depth < 35)
    was_in = diary.entries.any(entry => entry.hunger < 30 and entry.depth > 75)
    did_all = doings[k].has(:at_rim) and doings[k].has(:eating) and doings[k].has(:going_in)
    if was_out and was_in and did_all { whole_trips += 1 }
  }

  // Which beetles make the whole trip in this time is luck, but about 67 do.
  expect whole_trips >= 55
}

test "a diary ends with its beetle, and doesn't go on with the newcomer" {
  set_time_limit(2m)
  var pond = Pond(1, 1.6, rafts: [80])
  var diaries = List.filled_by(80, k => Diary(pond, k))
  while pond.just_taken.is_empty() {
    pond.step()
    for edit diary in diaries { diary.observe(pond) }
  }

  ended = diaries.filter(diary => diary.doing == :taken)
  expect ended.size == 1 and pond.just_taken == [ended[0].beetle]

  var last = copy ended[0]
  measures.run_for(edit pond, 1)
  last.observe(pond)
  expect last == ended[0]
}

test "the diary of a beetle that's taken keeps its last amount, whatever the newcomer eats" {
  set_time_limit(2m)
  var (pond, victim) = about_to_lose()
  restock(edit pond, List.filled(80, 12))
  var diary = Diary(pond, victim)
  for step in 0..60 * steps_a_second {
    if step == 30 * steps_a_second { drop_on(edit pond, victim, :midge, 100) }

    pond.step()
    diary.observe(pond)
    expect diary.doing == :taken and diary.now.reserve == 12
  }

  expect pond.larder.reserves[victim] > 50
}
