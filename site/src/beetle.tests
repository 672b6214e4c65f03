import ./helpers/measures
import ./pond { Pond }
import ./ripple

// The proof of this holds only of ordinary numbers. These are the beetles of a real pond, calm and
// bolting, in a raft and alone, with bread on all sides.
test "no beetle in a busy pond would wish further in if it were hungrier" {
  set_time_limit(2m)
  var pond = Pond(1, 1.6, rafts: [80, 3, 1])
  for second in 0..40 {
    if second % 4 == 0 { pond.drop_bread(pond.beetles[second].at, 8) }
    if second == 20 { pond.slap(pond.beetles[0].at) }
    measures.run_for(edit pond, 1)
    bodies = pond.bodies()
    for k, beetle in pond.beetles {
      felt = senses.sense(k, beetle.at, bodies, pond.ripples)
      var fed = thought(beetle, felt, 0)
      expect fed.is_ordinary(felt)
      for hunger in 1..=100 {
        hungrier = thought(beetle, felt, hunger)
        expect (hungrier.wish - fed.wish).dot(fed.place.inward()) < 0.001
        fed = hungrier
      }
    }
  }
}

fn thought(beetle: Beetle, felt: Senses, hunger: Hunger) -> Beetle {
  var next = beetle
  next.think(felt, hunger)
  next
}

test "halfway into a raft, a starving beetle wishes to be well outward of a full one" {
  var pond = Pond(1, 1.6, rafts: [80])
  measures.run_for(edit pond, 5)
  halfway = List.filled_by(80, k => k).filter(k => 45 <= pond.beetles[k].place.depth() <= 65)
  expect halfway.size >= 5
  for k in halfway {
    beetle = pond.beetles[k]
    felt = senses.sense(k, beetle.at, pond.bodies(), pond.ripples)
    (full, starving) = (thought(beetle, felt, 0), thought(beetle, felt, 100))
    expect (starving.wish - full.wish).dot(full.place.inward()) < -3
  }
}

test "a beetle that circles against its raft falls in with the others" {
  var pond = Pond(1, 1.6, rafts: [80], pike_count: 0)
  measures.run_for(edit pond, 5)
  var rebel = Beetle { ..pond.beetles[0], spin: -1 }
  for _ in 0..120 {
    for _ in 0..5 { pond.step() }
    rebel.think(
      senses.sense(0, measures.center(pond) + vec2(8, 0), pond.bodies(), pond.ripples),
      50,
    )
  }

  expect rebel.spin > 0.9
}

test "a beetle that has felt the pike wishes further in than one that hasn't" {
  var pond = Pond(1, 1.6, rafts: [80], pike_count: 0)
  measures.run_for(edit pond, 5)
  k = pond.beetles.find_where(beetle => 45 <= beetle.place.depth() <= 65)
    else panic("some beetle is halfway in")
  calm = pond.beetles[k]

  // A ripple from right underneath gives it no way to shy.
  var wary = copy calm
  wary.nerves.notice(senses.sense(k, calm.at, [], [ripple.Ripple { cause: :fin, origin: calm.at }]))
  felt = senses.sense(k, calm.at, pond.bodies(), pond.ripples)
  change = thought(wary, felt, 60).wish - thought(calm, felt, 60).wish
  expect 1.4 < change.dot(thought(calm, felt, 60).place.inward()) < 1.6
}

test "a beetle doesn't know where it is, so the same senses give it the same thought anywhere" {
  var pond = Pond(1, 1.6, rafts: [80, 3, 1])
  pond.drop_bread(vec2(15, 0), 8)
  measures.run_for(edit pond, 2)
  for k, beetle in pond.beetles {
    felt = senses.sense(k, beetle.at, pond.bodies(), pond.ripples)
    at = direction(F32(k)) * F32(k)
    expect thought(Beetle { ..beetle, at }, felt, 70) == Beetle { ..thought(beetle, felt, 70), at }
  }
}
