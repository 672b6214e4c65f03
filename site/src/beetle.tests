import ./pond { Pond }
import ./ripple
import ./watching

// The proof of this holds only of ordinary numbers. These are the beetles of a real pond, calm and
// bolting, in a raft and alone, with bread on all sides.
test "no beetle in a busy pond would wish further in if it were hungrier" {
  set_time_limit(2m)
  var world = Pond(1, 1.6, rafts: [80, 3, 1])
  for second in 0..40 {
    if second % 4 == 0 { world.drop_bread(world.beetles[second].at, 8) }
    if second == 20 { world.slap(world.beetles[0].at) }
    watching.run_for(edit world, 1)
    bodies = world.bodies()
    for k, beetle in world.beetles {
      felt = senses.sense(k, beetle.at, bodies, world.ripples)
      var fed = thought(beetle, felt, 0)
      expect fed.is_ordinary(felt)
      for hunger in 1..=100 {
        hungrier = thought(beetle, felt, hunger)
        expect (hungrier.wish - fed.wish).dot(fed.place.inward()) < 0.001
        fed = hungrier
      }
    }
  }
}

fn thought(beetle: Beetle, felt: Senses, hunger: Hunger) -> Beetle {
  var next = beetle
  next.think(felt, hunger)
  next
}

test "halfway into a raft, a starving beetle wishes to be well outward of a full one" {
  var world = Pond(1, 1.6, rafts: [80])
  watching.run_for(edit world, 5)
  halfway = List.filled_by(80, k => k).filter(k => 45 <= world.beetles[k].place.depth() <= 65)
  expect halfway.size >= 5
  for k in halfway {
    beetle = world.beetles[k]
    felt = senses.sense(k, beetle.at, world.bodies(), world.ripples)
    (full, starving) = (thought(beetle, felt, 0), thought(beetle, felt, 100))
    expect (starving.wish - full.wish).dot(full.place.inward()) < -3
  }
}

test "a beetle that circles against its raft falls in with the others" {
  var world = Pond(1, 1.6, rafts: [80], pike: 0)
  watching.run_for(edit world, 5)
  var rebel = Beetle { ..world.beetles[0], spin: -1 }
  for _ in 0..120 {
    for _ in 0..5 { world.step() }
    rebel.think(
      senses.sense(0, watching.center(world) + vec2(8, 0), world.bodies(), world.ripples),
      50,
    )
  }

  expect rebel.spin > 0.9
}

test "a beetle that has felt the pike wishes further in than one that hasn't" {
  var world = Pond(1, 1.6, rafts: [80], pike: 0)
  watching.run_for(edit world, 5)
  k = world.beetles.find_where(beetle => 45 <= beetle.place.depth() <= 65)
    else panic("some beetle is halfway in")
  calm = world.beetles[k]

  // A ripple from right underneath gives it no way to shy.
  var wary = copy calm
  wary.nerves.notice(senses.sense(k, calm.at, [], [ripple.Ripple { cause: :fin, origin: calm.at }]))
  felt = senses.sense(k, calm.at, world.bodies(), world.ripples)
  change = thought(wary, felt, 60).wish - thought(calm, felt, 60).wish
  expect 1.4 < change.dot(thought(calm, felt, 60).place.inward()) < 1.6
}

test "a beetle doesn't know where it is, so the same senses give it the same thought anywhere" {
  var world = Pond(1, 1.6, rafts: [80, 3, 1])
  world.drop_bread(vec2(15, 0), 8)
  watching.run_for(edit world, 2)
  for k, beetle in world.beetles {
    felt = senses.sense(k, beetle.at, world.bodies(), world.ripples)
    at = direction(F32(k)) * F32(k)
    expect thought(Beetle { ..beetle, at }, felt, 70) == Beetle { ..thought(beetle, felt, 70), at }
  }
}
