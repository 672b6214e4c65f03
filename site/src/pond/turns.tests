import ../helpers/measures { run_for }

// ## Sensing

test "in the pond, a beetle sees another that's 4.99 off, and not one that's 5.01 off" {
  (here, way) = (vec2(20, -10), direction(F32(each(0..6))))
  var near = placed([here, here + way * 4.99]), far = placed([here, here + way * 5.01])

  // The first beetle thinks in the fifth step.
  (near.steps, far.steps) = (4, 4)
  near.step()
  far.step()
  expect near.beetles[0].place.inward().dot(way) > 0.999
  expect far.beetles[0].place.inward() == Vec2.zero()
}

test "each beetle leaves a wake every second and a half, just where it is" {
  var pond = Pond(1, 1.6, rafts: [20]), wakes = List.filled(20, 0)
  for _ in 0..180 {
    pond.step()
    for ring in pond.ripples.filter(ring => ring.cause == :wake and ring.radius == 0) {
      maker = pond.beetles.find_where(beetle => beetle.at == ring.origin)
      expect ring.maker == maker
      wakes[maker else panic("a wake came from where no beetle is")] += 1
    }
  }

  expect wakes.all(count => count == 2)
}

test "a beetle that's alone on the pond doesn't take its own wake for a raft" {
  var pond = placed([vec2(0, 0)])
  run_for(edit pond, 2)
  expect pond.beetles[0].place.inward() == Vec2.zero()
}

type Meddling = slap(i8, i8) | feed(i8, i8) | leave_alone
type Meddlings = List<Meddling> where 1 <= it.size <= 10

test "with no other beetle on the pond, nothing gives one a place in a raft" (
  start: (i8, i8),
  meddlings: Meddlings,
) {
  var pond = placed([vec2(F32(start.0), F32(start.1)) * 0.4])
  for meddling in meddlings {
    at = pond.beetles[0].at
    match meddling {
      :slap(x, y) => pond.slap(at + vec2(F32(x), F32(y)) / 8)
      :feed(x, y) => pond.drop_bread(at + vec2(F32(x), F32(y)) / 8, 8)
      :leave_alone => {}
    }

    run_for(edit pond, 2)
    expect pond.beetles[0].place == place.Place()
  }
}

// ## Digesting

test "a beetle that eats nothing burns 3 in four seconds, and a stuffed one twice that" {
  var pond = placed([vec2(0, 0), vec2(30, 0), vec2(-30, 0)])
  pond.larder = Larder([50, 150, 2])
  run_for(edit pond, 4)
  expect pond.larder.reserves == [47, 144, 0]
}

test "a beetle that holds 200 burns 3 and then 2, and is hungry again in 60 to 70 seconds" {
  var pond = at_table([200], []), amounts: List<Size> = [200]
  for _ in 0..60 * steps_a_second {
    pond.step()
    if pond.larder.reserves[0] != amounts.last() { amounts.push(pond.larder.reserves[0]) }
  }

  expect amounts[..3] == [200, 197, 195] and pond.hunger(0) == 0
  run_for(edit pond, 10)
  expect pond.hunger(0) > 0
}
