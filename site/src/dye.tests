import shading { vec2 }

fn sorted(dye: Dye) -> List<Int> { List.filled_by(490, k => k).filter(k => dye.beetles.has(k)) }

test "a dab dyes a beetle that's 4.99 off, and not one that's 5.01 off" {
  (pond, way) = (Pond(1, 1.6, rafts: [1]), shading.direction(F32(each(0..6))))
  var dye = Dye()
  dye.dab(pond, pond.beetles[0].at + way * 5.01)
  expect dye.beetles.is_empty()
  dye.dab(pond, pond.beetles[0].at + way * 4.99)
  expect sorted(dye) == [0]
}

test "each dab adds to the one group, and the same dab again changes nothing" {
  pond = Pond(1, 1.6)
  var dye = Dye()

  // The opening rafts have 14 beetles within 5 of their middles.
  dye.dab(pond, pond.beetles[0].at)
  dye.dab(pond, pond.beetles[130].at)
  expect sorted(dye) == List.filled_by(14, k => k) + List.filled_by(14, k => 130 + k)
  before = copy dye
  dye.dab(pond, pond.beetles[0].at)
  expect dye == before
}

test "a stroke of any length dyes what's near it, from end to end" {
  pond = Pond(1, 1.6)
  var dye = Dye()
  (left, right): (F32, F32) = each((-90, 90), (-8, 6), (0, 0.2), (3, 3))
  dye.paint(pond, vec2(left, 0), vec2(right, 0))
  expect dye.beetles.size >= 10
  for k, beetle in pond.beetles {
    gap = (beetle.at - vec2(beetle.at.x.clamp(left, right), 0)).length()
    if gap < 4.99 { expect dye.beetles.has(k) }
    if gap >= 5 { expect not dye.beetles.has(k) }
  }
}

test "a dyed beetle that's taken is counted once, its newcomer is undyed, and washing off empties all" {
  var pond = Pond(1, 1.6, rafts: [20]), dye = Dye()
  dye.paint(pond, pond.beetles[0].at - vec2(4, 0), pond.beetles[0].at + vec2(4, 0))
  dye.paint(pond, pond.beetles[0].at - vec2(0, 4), pond.beetles[0].at + vec2(0, 4))
  expect dye.beetles.size == 20
  while pond.just_taken.is_empty() {
    pond.step()
    dye.observe(pond)
  }

  expect dye.beetles.size == 19 and dye.taken == 1 and not dye.beetles.has(pond.just_taken[0])
  pond.step()
  dye.observe(pond)
  expect dye.beetles.size == 19 and dye.taken == 1

  dye.wash_off()
  expect dye.beetles.size == 0 and dye.at_rim(pond) == 0 and dye.taken == 0
}
