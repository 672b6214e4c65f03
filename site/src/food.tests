import ./senses { resting }

test "the nearest of several beetles gets all of a crumb, and gets it once" {
  var larder = Larder([0, 0, 0, 0])
  crumb = Crumb { id: larder.drop(61), kind: :bread, at: vec2(5, 5) }
  bodies = [resting(6, 5), resting(5, 5.5), resting(4.2, 5), resting(9, 9)]
  expect crumb.serve(bodies, edit larder) == 1
  expect crumb.serve(bodies, edit larder) is none
  expect larder.reserves == [0, 61, 0, 0]
}

test "a beetle with no room doesn't keep a crumb from the next nearest" {
  var larder = Larder([0, 140, 139, 200])
  crumb = Crumb { id: larder.drop(61), kind: :bread, at: vec2(5, 5) }
  bodies = [resting(6, 5), resting(5, 5.5), resting(4.2, 5), resting(5, 5)]
  expect crumb.serve(bodies, edit larder) == 2
  expect larder.reserves == [0, 140, 200, 200]
}

test "a dead heat isn't split" {
  var larder = Larder([0, 0])
  crumb = Crumb { id: larder.drop(61), kind: :bread, at: vec2(0, 0) }
  expect crumb.serve([resting(1, 0), resting(-1, 0)], edit larder) == 0
  expect larder.reserves == [61, 0]
}

test "a crumb that's just out of reach, or has no beetles, stays afloat" {
  var larder = Larder([0]), empty = Larder([])
  crumb = Crumb { id: larder.drop(61), kind: :bread, at: vec2(0, 0) }
  expect crumb.serve([resting(1, 1)], edit larder) is none
  expect crumb.serve([], edit empty) is none
  expect larder.afloat.has(crumb.id)
}

test "reach is 1.3 in every direction" {
  var larder = Larder([0])
  crumb = Crumb { id: larder.drop(61), kind: :bread, at: vec2(5, -7) }
  way = direction(F32(each(0..16)) * 0.3927)
  expect crumb.serve([resting(5 + way.x * 1.31, way.y * 1.31 - 7)], edit larder) is none
  expect crumb.serve([resting(5 + way.x * 1.29, way.y * 1.29 - 7)], edit larder) == 0
}
