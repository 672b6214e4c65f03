import shading { vec2 }
import ./helpers/visit { spot_of }
import ./pond { step_seconds }
import ./world { World, play_until }

const middle = vec2(0.5, 0.5)

fn pass(edit world: World, seconds: Int, pace: F32 = 1) {
  for _ in 0..seconds * 60 { world.advance(step_seconds, pace) }
}

test "zooming stops at 8 and at 1, and following doesn't zoom out" {
  var world = World(1, 1.6), zooms = List<F32>()
  for _ in 0..7 {
    world.obey(:look(middle, middle, 1.5))
    zooms.push(world.viewpoint.lens.zoom)
  }

  expect zooms == [1.5, 2.25, 3.375, 5.0625, 7.59375, 8, 8]
  world.obey(:follow(middle))
  pass(edit world, 5)
  expect world.viewpoint.lens.zoom == 8

  for _ in 0..5 { world.obey(:look(middle, middle, 1 / 1.5)) }
  expect 1 < world.viewpoint.lens.zoom < 1.1
  world.obey(:look(middle, middle, 1 / 1.5))
  expect world.viewpoint.lens.zoom == 1
}

type Glance = look(x: i8, y: i8, scale: u8) | follow(x: u8, y: u8) | cover(top: u8) | let_go
type Glances = List<Glance> where it.size <= 6

fn glance(edit world: World, how: Glance) {
  window = Rect { x: 0, y: 0, width: 408, height: 255 }
  match how {
    :look(x, y, scale) => world.obey(:look(middle, vec2(F32(x), F32(y)) / 50, F32(scale) / 50))
    :follow(x, y) => world.obey(:follow(vec2(F32(x), F32(y)) / 255))
    :cover(top) => world.keep_clear_of([Rect { ..window, y: F64(top) }], window)
    :let_go => world.obey(:let_go)
  }
}

test "wherever the picture has been, a tap lands where it's aimed, and letting go shows the whole pond" (
  glances: Glances,
) {
  set_time_limit(5m)
  var world = World(1, 1.6)
  for how in glances {
    glance(edit world, how)
    for _ in 0..20 { world.advance(0.1, 0) }

    (camera, spot) = (world.viewpoint.lens.camera(), vec2(0.2, 0.9))
    world.obey(:slap(spot))
    splash = world.pond.ripples.last() else panic("a slap makes a ripple")
    expect (splash.origin - camera.top_left - camera.size * spot).length() < 0.001
  }

  world.obey(:let_go)
  for _ in 0..49 { world.advance(0.1, 0) }
  expect world.viewpoint.lens.camera() == World(1, 1.6).viewpoint.lens.camera()
}

test "after a drag, the picture returns to the followed beetle at the same zoom" {
  var world = World(1, 1.6)
  world.obey(:follow(middle))
  pass(edit world, 5, pace: 0)
  at = world.pond.beetles[(world.diary else panic("it's followed")).beetle].at

  // In a window of 960 by 600, this is 240 pixels.
  world.obey(:look(middle, vec2(0.75, 0.5), 1))
  expect spot_of(world, at).x > 0.74
  pass(edit world, 3, pace: 0)
  expect ((spot_of(world, at) - middle) * vec2(960, 600)).length() < 1
    and world.viewpoint.lens.zoom == 2.8
}

test "zoomed right out while following, the picture is the whole pond" {
  var world = World(1, 1.6)
  world.obey(:follow(vec2(0, 1)))
  for _ in 0..50 { world.advance(0.1, 0) }
  world.obey(:look(middle, middle, 0.1))
  for _ in 0..100 { world.advance(0.1, 0) }
  expect world.viewpoint.lens.camera().size == World(1, 1.6).viewpoint.lens.camera().size
  expect world.viewpoint.lens.place_of(middle).length() < 0.1
}

// The first beetle that the pike takes from the opening pond. Its card calls it 396.
const first_taken = 395

fn follow_until_taken() -> World {
  var world = World(1, 1.6)
  world.obey(:follow(spot_of(world, world.pond.beetles[first_taken].at)))
  while world.pond.just_taken.is_empty() { world.advance(step_seconds, 1) }
  expect world.pond.steps == 728 and world.pond.just_taken == [first_taken]
  world
}

test "the picture rests where a followed beetle was taken" {
  set_time_limit(2m)
  var world = follow_until_taken()
  camera = world.viewpoint.lens.camera()
  play_until(edit world, 60)
  expect world.viewpoint.lens.camera() == camera and world.viewpoint.lens.zoom == 2.8
}

test "a newcomer can be followed from the moment that it sets out" {
  var world = follow_until_taken()
  world.obey(:follow(spot_of(world, world.pond.beetles[first_taken].at)))
  expect world.diary is some(diary)
    and (diary.beetle, diary.doing, diary.now.hunger, diary.now.reserve)
      == (first_taken, :lost, 100, 0)

  pass(edit world, 2)
  expect world.diary is some(diary) and (diary.doing, diary.now.reserve) == (:eating, 79)
}
