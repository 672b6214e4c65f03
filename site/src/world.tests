import shading { vec2 }
import ./helpers/visit { spot_of }
import ./record { Change }
import ./tally

const middle = vec2(0.5, 0.5)

// Moves the world on to this second of the pond's time, at 60 frames a second.
fn play_until(edit world: World, second: Int, pace: F32 = 1) {
  while world.pond.steps < second * 60 { world.advance(step_seconds, pace) }
}

// The spot in the window of the very middle of the central raft.
fn central_raft(world: World) -> Vec2 {
  var total = Vec2.zero()
  for beetle in world.pond.beetles[..130] { total += beetle.at }
  (total / 130 / world.pond.shore.half_size + 1) / 2
}

// The page's tests take a world for its twin, and rely on this.
test "a world that's left alone has the pond of its seed, which just fills the window" {
  aspect = each(F32(1.6), 390.0 / 800)
  var world = World(1, aspect), pond = Pond(1, aspect)
  play_until(edit world, 2)
  for _ in 0..120 { pond.step() }
  expect world.pond.beetles == pond.beetles and world.pond.crumbs == pond.crumbs

  (camera, half_size) = (world.lens.camera(), pond.shore.half_size)
  expect (camera.top_left + half_size).length() < 0.001
  expect (camera.size - half_size * 2).length() < 0.001
}

test "beetles that are dyed in the middle come out to the rim, and go back in as they feed" {
  set_time_limit(5m)
  var world = World(1, 1.6)
  play_until(edit world, 30)
  world.obey(:dab(central_raft(world)))
  expect 15 <= world.dye.beetles.size <= 25 and world.dye.at_rim(world.pond) <= 2
  expect world.record.points.all(point => point.dyed is none)

  play_until(edit world, 240)
  shares = world.record.points[31..].map(point => point.dyed else panic("they're dyed"))
  peak = shares.find_where(share => share > 50) else panic("they never came out")
  expect peak < 120 and shares[peak..].any(share => share < 35)

  world.obey(:wash_off)
  play_until(edit world, 242)
  expect world.record.points[240..].map(point => point.dyed is none) == [false, true, true]
}

test "the record goes by pond time, through fast forward and a pause" {
  set_time_limit(10m)
  var world = World(1, 1.6)
  play_until(edit world, 100)
  play_until(edit world, 250, pace: 3)
  for _ in 0..600 { world.advance(step_seconds, 0) }
  play_until(edit world, 360)
  at_six = copy world.pond.tally
  play_until(edit world, 420, pace: 3)

  expect world.record.points.map(point => Int(point.second)) == List.filled_by(301, k => 120 + k)
  expect world.record.points.all(point => point.rim is not none and point.middle is not none)
  expect world.record.last_minute() == world.pond.tally.since(at_six)
  expect world.record.last_minute().rim.meals > 100
}

test "each change of conditions is marked at its moment, and choosing the same again isn't" {
  var world = World(1, 1.6)
  for setting in [Setting.midges(:usual), :pike(1), :midges(:absent)] { world.obey(:set(setting)) }
  play_until(edit world, 2)
  for setting in [Setting.pike(3), :midges(:usual), :pike(3)] { world.obey(:set(setting)) }
  expect world.pond.midges == :usual and world.pond.pikes.size == 3
  expect world.record.changes == [
    Change { step: 0, setting: :midges(:absent) },
    Change { step: 120, setting: :pike(3) },
    Change { step: 120, setting: :midges(:usual) },
  ]
}

test "after starting again, a pond that's dyed and watched runs just as an untouched one does" {
  set_time_limit(10m)
  var untouched = World(1, 1.6), world = World(1, 1.6)
  play_until(edit untouched, 120)

  for request in [Request.feed(middle), :slap(middle), :follow(middle), :dab(middle)] {
    world.obey(request)
  }

  play_until(edit world, 20)
  world.obey(:start_again)
  expect world.pond.steps == 0 and world.pond.crumbs.is_empty() and world.pond.ripples.is_empty()
  expect world.pond.tally == tally.Tally {} and world.record.last_minute() == tally.Tally {}
  expect world.record.points == World(1, 1.6).record.points
  expect world.dye == Dye() and world.diary is none

  play_until(edit world, 10)
  world.obey(:paint(vec2(0.4, 0.5), vec2(0.6, 0.5)))
  play_until(edit world, 50, pace: 3)
  world.obey(:wash_off)
  world.obey(:dab(central_raft(world)))
  play_until(edit world, 120)
  expect not world.dye.beetles.is_empty()
  expect world.pond.beetles == untouched.pond.beetles and world.pond.larder == untouched.pond.larder
}

test "starting again keeps the conditions, with every pike already on the pond" {
  var world = World(1, 1.6)
  count = PikeCount(each(0..=3))
  for request in [Request.set(:midges(:swarm)), :set(:pike(count)), :start_again] {
    world.obey(request)
  }

  expect world.pond.midges == :swarm and world.pond.pikes.size == count
  expect world.pond.leaving.is_empty()
    and world.pond.pikes.all(pike => world.pond.shore.has(pike.at))
  expect world.pond.beetles == World(1, 1.6).pond.beetles and world.record.changes.is_empty()
}

type Glance = look(x: i8, y: i8, scale: u8) | follow(x: u8, y: u8) | cover(top: u8) | let_go
type Glances = List<Glance> where it.size <= 6

fn glance(edit world: World, how: Glance) {
  window = Rect { x: 0, y: 0, width: 408, height: 255 }
  match how {
    :look(x, y, scale) => world.obey(:look(middle, vec2(F32(x), F32(y)) / 50, F32(scale) / 50))
    :follow(x, y) => world.obey(:follow(vec2(F32(x), F32(y)) / 255))
    :cover(top) => world.keep_clear_of([Rect { ..window, y: F64(top) }], window)
    :let_go => world.obey(:let_go)
  }
}

test "wherever the picture has been, a tap lands where it's aimed, and letting go shows the whole pond" (
  glances: Glances,
) {
  set_time_limit(5m)
  var world = World(1, 1.6)
  for how in glances {
    glance(edit world, how)
    for _ in 0..20 { world.advance(0.1, 0) }

    (camera, spot) = (world.lens.camera(), vec2(0.2, 0.9))
    world.obey(:slap(spot))
    splash = world.pond.ripples.last() else panic("a slap makes a ripple")
    expect (splash.origin - camera.top_left - camera.size * spot).length() < 0.001
  }

  world.obey(:let_go)
  for _ in 0..49 { world.advance(0.1, 0) }
  expect world.lens.camera() == World(1, 1.6).lens.camera()
}

test "zoomed right out while following, the picture is the whole pond" {
  var world = World(1, 1.6)
  world.obey(:follow(vec2(0, 1)))
  for _ in 0..50 { world.advance(0.1, 0) }
  world.obey(:look(middle, middle, 0.1))
  for _ in 0..100 { world.advance(0.1, 0) }
  expect world.lens.camera().size == World(1, 1.6).lens.camera().size
  expect world.lens.place_of(middle).length() < 0.1
}

fn pass(edit world: World, seconds: Int, pace: F32 = 1) {
  for _ in 0..seconds * 60 { world.advance(step_seconds, pace) }
}

test "zooming stops at 8 and at 1, and following doesn't zoom out" {
  var world = World(1, 1.6), zooms = List<F32>()
  for _ in 0..7 {
    world.obey(:look(middle, middle, 1.5))
    zooms.push(world.lens.zoom)
  }

  expect zooms == [1.5, 2.25, 3.375, 5.0625, 7.59375, 8, 8]
  world.obey(:follow(middle))
  pass(edit world, 5)
  expect world.lens.zoom == 8

  for _ in 0..5 { world.obey(:look(middle, middle, 1 / 1.5)) }
  expect 1 < world.lens.zoom < 1.1
  world.obey(:look(middle, middle, 1 / 1.5))
  expect world.lens.zoom == 1
}

test "after a drag, the picture returns to the followed beetle at the same zoom" {
  var world = World(1, 1.6)
  world.obey(:follow(middle))
  pass(edit world, 5, pace: 0)
  at = world.pond.beetles[(world.diary else panic("it's followed")).beetle].at

  // In a window of 960 by 600, this is 240 pixels.
  world.obey(:look(middle, vec2(0.75, 0.5), 1))
  expect spot_of(world, at).x > 0.74
  pass(edit world, 3, pace: 0)
  expect ((spot_of(world, at) - middle) * vec2(960, 600)).length() < 1 and world.lens.zoom == 2.8
}

// The first beetle that the pike takes from the opening pond. Its card calls it 396.
const first_taken = 395

fn follow_until_taken() -> World {
  var world = World(1, 1.6)
  world.obey(:follow(spot_of(world, world.pond.beetles[first_taken].at)))
  while world.pond.just_taken.is_empty() { world.advance(step_seconds, 1) }
  expect world.pond.steps == 728 and world.pond.just_taken == [first_taken]
  world
}

test "the picture rests where a followed beetle was taken" {
  set_time_limit(2m)
  var world = follow_until_taken()
  camera = world.lens.camera()
  play_until(edit world, 60)
  expect world.lens.camera() == camera and world.lens.zoom == 2.8
}

test "a newcomer can be followed from the moment that it sets out" {
  var world = follow_until_taken()
  world.obey(:follow(spot_of(world, world.pond.beetles[first_taken].at)))
  expect world.diary is some(diary)
    and (diary.beetle, diary.doing, diary.now.hunger, diary.now.reserve)
      == (first_taken, :lost, 100, 0)

  pass(edit world, 2)
  expect world.diary is some(diary) and (diary.doing, diary.now.reserve) == (:eating, 79)
}

test "fast forward is three times as fast from 30 frames a second, and slower under that" {
  set_time_limit(2m)
  (rate, seconds) = each((10, 10), (20, 20), (30, 30), (60, 30))
  var world = World(1, 1.6)
  for _ in 0..rate * 10 { world.advance(1 / F32(rate), 3) }
  expect world.pond.steps == seconds * 60
}
