import shading { vec2 }
import ./helpers/measures { central_raft }
import ./helpers/visit { spot_of }
import ./record { Change }
import ./tally

const middle = vec2(0.5, 0.5)

// Moves the world on to this second of the pond's time, at 60 frames a second.
pub fn play_until(edit world: World, second: Int, pace: F32 = 1) {
  while world.pond.steps < second * 60 { world.advance(step_seconds, pace) }
}

// The page's tests take a world for its twin, and rely on this.
test "a world that's left alone has the pond of its seed, which just fills the window" {
  aspect = each(F32(1.6), 390.0 / 800)
  var world = World(1, aspect), pond = Pond(1, aspect)
  play_until(edit world, 2)
  for _ in 0..120 { pond.step() }
  expect world.pond.beetles == pond.beetles and world.pond.crumbs == pond.crumbs

  (camera, half_size) = (world.viewpoint.lens.camera(), pond.shore.half_size)
  expect (camera.top_left + half_size).length() < 0.001
  expect (camera.size - half_size * 2).length() < 0.001
}

test "beetles that are dyed in the middle come out to the rim, and go back in as they feed" {
  set_time_limit(5m)
  var world = World(1, 1.6)
  play_until(edit world, 30)
  world.obey(:dab(spot_of(world, central_raft(world.pond))))
  expect 15 <= world.dye.beetles.size <= 25 and world.dye.at_rim(world.pond) <= 2
  expect world.record.points.all(point => point.dyed is none)

  play_until(edit world, 240)
  shares = world.record.points[31..].map(point => point.dyed else panic("they're dyed"))
  peak = shares.find_where(share => share > 50) else panic("they never came out")
  expect peak < 120 and shares[peak..].any(share => share < 35)

  world.obey(:wash_off)
  play_until(edit world, 242)
  expect world.record.points[240..].map(point => point.dyed is none) == [false, true, true]
}

test "the record goes by pond time, through fast forward and a pause" {
  set_time_limit(10m)
  var world = World(1, 1.6)
  play_until(edit world, 100)
  play_until(edit world, 250, pace: 3)
  for _ in 0..600 { world.advance(step_seconds, 0) }
  play_until(edit world, 360)
  at_six = copy world.pond.tally
  play_until(edit world, 420, pace: 3)

  expect world.record.points.map(point => Int(point.second)) == List.filled_by(301, k => 120 + k)
  expect world.record.points.all(point => point.rim is not none and point.middle is not none)
  expect world.record.last_minute() == world.pond.tally.since(at_six)
  expect world.record.last_minute().rim.meals > 100
}

test "each change of conditions is marked at its moment, and choosing the same again isn't" {
  var world = World(1, 1.6)
  for setting in [Setting.midges(:usual), :pike(1), :midges(:absent)] { world.obey(:set(setting)) }
  play_until(edit world, 2)
  for setting in [Setting.pike(3), :midges(:usual), :pike(3)] { world.obey(:set(setting)) }
  expect world.pond.midges == :usual and world.pond.pikes.size == 3
  expect world.record.changes == [
    Change { step: 0, setting: :midges(:absent) },
    Change { step: 120, setting: :pike(3) },
    Change { step: 120, setting: :midges(:usual) },
  ]
}

test "after starting again, a pond that's dyed and watched runs just as an untouched one does" {
  set_time_limit(10m)
  var untouched = World(1, 1.6), world = World(1, 1.6)
  play_until(edit untouched, 120)

  for request in [Request.feed(middle), :slap(middle), :follow(middle), :dab(middle)] {
    world.obey(request)
  }

  play_until(edit world, 20)
  world.obey(:start_again)
  expect world.pond.steps == 0 and world.pond.crumbs.is_empty() and world.pond.ripples.is_empty()
  expect world.pond.tally == tally.Tally {} and world.record.last_minute() == tally.Tally {}
  expect world.record.points == World(1, 1.6).record.points
  expect world.dye == Dye() and world.diary is none

  play_until(edit world, 10)
  world.obey(:paint(vec2(0.4, 0.5), vec2(0.6, 0.5)))
  play_until(edit world, 50, pace: 3)
  world.obey(:wash_off)
  world.obey(:dab(spot_of(world, central_raft(world.pond))))
  play_until(edit world, 120)
  expect not world.dye.beetles.is_empty()
  expect world.pond.beetles == untouched.pond.beetles and world.pond.larder == untouched.pond.larder
}

test "starting again keeps the conditions, with every pike already on the pond" {
  var world = World(1, 1.6)
  count = PikeCount(each(0..=3))
  for request in [Request.set(:midges(:swarm)), :set(:pike(count)), :start_again] {
    world.obey(request)
  }

  expect world.pond.midges == :swarm and world.pond.pikes.size == count
  expect world.pond.leaving.is_empty()
    and world.pond.pikes.all(pike => world.pond.shore.has(pike.at))
  expect world.pond.beetles == World(1, 1.6).pond.beetles and world.record.changes.is_empty()
}

test "fast forward is three times as fast from 30 frames a second, and slower under that" {
  set_time_limit(2m)
  (rate, seconds) = each((10, 10), (20, 20), (30, 30), (60, 30))
  var world = World(1, 1.6)
  for _ in 0..rate * 10 { world.advance(1 / F32(rate), 3) }
  expect world.pond.steps == seconds * 60
}
