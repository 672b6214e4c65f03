// Ponds that are set up by hand. The tests of each part of the pond are beside it in pond/, and
// those of whole rafts are in rafts.tests.
import ./helpers/measures { run_for }

// A pond with nothing in it but beetles at these places.
fn placed(places: [Vec2]) -> Pond {
  var pond = Pond(1, 1.6, rafts: [places.size], pike_count: 0)
  for k, at in places { pond.beetles[k] = Beetle(at, vec2(1, 0), 1, 0.5) }
  pond
}

// Beetles that hold these amounts, in a row, with crumbs of these values just beside the first. All
// of them are within reach, and none digests in the next step.
pub fn at_table(reserves: List<Size>, values: [Int], kind: food.Kind = :bread) -> Pond {
  var pond = placed(List.filled_by(reserves.size, k => vec2(F32(k) * 0.3, 0)))
  pond.set_midges(:absent)
  restock(edit pond, reserves)
  for value in values { pond.drop(kind, Value(value), vec2(-0.2, 0), Vec2.zero()) }
  pond
}

// A lone raft, in which the pike will take this beetle in the next step.
pub fn about_to_lose() -> (Pond, Size) {
  var pond = Pond(1, 1.6, rafts: [80]), before = copy pond
  while pond.just_taken.is_empty() {
    before = copy pond
    pond.step()
  }

  (before, pond.just_taken[0])
}

// Clears the water of food, and has the beetles hold these amounts.
pub fn restock(edit pond: Pond, reserves: List<Size>) {
  pond.crumbs.clear()
  pond.larder = Larder(reserves)
}

pub fn set_down(edit pond: Pond, number: Size, beetle: Beetle) { pond.beetles[number] = beetle }

pub fn drop_on(edit pond: Pond, beetle: Size, kind: food.Kind, value: Value) {
  pond.drop(kind, value, pond.beetles[beetle].at, Vec2.zero())
}

test "when the window changes shape, the beetles swim back into it" {
  var pond = Pond(1, 2.4, rafts: [30, 30, 30])
  pond.reshape(0.45)
  expect pond.beetles.any(beetle => not pond.shore.has(beetle.at))
  run_for(edit pond, 10)
  expect pond.beetles.all(beetle => pond.shore.has(beetle.at))
}
