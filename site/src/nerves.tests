import shading { vec2 }
import ./ripple { Cause, Ripple }

fn after_feeling(cause: Cause) -> Nerves {
  var nerves = Nerves()
  nerves.notice(senses.sense(0, Vec2.zero(), [], [Ripple { cause, origin: vec2(1, 0), radius: 2 }]))
  nerves
}

test "a splash makes a beetle bolt, a fin makes it wary, and no other ripple frightens it" {
  expect Cause.all.filter(cause => after_feeling(cause).is_bolting()) == [:splash]
  expect Cause.all.filter(cause => after_feeling(cause).fear() > 0) == [:fin, :splash]
}

test "fear outlasts the bolt, and is gone in sixteen seconds" {
  var nerves = after_feeling(:splash)
  expect nerves.fear() == 100
  nerves.settle(4)
  expect not nerves.is_bolting() and nerves.fear() == 75
  nerves.settle(12)
  expect nerves.fear() == 0
}
