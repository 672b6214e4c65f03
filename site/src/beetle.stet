// One whirligig. It thinks several times a second, and swims all the time.
import shading { Vec2, clamp, direction, mix, noise, vec2 }
import ./appetite { Hunger }
import ./place { Place }
import ./senses { Body, Senses }
import ./steering { Mood }

// `quirk` runs from 0 to 1, and keeps beetles from all wandering alike.
pub type Beetle {
  pub readonly at: Vec2,
  pub readonly heading: Vec2,
  pub readonly speed: F32 = 4,
  pub readonly place: Place = Place(),
  pub readonly spin: F32,
  pub readonly quirk: F32,
  pub readonly since_meal: F32 = 99,
  scent: Vec2 = Vec2.zero(),
  wish: Vec2 = Vec2.zero(),
  age: F32 = 0,
}

pub fn Beetle.new(at: Vec2, heading: Vec2, spin: F32, quirk: F32) -> Beetle {
  Beetle { at, heading, spin, quirk }
}

pub fn Beetle.body(self) -> Body { Body { at: @at, velocity: @heading * @speed } }

pub fn Beetle.think(edit self, senses: Senses, hunger: Hunger) {
  @place.reckon(senses)
  @spin = clamp(@spin + steering.flow_round(senses, @place) * 0.02, -1, 1)
  @scent *= 0.94
  for tremor in senses.tremors {
    if tremor.cause == :food and tremor.strength > @scent.length() * 0.6 {
      @scent = tremor.toward * min(tremor.strength * 1.6, 1)
    }
  }

  @wish = steering.wish(senses, @place, Mood { hunger, fear: 0, spin: @spin, scent: @scent })
}

pub fn Beetle.swallow(edit self) { (@since_meal, @scent) = (0, Vec2.zero()) }

// `push` is how hard the bank turns it away.
pub fn Beetle.swim(edit self, seconds: F32, push: Vec2) {
  // The age wraps round before an F32 gets too coarse to count in steps.
  @age = (@age + seconds) % 1000

  @since_meal += seconds

  // A whirligig never stops, so one that wishes for nothing keeps going.
  goal = @wish + push + @heading * 1.2
  turn = @heading.cross(goal).atan2(@heading.dot(goal))
  wander = (noise(vec2(@age * 2.2, @quirk * 500)) - 0.5) * 9
  turning = clamp(turn * 7, -9, 9) + wander

  @heading = @heading.rotate(direction(turning * seconds)).normalize_or_zero()
  @speed = mix(@speed, clamp(goal.dot(@heading), 1.5, 13), seconds * 5)
  @at += @heading * (@speed * seconds)
}
