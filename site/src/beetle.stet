// One whirligig. It thinks several times a second, and swims all the time.
import shading { Vec2, clamp, direction, mix, noise, smoothstep, vec2 }
import ./appetite { Hunger }
import ./nerves { Nerves }
import ./place { Place }
import ./senses { Body, Senses }
import ./spacing { Spacing }
import ./steering { Mood }
import ./tally { Zone }

// `quirk` runs from 0 to 1, and keeps beetles from all wandering alike.
pub type Beetle {
  pub readonly at: Vec2,
  pub readonly heading: Vec2,
  pub readonly speed: F32 = 4,
  pub readonly place: Place = Place(),
  pub readonly nerves: Nerves = Nerves(),
  pub readonly quirk: F32,
  pub readonly since_meal: F32 = 99,
  spin: F32,
  scent: Vec2 = Vec2.zero(),
  spacing: Spacing = Spacing(),
  wish: Vec2 = Vec2.zero(),
  age: F32 = 0,
}
  // Only a thought changes a beetle's estimate or its wish.
  claim every method except [think] {
    identical(@place, old @place) and identical(@wish, old @wish)
  }

pub fn Beetle.new(at: Vec2, heading: Vec2, spin: F32, quirk: F32) -> Beetle {
  Beetle { at, heading, spin, quirk }
}

pub fn Beetle.body(self) -> Body {
  claim identical(result.at, @at)

  Body { at: @at, velocity: @heading * @speed }
}

// Rim or middle goes by its own estimate.
pub fn Beetle.zone(self) -> Zone { tally.zone_at(@place.depth()) }

pub fn Beetle.think(edit self, senses: Senses, hunger: Hunger) {
  claim identical(@place, (old @place).after(senses)) and identical(@at, old @at)

  @place.reckon(senses)
  @nerves.notice(senses)
  @follow_scent(senses)
  @spacing.listen(senses)
  if not @nerves.is_bolting() {
    @spin = clamp(@spin + steering.flow_round(senses, @place) * 0.02, -1, 1)
  }

  mood = Mood { hunger, fear: @nerves.fear(), spin: @spin, scent: @scent }
  @wish = steering.wish(senses, @place, mood) - @nerves.threat * 6 + @spacing.drift()
}

// Take two beetles that differ only in hunger. After a thought they differ only in their wishes,
// and the hungrier one's is no more inward, give or take rounding.
pub proof fn a_hungrier_beetle_never_wishes_further_in(
  beetle: Beetle,
  senses: Senses,
  less: Hunger,
  more: Hunger,
) {
  require less <= more

  spec (fed, hungrier) = (beetle.after_thinking(senses, less), beetle.after_thinking(senses, more))
  claim identical(hungrier, Beetle { ..fed, wish: hungrier.wish })
  claim if fed.is_ordinary(senses) { (hungrier.wish - fed.wish).dot(fed.place.inward()) <= 0.01 }

  if fed.is_ordinary(senses) {
    mood = Mood { hunger: less, fear: fed.nerves.fear(), spin: fed.spin, scent: fed.scent }
    steering.hunger_never_steers_inward(senses, fed.place, mood, more)
    steering.shying_never_gains(
      fed.place.inward(),
      steering.wish(senses, fed.place, mood),
      steering.wish(senses, fed.place, Mood { ..mood, hunger: more }),
      fed.nerves.threat * 6,
      fed.spacing.drift(),
    )
  }
}

fn Beetle.is_ordinary(self, senses: Senses) -> Bool {
  steering.is_ordinary(senses, @place, @spin, @scent)
    and steering.is_within(@nerves.threat, 2)
    and steering.is_within(@spacing.drift(), 300)
}

fn Beetle.follow_scent(edit self, senses: Senses) {
  @scent *= 0.94
  for tremor in senses.tremors {
    if tremor.cause == :food and tremor.strength > @scent.length() * 0.6 {
      @scent = tremor.toward * min(tremor.strength * 1.6, 1)
    }
  }
}

pub fn Beetle.swallow(edit self) { (@since_meal, @scent) = (0, Vec2.zero()) }

// `push` is how hard the bank turns it away.
pub fn Beetle.swim(edit self, seconds: F32, push: Vec2) {
  // The age wraps round before an F32 gets too coarse to count in steps.
  @age = (@age + seconds) % 1000
  @since_meal += seconds
  @nerves.settle(seconds)

  (turning, speed) = if @nerves.is_bolting() { @bolt(push) } else { @cruise(push) }
  @heading = @heading.rotate(direction(turning * seconds)).normalize_or_zero()
  @speed = mix(@speed, speed, seconds * (5 + @nerves.panic * 12))
  @at += @heading * (@speed * seconds)
}

// This and `bolt` give how fast to turn, in radians a second, and how fast to swim.
fn Beetle.cruise(self, push: Vec2) -> (F32, F32) {
  // A whirligig never stops, so one that wishes for nothing keeps going. One that's all alone goes
  // faster and straighter, until it comes across a raft.
  is_alone = @place.inward() == Vec2.zero()
  onward: F32 = if is_alone { 6 } else { 1.2 }
  wandering: F32 = if is_alone { 1 } else { 4.5 }
  goal = @wish + push + @heading * onward
  turning = clamp(@angle_to(goal) * 7, -9, 9) + @whim(2.2) * wandering
  (turning, clamp(goal.dot(@heading), 1.5, 13))
}

fn Beetle.bolt(self, push: Vec2) -> (F32, F32) {
  away = (@nerves.threat * -1).rotate(direction(@whim(0.1)))
  loops = clamp(@whim(1.1) * 9, -1, 1) * (5 + @quirk * 6)
  free = mix(@angle_to(away) * 22, loops, @nerves.looping())
  (mix(free, @angle_to(push) * 9, smoothstep(3, 12, push.length())), @nerves.speed())
}

fn Beetle.angle_to(self, goal: Vec2) -> F32 { @heading.cross(goal).atan2(@heading.dot(goal)) }

// A number from -1 to 1 that's the beetle's own, and changes about this many times a second.
fn Beetle.whim(self, rate: F32) -> F32 { noise(vec2(@age * rate, @quirk * 500)) * 2 - 1 }

// ## For claims, which can't call a method that edits

pub spec fn Beetle.after_thinking(self, senses: Senses, hunger: Hunger) -> Beetle {
  var next = self
  next.think(senses, hunger)
  next
}

pub spec fn Beetle.after_swallowing(self) -> Beetle {
  var next = self
  next.swallow()
  next
}

pub spec fn Beetle.after_swimming(self, seconds: F32, push: Vec2) -> Beetle {
  var next = self
  next.swim(seconds, push)
  next
}
