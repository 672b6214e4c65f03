// How a beetle takes danger. A splash makes it bolt for a few seconds, and leaves it wary for
// longer.
import shading { Vec2, mix, smoothstep }
import ./appetite { Fear }
import ./senses { Senses }

const bolting_speed: F32 = 46
const panic_seconds: F32 = 3.2
const wary_seconds: F32 = 16

// `panic` and `wariness` run from 0 to 1. `threat` points toward the last danger, and fades.
pub type Nerves {
  pub readonly panic: F32 = 0,
  pub readonly threat: Vec2 = Vec2.zero(),
  wariness: F32 = 0,
  since_start: F32 = 0,
}

pub fn Nerves.new() -> Nerves { Nerves {} }

pub fn Nerves.fear(self) -> Fear { (@wariness * 100).to_int_clamped(0, 100) }

pub fn Nerves.is_bolting(self) -> Bool { @panic > 0 }

pub fn Nerves.speed(self) -> F32 { mix(7, bolting_speed, @panic) }

// A bolt begins with a straight dash, and then breaks into loops. This runs from 0 to 1 as it does.
pub fn Nerves.looping(self) -> F32 { smoothstep(0.2, 0.65, @since_start) }

pub fn Nerves.notice(edit self, senses: Senses) {
  for tremor in senses.tremors {
    match tremor.cause {
      :splash => @startle(min(tremor.strength * 1.5, 1), tremor.toward)
      :fin => @worry(tremor.strength, tremor.toward)
      :wake | :murmur | :food => {}
    }
  }

  // Panic spreads from body to body. It weakens each time, so it can't keep itself going.
  for neighbor in senses.neighbors {
    alarm = neighbor.velocity.length() / bolting_speed * 0.85 - 0.1
    if alarm > 0.3 and not @is_bolting() {
      @startle(alarm, neighbor.velocity.normalize_or_zero() * -1)
    }
  }
}

fn Nerves.startle(edit self, amount: F32, toward: Vec2) {
  if amount < @panic + 0.2 { return }
  (@panic, @threat, @since_start) = (amount, toward, 0)
  @wariness = max(@wariness, amount)
}

fn Nerves.worry(edit self, amount: F32, toward: Vec2) {
  if not @is_bolting() and amount > @threat.length() { @threat = toward * amount }
  @wariness = max(@wariness, amount)
}

pub fn Nerves.settle(edit self, seconds: F32) {
  @panic = max(@panic - seconds / panic_seconds, 0)
  @wariness = max(@wariness - seconds / wary_seconds, 0)
  @threat *= 1 - seconds * 1.5
  @since_start += seconds
}
