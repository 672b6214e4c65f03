// A pike. It prowls the deep water, rises toward the nearest beetle, and strikes. It always comes
// from open water, so the beetle that it meets first is at a rim.
import math
import shading { Vec2, clamp, direction, mix, vec2 }
import ./ripple { Ripple }
import ./search
import ./senses { Body }
import ./shore { Shore }

const rest_seconds: F32 = 20
const stalking_distance: F32 = 10
const lunging_distance: F32 = 7
pub const length: F32 = 30
pub const bite_radius: F32 = 1.7
const seconds_between_ripples: F32 = 0.45

// `depth` is 1 at the bottom and 0 at the surface. `agility` is in radians a second.
pub table Mode | speed: F32 | depth: F32 | agility: F32 {
  prowling     | 7          | 0.8        | 0.45
  stalking     | 6          | 0.2        | 0.9
  lunging      | 55         | 0          | 4
  diving       | 22         | 1          | 1.3
  leaving      | 18         | 1          | 1.3
}

// Each pike has habits of its own, so that they don't go about as a pack. `start` is a share of the
// way from the middle to the bank, `lead` is how many seconds further along the round it prowls,
// and `rested` is how much of its first rest it has had.
data Habits { start: Vec2, angle: F32, lead: F32, rested: F32 }

const habits: List<Habits> = [
  Habits { start: vec2(-0.42, 0.02), angle: 0.3, lead: 0, rested: 10 },
  Habits { start: vec2(0.5, 0.06), angle: 3.3, lead: 22, rested: 5 },
  Habits { start: vec2(0, 0.55), angle: -1.3, lead: 41, rested: 0 },
]

// `at` is the tip of its snout, and `stroke` is the angle that its tail has reached in its beat.
pub type Pike {
  pub readonly at: Vec2,
  pub readonly heading: Vec2,
  pub readonly mode: Mode = :prowling,
  pub readonly depth: F32 = 0.8,
  pub readonly speed: F32 = 7,
  pub readonly turning: F32 = 0,
  pub readonly stroke: F32 = 0,
  lead: F32,
  in_mode: F32,
  since_ripple: F32 = 0,
}

// `victim` is none if the beetles got away.
pub data Strike { at: Vec2, victim: Size? }

// The first, second or third pike of the opening pond. `number` counts from 0.
pub fn Pike.new(shore: Shore, number: Size) -> Pike {
  own = habits[number]
  Pike {
    at: shore.half_size * own.start,
    heading: direction(own.angle),
    lead: own.lead,
    in_mode: own.rested,
  }
}

// One that's added later comes in from just outside the picture.
pub fn Pike.arriving(shore: Shore, number: Size) -> Pike {
  outward = habits[number].start.normalize_or_zero()
  edge = outward / outward.max_abs_component() * shore.half_view
  Pike { ..Pike(shore, number), at: edge + outward * 2, heading: outward * -1 }
}

pub fn Pike.leave(edit self) { @begin(:leaving) }

// Whether all of it is beyond one edge of the picture. Its tail is given room to swing.
pub fn Pike.is_out_of_sight(self, shore: Shore) -> Bool {
  (snout, tail) = (@at.abs() - 1, (@at - @heading * length).abs() - length / 2)
  beyond = snout.min(tail) - shore.half_view
  max(beyond.x, beyond.y) > 0
}

// A pike that's slapped at gives up its hunt.
pub fn Pike.startle(edit self, slap: Vec2) {
  if (slap - @at).length() < 28 and @mode != :diving { @begin(:diving) }
}

fn Pike.begin(edit self, mode: Mode) { (@mode, @in_mode) = (mode, 0) }

pub fn Pike.hunt(edit self, seconds: F32, bodies: [Body]) -> Strike? {
  claim if result is some(strike) and strike.victim is some(k) {
    k < bodies.size and (bodies[k].at - old @at).length() < bite_radius
  }

  @in_mode += seconds
  prey = try search.nearest(@at, bodies)
  offset = bodies[prey].at - @at
  (gap, is_ahead) = (offset.length(), offset.normalize_or_zero().dot(@heading) > 0.6)
  match @mode {
    :prowling if @in_mode > rest_seconds and gap > stalking_distance => @begin(:stalking)
    :stalking if gap < lunging_distance and is_ahead and @depth < 0.33 => @begin(:lunging)
    :stalking if @in_mode > 20 => @begin(:diving)
    :lunging if gap < bite_radius or @in_mode > 0.24 => {
      @begin(:diving)
      return Strike { at: @at, victim: if gap < bite_radius { prey } else { none } }
    }
    :diving if @in_mode > 1.5 => @begin(:prowling)
    else => {}
  }

  none
}

pub fn Pike.swim(edit self, seconds: F32, time: F32, shore: Shore, bodies: [Body]) {
  round = time + @lead
  var goal = shore.half_size * vec2((round * 0.11).sin(), (round * 0.17 + 1).sin()) * 0.8
  if @mode == :leaving { goal = @at * 2 }
  if @mode is :stalking | :lunging and search.nearest(@at, bodies) is some(prey) {
    goal = bodies[prey].at
  }

  turn = @heading.cross(goal - @at).atan2(@heading.dot(goal - @at))
  eagerness = seconds * (if @mode == :lunging { 14 } else { 2 })
  @turning = mix(@turning, clamp(turn * 2, -1, 1) * @mode.agility, eagerness)
  @speed = mix(@speed, @mode.speed, eagerness)
  @depth = mix(@depth, @mode.depth, eagerness / 2)
  @heading = @heading.rotate(direction(@turning * seconds)).normalize_or_zero()
  @at += @heading * (@speed * seconds)
  @stroke = (@stroke + seconds * (1.5 + @speed * 0.35)) % math.tau
}

// Near the surface it can't help making waves, which are all the warning that the beetles get.
pub fn Pike.stir(edit self, seconds: F32, edit ripples: List<Ripple>) {
  @since_ripple += seconds
  if @depth < 0.65 and @since_ripple > seconds_between_ripples {
    @since_ripple = 0
    ripples.push(Ripple { cause: :fin, origin: @at, power: 1 - @depth })
  }
}
