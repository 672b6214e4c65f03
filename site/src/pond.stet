// Everything that lives in the pond, and the order in which it moves. Nothing here draws.
import math
import random { Rng }
import shading { Vec2, direction, vec2 }
import ./appetite { Hunger }
import ./beetle { Beetle }
import ./conditions { Midges, PikeCount }
import ./food { Crumb }
import ./larder { Larder, Value }
import ./pike { Pike, bite_radius }
import ./place
import ./ripple { Ripple }
import ./senses { Body }
import ./shore { Shore }
import ./tally { Tally, Zone }

part pond/turns, pond/feeding, pond/danger, pond/rules

pub const steps_a_second = 60
pub const step_seconds: F32 = 1.0 / 60.0

// Where the rafts begin, as shares of the way from the middle to the bank.
const homes: List<Vec2> = [
  vec2(0.02, -0.04),
  vec2(-0.6, 0.46),
  vec2(0.62, -0.45),
  vec2(0.55, 0.52),
  vec2(-0.52, -0.48),
]

// A beetle has the same number in `beetles` as in the larder. `pikes` are those that hunt, and
// `leaving` are those that have been removed but may still be in sight. `just_taken` has the
// beetles that were taken in the last step.
pub type Pond {
  pub readonly shore: Shore,
  pub readonly beetles: List<Beetle>,
  pub readonly larder: Larder,
  pub readonly midges: Midges,
  pub readonly pikes: List<Pike>,
  pub readonly leaving: List<Pike> = [],
  pub readonly tally: Tally = Tally {},
  pub readonly crumbs: List<Crumb> = [],
  pub readonly ripples: List<Ripple> = [],
  pub readonly just_taken: List<Size> = [],
  pub readonly steps: Size = 0,
  rng: Rng,
}
  claim @beetles.size == @larder.reserves.size
  // The crumbs on the water are those in the larder, each of them once.
  claim are_afloat(@crumbs, @larder) and @crumbs.size <= 300
  claim every method { @larder.keeps_gone(old @larder) }
  // The viewer acts on a beetle only through the water, and can add crumbs but not spoil any.
  claim every pub method except [step] {
    identical(@beetles, old @beetles)
      and @larder.reserves == old @larder.reserves
      and @larder.only_adds_to(old @larder)
      and begins_with(@crumbs, old @crumbs)
      and @tally == old @tally
      and @steps == old @steps
  }

pub fn Pond.new(
  seed: Int,
  aspect: F32,
  rafts: [Size] = [130, 100, 110, 80, 70],
  midges: Midges = :usual,
  pike_count: PikeCount = 1,
) -> Pond {
  shore = Shore(aspect)
  var rng = random.new(seed), beetles = List<Beetle>()
  for raft, count in rafts {
    spin: F32 = if raft % 2 == 0 { 1 } else { -1 }
    for k in 0..count {
      // Turning by the golden angle each time packs a disc evenly.
      outward = direction(F32(k) * 2.39996)
      at = homes[raft] * shore.half_size + outward * (F32(k).sqrt() * 1.35)
      beetles.push(Beetle(at, outward.perpendicular() * -spin, spin, F32(rng.float())))
    }
  }

  reserves = List.filled_by(beetles.size, _ => Size(rng.between(5, 110)))
  Pond {
    shore,
    beetles,
    larder: Larder(reserves),
    midges,
    pikes: List.filled_by(pike_count, number => Pike(shore, number)),
    rng,
  }
}

pub fn Pond.bodies(self) -> List<Body> {
  claim result.size == @beetles.size
  claim every k, beetle in @beetles { identical(result[k].at, beetle.at) }

  @beetles.map(beetle => beetle.body())
}

pub fn Pond.hunger(self, beetle: Size) -> Hunger { appetite.hunger_of(@larder.reserves[beetle]) }

pub fn Pond.zone(self, beetle: Size) -> Zone { tally.zone_at(@beetles[beetle].place.depth()) }

pub fn Pond.seconds(self) -> F32 { F32(@steps) * step_seconds }

pub fn Pond.reshape(edit self, aspect: F32) { @shore = Shore(aspect) }

pub fn Pond.step(edit self) {
  spec start = old self
  spec seen = start.bodies()
  spec felt = ripple.after_spreading(start.ripples, step_seconds)
  claim @steps == start.steps + 1 and @beetles.size == start.beetles.size

  // Unless it's taken, all that a beetle does is to think, perhaps swallow, and swim.
  claim every k in 0..@beetles.size {
    @just_taken.has(k) or is_moved_on(@beetles[k], start.after_turn(k, @steps, seen, felt), @shore)
  }

  // Of the whole pond, only the bodies and wakes that are truly near it can change its estimate.
  claim every k, was in start.beetles {
    near = senses.sense(
      k,
      was.at,
      seen.filter(body => body.is_near(was.at)),
      senses.passing_wakes(k, was.at, felt),
    )
    @just_taken.has(k)
      or identical(
        @beetles[k].place,
        if has_turn(k, @steps, steps_between_thoughts) { was.place.after(near) } else { was.place },
      )
  } by {
    place.only_near_bodies_and_wakes_tell_of_place(was.place, k, was.at, seen, felt)
  }

  // A beetle gains the whole of each crumb that it's first to, of those that have room. It loses
  // food only by digesting in its turn, or by being taken.
  claim every k, fed in start.reserves_after(start.crumbs.size, @seconds(), seen) {
    kept = if has_turn(k, @steps, steps_between_digesting) { larder.digested(fed) } else { fed }
    @larder.reserves[k] == if @just_taken.has(k) { 0 } else { kept }
  }

  // No midge falls with None, or takes the count of crumbs over 200.
  claim @crumbs.size
    <= if @midges == :absent { start.crumbs.size } else { max(start.crumbs.size, 200) }

  // A crumb stays whole until it's eaten or sinks.
  claim every j, crumb in start.crumbs {
    @larder.afloat.get(crumb.id) == start.left_of(j, @seconds(), seen)
  }

  // Nobody goes without food that it has room for, whoever else is in the way. A beetle may have
  // burned up to 3 since it left a crumb.
  claim every crumb in start.crumbs {
    every k, body in seen {
      if is_left_beside(body, crumb, @larder, @seconds()) and not @just_taken.has(k) {
        @larder.reserves[k] + 3 + (@larder.afloat.get(crumb.id) else 0) > 200
      }
    }
  }

  // All that happens to a crumb that's left is that it drifts, and is one step older.
  claim every crumb in start.crumbs {
    every now in @crumbs {
      now.id != crumb.id or identical(now, crumb.drifted(@seconds(), step_seconds))
    }
  }

  // Only a beetle at a hunting pike's snout is taken, and its newcomer knows nothing of the pond.
  claim every k in @just_taken {
    start.is_at_snout(k) and identical(@beetles[k].place, place.Place())
  }

  // The tally gains one for each crumb that's eaten, and one for each beetle that's taken,
  // however many pike strike it.
  claim @tally.meals()
    == start.tally.meals() + start.meals_among(start.crumbs.size, @seconds(), seen)
  claim @tally.taken() == start.tally.taken() + @just_taken.size and are_distinct(@just_taken)

  // Only the viewer changes the conditions.
  claim @midges == start.midges and @pikes.size == start.pikes.size

  @steps += 1
  @just_taken.clear()
  ripple.spread(edit @ripples, step_seconds)
  bodies = @bodies()
  @think(bodies)
  @feed(bodies)
  @drop_midges(bodies)
  @move_pikes(bodies)
  @see_pikes_off()
  @swim()
}

fn Pond.random_direction(edit self) -> Vec2 { direction(F32(@rng.float() * math.tau)) }
