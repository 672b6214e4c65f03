// Everything that lives in the pond, and the order in which it moves. Nothing here draws.
import math
import random { Rng }
import shading { Vec2, direction, vec2 }
import ./appetite { Hunger }
import ./beetle { Beetle }
import ./conditions { Midges, PikeCount }
import ./food { Crumb }
import ./larder { Larder, Value }
import ./pike { Pike, bite_radius }
import ./place
import ./ripple { Ripple }
import ./senses { Body }
import ./shore { Shore }
import ./tally { Tally, Zone }

part pond/turns, pond/feeding, pond/danger, pond/rules, proofs/pond

pub const steps_a_second = 60
pub const step_seconds: F32 = 1.0 / 60.0

// Where the rafts begin, as shares of the way from the middle to the bank.
const homes: List<Vec2> = [
  vec2(0.02, -0.04),
  vec2(-0.6, 0.46),
  vec2(0.62, -0.45),
  vec2(0.55, 0.52),
  vec2(-0.52, -0.48),
]

// A beetle has the same number in `beetles` as in the larder. `pikes` are those that hunt, and
// `leaving` are those that have been removed but may still be in sight. `just_taken` has the
// beetles that were taken in the last step.
pub type Pond {
  pub readonly shore: Shore,
  pub readonly beetles: List<Beetle>,
  pub readonly larder: Larder,
  pub readonly midges: Midges,
  pub readonly pikes: List<Pike>,
  pub readonly leaving: List<Pike> = [],
  pub readonly tally: Tally = Tally {},
  pub readonly crumbs: List<Crumb> = [],
  pub readonly ripples: List<Ripple> = [],
  pub readonly just_taken: List<Size> = [],
  pub readonly steps: Size = 0,
  rng: Rng,
}
  claim @beetles.size == @larder.reserves.size
  // The crumbs on the water are those in the larder, each of them once.
  claim are_afloat(@crumbs, @larder) and @crumbs.size <= promised_most_crumbs
  claim every method { @larder.keeps_gone(old @larder) }
  // The viewer acts on a beetle only through the water, and can add crumbs but not spoil any.
  claim every pub method except [step] {
    identical(@beetles, old @beetles)
      and @larder.reserves == old @larder.reserves
      and @larder.only_adds_to(old @larder)
      and begins_with(@crumbs, old @crumbs)
      and @tally == old @tally
      and @steps == old @steps
  }

pub fn Pond.new(
  seed: Int,
  aspect: F32,
  rafts: [Size] = [130, 100, 110, 80, 70],
  midges: Midges = :usual,
  pike_count: PikeCount = 1,
) -> Pond {
  shore = Shore(aspect)
  var rng = random.new(seed), beetles = List<Beetle>()
  for raft, count in rafts {
    spin: F32 = if raft % 2 == 0 { 1 } else { -1 }
    for k in 0..count {
      // Turning by the golden angle each time packs a disc evenly.
      outward = direction(F32(k) * 2.39996)
      at = homes[raft] * shore.half_size + outward * (F32(k).sqrt() * 1.35)
      beetles.push(Beetle(at, outward.perpendicular() * -spin, spin, F32(rng.float())))
    }
  }

  reserves = List.filled_by(beetles.size, _ => Size(rng.between(5, 110)))
  Pond {
    shore,
    beetles,
    larder: Larder(reserves),
    midges,
    pikes: List.filled_by(pike_count, number => Pike(shore, number)),
    rng,
  }
}

pub fn Pond.bodies(self) -> List<Body> {
  claim result.size == @beetles.size
  claim every k, beetle in @beetles { identical(result[k].at, beetle.at) }

  @beetles.map(beetle => beetle.body())
}

pub fn Pond.hunger(self, beetle: Size) -> Hunger { appetite.hunger_of(@larder.reserves[beetle]) }

pub fn Pond.zone(self, beetle: Size) -> Zone { @beetles[beetle].zone() }

pub fn Pond.seconds(self) -> F32 { F32(@steps) * step_seconds }

pub fn Pond.reshape(edit self, aspect: F32) { @shore = Shore(aspect) }

// The claims go by the rules in README.md, and pond/rules.stet spells each of them out.
pub fn Pond.step(edit self) {
  spec start = old self
  claim @steps == start.steps + 1 and @beetles.size == start.beetles.size

  // A beetle estimates its place only from nearby bodies and ripples.
  claim every k, was in start.beetles { estimates_by_what_is_near(k, start, self) } by {
    (seen, felt) = (start.bodies(), ripples_felt(start))
    place.only_near_bodies_and_wakes_tell_of_place(was.place, k, was.at, seen, felt)
  }

  // Hunger moves a beetle only through its thoughts, and beetle.stet has the rule about those.
  claim beetles_only_think_swallow_and_swim(start, self)

  // Each crumb is eaten once, and its whole value goes to the beetle that reached it.
  claim reserves_gain_whole_crumbs(start, self)
  claim crumbs_stay_whole(start, self)
  claim crumbs_only_drift(start, self)
  claim crumbs_are_left_only_for_want_of_room(start, self)

  // The record counts each meal and each beetle taken exactly once.
  claim each_meal_is_counted_once(start, self)
  claim each_loss_is_counted_once(start, self)

  // The conditions do as they say.
  claim midges_keep_to_their_limit(start, self)
  claim pikes_take_only_at_the_snout(start, self)
  claim @midges == start.midges and @pikes.size == start.pikes.size

  @steps += 1
  @just_taken.clear()
  ripple.spread(edit @ripples, step_seconds)
  bodies = @bodies()
  @think(bodies)
  @feed(bodies)
  @drop_midges(bodies)
  @move_pikes(bodies)
  @see_pikes_off()
  @swim()
}

fn Pond.random_direction(edit self) -> Vec2 { direction(F32(@rng.float() * math.tau)) }
