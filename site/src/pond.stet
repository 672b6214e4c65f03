// Everything that lives in the pond, and the order in which it moves. Nothing here draws.
import math
import random { Rng }
import shading { Vec2, direction, vec2 }
import ./appetite { Hunger }
import ./beetle { Beetle }
import ./conditions { Midges, PikeCount }
import ./food { Crumb }
import ./larder { Larder, Value }
import ./pike { Pike, bite_radius }
import ./place
import ./ripple { Ripple }
import ./senses { Body }
import ./shore { Shore }
import ./tally { Tally, Zone }

pub const steps_a_second = 60
pub const step_seconds: F32 = 1.0 / 60.0

// Each beetle does these things once in so many steps. They take turns, which evens out the work.
const steps_between_thoughts = 5
const steps_between_wakes = 90
const steps_between_murmurs = 720
const steps_between_digesting = 80

// Each beetle's usual share of the midges. It's a little more than a beetle burns, since some sink.
const midges_a_second = 0.0102

// This keeps a viewer who never stops sprinkling from slowing the page.
const most_crumbs = 300

// Midges stop falling at this many crumbs, which leaves room for bread.
const most_crumbs_for_midges = 200

// Where the rafts begin, as shares of the way from the middle to the bank.
const homes: List<Vec2> = [
  vec2(0.02, -0.04),
  vec2(-0.6, 0.46),
  vec2(0.62, -0.45),
  vec2(0.55, 0.52),
  vec2(-0.52, -0.48),
]

// A beetle has the same number in `beetles` as in the larder. `pikes` are those that hunt, and
// `leaving` are those that have been removed but may still be in sight. `just_taken` has the
// beetles that were taken in the last step.
pub type Pond {
  pub readonly shore: Shore,
  pub readonly beetles: List<Beetle>,
  pub readonly larder: Larder,
  pub readonly midges: Midges,
  pub readonly pikes: List<Pike>,
  pub readonly leaving: List<Pike> = [],
  pub readonly tally: Tally = Tally {},
  pub readonly crumbs: List<Crumb> = [],
  pub readonly ripples: List<Ripple> = [],
  pub readonly just_taken: List<Size> = [],
  pub readonly steps: Size = 0,
  rng: Rng,
}
  claim @beetles.size == @larder.reserves.size
  // The crumbs on the water are those in the larder, each of them once.
  claim are_afloat(@crumbs, @larder) and @crumbs.size <= 300
  claim every method { @larder.keeps_gone(old @larder) }
  // The viewer acts on a beetle only through the water, and can add crumbs but not spoil any.
  claim every pub method except [step] {
    identical(@beetles, old @beetles)
      and @larder.reserves == old @larder.reserves
      and @larder.only_adds_to(old @larder)
      and begins_with(@crumbs, old @crumbs)
      and @tally == old @tally
      and @steps == old @steps
  }

pub fn Pond.new(
  seed: Int,
  aspect: F32,
  rafts: [Size] = [130, 100, 110, 80, 70],
  midges: Midges = :usual,
  pike_count: PikeCount = 1,
) -> Pond {
  shore = Shore(aspect)
  var rng = random.new(seed), beetles = List<Beetle>()
  for raft, count in rafts {
    spin: F32 = if raft % 2 == 0 { 1 } else { -1 }
    for k in 0..count {
      // Turning by the golden angle each time packs a disc evenly.
      outward = direction(F32(k) * 2.39996)
      at = homes[raft] * shore.half_size + outward * (F32(k).sqrt() * 1.35)
      beetles.push(Beetle(at, outward.perpendicular() * -spin, spin, F32(rng.float())))
    }
  }

  reserves = List.filled_by(beetles.size, _ => Size(rng.between(5, 110)))
  Pond {
    shore,
    beetles,
    larder: Larder(reserves),
    midges,
    pikes: List.filled_by(pike_count, number => Pike(shore, number)),
    rng,
  }
}

pub fn Pond.bodies(self) -> List<Body> {
  claim result.size == @beetles.size
  claim every k, beetle in @beetles { identical(result[k].at, beetle.at) }

  @beetles.map(beetle => beetle.body())
}

pub fn Pond.hunger(self, beetle: Size) -> Hunger { appetite.hunger_of(@larder.reserves[beetle]) }

pub fn Pond.zone(self, beetle: Size) -> Zone { tally.zone_at(@beetles[beetle].place.depth()) }

pub fn Pond.seconds(self) -> F32 { F32(@steps) * step_seconds }

pub fn Pond.reshape(edit self, aspect: F32) { @shore = Shore(aspect) }

pub fn Pond.step(edit self) {
  spec start = old self
  spec seen = start.bodies()
  spec felt = ripple.after_spreading(start.ripples, step_seconds)
  claim @steps == start.steps + 1 and @beetles.size == start.beetles.size

  // Unless it's taken, all that a beetle does is to think, perhaps swallow, and swim.
  claim every k in 0..@beetles.size {
    @just_taken.has(k) or is_moved_on(@beetles[k], start.after_turn(k, @steps, seen, felt), @shore)
  }

  // Of the whole pond, only the bodies and wakes that are truly near it can change its estimate.
  claim every k, was in start.beetles {
    near = senses.sense(
      k,
      was.at,
      seen.filter(body => body.is_near(was.at)),
      senses.passing_wakes(k, was.at, felt),
    )
    @just_taken.has(k)
      or identical(
        @beetles[k].place,
        if has_turn(k, @steps, steps_between_thoughts) { was.place.after(near) } else { was.place },
      )
  } by {
    place.only_near_bodies_and_wakes_tell_of_place(was.place, k, was.at, seen, felt)
  }

  // A beetle gains the whole of each crumb that it's first to, of those that have room. It loses
  // food only by digesting in its turn, or by being taken.
  claim every k, fed in start.reserves_after(start.crumbs.size, @seconds(), seen) {
    kept = if has_turn(k, @steps, steps_between_digesting) { larder.digested(fed) } else { fed }
    @larder.reserves[k] == if @just_taken.has(k) { 0 } else { kept }
  }

  // No midge falls with None, or takes the count of crumbs over 200.
  claim @crumbs.size
    <= if @midges == :absent { start.crumbs.size } else { max(start.crumbs.size, 200) }

  // A crumb stays whole until it's eaten or sinks.
  claim every j, crumb in start.crumbs {
    @larder.afloat.get(crumb.id) == start.left_of(j, @seconds(), seen)
  }

  // Nobody goes without food that it has room for, whoever else is in the way. A beetle may have
  // burned up to 3 since it left a crumb.
  claim every crumb in start.crumbs {
    every k, body in seen {
      if is_left_beside(body, crumb, @larder, @seconds()) and not @just_taken.has(k) {
        @larder.reserves[k] + 3 + (@larder.afloat.get(crumb.id) else 0) > 200
      }
    }
  }

  // All that happens to a crumb that's left is that it drifts, and is one step older.
  claim every crumb in start.crumbs {
    every now in @crumbs {
      now.id != crumb.id or identical(now, crumb.drifted(@seconds(), step_seconds))
    }
  }

  // Only a beetle at a hunting pike's snout is taken, and its newcomer knows nothing of the pond.
  claim every k in @just_taken {
    start.is_at_snout(k) and identical(@beetles[k].place, place.Place())
  }

  // The tally gains one for each crumb that's eaten, and one for each beetle that's taken,
  // however many pike strike it.
  claim @tally.meals()
    == start.tally.meals() + start.meals_among(start.crumbs.size, @seconds(), seen)
  claim @tally.taken() == start.tally.taken() + @just_taken.size and are_distinct(@just_taken)

  // Only the viewer changes the conditions.
  claim @midges == start.midges and @pikes.size == start.pikes.size

  @steps += 1
  @just_taken.clear()
  ripple.spread(edit @ripples, step_seconds)
  bodies = @bodies()
  @think(bodies)
  @feed(bodies)
  @drop_midges(bodies)
  @move_pikes(bodies)
  @see_pikes_off()
  @swim()
}

fn Pond.is_turn_of(self, beetle: Size, interval: Int) -> Bool {
  (@steps + beetle * 7) % interval == 0
}

fn Pond.think(edit self, bodies: [Body]) {
  proved require identical(bodies, @bodies())
  spec start = old self
  claim identical(self, Pond { ..start, beetles: @beetles })
  claim every k in 0..bodies.size {
    identical(@beetles[k], start.after_turn(k, @steps, bodies, @ripples))
  }

  for k, body in bodies {
    invariant identical(self, Pond { ..start, beetles: @beetles })
    invariant every j in 0..k {
      identical(@beetles[j], start.after_turn(j, @steps, bodies, @ripples))
    }

    invariant every j in k..bodies.size { identical(@beetles[j], start.beetles[j]) }

    if @is_turn_of(k, steps_between_thoughts) {
      @beetles[k].think(senses.sense(k, body.at, bodies, @ripples), @hunger(k))
    }
  }
}

fn Pond.swim(edit self) {
  spec start = old self
  claim identical(self, Pond { ..start, beetles: @beetles, larder: @larder, ripples: @ripples })
  claim @beetles.size == start.beetles.size
  claim every k, was in start.beetles {
    identical(@beetles[k], was.after_swimming(step_seconds, @shore.push(was.at)))
  }

  claim identical(@larder.afloat, start.larder.afloat)
  claim every k, reserve in start.larder.reserves {
    @larder.reserves[k]
      == if has_turn(k, @steps, steps_between_digesting) {
        larder.digested(reserve)
      } else {
        reserve
      }
  }

  for k in 0..@beetles.size {
    invariant every j, reserve in start.larder.reserves {
      @larder.reserves[j]
        == if j < k and has_turn(j, @steps, steps_between_digesting) {
          larder.digested(reserve)
        } else {
          reserve
        }
    }

    @beetles[k].swim(step_seconds, @shore.push(@beetles[k].at))
    if @is_turn_of(k, steps_between_digesting) { @larder.digest(k) }
    wake = Ripple { cause: :wake, origin: @beetles[k].at, maker: k }
    if @is_turn_of(k, steps_between_wakes) { @ripples.push(wake) }
    if @is_turn_of(k, steps_between_murmurs) { @ripples.push(Ripple { ..wake, cause: :murmur }) }
  }
}

// ## Danger

pub fn Pond.slap(edit self, at: Vec2, power: F32 = 1) {
  @ripples.push(Ripple { cause: :splash, origin: at, power })
  for edit pike in @pikes { pike.startle(at) }
}

// The last pike to come is the first to go.
pub fn Pond.set_pike_count(edit self, count: PikeCount) {
  claim @pikes.size == count
  claim every k in 0..min(count, old @pikes.size) { identical(@pikes[k], (old @pikes)[k]) }

  while @pikes.size < count { @pikes.push(Pike.arriving(@shore, @pikes.size)) }
  while @pikes.size > count {
    var pike = @pikes.remove(@pikes.size - 1)
    pike.leave()
    if not pike.is_out_of_sight(@shore) { @leaving.push(pike) }
  }
}

fn Pond.move_pikes(edit self, bodies: [Body]) {
  proved require @just_taken.is_empty() and bodies.size == @beetles.size
  claim every k in @just_taken {
    k < bodies.size
      and identical(@beetles[k].place, place.Place())
      and (old @pikes).any(pike => (bodies[k].at - pike.at).length() < bite_radius)
  }

  claim @tally.taken() == old @tally.taken() + @just_taken.size and are_distinct(@just_taken)
  claim @tally.meals() == old @tally.meals() and @pikes.size == old @pikes.size
  claim @beetles.size == old @beetles.size
  claim every k, was in old @beetles { @just_taken.has(k) or identical(@beetles[k], was) }
  claim identical(@larder.afloat, old @larder.afloat)
  claim every k, reserve in old @larder.reserves {
    @larder.reserves[k] == if @just_taken.has(k) { 0 } else { reserve }
  }

  for number in 0..@pikes.size {
    strike = @pikes[number].hunt(step_seconds, bodies)
    @pikes[number].swim(step_seconds, @seconds(), @shore, bodies)
    @pikes[number].stir(step_seconds, edit @ripples)

    bite = strike else continue
    @ripples.push(Ripple { cause: :splash, origin: bite.at, power: 0.7 })

    // `bodies` still has a beetle that another pike took in this step.
    if bite.victim is some(victim) and not @just_taken.has(victim) { @lose(victim) }
  }
}

fn Pond.see_pikes_off(edit self) {
  time = @seconds()
  for edit pike in @leaving {
    pike.swim(step_seconds, time, @shore, [])
    pike.stir(step_seconds, edit @ripples)
  }

  @leaving.retain(pike => not pike.is_out_of_sight(@shore))
}

// For each beetle that's taken, a starving newcomer sets out from the bank.
fn Pond.lose(edit self, victim: Size) {
  @tally.in_zone(@zone(victim)).taken += 1
  @larder.forfeit(victim)
  @just_taken.push(victim)
  outward = @random_direction()
  bank = outward / outward.max_abs_component() * @shore.half_size * 0.99
  @beetles[victim] = Beetle(bank, outward * -1, 1, F32(@rng.float()))
}

// ## Food

pub fn Pond.set_midges(edit self, midges: Midges) { @midges = midges }

// Scatters a pinch of bread around a place. Returns false if there wasn't room for all of it.
pub fn Pond.drop_bread(edit self, at: Vec2, count: Size) -> ignorable Bool {
  claim @crumbs.size == min(old @crumbs.size + count, 300)
  claim result == (@crumbs.size == old @crumbs.size + count)

  has_room = count <= most_crumbs - @crumbs.size
  for _ in 0..count {
    toss = @random_direction() * F32(@rng.float().sqrt() * 26.0)
    @drop(:bread, Value(@rng.between(40, 70)), at, toss)
  }

  has_room
}

// A midge lands on open water upstream of some beetle, so food always drifts in from outside.
fn Pond.drop_midges(edit self, bodies: [Body]) {
  claim @crumbs.size <= old @crumbs.size or (@midges != :absent and @crumbs.size <= 200)
  claim @larder.reserves == old @larder.reserves
  claim @larder.only_adds_to(old @larder) and begins_with(@crumbs, old @crumbs)

  if @midges == :absent or @crumbs.size >= most_crumbs_for_midges { return }
  usual_chance = midges_a_second * F64(bodies.size) / F64(steps_a_second)
  if not @rng.chance(usual_chance * @midges.rate) { return }
  downstream = (@rng.choice(bodies) else return).at
  for _ in 0..8 {
    upstream = food.current(downstream, @seconds()) * F32(@rng.float() * -12.0)
    at = downstream + upstream + @random_direction() * 14
    if @shore.has(at) and bodies.all(body => (body.at - at).length() > 7) {
      return @drop(:midge, Value(@rng.between(75, 100)), at, Vec2.zero())
    }
  }
}

fn Pond.drop(edit self, kind: food.Kind, value: Value, at: Vec2, toss: Vec2) {
  if @crumbs.size < most_crumbs {
    @crumbs.push(Crumb { id: @larder.drop(value), kind, at, toss })
  }
}

fn Pond.feed(edit self, bodies: [Body]) {
  proved require bodies.size == @beetles.size
  spec start = old self
  claim @beetles.size == start.beetles.size
  claim every k, was in start.beetles {
    identical(@beetles[k], was) or identical(@beetles[k], was.after_swallowing())
  }

  claim @larder.reserves == start.reserves_after(start.crumbs.size, start.seconds(), bodies)
  claim every j, crumb in start.crumbs {
    @larder.afloat.get(crumb.id) == start.left_of(j, start.seconds(), bodies)
  }

  claim every crumb in start.crumbs {
    every now in @crumbs {
      now.id != crumb.id or identical(now, crumb.drifted(start.seconds(), step_seconds))
    }
  }

  claim every crumb in start.crumbs {
    every k, body in bodies {
      if is_left_beside(body, crumb, @larder, start.seconds()) {
        @larder.reserves[k] + (@larder.afloat.get(crumb.id) else 0) > 200
      }
    }
  }

  claim @crumbs.size <= start.crumbs.size and @tally.taken() == start.tally.taken()
  claim @tally.meals()
    == start.tally.meals() + start.meals_among(start.crumbs.size, start.seconds(), bodies)

  time = @seconds()
  for done, edit crumb in @crumbs {
    invariant @beetles.size == @larder.reserves.size == bodies.size
      and @crumbs.size == start.crumbs.size
    invariant every k, was in start.beetles {
      identical(@beetles[k], was) or identical(@beetles[k], was.after_swallowing())
    }

    invariant @larder.reserves == start.reserves_after(done, time, bodies)
    invariant every j, was in start.crumbs {
      if j < done {
        identical(@crumbs[j], was.drifted(time, step_seconds))
          and @larder.afloat.get(was.id) == start.left_of(j, time, bodies)
      } else {
        identical(@crumbs[j], was) and @larder.afloat.get(was.id) == start.larder.afloat.get(was.id)
      }
    }

    invariant every j in 0..done {
      every k, body in bodies {
        if is_left_beside(body, start.crumbs[j], @larder, time) {
          @larder.reserves[k] + (@larder.afloat.get(start.crumbs[j].id) else 0) > 200
        }
      }
    }

    invariant every id, _ in @larder.afloat { start.larder.afloat.has(id) }
    invariant @larder.keeps_gone(start.larder)
    invariant @tally.taken() == start.tally.taken()
    invariant @tally.meals() == start.tally.meals() + start.meals_among(done, time, bodies)

    crumb.drift(time, step_seconds, edit @ripples)
    if crumb.serve(bodies, edit @larder) is some(eater) {
      @beetles[eater].swallow()
      @tally.in_zone(tally.zone_at(@beetles[eater].place.depth())).meals += 1
    }

    if crumb.age >= food.steps_afloat { @larder.sink(crumb.id) }
  }

  @crumbs.retain(crumb => @larder.afloat.has(crumb.id))
}

fn Pond.random_direction(edit self) -> Vec2 { direction(F32(@rng.float() * math.tau)) }

// ## What the claims mean

spec fn has_turn(beetle: Int, step: Int, interval: Int) -> Bool {
  require interval > 0

  (step + beetle * 7) % interval == 0
}

// A beetle once it has had any thought that's due in this step. It senses the pond from where it
// truly is, and is as hungry as its own reserve makes it.
spec fn Pond.after_turn(self, k: Size, step: Int, bodies: [Body], ripples: [Ripple]) -> Beetle {
  require k < @beetles.size

  beetle = @beetles[k]
  if not has_turn(k, step, steps_between_thoughts) { return beetle }
  beetle.after_thinking(
    senses.sense(k, beetle.at, bodies, ripples),
    appetite.hunger_of(@larder.reserves[k]),
  )
}

// Whether all that has happened to a beetle is that it swam, perhaps with a mouthful.
spec fn is_moved_on(now: Beetle, was: Beetle, shore: Shore) -> Bool {
  identical(now, was.after_swimming(step_seconds, shore.push(was.at)))
    or identical(now, was.after_swallowing().after_swimming(step_seconds, shore.push(was.at)))
}

spec fn Pond.is_at_snout(self, k: Size) -> Bool {
  k < @beetles.size and @pikes.any(pike => (@beetles[k].at - pike.at).length() < bite_radius)
}

spec fn are_afloat(crumbs: [Crumb], larder: Larder) -> Bool {
  (every crumb in crumbs { larder.afloat.has(crumb.id) and crumb.age < 2400 })
    and (every id, _ in larder.afloat { crumbs.any(crumb => crumb.id == id) })
    and every later in 0..crumbs.size {
      every k in 0..later { crumbs[k].id != crumbs[later].id }
    }
}

spec fn begins_with(crumbs: [Crumb], earlier: [Crumb]) -> Bool {
  earlier.size <= crumbs.size and every k, crumb in earlier { identical(crumbs[k], crumb) }
}

// What each beetle holds once the first `count` crumbs have been offered, in order. Each meal
// leaves less room for the next.
spec fn Pond.reserves_after(self, count: Int, time: F32, bodies: [Body]) -> [Int] {
  require 0 <= count <= @crumbs.size
  claim result.size == @larder.reserves.size

  if count == 0 { return @larder.reserves }
  (crumb, reserves) = (@crumbs[count - 1], @reserves_after(count - 1, time, bodies))
  range_list(0, reserves.size)
    .map(k => reserves[k] + share(crumb, @larder, time, bodies, reserves, k))
}

// What a beetle gets of a crumb: all of it, if it's the first with room to where the crumb drifts,
// or else nothing.
spec fn share(
  crumb: Crumb,
  larder: Larder,
  time: F32,
  bodies: [Body],
  reserves: [Int],
  k: Int,
) -> Int {
  value = larder.afloat.get(crumb.id) else 0
  if food.is_first_to(crumb.drifted(time, step_seconds).at, value, bodies, reserves, k) {
    value
  } else {
    0
  }
}

// What's still afloat of a crumb after a step: all of it, unless it's eaten or is 40 seconds old.
spec fn Pond.left_of(self, j: Int, time: F32, bodies: [Body]) -> Value? {
  require 0 <= j < @crumbs.size

  if @is_eaten(j, time, bodies) or @crumbs[j].age + 1 >= 40 * 60 {
    none
  } else {
    @larder.afloat.get(@crumbs[j].id)
  }
}

// Whether crumb `j` drifts in this step to within reach of a beetle that still has room for it.
spec fn Pond.is_eaten(self, j: Int, time: F32, bodies: [Body]) -> Bool {
  0 <= j < @crumbs.size
    and food.can_any_eat(
      @crumbs[j].drifted(time, step_seconds).at,
      @larder.afloat.get(@crumbs[j].id) else 0,
      bodies,
      @reserves_after(j, time, bodies),
    )
}

// How many of the first `count` crumbs are eaten in this step.
spec fn Pond.meals_among(self, count: Int, time: F32, bodies: [Body]) -> Int {
  range_list(0, count).count(j => @is_eaten(j, time, bodies))
}

// Whether a crumb is still afloat, though it drifted to within this beetle's reach.
spec fn is_left_beside(body: Body, crumb: Crumb, larder: Larder, time: F32) -> Bool {
  larder.afloat.has(crumb.id)
    and food.is_within_reach(crumb.drifted(time, step_seconds).at, body.at)
}

spec fn are_distinct(beetles: [Size]) -> Bool {
  every later in 0..beetles.size {
    every k in 0..later { beetles[k] != beetles[later] }
  }
}
