// A beetle's estimate of its place in the raft. In the middle, bodies and wakes come evenly from
// all sides. At the rim they all come from one side, which must be the way in.
import shading { Vec2, mix, saturate, smoothstep }
import ./appetite { Depth }
import ./ripple { Ripple }
import ./senses { Body, Neighbor, Senses, Tremor }

// Single glimpses are noisy, so these are running averages. `pull` adds up the directions of the
// bodies and wakes, and `company` adds up their weights.
pub type Place { pull: Vec2 = Vec2.zero(), company: F32 = 0, depth: F32 = 0 }

// With less company than this, a beetle can't be deep in anything, however evenly it's surrounded.
const full_company: F32 = 9
const neighbor_weight: F32 = 0.15

// A faint wake counts as much as a strong one, since it's the far ones that tell of the raft's
// shape.
const wake_weight: F32 = 0.6

pub fn Place.new() -> Place { Place {} }

pub fn Place.reckon(edit self, senses: Senses) { @glimpse(senses.neighbors, senses.wakes()) }

fn Place.glimpse(edit self, neighbors: [Neighbor], wakes: [Tremor]) {
  var pull = Vec2.zero(), company: F32 = 0
  for neighbor in neighbors {
    pull += neighbor.offset.normalize_or_zero() * neighbor_weight
    company += neighbor_weight
  }

  for wake in wakes {
    pull += wake.toward * wake_weight
    company += wake_weight
  }

  @pull = @pull.mix(pull, 0.22)
  @company = mix(@company, company, 0.22)
  evenness = saturate((0.95 - @pull.length() / max(@company, 0.001)) / 0.88)
  @depth = mix(@depth, evenness * saturate(@company / full_company).sqrt(), 0.15)
}

pub fn Place.depth(self) -> Depth { (@depth * 100).to_int_clamped(0, 100) }

// This is 1 for a beetle with next to no company, and 0 for one that's in a raft.
pub fn Place.loneliness(self) -> F32 { smoothstep(5.5, 2.5, @company) }

// The way to the middle, which is zero for a beetle that's all alone.
pub fn Place.inward(self) -> Vec2 {
  if @company < 0.02 { Vec2.zero() } else { @pull.normalize_or_zero() }
}

// What `reckon` would make of an estimate. A claim can't call a method that edits.
pub spec fn Place.after(self, senses: Senses) -> Place {
  var next = self
  next.reckon(senses)
  next
}

// Take away every body that's out of sight, and every ripple but others' wakes that are passing
// under the beetle, and its estimate is exactly the same. So its own wake, murmurs, food and danger
// have no part in it.
pub proof fn only_near_bodies_and_wakes_tell_of_place(
  place: Place,
  beetle: Size,
  at: Vec2,
  bodies: [Body],
  ripples: [Ripple],
) {
  spec near = bodies.filter(body => body.is_near(at))
  spec wakes = senses.passing_wakes(beetle, at, ripples)
  claim identical(
    place.after(senses.sense(beetle, at, bodies, ripples)),
    place.after(senses.sense(beetle, at, near, wakes)),
  )

  senses.wakes_are_felt_alone(beetle, at, bodies, ripples)
  senses.wakes_are_felt_alone(beetle, at, near, wakes)
  (all, few) = (senses.sense(beetle, at, bodies, ripples), senses.sense(beetle, at, near, wakes))
  prove identical(all.wakes(), few.wakes())
}
