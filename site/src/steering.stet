// The velocity that a calm beetle wishes for. This is the only place where hunger moves it.
import shading { Vec2, mix, smoothstep }
import ./appetite { Depth, Fear, Hunger }
import ./place { Place }
import ./senses { Senses }

part proofs/steering

const elbow_room: F32 = 2.7
const rim_speed: F32 = 6.5
const middle_speed: F32 = 2.2

// `spin` runs from -1 to 1, and says which way round the raft the beetle goes. `scent` points
// toward the last food that it felt, and fades.
pub data Mood { hunger: Hunger, fear: Fear, spin: F32, scent: Vec2 }

pub fn wish(senses: Senses, place: Place, mood: Mood) -> Vec2 {
  seek_depth(place, mood)
    + chase_food(place.inward(), mood)
    + circle(place, mood.spin)
    + keep_clear(senses)
    + roam(senses, place)
}

pub fn is_within(v: Vec2, limit: F32) -> Bool { v.x.abs() <= limit and v.y.abs() <= limit }

// Rounding has no bound unless the numbers have. So the proofs about hunger take it that the way in
// is a direction or nothing, that a scent is about as long as one, and that no other pull is over
// 300 cm/s. A beetle cruises at 13 at most.
pub fn is_ordinary(senses: Senses, place: Place, spin: F32, scent: Vec2) -> Bool {
  is_direction(place.inward())
    and is_within(scent, 2)
    and is_within(circle(place, spin), 300)
    and is_within(keep_clear(senses), 300)
    and is_within(roam(senses, place), 300)
}

pub fn is_direction(v: Vec2) -> Bool {
  is_within(v, 1.001) and (v == Vec2.zero() or (v.length_squared() - 1).abs() <= 0.00001)
}

fn seek_depth(place: Place, mood: Mood) -> Vec2 {
  place.inward()
    * inward_speed(appetite.inward_urge(mood.hunger, mood.fear, place.depth()), place.depth())
}

fn inward_speed(urge: Int, depth: Depth) -> F32 {
  // Any beetle that has slipped off the edge hurries back.
  straying = smoothstep(24, 6, F32(depth))
  F32(urge) * 0.06 + straying * 4 + 2.35
}

// Any beetle leans toward food. Hunger adds a dash, but never the part of one that would lead
// inward.
fn chase_food(inward: Vec2, mood: Mood) -> Vec2 {
  mood.scent + dash(inward, mood.scent) * zeal(mood.hunger)
}

fn dash(inward: Vec2, scent: Vec2) -> Vec2 { scent - inward * max(scent.dot(inward), 0) }

fn zeal(hunger: Hunger) -> F32 { (F32(hunger) / 100).powi(3) * 17 }

fn circle(place: Place, spin: F32) -> Vec2 {
  speed = mix(rim_speed, middle_speed, smoothstep(30, 100, F32(place.depth())))
  place.inward().perpendicular() * (spin * speed * (1 - place.loneliness() * 0.8))
}

// A few beetles are no raft. They travel together until they come across more.
fn roam(senses: Senses, place: Place) -> Vec2 {
  var flow = Vec2.zero()
  for neighbor in senses.neighbors { flow += neighbor.velocity }
  flow.normalize_or_zero() * (place.loneliness() * 6)
}

fn keep_clear(senses: Senses) -> Vec2 {
  var push = Vec2.zero()
  for neighbor in senses.neighbors {
    closeness = max(1 - neighbor.offset.length() / elbow_room, 0)
    push -= neighbor.offset.normalize_or_zero() * (closeness * 9)
  }

  push
}

// How fast the neighbors are going round. A beetle falls in with them, so a raft agrees on a spin.
pub fn flow_round(senses: Senses, place: Place) -> F32 {
  around = place.inward().perpendicular()
  total = senses.neighbors.sum(neighbor => neighbor.velocity.dot(around))
  total / F32(max(senses.neighbors.size, 1))
}
