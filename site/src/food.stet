// The crumbs that float on the pond. This says where they are, and the larder says what they're
// worth.
import shading { Vec2, direction, noise, vec2 }
import ./larder { CrumbId, Larder, Value }
import ./ripple { Ripple }
import ./senses { Body }

// A beetle has reached a crumb when its middle is this close.
const reach: F32 = 1.3
const steps_between_ripples = 100
pub const steps_afloat = 2400

// Midges fall by themselves, and bread is dropped by the viewer.
pub type Kind = midge | bread

// `toss` is the speed that's left from its fall, and `age` is in steps.
pub data Crumb { id: CrumbId, kind: Kind, at: Vec2, toss: Vec2 = Vec2.zero(), age: Size = 0 }

// The breeze moves the surface film, and slowly swings all the way round.
pub fn current(at: Vec2, time: F32) -> Vec2 {
  direction(time * 0.03 + noise(at * 0.02 + vec2(time * 0.02, 0)) * 1.2) * 2.4
}

// A crumb trembles as it soaks, and that's how beetles find it.
pub fn Crumb.drift(edit self, time: F32, seconds: F32, edit ripples: List<Ripple>) {
  claim identical(self, (old self).drifted(time, seconds))

  if @age % steps_between_ripples == 0 {
    ripples.push(Ripple { cause: :food, origin: @at, power: if @age == 0 { 1 } else { 0.6 } })
  }

  self = @drifted(time, seconds)
}

pub fn Crumb.drifted(self, time: F32, seconds: F32) -> Crumb {
  claim result.id == @id and result.age == @age + 1

  toss = @toss * (1 - seconds * 4)
  Crumb { ..self, at: @at + (current(@at, time) + toss) * seconds, toss, age: @age + 1 }
}

fn Crumb.gap_to(self, body: Body) -> F32 { (body.at - @at).length_squared() }

fn Crumb.is_reached_by(self, body: Body) -> Bool {
  claim result == is_within_reach(@at, body.at)

  (body.at.x - @at.x).abs() <= reach and @gap_to(body) <= reach * reach
}

// The claims measure for themselves, so that they can't share a slip with the code.
spec fn gap(crumb: Vec2, beetle: Vec2) -> F32 { (beetle - crumb).length_squared() }

pub spec fn is_within_reach(crumb: Vec2, beetle: Vec2) -> Bool {
  gap(crumb, beetle) <= F32(1.3) * 1.3
}

// Whether this beetle has reached the crumb, and has room for all of it. `reserves` has what each
// beetle holds.
pub spec fn can_eat(crumb: Vec2, value: Int, bodies: [Body], reserves: [Int], beetle: Int) -> Bool {
  0 <= beetle < min(bodies.size, reserves.size)
    and is_within_reach(crumb, bodies[beetle].at)
    and reserves[beetle] + value <= 200
}

pub spec fn can_any_eat(crumb: Vec2, value: Int, bodies: [Body], reserves: [Int]) -> Bool {
  any k in 0..bodies.size { can_eat(crumb, value, bodies, reserves, k) }
}

// Whether this beetle can eat the crumb, with none nearer that can. In a dead heat, the first one
// wins.
pub spec fn is_first_to(
  crumb: Vec2,
  value: Int,
  bodies: [Body],
  reserves: [Int],
  beetle: Int,
) -> Bool {
  can_eat(crumb, value, bodies, reserves, beetle) and every k, rival in bodies {
    if can_eat(crumb, value, bodies, reserves, k) {
      not (gap(crumb, rival.at) < gap(crumb, bodies[beetle].at))
        and not (k < beetle and gap(crumb, rival.at) == gap(crumb, bodies[beetle].at))
    }
  }
}

fn Crumb.finder(self, value: Value, bodies: [Body], larder: Larder) -> Size? {
  require bodies.size == larder.reserves.size
  claim if result is some(k) { is_first_to(@at, value, bodies, larder.reserves, k) }
  claim (result is not none) == can_any_eat(@at, value, bodies, larder.reserves)

  var nearest: Size? = none
  for k, body in bodies {
    if not @is_reached_by(body) or not larder.has_room(k, value) { continue }
    if nearest is some(rival) and @gap_to(bodies[rival]) <= @gap_to(body) { continue }
    nearest = k
  }

  nearest
}

// Feeds the crumb to a beetle that has reached it and has room, if there is one, and says which.
pub fn Crumb.serve(self, bodies: [Body], edit larder: Larder) -> Size? {
  require bodies.size == larder.reserves.size
  spec value = (old larder.afloat).get(@id)
  claim (result is not none)
    == (value is not none and can_any_eat(@at, value else 0, bodies, old larder.reserves))
  claim if result is none { identical(larder, old larder) }
  claim if result is some(eater) {
    is_first_to(@at, value else 0, bodies, old larder.reserves, eater)
      and not larder.afloat.has(@id)
  }

  claim every id: CrumbId {
    id == @id or larder.afloat.get(id) == (old larder.afloat).get(id)
  }

  claim larder.keeps_gone(old larder)
  claim larder.reserves.size == bodies.size
  claim every k in 0..bodies.size {
    larder.reserves[k] == (old larder.reserves)[k] + (if result == k { value else 0 } else { 0 })
  }

  eater = try @finder(try larder.afloat.get(@id), bodies, larder)
  if larder.eat(@id, eater) { eater } else { none }
}
