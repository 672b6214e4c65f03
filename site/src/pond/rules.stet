// What the pond's claims mean.
part of pond

spec fn has_turn(beetle: Int, step: Int, interval: Int) -> Bool {
  require interval > 0

  (step + beetle * 7) % interval == 0
}

// A beetle once it has had any thought that's due in this step. It senses the pond from where it
// truly is, and is as hungry as its own reserve makes it.
spec fn Pond.after_turn(self, k: Size, step: Int, bodies: [Body], ripples: [Ripple]) -> Beetle {
  require k < @beetles.size

  beetle = @beetles[k]
  if not has_turn(k, step, steps_between_thoughts) { return beetle }
  beetle.after_thinking(
    senses.sense(k, beetle.at, bodies, ripples),
    appetite.hunger_of(@larder.reserves[k]),
  )
}

// Whether all that has happened to a beetle is that it swam, perhaps with a mouthful.
spec fn is_moved_on(now: Beetle, was: Beetle, shore: Shore) -> Bool {
  identical(now, was.after_swimming(step_seconds, shore.push(was.at)))
    or identical(now, was.after_swallowing().after_swimming(step_seconds, shore.push(was.at)))
}

spec fn Pond.is_at_snout(self, k: Size) -> Bool {
  k < @beetles.size and @pikes.any(pike => (@beetles[k].at - pike.at).length() < bite_radius)
}

spec fn are_afloat(crumbs: [Crumb], larder: Larder) -> Bool {
  (every crumb in crumbs { larder.afloat.has(crumb.id) and crumb.age < 2400 })
    and (every id, _ in larder.afloat { crumbs.any(crumb => crumb.id == id) })
    and every later in 0..crumbs.size {
      every k in 0..later { crumbs[k].id != crumbs[later].id }
    }
}

spec fn begins_with(crumbs: [Crumb], earlier: [Crumb]) -> Bool {
  earlier.size <= crumbs.size and every k, crumb in earlier { identical(crumbs[k], crumb) }
}

// What each beetle holds once the first `count` crumbs have been offered, in order. Each meal
// leaves less room for the next.
spec fn Pond.reserves_after(self, count: Int, time: F32, bodies: [Body]) -> [Int] {
  require 0 <= count <= @crumbs.size
  claim result.size == @larder.reserves.size

  if count == 0 { return @larder.reserves }
  (crumb, reserves) = (@crumbs[count - 1], @reserves_after(count - 1, time, bodies))
  range_list(0, reserves.size)
    .map(k => reserves[k] + share(crumb, @larder, time, bodies, reserves, k))
}

// What a beetle gets of a crumb: all of it, if it's the first with room to where the crumb drifts,
// or else nothing.
spec fn share(
  crumb: Crumb,
  larder: Larder,
  time: F32,
  bodies: [Body],
  reserves: [Int],
  k: Int,
) -> Int {
  value = larder.afloat.get(crumb.id) else 0
  if food.is_first_to(crumb.drifted(time, step_seconds).at, value, bodies, reserves, k) {
    value
  } else {
    0
  }
}

// What's still afloat of a crumb after a step: all of it, unless it's eaten or is 40 seconds old.
spec fn Pond.left_of(self, j: Int, time: F32, bodies: [Body]) -> Value? {
  require 0 <= j < @crumbs.size

  if @is_eaten(j, time, bodies) or @crumbs[j].age + 1 >= 40 * 60 {
    none
  } else {
    @larder.afloat.get(@crumbs[j].id)
  }
}

// Whether crumb `j` drifts in this step to within reach of a beetle that still has room for it.
spec fn Pond.is_eaten(self, j: Int, time: F32, bodies: [Body]) -> Bool {
  0 <= j < @crumbs.size
    and food.can_any_eat(
      @crumbs[j].drifted(time, step_seconds).at,
      @larder.afloat.get(@crumbs[j].id) else 0,
      bodies,
      @reserves_after(j, time, bodies),
    )
}

// How many of the first `count` crumbs are eaten in this step.
spec fn Pond.meals_among(self, count: Int, time: F32, bodies: [Body]) -> Int {
  range_list(0, count).count(j => @is_eaten(j, time, bodies))
}

// Whether a crumb is still afloat, though it drifted to within this beetle's reach.
spec fn is_left_beside(body: Body, crumb: Crumb, larder: Larder, time: F32) -> Bool {
  larder.afloat.has(crumb.id)
    and food.is_within_reach(crumb.drifted(time, step_seconds).at, body.at)
}

spec fn are_distinct(beetles: [Size]) -> Bool {
  every later in 0..beetles.size {
    every k in 0..later { beetles[k] != beetles[later] }
  }
}
