// What the pond's claims mean. In the rules for a step, `start` is the pond before it, and `end` is
// the pond after it.
//
// Nothing here runs. Some of it looks like a copy of the code, and has to stay one: if a claim used
// the code's own numbers and sums, a slip in them would change both, and would still be proved.
part of pond

// The numbers that README.md promises. They're for claims alone, and the code has its own.
const promised_largest_reserve = 200
const promised_most_crumbs = 300
const promised_most_crumbs_for_midges = 200
const promised_steps_afloat = 40 * 60

// ## Beetles

// Of the whole pond, only the bodies and wakes that are truly near a beetle can change its
// estimate.
spec fn estimates_by_what_is_near(k: Size, start: Pond, end: Pond) -> Bool {
  require k < start.beetles.size == end.beetles.size

  was = start.beetles[k]
  near = senses.sense(
    k,
    was.at,
    start.bodies().filter(body => body.is_near(was.at)),
    senses.passing_wakes(k, was.at, ripples_felt(start)),
  )
  end.just_taken.has(k)
    or identical(
      end.beetles[k].place,
      if has_turn(k, end.steps, steps_between_thoughts) {
        was.place.after(near)
      } else {
        was.place
      },
    )
}

// Unless it's taken, all that a beetle does is to think, perhaps swallow, and swim.
spec fn beetles_only_think_swallow_and_swim(start: Pond, end: Pond) -> Bool {
  require start.beetles.size == end.beetles.size

  every k, now in end.beetles {
    end.just_taken.has(k)
      or is_moved_on(
        now,
        start.after_turn(k, end.steps, start.bodies(), ripples_felt(start)),
        end.shore,
      )
  }
}

// The ripples that the beetles feel in a step.
spec fn ripples_felt(start: Pond) -> List<Ripple> {
  ripple.after_spreading(start.ripples, step_seconds)
}

spec fn has_turn(beetle: Int, step: Int, interval: Int) -> Bool {
  require interval > 0

  (step + beetle * 7) % interval == 0
}

// A beetle once it has had any thought that's due in this step. It senses the pond from where it
// truly is, and is as hungry as its own reserve makes it.
spec fn Pond.after_turn(self, k: Size, step: Int, bodies: [Body], ripples: [Ripple]) -> Beetle {
  require k < @beetles.size

  beetle = @beetles[k]
  if not has_turn(k, step, steps_between_thoughts) { return beetle }
  beetle.after_thinking(
    senses.sense(k, beetle.at, bodies, ripples),
    appetite.hunger_of(@larder.reserves[k]),
  )
}

// Whether all that has happened to a beetle is that it swam, perhaps with a mouthful.
spec fn is_moved_on(now: Beetle, was: Beetle, shore: Shore) -> Bool {
  identical(now, was.after_swimming(step_seconds, shore.push(was.at)))
    or identical(now, was.after_swallowing().after_swimming(step_seconds, shore.push(was.at)))
}

// ## Crumbs

// A beetle gains the whole of each crumb that it's first to, of those that have room. It loses food
// only by digesting in its turn, or by being taken.
spec fn reserves_gain_whole_crumbs(start: Pond, end: Pond) -> Bool {
  require start.beetles.size == end.beetles.size

  every k, fed in start.reserves_after(start.crumbs.size, end.seconds(), start.bodies()) {
    kept = if has_turn(k, end.steps, steps_between_digesting) { larder.digested(fed) } else { fed }
    end.larder.reserves[k] == if end.just_taken.has(k) { 0 } else { kept }
  }
}

// A crumb stays whole until it's eaten or sinks.
spec fn crumbs_stay_whole(start: Pond, end: Pond) -> Bool {
  every j, crumb in start.crumbs {
    end.larder.afloat.get(crumb.id) == start.left_of(j, end.seconds(), start.bodies())
  }
}

// All that happens to a crumb that's left is that it drifts, and is one step older.
spec fn crumbs_only_drift(start: Pond, end: Pond) -> Bool {
  every crumb in start.crumbs {
    every now in end.crumbs {
      now.id != crumb.id or identical(now, crumb.drifted(end.seconds(), step_seconds))
    }
  }
}

// Nobody goes without food that it has room for, whoever else is in the way. A beetle may have
// burned up to 3 since it left a crumb.
spec fn crumbs_are_left_only_for_want_of_room(start: Pond, end: Pond) -> Bool {
  require start.beetles.size == end.beetles.size

  every crumb in start.crumbs {
    every k, body in start.bodies() {
      if is_left_beside(body, crumb, end.larder, end.seconds()) and not end.just_taken.has(k) {
        end.larder.reserves[k] + 3 + (end.larder.afloat.get(crumb.id) else 0)
          > promised_largest_reserve
      }
    }
  }
}

spec fn are_afloat(crumbs: [Crumb], larder: Larder) -> Bool {
  (every crumb in crumbs {
    larder.afloat.has(crumb.id) and crumb.age < promised_steps_afloat
  })
    and (every id, _ in larder.afloat { crumbs.any(crumb => crumb.id == id) })
    and every later in 0..crumbs.size {
      every k in 0..later { crumbs[k].id != crumbs[later].id }
    }
}

spec fn begins_with(crumbs: [Crumb], earlier: [Crumb]) -> Bool {
  earlier.size <= crumbs.size and every k, crumb in earlier { identical(crumbs[k], crumb) }
}

// What each beetle holds once the first `count` crumbs have been offered, in order. Each meal
// leaves less room for the next.
spec fn Pond.reserves_after(self, count: Int, time: F32, bodies: [Body]) -> [Int] {
  require 0 <= count <= @crumbs.size
  claim result.size == @larder.reserves.size

  if count == 0 { return @larder.reserves }
  (crumb, reserves) = (@crumbs[count - 1], @reserves_after(count - 1, time, bodies))
  range_list(0, reserves.size)
    .map(k => reserves[k] + share(crumb, @larder, time, bodies, reserves, k))
}

// What a beetle gets of a crumb: all of it, if it's the first with room to where the crumb drifts,
// or else nothing.
spec fn share(
  crumb: Crumb,
  larder: Larder,
  time: F32,
  bodies: [Body],
  reserves: [Int],
  k: Int,
) -> Int {
  value = larder.afloat.get(crumb.id) else 0
  if food.is_first_to(crumb.drifted(time, step_seconds).at, value, bodies, reserves, k) {
    value
  } else {
    0
  }
}

// What's still afloat of a crumb after a step: all of it, unless it's eaten or is 40 seconds old.
spec fn Pond.left_of(self, j: Int, time: F32, bodies: [Body]) -> Value? {
  require 0 <= j < @crumbs.size

  if @is_eaten(j, time, bodies) or @crumbs[j].age + 1 >= promised_steps_afloat {
    none
  } else {
    @larder.afloat.get(@crumbs[j].id)
  }
}

// Whether crumb `j` drifts in this step to within reach of a beetle that still has room for it.
spec fn Pond.is_eaten(self, j: Int, time: F32, bodies: [Body]) -> Bool {
  0 <= j < @crumbs.size
    and food.can_any_eat(
      @crumbs[j].drifted(time, step_seconds).at,
      @larder.afloat.get(@crumbs[j].id) else 0,
      bodies,
      @reserves_after(j, time, bodies),
    )
}

// Whether a crumb is still afloat, though it drifted to within this beetle's reach.
spec fn is_left_beside(body: Body, crumb: Crumb, larder: Larder, time: F32) -> Bool {
  larder.afloat.has(crumb.id)
    and food.is_within_reach(crumb.drifted(time, step_seconds).at, body.at)
}

// ## The tally

spec fn each_meal_is_counted_once(start: Pond, end: Pond) -> Bool {
  end.tally.meals()
    == start.tally.meals() + start.meals_among(start.crumbs.size, end.seconds(), start.bodies())
}

// A beetle is one loss, however many pike strike it.
spec fn each_loss_is_counted_once(start: Pond, end: Pond) -> Bool {
  end.tally.taken() == start.tally.taken() + end.just_taken.size and are_distinct(end.just_taken)
}

// How many of the first `count` crumbs are eaten in this step.
spec fn Pond.meals_among(self, count: Int, time: F32, bodies: [Body]) -> Int {
  range_list(0, count).count(j => @is_eaten(j, time, bodies))
}

spec fn are_distinct(beetles: [Size]) -> Bool {
  every later in 0..beetles.size {
    every k in 0..later { beetles[k] != beetles[later] }
  }
}

// ## The conditions

// No midge falls with None, or takes the count of crumbs over its limit.
spec fn midges_keep_to_their_limit(start: Pond, end: Pond) -> Bool {
  end.crumbs.size <= start.crumbs.size
    or (end.midges != :absent and end.crumbs.size <= promised_most_crumbs_for_midges)
}

// Only a beetle at a hunting pike's snout is taken, and its newcomer knows nothing of the pond.
spec fn pikes_take_only_at_the_snout(start: Pond, end: Pond) -> Bool {
  require start.beetles.size == end.beetles.size

  every k in end.just_taken {
    start.is_at_snout(k) and identical(end.beetles[k].place, place.Place())
  }
}

spec fn Pond.is_at_snout(self, k: Size) -> Bool {
  k < @beetles.size and @pikes.any(pike => (@beetles[k].at - pike.at).length() < bite_radius)
}
