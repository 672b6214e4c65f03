// How far `Pond.feed` has got once it has dealt with the first `count` crumbs of `start`. These
// take the pond's fields, since a pond can't be passed on while its crumbs and its larder disagree.
part of pond

spec fn are_served(
  count: Int,
  start: Pond,
  bodies: [Body],
  beetles: [Beetle],
  larder: Larder,
  tally: Tally,
) -> Bool {
  require 0 <= count <= start.crumbs.size

  time = start.seconds()
  beetles.size == larder.reserves.size == bodies.size
    and have_only_swallowed(start.beetles, beetles)
    and larder.reserves == start.reserves_after(count, time, bodies)
    and are_whole_or_gone(count, start, bodies, larder)
    and (every j in 0..count { fits_nobody_beside_it(start.crumbs[j], time, bodies, larder) })
    and tally.meals() == start.tally.meals() + start.meals_among(count, time, bodies)
    and tally.taken() == start.tally.taken()
}

spec fn have_only_swallowed(before: [Beetle], after: [Beetle]) -> Bool {
  after.size == before.size and every k, was in before {
    identical(after[k], was) or identical(after[k], was.after_swallowing())
  }
}

// The crumbs that haven't had their turn are as they were, and no other has come or come back.
spec fn are_whole_or_gone(count: Int, start: Pond, bodies: [Body], larder: Larder) -> Bool {
  larder.keeps_gone(start.larder)
    and (every id, _ in larder.afloat { start.larder.afloat.has(id) })
    and every j, was in start.crumbs {
      larder.afloat.get(was.id)
        == if j < count {
          start.left_of(j, start.seconds(), bodies)
        } else {
          start.larder.afloat.get(was.id)
        }
    }
}

spec fn fits_nobody_beside_it(crumb: Crumb, time: F32, bodies: [Body], larder: Larder) -> Bool {
  require bodies.size == larder.reserves.size

  every k, body in bodies {
    if is_left_beside(body, crumb, larder, time) {
      larder.reserves[k] + (larder.afloat.get(crumb.id) else 0) > promised_largest_reserve
    }
  }
}

spec fn have_drifted(count: Int, start: Pond, crumbs: [Crumb]) -> Bool {
  crumbs.size == start.crumbs.size and every j, was in start.crumbs {
    identical(crumbs[j], if j < count { was.drifted(start.seconds(), step_seconds) } else { was })
  }
}
