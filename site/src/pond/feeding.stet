// Bread and midges: how they come onto the water, and how the beetles get them.
part of pond

// Each beetle's usual share of the midges. It's a little more than a beetle burns, since some sink.
const midges_a_second = 0.0102

// This keeps a viewer who never stops sprinkling from slowing the page.
const most_crumbs = 300

// Midges stop falling at this many crumbs, which leaves room for bread.
const most_crumbs_for_midges = 200

pub fn Pond.set_midges(edit self, midges: Midges) { @midges = midges }

// Scatters a pinch of bread around a place. Returns false if there wasn't room for all of it.
pub fn Pond.drop_bread(edit self, at: Vec2, count: Size) -> ignorable Bool {
  claim @crumbs.size == min(old @crumbs.size + count, promised_most_crumbs)
  claim result == (@crumbs.size == old @crumbs.size + count)

  has_room = count <= most_crumbs - @crumbs.size
  for _ in 0..count {
    toss = @random_direction() * F32(@rng.float().sqrt() * 26.0)
    @drop(:bread, Value(@rng.between(40, 70)), at, toss)
  }

  has_room
}

// A midge lands on open water upstream of some beetle, so food always drifts in from outside.
fn Pond.drop_midges(edit self, bodies: [Body]) {
  claim @crumbs.size <= old @crumbs.size
    or (@midges != :absent and @crumbs.size <= promised_most_crumbs_for_midges)
  claim @larder.reserves == old @larder.reserves
  claim @larder.only_adds_to(old @larder) and begins_with(@crumbs, old @crumbs)

  if @midges == :absent or @crumbs.size >= most_crumbs_for_midges { return }
  usual_chance = midges_a_second * F64(bodies.size) / F64(steps_a_second)
  if not @rng.chance(usual_chance * @midges.rate) { return }
  downstream = (@rng.choice(bodies) else return).at
  for _ in 0..8 {
    upstream = food.current(downstream, @seconds()) * F32(@rng.float() * -12.0)
    at = downstream + upstream + @random_direction() * 14
    if @shore.has(at) and bodies.all(body => (body.at - at).length() > 7) {
      return @drop(:midge, Value(@rng.between(75, 100)), at, Vec2.zero())
    }
  }
}

fn Pond.drop(edit self, kind: food.Kind, value: Value, at: Vec2, toss: Vec2) {
  if @crumbs.size < most_crumbs {
    @crumbs.push(Crumb { id: @larder.drop(value), kind, at, toss })
  }
}

fn Pond.feed(edit self, bodies: [Body]) {
  proved require bodies.size == @beetles.size
  spec start = old self
  claim @beetles.size == start.beetles.size
  claim every k, was in start.beetles {
    identical(@beetles[k], was) or identical(@beetles[k], was.after_swallowing())
  }

  claim @larder.reserves == start.reserves_after(start.crumbs.size, start.seconds(), bodies)
  claim every j, crumb in start.crumbs {
    @larder.afloat.get(crumb.id) == start.left_of(j, start.seconds(), bodies)
  }

  claim every crumb in start.crumbs {
    every now in @crumbs {
      now.id != crumb.id or identical(now, crumb.drifted(start.seconds(), step_seconds))
    }
  }

  claim every crumb in start.crumbs {
    every k, body in bodies {
      if is_left_beside(body, crumb, @larder, start.seconds()) {
        @larder.reserves[k] + (@larder.afloat.get(crumb.id) else 0) > promised_largest_reserve
      }
    }
  }

  claim @crumbs.size <= start.crumbs.size and @tally.taken() == start.tally.taken()
  claim @tally.meals()
    == start.tally.meals() + start.meals_among(start.crumbs.size, start.seconds(), bodies)

  time = @seconds()
  for done, edit crumb in @crumbs {
    invariant @beetles.size == @larder.reserves.size == bodies.size
      and @crumbs.size == start.crumbs.size
    invariant every k, was in start.beetles {
      identical(@beetles[k], was) or identical(@beetles[k], was.after_swallowing())
    }

    invariant @larder.reserves == start.reserves_after(done, time, bodies)
    invariant every j, was in start.crumbs {
      if j < done {
        identical(@crumbs[j], was.drifted(time, step_seconds))
          and @larder.afloat.get(was.id) == start.left_of(j, time, bodies)
      } else {
        identical(@crumbs[j], was) and @larder.afloat.get(was.id) == start.larder.afloat.get(was.id)
      }
    }

    invariant every j in 0..done {
      every k, body in bodies {
        if is_left_beside(body, start.crumbs[j], @larder, time) {
          @larder.reserves[k] + (@larder.afloat.get(start.crumbs[j].id) else 0)
            > promised_largest_reserve
        }
      }
    }

    invariant every id, _ in @larder.afloat { start.larder.afloat.has(id) }
    invariant @larder.keeps_gone(start.larder)
    invariant @tally.taken() == start.tally.taken()
    invariant @tally.meals() == start.tally.meals() + start.meals_among(done, time, bodies)

    crumb.drift(time, step_seconds, edit @ripples)
    if crumb.serve(bodies, edit @larder) is some(eater) {
      @beetles[eater].swallow()
      @tally.in_zone(tally.zone_at(@beetles[eater].place.depth())).meals += 1
    }

    if crumb.age >= food.steps_afloat { @larder.sink(crumb.id) }
  }

  @crumbs.retain(crumb => @larder.afloat.has(crumb.id))
}
