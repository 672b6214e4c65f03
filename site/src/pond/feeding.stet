// Bread and midges: how they come onto the water, and how the beetles get them.
part of pond

// Each beetle's usual share of the midges. It's a little more than a beetle burns, since some sink.
const midges_a_second = 0.0102

// This keeps a viewer who never stops sprinkling from slowing the page.
const most_crumbs = 300

// Midges stop falling at this many crumbs, which leaves room for bread.
const most_crumbs_for_midges = 200

pub fn Pond.set_midges(edit self, midges: Midges) { @midges = midges }

// Scatters a pinch of bread around a place. Returns false if there wasn't room for all of it.
pub fn Pond.drop_bread(edit self, at: Vec2, count: Size) -> ignorable Bool {
  claim @crumbs.size == min(old @crumbs.size + count, promised_most_crumbs)
  claim result == (@crumbs.size == old @crumbs.size + count)

  has_room = count <= most_crumbs - @crumbs.size
  for _ in 0..count {
    toss = @random_direction() * F32(@rng.float().sqrt() * 26.0)
    @drop(:bread, Value(@rng.between(40, 70)), at, toss)
  }

  has_room
}

// A midge lands on open water upstream of some beetle, so food always drifts in from outside.
fn Pond.drop_midges(edit self, bodies: [Body]) {
  claim @crumbs.size <= old @crumbs.size
    or (@midges != :absent and @crumbs.size <= promised_most_crumbs_for_midges)
  claim @larder.reserves == old @larder.reserves
  claim @larder.only_adds_to(old @larder) and begins_with(@crumbs, old @crumbs)

  if @midges == :absent or @crumbs.size >= most_crumbs_for_midges { return }
  usual_chance = midges_a_second * F64(bodies.size) / F64(steps_a_second)
  if not @rng.chance(usual_chance * @midges.rate) { return }
  downstream = (@rng.choice(bodies) else return).at
  for _ in 0..8 {
    upstream = food.current(downstream, @seconds()) * F32(@rng.float() * -12.0)
    at = downstream + upstream + @random_direction() * 14
    if @shore.has(at) and bodies.all(body => (body.at - at).length() > 7) {
      return @drop(:midge, Value(@rng.between(75, 100)), at, Vec2.zero())
    }
  }
}

fn Pond.drop(edit self, kind: food.Kind, value: Value, at: Vec2, toss: Vec2) {
  if @crumbs.size < most_crumbs {
    @crumbs.push(Crumb { id: @larder.drop(value), kind, at, toss })
  }
}

// Each crumb drifts, and is then offered to the beetles, in the order that they fell.
fn Pond.feed(edit self, bodies: [Body]) {
  proved require bodies.size == @beetles.size
  spec start = old self
  claim are_served(start.crumbs.size, start, bodies, @beetles, @larder, @tally)
  claim crumbs_only_drift(start, self) and @crumbs.size <= start.crumbs.size

  time = @seconds()
  for done, edit crumb in @crumbs {
    invariant are_served(done, start, bodies, @beetles, @larder, @tally)
    invariant have_drifted(done, start, @crumbs)

    crumb.drift(time, step_seconds, edit @ripples)
    if crumb.serve(bodies, edit @larder) is some(eater) {
      @beetles[eater].swallow()
      @tally.in_zone(@beetles[eater].zone()).meals += 1
    }

    if crumb.age >= food.steps_afloat { @larder.sink(crumb.id) }
  }

  @crumbs.retain(crumb => @larder.afloat.has(crumb.id))
}
