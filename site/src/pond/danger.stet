// Slaps, and the pike: how they come and go, and what happens to a beetle that one takes.
part of pond

pub fn Pond.slap(edit self, at: Vec2, power: F32 = 1) {
  @ripples.push(Ripple { cause: :splash, origin: at, power })
  for edit pike in @pikes { pike.startle(at) }
}

// The last pike to come is the first to go.
pub fn Pond.set_pike_count(edit self, count: PikeCount) {
  claim @pikes.size == count
  claim every k in 0..min(count, old @pikes.size) { identical(@pikes[k], (old @pikes)[k]) }

  while @pikes.size < count { @pikes.push(Pike.arriving(@shore, @pikes.size)) }
  while @pikes.size > count {
    var pike = @pikes.remove(@pikes.size - 1)
    pike.leave()
    if not pike.is_out_of_sight(@shore) { @leaving.push(pike) }
  }
}

fn Pond.move_pikes(edit self, bodies: [Body]) {
  proved require @just_taken.is_empty() and bodies.size == @beetles.size
  claim every k in @just_taken {
    k < bodies.size
      and identical(@beetles[k].place, place.Place())
      and (old @pikes).any(pike => (bodies[k].at - pike.at).length() < bite_radius)
  }

  claim @tally.taken() == old @tally.taken() + @just_taken.size and are_distinct(@just_taken)
  claim @tally.meals() == old @tally.meals() and @pikes.size == old @pikes.size
  claim @beetles.size == old @beetles.size
  claim every k, was in old @beetles { @just_taken.has(k) or identical(@beetles[k], was) }
  claim identical(@larder.afloat, old @larder.afloat)
  claim every k, reserve in old @larder.reserves {
    @larder.reserves[k] == if @just_taken.has(k) { 0 } else { reserve }
  }

  for number in 0..@pikes.size {
    strike = @pikes[number].hunt(step_seconds, bodies)
    @pikes[number].swim(step_seconds, @seconds(), @shore, bodies)
    @pikes[number].stir(step_seconds, edit @ripples)

    bite = strike else continue
    @ripples.push(Ripple { cause: :splash, origin: bite.at, power: 0.7 })

    // `bodies` still has a beetle that another pike took in this step.
    if bite.victim is some(victim) and not @just_taken.has(victim) { @lose(victim) }
  }
}

fn Pond.see_pikes_off(edit self) {
  time = @seconds()
  for edit pike in @leaving {
    pike.swim(step_seconds, time, @shore, [])
    pike.stir(step_seconds, edit @ripples)
  }

  @leaving.retain(pike => not pike.is_out_of_sight(@shore))
}

// For each beetle that's taken, a starving newcomer sets out from the bank.
fn Pond.lose(edit self, victim: Size) {
  @tally.in_zone(@beetles[victim].zone()).taken += 1
  @larder.forfeit(victim)
  @just_taken.push(victim)
  outward = @random_direction()
  bank = outward / outward.max_abs_component() * @shore.half_size * 0.99
  @beetles[victim] = Beetle(bank, outward * -1, 1, F32(@rng.float()))
}
