// What each beetle does by itself: it thinks, swims, digests and leaves ripples.
part of pond

// Each beetle does these things once in so many steps. They take turns, which evens out the work.
const steps_between_thoughts = 5
const steps_between_wakes = 90
const steps_between_murmurs = 720
const steps_between_digesting = 80

fn Pond.is_turn_of(self, beetle: Size, interval: Int) -> Bool {
  (@steps + beetle * 7) % interval == 0
}

fn Pond.think(edit self, bodies: [Body]) {
  proved require identical(bodies, @bodies())
  spec start = old self
  claim identical(self, Pond { ..start, beetles: @beetles })
  claim every k in 0..bodies.size {
    identical(@beetles[k], start.after_turn(k, @steps, bodies, @ripples))
  }

  for k, body in bodies {
    invariant identical(self, Pond { ..start, beetles: @beetles })
    invariant every j in 0..k {
      identical(@beetles[j], start.after_turn(j, @steps, bodies, @ripples))
    }

    invariant every j in k..bodies.size { identical(@beetles[j], start.beetles[j]) }

    if @is_turn_of(k, steps_between_thoughts) {
      @beetles[k].think(senses.sense(k, body.at, bodies, @ripples), @hunger(k))
    }
  }
}

fn Pond.swim(edit self) {
  spec start = old self
  claim identical(self, Pond { ..start, beetles: @beetles, larder: @larder, ripples: @ripples })
  claim @beetles.size == start.beetles.size
  claim every k, was in start.beetles {
    identical(@beetles[k], was.after_swimming(step_seconds, @shore.push(was.at)))
  }

  claim identical(@larder.afloat, start.larder.afloat)
  claim every k, reserve in start.larder.reserves {
    @larder.reserves[k]
      == if has_turn(k, @steps, steps_between_digesting) {
        larder.digested(reserve)
      } else {
        reserve
      }
  }

  for k in 0..@beetles.size {
    invariant every j, reserve in start.larder.reserves {
      @larder.reserves[j]
        == if j < k and has_turn(j, @steps, steps_between_digesting) {
          larder.digested(reserve)
        } else {
          reserve
        }
    }

    @beetles[k].swim(step_seconds, @shore.push(@beetles[k].at))
    if @is_turn_of(k, steps_between_digesting) { @larder.digest(k) }
    wake = Ripple { cause: :wake, origin: @beetles[k].at, maker: k }
    if @is_turn_of(k, steps_between_wakes) { @ripples.push(wake) }
    if @is_turn_of(k, steps_between_murmurs) { @ripples.push(Ripple { ..wake, cause: :murmur }) }
  }
}
