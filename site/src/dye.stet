// The group of beetles that the viewer has dyed. It reads the pond, and the pond knows nothing of
// it.
import shading { Vec2 }
import ./pond { Pond }

const brush_radius: F32 = 5

// A stroke is a row of dabs, which are close enough to leave it a straight edge.
const dabs_a_centimeter: F32 = 2

// `beetles` has those of the group that are alive. `washes` tells one group from the next.
pub type Dye {
  pub readonly beetles: Set<Size> = Set(),
  pub readonly taken: Size = 0,
  pub readonly washes: Size = 0,
}

pub fn Dye.new() -> Dye { Dye {} }

pub fn Dye.dab(edit self, pond: Pond, at: Vec2) {
  claim every k, beetle in pond.beetles {
    @beetles.has(k) == ((old @beetles).has(k) or (beetle.at - at).length() < 5)
  }

  claim @taken == old @taken

  for k, beetle in pond.beetles {
    if (beetle.at - at).length() < brush_radius { @beetles.add(k) }
  }
}

pub fn Dye.paint(edit self, pond: Pond, from: Vec2, to: Vec2) {
  gaps = ((to - from).length() * dabs_a_centimeter).to_int() else panic("a stroke has a length")
  @dab(pond, from)
  for k in 0..=gaps { @dab(pond, to.mix(from, F32(k) / F32(gaps + 1))) }
}

pub fn Dye.wash_off(edit self) {
  claim @beetles.is_empty() and @taken == 0

  self = Dye { washes: @washes + 1 }
}

// Call this after each of the pond's steps. The number of a beetle that's taken goes to a newcomer.
pub fn Dye.observe(edit self, pond: Pond) {
  claim every k: Size {
    @beetles.has(k) == ((old @beetles).has(k) and not pond.just_taken.has(k))
  }

  claim @beetles.size + @taken == old @beetles.size + old @taken

  for victim in pond.just_taken {
    if @beetles.swap_remove(victim) { @taken += 1 }
  }
}

pub fn Dye.at_rim(self, pond: Pond) -> Size { @beetles.count(k => pond.zone(k) == :rim) }
