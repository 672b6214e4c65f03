// What the viewer can change about the pond.

// `rate` is how fast they fall, as a multiple of the usual.
pub table Midges | label: Str | rate: F64 {
  absent         | "None"     | 0
  few            | "Few"      | 0.5
  usual          | "Usual"    | 1
  swarm          | "Swarm"    | 3
}

pub type PikeCount = Int where 0 <= it <= 3

// One choice of the viewer's.
pub type Setting = midges(Midges) | pike(PikeCount)

pub fn Setting.label(self) -> Text {
  match self {
    :midges(midges) => midges.label
    :pike(count) => "{count} pike"
  }
}
