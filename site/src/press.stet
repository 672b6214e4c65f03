// One press on the water, from when a pointer goes down until it lifts. Distances are in pixels,
// and a Vec2 is a spot in the window.
import shading { Vec2 }

// A press is a tap until it has gone this far.
const longest_tap = 26.0

// A tap has `traveled` so far since its `start`. A drag has `reached` a spot, and has gone
// `unused` pixels since it last used the tool. A pinch stays one until every finger is up, so that
// the last to leave drops no crumbs.
pub type Press =
  | tap(start: Vec2, traveled: F64)
  | drag(reached: Vec2, unused: F64)
  | pinch
  | none_yet

// `pointers` is how many are down, with this one.
pub fn Press.new(at: Vec2, pointers: Size) -> Press {
  if pointers > 1 { :pinch } else { :tap(at, 0) }
}

// A drag uses its tool once in every `spacing` pixels. If that's now, this gives the spot that the
// pointer has just come from.
pub fn Press.move(edit self, to: Vec2, pixels: F64, spacing: F64) -> Vec2? {
  match self {
    :pinch | :none_yet => none
    :tap(start, traveled) if traveled + pixels < longest_tap => {
      self = :tap(start, traveled + pixels)
      none
    }
    :tap(from, unused) | :drag(from, unused) => {
      is_due = unused + pixels >= spacing
      self = :drag(to, if is_due { 0 } else { unused + pixels })
      if is_due { from } else { none }
    }
  }
}

// Call this when any pointer lifts or is canceled. Returns whether that ended a tap. If it was some
// other pointer, the one that's still down can only go on as a drag.
pub fn Press.end(edit self) -> ignorable Bool {
  :tap(start, traveled) = self else return false
  self = :drag(start, traveled)
  true
}
