// A search of the whole pond. The pike and the viewer may use it, but a beetle never does.
import shading { Vec2 }
import ./senses { Body }

pub fn nearest(at: Vec2, bodies: [Body]) -> Size? {
  var best: Size? = none, least = F32.infinity()
  for k, body in bodies {
    square = (body.at - at).length_squared()
    if square < least { (best, least) = (k, square) }
  }

  best
}
