// The pond together with the viewer's window on it. app.stet calls these methods.
import browser
import shading { Camera2d, Vec2, vec2 }
import ./art/picture
import ./art/trails { Trails }
import ./pond { Pond, step_seconds }

// A Vec2 here is a spot in the window, from (0, 0) to (1, 1).
pub type Request = feed(Vec2) | slap(Vec2)

// `unspent` is time that has passed, but isn't yet enough for a step.
pub type World {
  pond: Pond,
  aspect: F32,
  trails: Trails = Trails(),
  unspent: F32 = step_seconds / 4,
}

// `aspect` is the window's width over its height.
pub fn World.new(seed: Int, aspect: F32) -> World { World { pond: Pond(seed, aspect), aspect } }

pub fn World.resize(edit self, aspect: F32) {
  if aspect != @aspect { @pond.reshape(aspect) }
  @aspect = aspect
}

pub fn World.obey(edit self, request: Request) {
  match request {
    :feed(spot) => @pond.drop_bread(@place_of(spot), 8)
    :slap(spot) => @pond.slap(@place_of(spot))
  }
}

fn World.place_of(self, spot: Vec2) -> Vec2 { @camera().top_left + spot * @camera().size }

// Steps are all the same length. A hidden tab gets no frames, so a long gap is cut short.
pub fn World.advance(edit self, seconds: F32) {
  @unspent += min(seconds, 0.1)
  while @unspent >= step_seconds {
    @pond.step()
    @unspent -= step_seconds
  }
}

fn World.camera(self) -> Camera2d {
  half_size = @pond.shore.half_size
  size = vec2(@aspect, 1) * (2 * max(half_size.y, half_size.x / @aspect))
  Camera2d { top_left: size * -0.5, size }
}

pub fn World.draw(edit self, canvas: HTMLCanvasElement) {
  picture.draw(canvas, @pond, @camera(), edit @trails)
}
