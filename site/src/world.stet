// The pond together with the viewer's window on it. app.stet calls these methods.
import browser
import shading { Vec2 }
import ./art/picture
import ./art/trails { Trails }
import ./lens { Lens }
import ./pond { Pond, step_seconds }

// A Vec2 here is a spot in the window, from (0, 0) to (1, 1). `sprinkle` and `stir` are the gentler
// forms of `feed` and `slap`, for a drag.
pub type Request =
  | feed(Vec2)
  | sprinkle(Vec2)
  | slap(Vec2)
  | stir(Vec2)
  | look(from: Vec2, to: Vec2, scale: F32)

// `unspent` is time that has passed, but isn't yet enough for a step.
pub type World {
  pub readonly pond: Pond,
  lens: Lens,
  aspect: F32,
  trails: Trails = Trails(),
  unspent: F32 = step_seconds / 4,
}

// `aspect` is the window's width over its height.
pub fn World.new(seed: Int, aspect: F32) -> World {
  pond = Pond(seed, aspect)
  World { pond, lens: Lens(pond.shore.half_size, aspect), aspect }
}

pub fn World.resize(edit self, aspect: F32) {
  if aspect == @aspect { return }
  @aspect = aspect
  @pond.reshape(aspect)
  @lens.refit(@pond.shore.half_size, aspect)
}

pub fn World.obey(edit self, request: Request) {
  match request {
    :feed(spot) => @pond.drop_bread(@lens.place_of(spot), 8)
    :sprinkle(spot) => @pond.drop_bread(@lens.place_of(spot), 1)
    :slap(spot) => @pond.slap(@lens.place_of(spot))
    :stir(spot) => @pond.slap(@lens.place_of(spot), power: 0.35)
    :look(from, to, scale) => @lens.drag(from, to, scale)
  }
}

// Steps are all the same length. After a long gap, or on a slow machine, time is let slip.
pub fn World.advance(edit self, seconds: F32, pace: F32) {
  @unspent += min(seconds * pace, 0.1)
  while @unspent >= step_seconds {
    @pond.step()
    @unspent -= step_seconds
  }
}

pub fn World.draw(edit self, canvas: HTMLCanvasElement, shows_hunger: Bool) {
  picture.draw(canvas, @pond, @lens.camera(), shows_hunger, edit @trails)
}
