// Where the viewer is looking, and what the picture is doing. It reads the pond, and the pond knows
// nothing of it.
import page { Rect }
import shading { Vec2, smoothstep }
import ./clearing
import ./lens { Lens }
import ./pond { Pond }

const following_zoom: F32 = 2.8

// After a long gap, the picture moves no further than it would in this many seconds.
const longest_glide: F32 = 0.1

// What the picture is doing. While the viewer steers it, it only eases back from beyond the bank.
// It rests where a followed beetle was taken, and its home is the whole pond.
type Gaze = steered | following(beetle: Size, zoom: F32) | resting | going_home

// `clear_spot` is where in the window a followed beetle is kept.
pub type Viewpoint {
  pub readonly lens: Lens,
  gaze: Gaze = :steered,
  clear_spot: Vec2 = clearing.middle,
}
  claim every method except [keep_clear_of] { identical(@clear_spot, old @clear_spot) }

pub fn Viewpoint.new(pond: Pond) -> Viewpoint { Viewpoint { lens: Lens(pond.shore.half_view) } }

// Call this when the pond has changed its shape.
pub fn Viewpoint.refit(edit self, pond: Pond) { @lens.refit(pond.shore.half_view) }

pub fn Viewpoint.followed(self) -> Size? {
  if @gaze is :following(beetle, _) { beetle } else { none }
}

// The spot in the window that the picture is about.
pub fn Viewpoint.focus(self) -> Vec2 {
  if @gaze is :following(_, _) { @clear_spot } else { clearing.middle }
}

// ## What changes the gaze

// A beetle that's followed goes on being followed, at the zoom that the viewer chose.
pub fn Viewpoint.steer(edit self, from: Vec2, to: Vec2, scale: F32) {
  @lens.drag(from, to, scale)
  @gaze = if @followed() is some(beetle) { :following(beetle, @lens.zoom) } else { :steered }
}

pub fn Viewpoint.follow(edit self, beetle: Size) {
  @gaze = :following(beetle, max(@lens.zoom, following_zoom))
}

pub fn Viewpoint.go_home(edit self) { @gaze = :going_home }

// Call this after each of the pond's steps.
pub fn Viewpoint.observe(edit self, pond: Pond) {
  if @followed() is some(beetle) and pond.just_taken.has(beetle) { @gaze = :resting }
}

// ## What each frame does

// `covers` are the parts of the page that lie over the water.
pub fn Viewpoint.keep_clear_of(edit self, covers: [Rect], window: Rect) {
  claim identical(self, Viewpoint { ..old self, clear_spot: @clear_spot })

  if @gaze is :following(_, _) { @clear_spot = clearing.find(window, covers) }
}

// `seconds` are the viewer's, and `pace` is how many of the pond's pass in each.
pub fn Viewpoint.glide(edit self, pond: Pond, seconds: F32, pace: F32) {
  claim identical(self, Viewpoint { ..old self, lens: @lens })

  match @gaze {
    :steered => @lens.come_inside(min(seconds, longest_glide))
    :going_home => @lens.go_home(min(seconds, longest_glide))
    :resting => {}

    // It keeps up with fast forward. A viewer who has zoomed right out still gets the whole pond.
    :following(beetle, zoom) => @lens.track(
      pond.beetles[beetle].at,
      @clear_spot,
      zoom,
      smoothstep(1, following_zoom, zoom),
      min(seconds * max(pace, 1), longest_glide),
    )
  }
}
