// The beetles' paths, as in a long exposure. A calm beetle's is faint, and a bolting one is a
// spark.
import gpu
import graphics { Frame, Texture }
import shading { Camera2d, Quad, Rgb, Vec2, black, exp, rgb, smoothstep }
import ./beetles { Figure }
import ./scene { Scene, distance_to_line }

const fading_seconds: F32 = 0.42

// By now even a spark has under a thousandth of its light.
const lasting_seconds: F32 = 3

// No beetle swims this far in a frame.
const longest: F32 = 8

const spark = rgb(1.5, 1, 0.45)

// `time` is when the beetle got to `to`.
data Stroke { from: Vec2, to: Vec2, color: Rgb, time: F32 }

// `strokes` has all that may still show anywhere on the pond, with the oldest first. Each frame
// adds strokes from `ends` to where the beetles are now. The other fields are of the last frame
// too.
pub type Trails {
  strokes: List<Stroke> = [],
  ends: List<Vec2> = [],
  scene: Scene? = none,
  showed_hunger: Bool = true,
}

pub fn Trails.new() -> Trails { Trails {} }

pub fn Trails.draw(
  edit self,
  edit frame: Frame,
  scene: Scene,
  figures: [Figure],
  shows_hunger: Bool,
  is_paused: Bool,
) -> Texture {
  last = replace(edit @scene, scene) else scene

  // Trails in the old colors are wiped, since in a pause they would never fade.
  if replace(edit @showed_hunger, shows_hunger) != shows_hunger { @strokes.clear() }
  @strokes.remove_range(
    0,
    @strokes.partition_point(stroke => stroke.time < scene.time - lasting_seconds),
  )
  known = @strokes.size
  if known == 0 or scene.time != last.time { @extend_to(figures, scene.time) }

  // It's much quicker to build on the last frame's picture, but that has only what was in the
  // window. A running pond soon makes up for the rest, and a paused one never would.
  is_afresh = is_paused or known == 0
  fading: F32 = if is_afresh { 0 } else { share_left(scene.time - last.time) }
  first = if is_afresh { 0 } else { known }
  strokes = gpu.Buffer.of(@strokes[first..].filter(stroke => stroke.may_show(scene.camera)))
  width = 0.13 + scene.pixel * 0.8
  frame.render_to_persistent_texture(0, frame.width, frame.height, (edit pass, before) => {
    pass.camera = scene.camera
    pass.fill(pixel => left_at(pixel.position_2d(), before, last.camera) * fading)
    pass.draw_quads(
      strokes,
      :max,
      stroke => Quad.stroke(stroke.from, stroke.to, width),
      (pixel, stroke) => {
        distance = distance_to_line(pixel.position_2d(), stroke.from, stroke.to)
        (
          stroke.color * (share_left(scene.time - stroke.time) * smoothstep(width, 0, distance))
        ).opaque()
      },
    )
  })
}

fn Stroke.may_show(self, camera: Camera2d) -> Bool {
  (x, y) = (@to.x - camera.top_left.x, @to.y - camera.top_left.y)
  -longest <= x <= camera.size.x + longest and -longest <= y <= camera.size.y + longest
}

// How much of a trail's light is left after this many seconds.
fn share_left(seconds: F32) -> F32 { exp(-seconds / fading_seconds) }

fn Trails.extend_to(edit self, figures: [Figure], time: F32) {
  for k, from in replace(edit @ends, figures.map(figure => figure.at)) {
    figure = figures[k]

    // This is a newcomer, in the place of a beetle that was taken.
    if (figure.at - from).length() > longest { continue }
    heat = smoothstep(12, 38, figure.speed)
    color = figure.color * (0.26 + heat * 2.2) + spark * (heat * heat)
    @strokes.push(Stroke { from, to: figure.at, color, time })
  }
}

// The light that's left on this part of the water. The camera may have moved since it was drawn.
fn left_at(at: Vec2, before: Texture, camera: Camera2d) -> Rgb {
  uv = (at - camera.top_left) / camera.size
  if (uv - 0.5).max_abs_component() < 0.5 { before.sample(uv).rgb() } else { black }
}
