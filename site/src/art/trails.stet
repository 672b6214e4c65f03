// The beetles' paths, as in a long exposure. A calm beetle's is faint, and a bolting one is a
// spark.
import gpu
import graphics { Frame, Texture }
import shading { Camera2d, Quad, Rgb, Vec2, black, exp, rgb, smoothstep }
import ./beetles { Figure }
import ./scene { Scene, distance_to_line }

const fading_seconds: F32 = 0.42
const spark = rgb(1.5, 1, 0.45)

data Stroke { from: Vec2, to: Vec2, color: Rgb }

// This is what was last drawn. Each frame adds strokes from there to where the beetles are now.
pub type Trails { ends: List<Vec2> = [], scene: Scene? = none, showed_hunger: Bool = true }

pub fn Trails.new() -> Trails { Trails {} }

pub fn Trails.draw(
  edit self,
  edit frame: Frame,
  scene: Scene,
  figures: [Figure],
  shows_hunger: Bool,
) -> Texture {
  is_new_pond = @scene is none
  last = replace(edit @scene, scene) else scene

  // Trails of an earlier pond or in the old colors are wiped, since in a pause they would never
  // fade.
  is_recolored = replace(edit @showed_hunger, shows_hunger) != shows_hunger
  fading: F32 = if is_new_pond or is_recolored {
    0
  } else {
    exp((last.time - scene.time) / fading_seconds)
  }

  strokes = gpu.Buffer.of(@extend_to(figures))
  width = 0.13 + scene.pixel * 0.8
  frame.render_to_persistent_texture(0, frame.width, frame.height, (edit pass, before) => {
    pass.camera = scene.camera
    pass.fill(pixel => left_at(pixel.position_2d(), before, last.camera) * fading)
    pass.draw_quads(
      strokes,
      :max,
      stroke => Quad.stroke(stroke.from, stroke.to, width),
      (pixel, stroke) => {
        distance = distance_to_line(pixel.position_2d(), stroke.from, stroke.to)
        (stroke.color * smoothstep(width, 0, distance)).opaque()
      },
    )
  })
}

fn Trails.extend_to(edit self, figures: [Figure]) -> List<Stroke> {
  var strokes = List<Stroke>()
  for k, from in replace(edit @ends, figures.map(figure => figure.at)) {
    figure = figures[k]

    // No beetle swims this far in a frame, so it's a newcomer in the place of one that was taken.
    if (figure.at - from).length() > 8 { continue }
    heat = smoothstep(12, 38, figure.speed)
    color = figure.color * (0.26 + heat * 2.2) + spark * (heat * heat)
    strokes.push(Stroke { from, to: figure.at, color })
  }

  strokes
}

// The light that's left on this part of the water. The camera may have moved since it was drawn.
fn left_at(at: Vec2, before: Texture, camera: Camera2d) -> Rgb {
  uv = (at - camera.top_left) / camera.size
  if (uv - 0.5).max_abs_component() < 0.5 { before.sample(uv).rgb() } else { black }
}
