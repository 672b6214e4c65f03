// Draws the pond, from the bottom up.
import browser
import gpu
import graphics { Frame, RenderPass, Texture }
import shading { Camera2d, Rgb, Vec2, black, direction, transparent }
import ../pond { Pond }
import ./bed
import ./beetles { Figure }
import ./crumbs
import ./glow
import ./lilies
import ./pike { Pike }
import ./scene { Scene }
import ./spray
import ./trails { Trails }
import ./water
import ./waves

pub fn draw(
  canvas: HTMLCanvasElement,
  pond: Pond,
  camera: Camera2d,
  shows_hunger: Bool,
  edit trails: Trails,
) {
  var frame = Frame.new(canvas)
  scene = Scene(pond, camera, frame.height)

  figures = beetles.figures(pond, shows_hunger)
  pads = gpu.Buffer.of(pond.shore.pads)
  swimmers = gpu.Buffer.of(figures)
  streaks = trails.draw(edit frame, scene, figures)
  surface = waves.draw(edit frame, scene, pond.ripples, swimmers)
  depths = draw_depths(edit frame, scene, pond, swimmers)
  whole = frame.render_to_texture(frame.width, frame.height, transparent, (edit pass) => {
    pass.camera = camera
    pass.fill(
      pixel => water.color_at(pixel, scene, depths, surface) + streaks.sample(pixel.uv).rgb()
    )
    pass.draw_quads(
      gpu.Buffer.of(crumbs.morsels(pond)),
      :alpha,
      morsel => morsel.quad(scene),
      (pixel, morsel) => morsel.color_at(pixel, scene),
    )
    pass.draw_quads(
      swimmers,
      :alpha,
      beetle => beetle.quad(),
      (pixel, beetle) => beetle.color_at(pixel, scene),
    )
    pass.draw_quads(
      pads,
      :premultiplied,
      pad => lilies.quad(pad),
      (pixel, pad) => {
        at = pixel.position_2d()
        lilies.color_at(pad, at, surface.sample(scene.uv_of(at)).rg(), scene)
      },
    )
    pass.draw_quads(
      gpu.Buffer.of(spray.drops(pond.ripples)),
      :add,
      drop => drop.quad(),
      (pixel, drop) => drop.color_at(pixel, scene),
    )
  })

  glow.develop(frame, whole)
}

// What's under the water is drawn at half size, which is quicker, and blurs it as the water would.
fn draw_depths(
  edit frame: Frame,
  scene: Scene,
  pond: Pond,
  swimmers: gpu.Buffer<Figure>,
) -> Texture {
  frame.render_to_texture(
    frame.width.ceil_div(2),
    frame.height.ceil_div(2),
    transparent,
    (edit pass) => {
      pass.camera = scene.camera
      pass.fill(pixel => bed.color_at(pixel.position_2d(), scene))
      pass.draw_quads(
        swimmers,
        :multiply,
        beetle => bed.shadow_quad(beetle, scene),
        (pixel, _) => bed.shadow_tint(pixel.uv).opaque(),
      )
      pass.draw_quads(
        gpu.Buffer.of(pond.shore.pads),
        :multiply,
        pad => lilies.shadow_quad(pad, scene),
        (pixel, _) => lilies.shadow_tint(pixel.uv).opaque(),
      )
      if pond.fish is some(fish) {
        pass.draw_quads(
          gpu.Buffer.of([Pike.of(fish)]),
          :alpha,
          hunter => hunter.quad(),
          (pixel, hunter) => hunter.color_at(pixel.position_2d(), scene),
        )
      }
    },
  )
}
