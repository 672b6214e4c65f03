// Draws the pond, from the bottom up.
import browser
import gpu
import graphics { Frame, RenderPass, Texture }
import shading { Camera2d, transparent }
import ../dye { Dye }
import ../pond { Pond }
import ./bed
import ./beetles { Figure }
import ./crumbs
import ./glow
import ./halos
import ./lilies
import ./marker
import ./pike_figure { PikeFigure }
import ./scene { Scene }
import ./spray
import ./trails { Trails }
import ./water
import ./waves

// What the viewer has chosen to see.
pub data Shot { camera: Camera2d, shows_hunger: Bool, is_paused: Bool, followed: Size? }

pub fn draw(canvas: HTMLCanvasElement, pond: Pond, dye: Dye, shot: Shot, edit trails: Trails) {
  var frame = Frame.new(canvas)
  scene = Scene(pond, shot.camera, frame.height)
  figures = beetles.figures(pond, shot.shows_hunger)
  swimmers = gpu.Buffer.of(figures)
  streaks = trails.draw(edit frame, scene, figures, shot.shows_hunger, shot.is_paused)
  surface = waves.draw(edit frame, scene, pond.ripples, swimmers)

  // What's under the water is drawn at half size, which is quicker, and blurs it as water would.
  (width, height) = (frame.width.ceil_div(2), frame.height.ceil_div(2))
  depths = frame.render_to_texture(width, height, transparent, (edit pass) => {
    pass.camera = scene.camera
    draw_depths(edit pass, scene, pond, swimmers)
  })

  whole = frame.render_to_texture(frame.width, frame.height, transparent, (edit pass) => {
    pass.camera = scene.camera
    pass.fill(
      pixel => water.color_at(pixel, scene, depths, surface) + streaks.sample(pixel.uv).rgb()
    )
    draw_dye(edit pass, scene, pond, dye)
    draw_afloat(edit pass, scene, pond, swimmers)
    draw_above(edit pass, scene, pond, surface)
    if shot.followed is some(beetle) { draw_marker(edit pass, scene, pond, beetle) }
  })

  glow.develop(frame, whole)
}

fn draw_depths(edit pass: RenderPass, scene: Scene, pond: Pond, swimmers: gpu.Buffer<Figure>) {
  pass.fill(pixel => bed.color_at(pixel.position_2d(), scene))
  pass.draw_quads(
    swimmers,
    :multiply,
    beetle => bed.shadow_quad(beetle, scene),
    (pixel, _) => bed.shadow_tint(pixel.uv).opaque(),
  )
  pass.draw_quads(
    gpu.Buffer.of(pond.shore.pads),
    :multiply,
    pad => lilies.shadow_quad(pad, scene),
    (pixel, _) => lilies.shadow_tint(pixel.uv).opaque(),
  )
  pass.draw_quads(
    gpu.Buffer.of((pond.leaving + pond.pikes).map(PikeFigure.of)),
    :alpha,
    pike => pike.quad(),
    (pixel, pike) => pike.color_at(pixel.position_2d(), scene),
  )
}

fn draw_dye(edit pass: RenderPass, scene: Scene, pond: Pond, dye: Dye) {
  pass.draw_quads(
    gpu.Buffer.of(halos.discs(dye.beetles.map(k => pond.beetles[k].at), scene)),
    :alpha,
    disc => disc.quad(scene),
    (pixel, disc) => disc.color_at(pixel.position_2d(), scene),
  )
}

fn draw_afloat(edit pass: RenderPass, scene: Scene, pond: Pond, swimmers: gpu.Buffer<Figure>) {
  pass.draw_quads(
    gpu.Buffer.of(crumbs.morsels(pond)),
    :alpha,
    morsel => morsel.quad(scene),
    (pixel, morsel) => morsel.color_at(pixel, scene),
  )
  pass.draw_quads(
    swimmers,
    :alpha,
    beetle => beetle.quad(),
    (pixel, beetle) => beetle.color_at(pixel, scene),
  )
}

fn draw_above(edit pass: RenderPass, scene: Scene, pond: Pond, surface: Texture) {
  pass.draw_quads(
    gpu.Buffer.of(pond.shore.pads),
    :premultiplied,
    pad => lilies.quad(pad),
    (pixel, pad) => {
      at = pixel.position_2d()
      lilies.color_at(pad, at, surface.sample(scene.uv_of(at)).rg(), scene)
    },
  )
  pass.draw_quads(
    gpu.Buffer.of(spray.drops(pond.ripples)),
    :add,
    drop => drop.quad(),
    (pixel, drop) => drop.color_at(pixel, scene),
  )
}

fn draw_marker(edit pass: RenderPass, scene: Scene, pond: Pond, beetle: Size) {
  pass.draw_quads(
    gpu.Buffer.of(marker.marks(pond, beetle)),
    :alpha,
    mark => mark.quad(scene),
    (pixel, mark) => mark.color_at(pixel.position_2d(), scene),
  )
}
