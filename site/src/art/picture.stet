// Draws the pond, from the bottom up.
import browser
import gpu
import graphics { Frame }
import shading { Camera2d, srgb }
import ../pond { Pond }
import ./beetles
import ./scene { Scene }

pub fn draw(canvas: HTMLCanvasElement, pond: Pond, camera: Camera2d) {
  frame = Frame.new(canvas)
  scene = Scene { camera, pixel: camera.size.y / F32(frame.height), time: pond.seconds() }
  frame.render_to_screen(srgb(0x0c2a2c), (edit pass) => {
    pass.camera = camera
    pass.draw_quads(
      gpu.Buffer.of(beetles.figures(pond)),
      :alpha,
      beetle => beetle.quad(),
      (pixel, beetle) => beetle.color_at(pixel, scene),
    )
  })
}
