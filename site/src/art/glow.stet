// The last pass, which lets bright things glow and fits the light to the screen.
import graphics { Frame, Texture }
import shading { Rgb, Vec2, black, direction, exp, transparent, vec2 }

const samples = 20

pub fn develop(take frame: Frame, picture: Texture) {
  (width, height) = (frame.width.ceil_div(4), frame.height.ceil_div(4))
  reach = vec2(F32(height) / F32(width), 1) * 0.009
  near = frame.render_to_texture(width, height, transparent, (edit pass) => {
    pass.fill(pixel => blur(picture, pixel.uv, reach, floor: 0.35))
  })

  far = frame.render_to_texture(width, height, transparent, (edit pass) => {
    pass.fill(pixel => blur(near, pixel.uv, reach * 3, floor: 0))
  })

  frame.render_to_screen(black, (edit pass) => pass.fill(pixel => {
    halo = near.sample(pixel.uv).rgb() * 0.3 + far.sample(pixel.uv).rgb() * 0.4
    vignette = 1.12 - (pixel.uv - 0.5).length_squared() * 0.8
    ((picture.sample(pixel.uv).rgb() + halo) * vignette).map(light => 1 - exp(light * -1.5))
  }))
}

// The mean of the light above `floor`, over a disc. Turning by the golden angle spreads the
// samples.
fn blur(picture: Texture, uv: Vec2, reach: Vec2, floor: F32) -> Rgb {
  var total = black
  for k in 0..samples {
    offset = direction(F32(k) * 2.39996) * reach * ((F32(k) + 0.5) / samples)
    total += (picture.sample(uv + offset).rgb() - floor).max(black)
  }

  total / samples
}
