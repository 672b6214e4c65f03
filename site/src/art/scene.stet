// What every shader needs to know about the moment that it's drawing.
import shading { Camera2d, Rgb, Vec2, Vec3, noise, saturate, smoothstep, vec2, vec3 }
import ../pond { Pond }
import ./daylight { Daylight }

// `pixel` is the width of one pixel on the pond. `sun` points from the water toward the light.
pub data Scene {
  camera: Camera2d,
  pond_half_size: Vec2,
  pixel: F32,
  time: F32,
  sun: Vec3,
  sunlight: Rgb,
  sky: Rgb,
  night: F32,
}

// `rows` is the picture's height in pixels.
pub fn Scene.new(pond: Pond, camera: Camera2d, rows: Size) -> Scene {
  light = Daylight.at(pond.seconds())
  Scene {
    camera,
    pond_half_size: pond.shore.half_size,
    pixel: camera.size.y / F32(rows),
    time: pond.seconds(),
    sun: light.toward,
    sunlight: light.direct,
    sky: light.sky,
    night: light.night,
  }
}

// Where a place on the pond is in the picture, from (0, 0) to (1, 1).
pub fn Scene.uv_of(self, at: Vec2) -> Vec2 { (at - @camera.top_left) / @camera.size }

// How much of a pixel a shape covers, given how far outside the shape the pixel's center is.
pub fn Scene.coverage(self, outside: F32) -> F32 { saturate(0.5 - outside / @pixel) }

// How much sun gets through the trees that stand round the pond, from 0 to 1.
pub fn Scene.sunshine(self, at: Vec2) -> F32 {
  sway = vec2((@time * 0.4).sin(), (@time * 0.27).cos()) * 0.05
  smoothstep(0.25, 0.7, noise(at * 0.022 + 3.3) * 0.7 + noise(at * 0.1 + sway) * 0.3)
}

// From something on the surface to its shadow on the bottom.
pub fn Scene.shadow_offset(self) -> Vec2 { @sun.xy() * -4.5 }

// The light that falls on a matte surface.
pub fn Scene.light_on(self, normal: Vec3) -> Rgb {
  @sunlight * saturate(normal.dot(@sun)) + @sky * 0.7
}

// The highlight on a wet surface, which is smaller the more polished it is.
pub fn Scene.glint_on(self, normal: Vec3, polish: F32) -> Rgb {
  halfway = (@sun + vec3(0, 0, 1)).normalize_or_zero()
  @sunlight * ((normal.dot(halfway) - 1) * polish).exp()
}

// The distance from a point to the nearest part of a line's segment.
pub fn distance_to_line(at: Vec2, from: Vec2, to: Vec2) -> F32 {
  along = saturate((at - from).dot(to - from) / max((to - from).length_squared(), 1e-6))
  (at - from.mix(to, along)).length()
}
