// The surface, which bends the view of the bottom and mirrors the sky.
import graphics { Fragment, Texture }
import shading { Rgb, Vec2, Vec3, direction, noise, rgb, saturate, smoothstep, vec2 }
import ./scene { Scene }

pub fn color_at(pixel: Fragment, scene: Scene, depths: Texture, waves: Texture) -> Rgb {
  at = pixel.position_2d()
  slope = waves.sample(pixel.uv).rg() + swell(at, scene.time)

  // Each crest focuses the sun on the bottom, a little way off.
  crest = waves.sample(pixel.uv - scene.shadow_offset() / scene.camera.size).b
  below =
    depths.sample(pixel.uv + slope * 2.2 / scene.camera.size).rgb() * max(1 + crest * 1.3, 0.3)

  normal = Vec3.of(slope * -1, 1).normalize_or_zero()
  tilt = saturate(-slope.dot(scene.sun.xy()))
  below
    + reflection(at + slope * 26, scene)
    + (scene.sky + scene.sunlight * (0.25 + scene.night * 0.8)) * (
      tilt * 0.3 + slope.length_squared() * 0.2
    )
    + scene.glint_on(normal, 260) * (0.2 + scene.sunshine(at) * 0.7)
}

// Even still water heaves a little.
fn swell(at: Vec2, time: F32) -> Vec2 {
  drift = vec2(0.25, 0.1) * time
  (vec2(noise(at * 0.16 + drift), noise(at * 0.16 - drift + 30)) - 0.5) * 0.05
}

fn reflection(at: Vec2, scene: Scene) -> Rgb {
  blown = at * 0.016 + vec2(0.012, 0.004) * scene.time
  cloud =
    smoothstep(0.45, 0.9, noise(blown) * 0.6 + noise(blown * 2.7) * 0.28 + noise(blown * 7) * 0.12)
  scene.sky * 0.012
    + (scene.sky + scene.sunlight * 0.03) * (cloud * 0.075)
    + night_sky(at, scene) * (scene.night.powi(3) * (1 - cloud * 0.7))
}

// The moon and the stars, which shiver as each ripple crosses them.
fn night_sky(at: Vec2, scene: Scene) -> Rgb {
  from_moon = at - scene.sun.xy() * scene.pond_half_size * 0.75
  distance = from_moon.length()
  moon = smoothstep(6.3, 5.7, distance)
    * (1.05 - noise(from_moon * 0.3 + 5) * 0.4 - noise(from_moon * 0.9) * 0.2)
  halo = 0.07 / (1 + distance * distance * 0.006)
  stars = smoothstep(0.9, 1, noise(at.rotate(direction(0.6)) * 0.9) * noise(at * 0.83 + 50) * 1.1)
  rgb(1, 0.97, 0.85) * (moon + stars * 0.35) + rgb(0.25, 0.55, 1.1) * halo
}
