// The surface, which bends the view of the bottom and mirrors the sky.
import graphics { Fragment, Texture }
import shading { Rgb, Vec2, Vec3, noise, saturate, smoothstep, vec2 }
import ./scene { Scene }

pub fn color_at(pixel: Fragment, scene: Scene, depths: Texture, waves: Texture) -> Rgb {
  at = pixel.position_2d()
  slope = waves.sample(pixel.uv).rg() + swell(at, scene.time)

  // Each crest focuses the sun on the bottom, a little way off.
  crest = waves.sample(pixel.uv - scene.shadow_offset() / scene.camera.size).b
  below =
    depths.sample(pixel.uv + slope * 2.2 / scene.camera.size).rgb() * max(1 + crest * 1.3, 0.3)

  normal = Vec3.of(slope * -1, 1).normalize_or_zero()
  tilt = saturate(-slope.dot(scene.sun.xy()))
  below
    + reflection(at + slope * 26, scene)
    + (scene.sky + scene.sunlight * 0.25) * (tilt * 0.3 + slope.length_squared() * 0.2)
    + scene.glint_on(normal, 260) * (0.2 + scene.sunshine(at) * 0.7)
}

// Even still water heaves a little.
fn swell(at: Vec2, time: F32) -> Vec2 {
  drift = vec2(0.25, 0.1) * time
  (vec2(noise(at * 0.16 + drift), noise(at * 0.16 - drift + 30)) - 0.5) * 0.05
}

fn reflection(at: Vec2, scene: Scene) -> Rgb {
  blown = at * 0.016 + vec2(0.012, 0.004) * scene.time
  cloud =
    smoothstep(0.45, 0.9, noise(blown) * 0.6 + noise(blown * 2.7) * 0.28 + noise(blown * 7) * 0.12)
  scene.sky * 0.012 + (scene.sky + scene.sunlight * 0.06) * (cloud * 0.07)
}
