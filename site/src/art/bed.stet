// The bottom of the pond: silt and weed in the deep middle, and pebbles in the shallows.
import shading {
  Quad, Rgb, Vec2, Vec3, abs, direction, floor, fract, gray, noise, rgb, smoothstep, sqrt, vec2,
}
import ./beetles { Figure }
import ./scene { Scene }

const silt = rgb(0.1, 0.1, 0.06)
const weed = rgb(0.02, 0.09, 0.035)
const deep_water = rgb(0.003, 0.026, 0.036)

pub fn color_at(at: Vec2, scene: Scene) -> Rgb {
  depth = depth_at(at, scene)
  weedy = smoothstep(0.45, 0.7, noise(at * 0.06 + 40) * 0.7 + noise(at * 0.45) * 0.3)
  ground = pebbles(at, scene).mix(weed * (0.6 + noise(at * vec2(1.6, 0.5))), weedy * 0.85)

  // Water takes the red out of the light first, and at last hides the bottom altogether.
  light =
    scene.sky * 0.6 + scene.sunlight * (scene.sunshine(at) * (0.5 + caustics(at, scene.time) * 1.5))
  clarity = rgb(-3.6, -2, -1.9).map(rate => (rate * depth).exp())
  ground * light * clarity
    + deep_water * (scene.sky + scene.sunlight * (0.3 + scene.sunshine(at) * 0.6)) * depth
}

// This runs from about 0.2 at the bank to 1 in the middle.
fn depth_at(at: Vec2, scene: Scene) -> F32 {
  share = at / scene.pond_half_size
  outward = sqrt((share * share).length()) + (noise(at * 0.035 + 7) - 0.5) * 0.45
  0.2 + smoothstep(1.2, 0.45, outward) * 0.8
}

// There's one pebble in each square of a grid, and the highest at this place shows.
fn pebbles(at: Vec2, scene: Scene) -> Rgb {
  on_grid = at.rotate(direction(0.5)) / 3.4
  var color = silt * 0.55, top: F32 = 0
  for k in 0..4 {
    cell = (on_grid - 0.5).map(floor) + vec2(F32(k % 2), F32(k / 2))
    luck = scramble(cell)
    offset = (on_grid - cell - 0.5 - (luck.xy() - 0.5) * 0.6) / (0.28 + luck.z * luck.z * 0.4)
    turned = offset.rotate(direction(luck.x * 40)) * vec2(1, 1.35)
    height = (1 - turned.length_squared()) * (0.4 + luck.z)
    if height > top {
      top = height
      stone = rgb(0.26, 0.19, 0.1).mix(rgb(0.17, 0.2, 0.18), luck.y) * (0.5 + fract(luck.x * 17))
      facing = offset.dot(scene.sun.xy().rotate(direction(0.5)))
      color = (silt * 0.3).mix(stone * (0.9 + facing * 0.7), smoothstep(0, 0.35, height))
    }
  }

  color
}

// Three numbers from 0 to 1 that look random, and depend only on the cell.
fn scramble(cell: Vec2) -> Vec3 {
  seed = i32.wrap(cell.x.to_int_clamped(-999, 999) * 3 + cell.y.to_int_clamped(-999, 999) * 6007)
  shading.vec3(shading.random(seed), shading.random(seed +% 1), shading.random(seed +% 2))
}

// The net of bright lines into which the surface gathers the sunlight.
fn caustics(at: Vec2, time: F32) -> F32 {
  drift = vec2(0.13, 0.08) * time
  warped = at * 0.17 + direction(noise(at * 0.11 - drift) * 6) * 0.35
  (1 - abs(noise(warped + drift) - noise(warped.rotate(direction(1)) * 1.3 - drift))).powi(14)
}

pub fn shadow_quad(beetle: Figure, scene: Scene) -> Quad {
  across = beetle.heading * 1.9
  Quad { center: beetle.at + scene.shadow_offset(), across, down: across.perpendicular() * 0.8 }
}

// A beetle dents the water, and the dent is a lens, so its shadow has a bright edge.
pub fn shadow_tint(uv: Vec2) -> Rgb {
  distance = (uv - 0.5).length() * 2
  gray(
    1 - smoothstep(0.65, 0.35, distance) * 0.5 + smoothstep(0.25, 0, abs(distance - 0.74)) * 0.22
  )
}
