// How the water lilies look: notched, veined leaves, some of which carry a flower.
import math { tau }
import shading {
  Quad, Rgb, Rgba, Vec2, abs, cos, direction, fract, gray, noise, rgb, saturate, sin, smoothstep,
  vec2, vec3,
}
import ../shore { Pad }
import ./scene { Scene }

const young_leaf = rgb(0.1, 0.24, 0.035)
const old_leaf = rgb(0.025, 0.13, 0.05)
const leaf_edge = rgb(0.26, 0.15, 0.04)
const petal_base = rgb(0.75, 0.12, 0.3)
const petal_tip = rgb(0.95, 0.72, 0.74)
const stamens = rgb(1.3, 0.75, 0.06)

pub fn quad(pad: Pad) -> Quad { Quad.square(pad.at, pad.radius * 1.3) }

pub fn shadow_quad(pad: Pad, scene: Scene) -> Quad {
  Quad.square(pad.at + scene.shadow_offset(), pad.radius * 1.2)
}

pub fn shadow_tint(uv: Vec2) -> Rgb { gray(1 - smoothstep(0.5, 0.34, (uv - 0.5).length()) * 0.6) }

// `slope` is the water's, so a leaf flexes as ripples pass under it.
pub fn color_at(pad: Pad, at: Vec2, slope: Vec2, scene: Scene) -> Rgba {
  outward = (at - pad.at + slope * 0.3) / pad.radius
  local = outward.rotate(direction(pad.luck * 70 + sin(scene.time * 0.3 + pad.luck * 9) * 0.07))
  (distance, angle) = (local.length(), local.y.atan2(local.x))
  rim = distance - 0.97 - sin(angle * 7 + pad.luck * 30) * 0.012 - cos(angle * 2) * 0.025
  notch = min(local.x * local.x * 0.13 + local.x * 0.06 - abs(local.y), local.x - 0.04)
  outside = max(rim, notch)

  // The edge curls up a little, and darkens whatever is just beyond it.
  tilt = outward * (smoothstep(0.6, 1, distance) * (sin(angle * 5 + pad.luck * 50) * 0.3 - 0.3))
    - slope * 0.4
  normal = vec3(tilt.x, tilt.y, 1).normalize_or_zero()
  light = scene.light_on(normal) * (0.3 + scene.sunshine(at) * 0.55)
  leaf = leaf_color(pad, local, angle, outside) * light + scene.glint_on(normal, 22) * 0.025
  covered = scene.coverage(outside * pad.radius)
  shade = smoothstep(0.16, -0.04, outside) * 0.5
  whole = (leaf * covered).with_alpha(max(covered, shade))
  if pad.has_flower { add_flower(whole, outward - vec2(0.1, -0.1), pad, scene) } else { whole }
}

fn leaf_color(pad: Pad, local: Vec2, angle: F32, outside: F32) -> Rgb {
  distance = local.length()
  between_veins = abs(fract(angle / tau * 15 + noise(local * 3 + pad.luck * 9) * 0.25) - 0.5)
  veins = smoothstep(0.03, 0, between_veins * distance * 0.45) * (1 - distance * 0.8)
  mottling = noise(local * 2.2 + pad.luck * 40) * 0.35 + noise(local * 14) * 0.1
  green = old_leaf.mix(young_leaf, saturate(fract(pad.luck * 13) * 0.8 + mottling - 0.15))
  (green * (0.85 + between_veins * 0.4) + young_leaf * (veins * 0.7)).mix(
    leaf_edge,
    smoothstep(-0.07, 0.01, outside) * 0.7,
  )
}

// Three rings of pointed petals, each over the last, and then the stamens. They close at night.
fn add_flower(under: Rgba, local: Vec2, pad: Pad, scene: Scene) -> Rgba {
  (distance, angle) = (local.length(), local.y.atan2(local.x))
  light = scene.sunlight * 0.5 + scene.sky * 0.8 + 0.06
  var color = under
  for ring in 0..3 {
    size = (0.82 - F32(ring) * 0.19) * (1 - scene.night * 0.45)
    off_center = abs(fract(angle / tau * F32(11 - ring * 2) + F32(ring) * 0.4 + pad.luck) - 0.5) * 2
    outside = distance - size * (1 - off_center * 0.25 - off_center * off_center * 0.2)
    petal =
      petal_base.mix(petal_tip, smoothstep(0.25, 0.95, distance / size)) * (1 - off_center * 0.25)
    shaded = color.mix(gray(0).opaque(), smoothstep(0.09, -0.02, outside) * 0.5)
    color = shaded.mix((petal * light).opaque(), scene.coverage(outside * pad.radius))
  }

  heart =
    scene.coverage((distance - 0.15 + scene.night * 0.2 - sin(angle * 17) * 0.02) * pad.radius)
  color.mix((stamens * light * (0.55 + distance * 3)).opaque(), heart)
}
