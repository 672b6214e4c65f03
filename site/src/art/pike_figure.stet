// How the pike looks from above: a shadow in the deep, which takes on color as it rises.
import shading {
  Quad, Rgb, Rgba, Vec2, abs, black, direction, mix, noise, rgb, saturate, sin, smoothstep, sqrt,
  vec2,
}
import ../pike { Pike, length }
import ./scene { Scene }

const back = rgb(0.035, 0.07, 0.02)
const flank = rgb(0.2, 0.27, 0.06)
const spots = rgb(0.5, 0.5, 0.16)
const fin = rgb(0.36, 0.13, 0.035)
const murk = rgb(0.001, 0.004, 0.005)

pub data PikeFigure { snout: Vec2, heading: Vec2, depth: F32, bend: F32, stroke: F32 }

pub fn PikeFigure.of(pike: Pike) -> PikeFigure {
  bend = (pike.turning / pike.speed * 4).clamp(-0.3, 0.3)
  PikeFigure { snout: pike.at, heading: pike.heading, depth: pike.depth, bend, stroke: pike.stroke }
}

pub fn PikeFigure.quad(self) -> Quad {
  Quad.square(@snout - @heading * (length * 0.5), length * 0.75)
}

// Straightens the pike out. x then runs from 0 at the snout to 1 at the tail, and y from the spine
// out to either side.
fn PikeFigure.unbend(self, at: Vec2) -> Vec2 {
  offset = (at - @snout) / (length * mix(1, 0.86, @depth))
  along = -offset.dot(@heading)
  spine = along * along * (@bend + sin(along * 6 - @stroke) * 0.065)
  vec2(along, @heading.cross(offset) - spine)
}

pub fn PikeFigure.color_at(self, at: Vec2, scene: Scene) -> Rgba {
  local = @unbend(at)
  (x, y) = (local.x, abs(local.y))
  blur = scene.pixel / length + 0.001 + @depth * 0.012
  half_width = girth(x)
  body = smoothstep(blur, -blur, max(y - half_width, max(-x, x - 0.9)))
  fins = smoothstep(blur, -blur, @outside_fins(vec2(x, y))) * 0.7

  light = scene.sunlight * 0.55 + scene.sky * 0.8
  rays = 0.8 + sin((y - x * 0.55) * 330) * 0.2
  color = (fin * rays).mix(skin(local, y / max(half_width, 0.001)), body) * light
  color.mix(murk, smoothstep(0, 0.8, @depth)).with_alpha(max(body, fins) * mix(1, 0.8, @depth))
}

// Half of the body's width. It has a flat snout like a duck's bill, and tapers to the tail.
fn girth(x: F32) -> F32 {
  sqrt(saturate(x / 0.03)) * (0.028 + smoothstep(0, 0.3, x) * 0.052)
    * mix(1, 0.2, smoothstep(0.42, 0.92, x))
}

// `across` runs from 0 on the spine to 1 at the side.
fn skin(local: Vec2, across: F32) -> Rgb {
  dapples = smoothstep(0.62, 0.78, noise(local * vec2(42, 85))) * smoothstep(0.2, 0.28, local.x)
  gill = smoothstep(0.008, 0, abs(local.x - 0.24 + across * across * 0.035))
  hide = back
      .mix(flank, saturate(across * across + smoothstep(0.2, 0, local.x) * 0.3))
      .mix(spots, dapples * saturate(across + 0.2))
    * (1 - gill * 0.6)

  from_eye = (vec2(local.x, abs(local.y)) - vec2(0.125, 0.036)).length()
  hide
    .mix(rgb(1.1, 0.8, 0.1), smoothstep(0.015, 0.011, from_eye))
    .mix(black, smoothstep(0.009, 0.006, from_eye))
}

fn PikeFigure.outside_fins(self, local: Vec2) -> F32 {
  flap = sin(@stroke) * 0.2
  chest = outside_oval(local, vec2(0.27, 0.06), 0.85 + flap, 0.06)
  belly = outside_oval(local, vec2(0.54, 0.055), 0.6 - flap, 0.045)
  tail = outside_oval(local, vec2(0.85, -0.005), 0.42, 0.085)
  min(chest, min(belly, tail))
}

// A fin is an oval that reaches out from its root at an angle.
fn outside_oval(at: Vec2, root: Vec2, angle: F32, half_length: F32) -> F32 {
  local = (at - root).rotate(direction(-angle)) / half_length - vec2(1, 0)
  ((local * vec2(1, 2.7)).length() - 1) * half_length / 2.7
}
