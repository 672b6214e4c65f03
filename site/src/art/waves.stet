// The shape of the surface. Every ripple and every swimmer adds its waves to one texture, which
// holds the slope in red and green, and the height of the crests in blue.
import gpu
import graphics { Frame, Texture }
import math { tau }
import shading { Quad, Rgba, Vec2, cos, rgba, sin, smoothstep, transparent }
import ../ripple { Cause, Ripple }
import ./beetles { Figure }
import ./scene { Scene }

// A wake that has spread further than this is still felt, but is too faint to draw.
const visible_wake: F32 = 11

data Ring { origin: Vec2, radius: F32, train: F32, wavelength: F32, steepness: F32 }

// Each kind of ripple has a wavelength and a steepness.
table look(cause: Cause) -> (F32, F32) {
  :wake   => (1.3, 0.05)
  :murmur => (0, 0)
  :food   => (1.7, 0.5)
  :fin    => (2.6, 0.3)
  :splash => (3, 1.5)
}

fn ring(ripple: Ripple) -> Ring? {
  (wavelength, steepness) = look(ripple.cause)
  reach = if ripple.cause == :wake { visible_wake } else { ripple.cause.reach }
  if ripple.radius >= reach or steepness == 0 { return none }
  Ring {
    origin: ripple.origin,
    radius: ripple.radius,
    train: ripple.cause.train,
    wavelength,
    steepness: steepness * ripple.power * (1 - ripple.radius / reach).pow(1.5),
  }
}

pub fn draw(
  edit frame: Frame,
  scene: Scene,
  ripples: [Ripple],
  swimmers: gpu.Buffer<Figure>,
) -> Texture {
  frame.render_to_texture(frame.width, frame.height, transparent, (edit pass) => {
    pass.camera = scene.camera
    pass.draw_quads(
      gpu.Buffer.of(ripples.filter_map(ring)),
      :sum,
      circle => Quad.square(circle.origin, circle.radius),
      (pixel, circle) => circle.waves_at(pixel.position_2d(), scene),
    )
    pass.draw_quads(
      swimmers,
      :sum,
      swimmer => Quad.square(swimmer.at - swimmer.heading * 1.5, 4.5),
      (pixel, swimmer) => bow_waves(swimmer, pixel.position_2d(), scene),
    )
  })
}

fn Ring.waves_at(self, at: Vec2, scene: Scene) -> Rgba? {
  behind = @radius - (at - @origin).length()
  if behind < 0 or behind > @train { return none }
  envelope = smoothstep(0, @wavelength * 0.4, behind) * smoothstep(@train, 0, behind)
  wave(at - @origin, behind, @wavelength, envelope * @steepness, scene)
}

// The waves that a swimmer pushes are crowded in front of it, and trail out behind.
fn bow_waves(swimmer: Figure, at: Vec2, scene: Scene) -> Rgba {
  offset = at - swimmer.at
  distance = offset.length() + offset.dot(swimmer.heading) * 0.5
  envelope = smoothstep(0.4, 0.9, distance) * smoothstep(2.8, 0.6, distance)
  wave(offset, -distance, 0.75, envelope * min(swimmer.speed * 0.035, 0.45), scene)
}

// Waves that are too fine for the pixels fade out, or they would flicker.
fn wave(outward: Vec2, along: F32, wavelength: F32, steepness: F32, scene: Scene) -> Rgba {
  amount = steepness * smoothstep(wavelength * 0.5, wavelength * 0.2, scene.pixel)
  phase = along * tau / wavelength
  slope = outward.normalize_or_zero() * (cos(phase) * amount)
  rgba(slope.x, slope.y, sin(phase) * amount, 0)
}
