// How a beetle looks: a glossy oval, with rowing legs and a shell that shows its hunger.
import graphics { Fragment }
import shading {
  Quad, Rgb, Rgba, Vec2, Vec3, abs, direction, exp, sin, smoothstep, sqrt, srgb, vec2, white,
}
import ../appetite { Hunger }
import ../pond { Pond }
import ./scene { Scene, distance_to_line }

const full_color = srgb(0x22c8f0)
const peckish_color = srgb(0xf0e6a0)
const starving_color = srgb(0xff4a1a)
const natural_color = srgb(0x55636e)
const chitin = srgb(0x0c1014)

pub data Figure { at: Vec2, heading: Vec2, speed: F32, size: F32, color: Rgb, phase: F32 }

pub fn hunger_color(hunger: Hunger) -> Rgb {
  share = F32(hunger) / 100
  full_color
    .mix(peckish_color, smoothstep(0.15, 0.55, share))
    .mix(starving_color, smoothstep(0.48, 0.85, share))
}

// A beetle flashes as it swallows a crumb.
pub fn figures(pond: Pond, shows_hunger: Bool) -> List<Figure> {
  List.filled_by(pond.beetles.size, k => {
    beetle = pond.beetles[k]
    shell = if shows_hunger { hunger_color(pond.hunger(k)) } else { natural_color }
    Figure {
      at: beetle.at,
      heading: beetle.heading,
      speed: beetle.speed,
      size: 0.9 + beetle.quirk * 0.22,
      color: shell + white * (exp(beetle.since_meal * -3) * 2.5),
      phase: beetle.quirk * 90,
    }
  })
}

pub fn Figure.quad(self) -> Quad {
  across = @heading * (@size * 1.6)
  Quad { center: @at, across, down: across.perpendicular() }
}

pub fn Figure.color_at(self, pixel: Fragment, scene: Scene) -> Rgba {
  // x runs from the tail at -1 to the head at 1.
  local = (pixel.uv - 0.5) * 3.2
  half_width = 0.62 + local.x * 0.05
  dome = vec2(local.x, local.y / half_width)
  shell = scene.coverage((dome.length() - 1) * half_width * @size)
  legs = scene.coverage((@distance_to_legs(local, scene.time) - 0.035) * @size) * 0.8

  height = sqrt(max(1 - dome.length_squared(), 0))
  normal = Vec3.of(dome.rotate(@heading), height).normalize_or_zero()
  lit = @paint(local, height, scene) * (scene.light_on(normal) * 0.55 + 0.4)
    + scene.glint_on(normal, 60) * 1.3
  (chitin + @color * 0.12).mix(lit, shell).with_alpha(max(shell, legs))
}

// The wing cases take the color. The head and the seams stay dark, once they're large enough to
// see.
fn Figure.paint(self, local: Vec2, height: F32, scene: Scene) -> Rgb {
  behind_collar = 0.4 - local.y * local.y * 0.3 - local.x
  seam = if behind_collar > 0 { min(abs(local.y), behind_collar) } else { -behind_collar }
  seams = scene.coverage(seam - 0.02) * smoothstep(0.2, 0.04, scene.pixel)
  head = scene.coverage(0.72 + local.y * local.y * 0.4 - local.x)
  chitin.mix(@color, smoothstep(0, 0.7, height) * (1 - max(seams, head) * 0.88))
}

// The long front legs reach forward to feel the water, and the short paddles beat behind.
fn Figure.distance_to_legs(self, local: Vec2, time: F32) -> F32 {
  at = vec2(local.x, abs(local.y))
  beat = sin(time * 26 + @phase)
  (elbow, hip, rear_hip) = (vec2(0.72, 0.72), vec2(-0.05, 0.45), vec2(-0.45, 0.35))
  arm = min(
    distance_to_line(at, vec2(0.5, 0.3), elbow),
    distance_to_line(at, elbow, vec2(1.22, 0.5 + beat * 0.03)),
  )
  paddles = min(
    distance_to_line(at, hip, hip + direction(2 + beat * 0.5) * 0.42),
    distance_to_line(at, rear_hip, rear_hip + direction(2.3 - beat * 0.5) * 0.45),
  )

  min(arm, paddles - 0.025)
}
