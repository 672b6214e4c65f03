// How a beetle looks: a glossy oval, with rowing legs and a shell that shows its hunger.
import graphics { Fragment }
import shading {
  Quad, Rgb, Rgba, Vec2, Vec3, abs, direction, exp, saturate, sin, smoothstep, sqrt, srgb, vec2,
  white,
}
import ../appetite { Hunger }
import ../pond { Pond }
import ./scene { Scene, distance_to_line }

const full_color = srgb(0x22c8f0)
const peckish_color = srgb(0xf0e6a0)
const starving_color = srgb(0xff4a1a)
const natural_color = srgb(0x3d4852)
const chitin = srgb(0x0c1014)

pub data Figure { at: Vec2, heading: Vec2, speed: F32, size: F32, color: Rgb, phase: F32 }

pub fn hunger_color(hunger: Hunger) -> Rgb {
  share = F32(hunger) / 100
  full_color
    .mix(peckish_color, smoothstep(0.15, 0.55, share))
    .mix(starving_color, smoothstep(0.48, 0.85, share))
}

// A beetle flashes as it swallows a crumb.
pub fn figures(pond: Pond, shows_hunger: Bool) -> List<Figure> {
  List.filled_by(pond.beetles.size, k => {
    beetle = pond.beetles[k]
    shell = if shows_hunger { hunger_color(pond.hunger(k)) } else { natural_color }
    Figure {
      at: beetle.at,
      heading: beetle.heading,
      speed: beetle.speed,
      size: 0.88 + beetle.quirk * 0.2,
      color: shell + white * (exp(beetle.since_meal * -3) * 2.5),
      phase: beetle.quirk * 90,
    }
  })
}

pub fn Figure.quad(self) -> Quad {
  across = @heading * (@size * 1.6)
  Quad { center: @at, across, down: across.perpendicular() }
}

pub fn Figure.color_at(self, pixel: Fragment, scene: Scene) -> Rgba {
  // x runs from the tail at -1 to the head at 1.
  local = (pixel.uv - 0.5) * 3.2
  half_width = 0.58 + local.x * 0.06
  dome = vec2(local.x, local.y / half_width)
  shell = scene.coverage((dome.length() - 1) * half_width * @size)
  legs = scene.coverage((@distance_to_legs(local, scene.time) - 0.03) * @size) * 0.85

  height = sqrt(max(1 - dome.length_squared(), 0))
  normal = Vec3.of(dome.rotate(@heading), height).normalize_or_zero()
  lit = @paint(local, dome, scene) * (scene.light_on(normal) * 0.5 + 0.3 + scene.night * 0.35)
    + scene.glint_on(normal, 150) * 1.5
    + scene.sky * (smoothstep(0.6, 0.25, height) * 0.12)
  (chitin + @color * 0.1).mix(lit, shell).with_alpha(max(shell, legs))
}

// The wing cases take the color. The dark head, seams and grooves come in as the viewer gets
// closer, since from afar they would only dim a color that has to be bright to be read.
fn Figure.paint(self, local: Vec2, dome: Vec2, scene: Scene) -> Rgb {
  closeness = smoothstep(0.22, 0.06, scene.pixel)
  behind_collar = 0.42 + local.y * local.y * 0.35 - local.x
  seam = if behind_collar > 0 { min(abs(local.y), behind_collar) } else { -behind_collar }
  grooves = smoothstep(0.5, 1, sin(abs(dome.y) / sqrt(max(1 - dome.x * dome.x, 0.05)) * 24))
  detail =
    (if behind_collar > 0 { grooves * 0.25 } else { 0.72 }) + scene.coverage(seam - 0.025) * 0.7

  head = scene.coverage(0.74 + local.y * local.y * 0.4 - local.x)
  eyes = scene.coverage((vec2(local.x, abs(local.y)) - vec2(0.85, 0.16)).length() - 0.05)
  sheen = saturate(1.15 - dome.length_squared() * (0.6 + closeness * 0.5))
  chitin.mix(
    @color * (1.4 - closeness * 0.4),
    sheen * (1 - saturate(detail) * closeness) * (1 - head * 0.95),
  ) + scene.sky * (eyes * closeness)
}

// The long front legs reach forward to feel the water, and the short paddles beat behind.
fn Figure.distance_to_legs(self, local: Vec2, time: F32) -> F32 {
  at = vec2(local.x, abs(local.y))
  beat = sin(time * 26 + @phase)
  (elbow, hip, rear_hip) = (vec2(0.72, 0.72), vec2(-0.05, 0.45), vec2(-0.45, 0.35))
  arm = min(
    distance_to_line(at, vec2(0.5, 0.3), elbow),
    distance_to_line(at, elbow, vec2(1.22, 0.5 + beat * 0.03)),
  )
  paddles = min(
    distance_to_line(at, hip, hip + direction(2 + beat * 0.5) * 0.42),
    distance_to_line(at, rear_hip, rear_hip + direction(2.3 - beat * 0.5) * 0.45),
  )

  min(arm, paddles - 0.025)
}
