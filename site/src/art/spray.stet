// The drops that a splash throws up. They have no state, since its ripple tells how old it is.
import graphics { Fragment }
import math { tau }
import shading { Quad, Rgba, Vec2, direction, exp, random, smoothstep }
import ../ripple { Ripple }
import ./scene { Scene }

const drops_in_a_slap: F32 = 70

pub data Drop { at: Vec2, streak: Vec2, radius: F32, brightness: F32 }

pub fn drops(ripples: [Ripple]) -> List<Drop> {
  var all = List<Drop>()
  for splash in ripples {
    if splash.cause != :splash { continue }
    seed = (splash.origin.x * 977 + splash.origin.y * 131).to_int_clamped(-999_999, 999_999)
    count = (splash.power * splash.power * drops_in_a_slap).to_int_clamped(0, 200)
    for k in 0..count { all.push(thrown(splash, seed + k * 3)) }
  }

  all
}

// A drop slows as it flies, and looks largest at the top of its arc.
fn thrown(splash: Ripple, seed: Int) -> Drop {
  age = splash.radius / splash.cause.speed
  flight = min(age / (0.35 + random(seed) * 0.6), 1)
  throw = direction(random(seed + 1) * tau) * ((2 + random(seed + 2).powi(2) * 17) * splash.power)
  Drop {
    at: splash.origin + throw * (1 - exp(flight * -2.5)),
    streak: throw * (exp(flight * -2.5) * 0.1),
    radius: (0.16 + random(seed) * 0.3) * (0.6 + flight * (1 - flight) * 3),
    brightness: smoothstep(1, 0.6, flight),
  }
}

pub fn Drop.quad(self) -> Quad { Quad.stroke(@at - @streak, @at, @radius) }

pub fn Drop.color_at(self, pixel: Fragment, scene: Scene) -> Rgba {
  light = scene.sky * 1.6 + scene.sunlight * 0.5 + 0.3
  light.with_alpha(smoothstep(0.5, 0.15, (pixel.uv - 0.5).length()) * @brightness)
}
