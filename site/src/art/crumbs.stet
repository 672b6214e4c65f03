// How food looks: golden lumps of bread, and pale midges that struggle in the surface film.
import graphics { Fragment }
import shading { Quad, Rgba, Vec2, abs, direction, noise, rgb, saturate, sin, sqrt, vec2 }
import ../food
import ../pond { Pond }
import ./scene { Scene }

const crust = rgb(0.75, 0.36, 0.08)
const dough = rgb(1.5, 1.2, 0.65)
const wing = rgb(1, 1.25, 0.9)

pub data Morsel { at: Vec2, size: F32, phase: F32, is_bread: Bool }

// A morsel's area shows its value. It looks larger as it falls, and dwindles as it sinks.
pub fn morsels(pond: Pond) -> List<Morsel> {
  pond.crumbs.map(crumb => {
    value =
      pond.larder.afloat.get(crumb.id) else panic("the pond keeps only crumbs that are afloat")
    falling = 1 + saturate(1 - F32(crumb.age) / 12)
    sinking = saturate(F32(food.steps_afloat - crumb.age) / 120)
    Morsel {
      at: crumb.at,
      size: sqrt(F32(value)) * (if crumb.kind == :bread { 0.095 } else { 0.066 }) * falling
        * sinking,
      phase: shading.random(crumb.id) * 60,
      is_bread: crumb.kind == :bread,
    }
  })
}

pub fn Morsel.quad(self, scene: Scene) -> Quad {
  Quad.rectangle(@at, vec2(3, 3) * @size, @phase + sin(scene.time * 0.4 + @phase))
}

pub fn Morsel.color_at(self, pixel: Fragment, scene: Scene) -> Rgba {
  local = (pixel.uv - 0.5) * 3
  light = scene.sunlight * 0.4 + scene.sky * 0.5 + 0.35
  if @is_bread {
    edge = local.length() + (noise(local * 1.7 + @phase) - 0.5) * 0.7
    color = dough.mix(crust, saturate(edge * edge * 0.8 + noise(local * 5 + @phase) - 0.55))
    return (color * light).with_alpha(scene.coverage((edge - 1) * @size))
  }

  mirrored = vec2(local.x - 0.25, abs(local.y))
  along_wing =
    mirrored.rotate(direction(-2.1 - sin(scene.time * 30 + @phase) * 0.25)) - vec2(0.6, 0)
  wings = scene.coverage(((along_wing / vec2(0.62, 0.24)).length() - 1) * 0.24 * @size)
  body = scene.coverage(((local / vec2(0.8, 0.17)).length() - 1) * 0.17 * @size)
  (wing.mix(rgb(0.7, 1.1, 0.2), body) * light).with_alpha(max(body, wings * 0.65))
}
