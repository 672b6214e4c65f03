// How dye looks: a magenta ring on the water round each dyed beetle. It gives its own light, so
// it's as plain by night as by day. It's dark inside, or its color would drown the shell's.
import shading { Quad, Rgba, Vec2, black, srgb }
import ./scene { Scene }

// Any brighter, and its glow would tint the shell.
const magenta = srgb(0xd812d0)

pub data Disc { at: Vec2, radius: F32, color: Rgba }

// The dark discs come last, so that no ring crosses a neighbor's. A ring is as bold on the screen
// at any zoom, and never under a pixel and a half wide.
pub fn discs(beetles: [Vec2], scene: Scene) -> List<Disc> {
  inner = 1 + scene.pixel * 0.3
  outer = inner + max(scene.camera.size.length() * 0.0033, scene.pixel * 1.5)
  beetles.map(at => Disc { at, radius: outer, color: magenta.opaque() })
    + beetles.map(at => Disc { at, radius: inner, color: black.with_alpha(0.95) })
}

pub fn Disc.quad(self, scene: Scene) -> Quad { Quad.square(@at, @radius + scene.pixel) }

pub fn Disc.color_at(self, at: Vec2, scene: Scene) -> Rgba {
  @color.rgb().with_alpha(@color.a * scene.coverage((at - @at).length() - @radius))
}
