// Where in the window to keep a followed beetle, so that nothing covers it. Sizes are in pixels.
import page { Rect }
import shading { Vec2, vec2 }

pub const middle = vec2(0.5, 0.5)

// At the zoom that Follow chooses, the picture trails a beetle by up to 7 cm, unless it bolts. This
// share of the window's mean side is then about 8 cm.
const wanted_room = 0.15

// The spots that are tried divide the window into so many columns and rows.
const parts = 50

// The spot that's nearest to the middle, of those that have enough open water round them, or else
// the one that has the most. It runs from (0, 0) to (1, 1).
pub fn find(window: Rect, covers: [Rect]) -> Vec2 {
  enough = (window.width * window.height).sqrt() * wanted_room
  var best = middle, most_room = 0.0, least_square = 0.0
  for across in 1..parts {
    for down in 1..parts {
      (x, y) = (window.width * F64(across) / parts, window.height * F64(down) / parts)
      room = min(room_at(x, y, window, covers), enough)
      (dx, dy) = (x - window.width / 2, y - window.height / 2)
      square = dx * dx + dy * dy
      if room > most_room or (room == most_room and square < least_square) {
        (best, most_room, least_square) = (vec2(F32(across), F32(down)) / parts, room, square)
      }
    }
  }

  best
}

// How far a point is from the nearest cover, or from the window's edge.
fn room_at(x: F64, y: F64, window: Rect, covers: [Rect]) -> F64 {
  var room = min(min(x, window.width - x), min(y, window.height - y))
  for cover in covers {
    across = max(max(cover.x - x, x - cover.x - cover.width), 0.0)
    down = max(max(cover.y - y, y - cover.y - cover.height), 0.0)
    room = min(room, (across * across + down * down).sqrt())
  }

  room
}
