// What the viewer has asked for. Handlers leave requests here, and the next frame takes them.
import shading { Vec2, vec2 }
import ./world { Request }

var requests: List<Request> = []

pub fn take_requests() -> List<Request> { replace(edit @requests, []) }

// The pointer's place, from (0, 0) at the top left of the window to (1, 1).
fn spot(event: PointerEvent) -> Vec2 {
  vec2(F32(event.x / max(event.width, 1.0)), F32(event.y / max(event.height, 1.0)))
}

pub fn press(event: PointerEvent) {
  @requests.push(if event.button == 2 { :slap(spot(event)) } else { :feed(spot(event)) })
}
