// What the viewer has chosen and asked for. Handlers leave requests here for the next frame to
// take.
import shading { Vec2, vec2 }
import extra/gestures { Motion }
import ./clearing { middle }
import ./conditions { Midges, PikeCount, Setting }
import ./world { Request }

pub table Tool | label: Str | hint: Str {
  crumbs       | "Crumbs"   | "Tap the water to drop crumbs, or drag to sprinkle them."
  slap         | "Slap"     | "Tap to slap the water, or drag to stir it."
  follow       | "Follow"   | "Tap a beetle to follow it. Scroll or pinch to zoom, and drag to look around."
  dye          | "Dye"      | "Tap to dye some beetles, or drag to paint them."
}

// A press is a tap until it has gone this many pixels. It's then a drag, which drops a crumb or
// stirs each time that it goes that far.
const drag_spacing = 26.0
const fast_pace: F32 = 3

// An arrow key moves the aim by this share of the window.
const aim_step: F32 = 0.02

pub var tool = Tool.crumbs
pub var shows_hunger = true
pub var is_paused = false
pub var is_fast = false
pub var midges = Midges.usual
pub var pike_count: PikeCount = 1

// The keys act at `resting_aim` until the arrows move them. It's the middle, or wherever a followed
// beetle is kept.
pub var aim: Vec2? = none
var resting_aim = middle

var used_tools = Set<Tool>()
var requests: List<Request> = []
var pointers = gestures.Pointers.new()
var dragged = 0.0
var is_tap = false

// Where a drag has got to. Until a press becomes a drag, it's where that began.
var stroke_end = middle

// This stays true until every finger is up, so that the last one to leave drops no crumbs.
var is_pinching = false

// A tool's hint shows until that tool has been used.
pub live hint: Text? = if @used_tools.has(@tool) { none } else { @tool.hint }

// How many of the pond's seconds pass in one of ours.
pub fn pace() -> F32 {
  if @is_paused { 0 } else if @is_fast { fast_pace } else { 1 }
}

pub fn take_requests() -> List<Request> { replace(edit @requests, []) }

// What's asked of a picture that isn't being drawn is dropped. The panel's requests wait instead,
// or it would show conditions that the pond doesn't have.
pub fn drop_unseen_requests() { @requests.retain(request => request.is_from_panel()) }

pub fn choose(chosen: Tool) { @tool = chosen }
pub fn toggle_hunger() { @shows_hunger = not @shows_hunger }
pub fn toggle_pause() { @is_paused = not @is_paused }
pub fn toggle_fast() { @is_fast = not @is_fast }

// ## The panel

pub fn set(setting: Setting) {
  match setting {
    :midges(chosen) => @midges = chosen
    :pike(count) => @pike_count = count
  }

  @requests.push(:set(setting))
}

pub fn start_again() { @requests.push(:start_again) }
pub fn wash_off() { @requests.push(:wash_off) }

// ## The pointer

pub fn press(event: PointerEvent) {
  @aim = none
  if event.button == 2 { return touch_water(:slap(spot(event.x, event.y, event))) }
  @pointers.press(event)
  @is_pinching = @pointers.count() > 1
  (@dragged, @is_tap) = (0.0, not @is_pinching)
  @stroke_end = spot(event.x, event.y, event)
}

pub fn move(event: PointerEvent) {
  motion = @pointers.move(event) else return
  @dragged += motion.dx.hypot(motion.dy)
  if @dragged >= drag_spacing { @is_tap = false }
  if @is_pinching or @tool == :follow { look(motion, event) }
  if @is_pinching or @is_tap { return }

  @used_tools.add(@tool)
  at = spot(event.x, event.y, event)
  from = replace(edit @stroke_end, at)
  match @tool {
    :crumbs | :slap if @dragged < drag_spacing => return
    :crumbs => touch_water(:sprinkle(at))
    :slap => touch_water(:stir(at))
    :follow => {}
    :dye => @requests.push(:paint(from, at))
  }

  @dragged = 0.0
}

pub fn lift(event: PointerEvent) {
  @pointers.lift(event)
  if replace(edit @is_tap, false) { use_tool(spot(event.x, event.y, event)) }
}

pub fn cancel(event: PointerEvent) {
  @pointers.cancel(event)
  @is_tap = false
}

pub fn wheel(event: PointerEvent) {
  event.prevent_default()
  look(gestures.wheel(event, always_zooms: true), event)
}

fn use_tool(at: Vec2) {
  @used_tools.add(@tool)
  match @tool {
    :crumbs => touch_water(:feed(at))
    :slap => touch_water(:slap(at))
    :follow => @requests.push(:follow(at))
    :dye => @requests.push(:dab(at))
  }
}

pub fn let_go() { @requests.push(:let_go) }

// Nothing would come of touching a paused pond, so that starts it again.
fn touch_water(request: Request) {
  @is_paused = false
  @requests.push(request)
}

fn look(motion: Motion, event: PointerEvent) {
  from = spot(motion.x - motion.dx, motion.y - motion.dy, event)
  @requests.push(:look(from, spot(motion.x, motion.y, event), F32(motion.scale)))
}

fn spot(x: F64, y: F64, event: PointerEvent) -> Vec2 {
  vec2(F32(x / max(event.width, 1.0)), F32(y / max(event.height, 1.0)))
}

// ## The keys

pub fn rest_aim_at(spot: Vec2) { @resting_aim = spot }

// At the window's edge the aim stops, and the picture moves instead.
pub fn move_aim(way: Vec2) {
  wanted = (@aim else @resting_aim) + way * aim_step
  reached = wanted.map(share => share.clamp(aim_step, 1 - aim_step))
  @aim = reached
  if reached != wanted { @requests.push(:look(wanted, reached, 1)) }
}

pub fn use_tool_at_aim() {
  use_tool(@aim else @resting_aim)

  // A beetle that's followed comes to where the aim rests, and the aim goes with it.
  if @tool == :follow { @aim = none }
}

pub fn zoom(scale: F32) {
  at = @aim else @resting_aim
  @requests.push(:look(at, at, scale))
}
