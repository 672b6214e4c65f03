// What the viewer has chosen and asked for. Handlers leave requests here for the next frame to
// take.
import shading { Vec2, vec2 }
import extra/gestures { Motion }
import ./clearing { middle }
import ./conditions { Midges, PikeCount, Setting }
import ./press { Press }
import ./world { Request }

// A drag uses the tool once in every `spacing` pixels.
pub table Tool | label: Str | spacing: F64 | hint: Str {
  crumbs       | "Crumbs"   | 26           | "Tap the water to drop crumbs, or drag to sprinkle them."
  slap         | "Slap"     | 26           | "Tap to slap the water, or drag to stir it."
  follow       | "Follow"   | 0            | "Tap a beetle to follow it. Scroll or pinch to zoom, and drag to look around."
  dye          | "Dye"      | 0            | "Tap to dye some beetles, or drag to paint them."
}

const fast_pace: F32 = 3

// An arrow key moves the aim by this share of the window.
const aim_step: F32 = 0.02

pub var tool = Tool.crumbs
pub var shows_hunger = true
pub var is_paused = false
pub var is_fast = false
pub var midges = Midges.usual
pub var pike_count: PikeCount = 1

// The keys act at `resting_aim` until the arrows move them. It's the middle, or wherever a followed
// beetle is kept.
pub var aim: Vec2? = none
var resting_aim = middle

var used_tools = Set<Tool>()
var requests: List<Request> = []
var pointers = gestures.Pointers.new()
var last_press = Press.none_yet

// A tool's hint shows until that tool has been used.
pub live hint: Text? = if @used_tools.has(@tool) { none } else { @tool.hint }

// How many of the pond's seconds pass in one of ours.
pub fn pace() -> F32 {
  if @is_paused { 0 } else if @is_fast { fast_pace } else { 1 }
}

pub fn take_requests() -> List<Request> { replace(edit @requests, []) }

// What's asked of a picture that isn't being drawn is dropped. The panel's requests wait instead,
// or it would show conditions that the pond doesn't have.
pub fn drop_unseen_requests() { @requests.retain(request => request.is_from_panel()) }

pub fn choose(chosen: Tool) { @tool = chosen }
pub fn toggle_hunger() { @shows_hunger = not @shows_hunger }
pub fn toggle_pause() { @is_paused = not @is_paused }
pub fn toggle_fast() { @is_fast = not @is_fast }

// ## The panel

pub fn set(setting: Setting) {
  match setting {
    :midges(chosen) => @midges = chosen
    :pike(count) => @pike_count = count
  }

  @requests.push(:set(setting))
}

pub fn start_again() { @requests.push(:start_again) }
pub fn wash_off() { @requests.push(:wash_off) }

// ## The pointer

pub fn put_down(event: PointerEvent) {
  @aim = none
  if event.button == 2 { return touch_water(:slap(spot(event.x, event.y, event))) }
  @pointers.press(event)
  @last_press = Press(spot(event.x, event.y, event), @pointers.count())
}

pub fn move(event: PointerEvent) {
  motion = @pointers.move(event) else return
  at = spot(event.x, event.y, event)
  due_from = @last_press.move(at, motion.dx.hypot(motion.dy), @tool.spacing)
  if @last_press is :pinch or @tool == :follow { look(motion, event) }
  if @last_press is :drag(_, _) { @used_tools.add(@tool) }
  if due_from is some(from) { drag_tool(from, at) }
}

pub fn lift(event: PointerEvent) {
  @pointers.lift(event)
  if @last_press.end() { use_tool(spot(event.x, event.y, event)) }
}

pub fn cancel(event: PointerEvent) {
  @pointers.cancel(event)
  @last_press.end()
}

pub fn wheel(event: PointerEvent) {
  event.prevent_default()
  look(gestures.wheel(event, always_zooms: true), event)
}

fn use_tool(at: Vec2) {
  @used_tools.add(@tool)
  match @tool {
    :crumbs => touch_water(:feed(at))
    :slap => touch_water(:slap(at))
    :follow => @requests.push(:follow(at))
    :dye => @requests.push(:dab(at))
  }
}

fn drag_tool(from: Vec2, to: Vec2) {
  match @tool {
    :crumbs => touch_water(:sprinkle(to))
    :slap => touch_water(:stir(to))
    :follow => {}
    :dye => @requests.push(:paint(from, to))
  }
}

pub fn let_go() { @requests.push(:let_go) }

// Nothing would come of touching a paused pond, so that starts it again.
fn touch_water(request: Request) {
  @is_paused = false
  @requests.push(request)
}

fn look(motion: Motion, event: PointerEvent) {
  from = spot(motion.x - motion.dx, motion.y - motion.dy, event)
  @requests.push(:look(from, spot(motion.x, motion.y, event), F32(motion.scale)))
}

fn spot(x: F64, y: F64, event: PointerEvent) -> Vec2 {
  vec2(F32(x / max(event.width, 1.0)), F32(y / max(event.height, 1.0)))
}

// ## The keys

pub fn rest_aim_at(spot: Vec2) { @resting_aim = spot }

// At the window's edge the aim stops, and the picture moves instead.
pub fn move_aim(way: Vec2) {
  wanted = (@aim else @resting_aim) + way * aim_step
  reached = wanted.map(share => share.clamp(aim_step, 1 - aim_step))
  @aim = reached
  if reached != wanted { @requests.push(:look(wanted, reached, 1)) }
}

pub fn use_tool_at_aim() {
  use_tool(@aim else @resting_aim)

  // A beetle that's followed comes to where the aim rests, and the aim goes with it.
  if @tool == :follow { @aim = none }
}

pub fn zoom(scale: F32) {
  at = @aim else @resting_aim
  @requests.push(:look(at, at, scale))
}
