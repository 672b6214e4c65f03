// The page: it moves the world on and draws it, once for each frame.
import browser
import gpu
import graphics
import page
import widgets/toasts
import ./art/picture { Shot }
import ./art/trails { Trails }
import ./card { Card }
import ./census { ZoneCensus }
import ./controls
import ./diary { Diary }
import ./experiment { Experiment }
import ./heading { Heading }
import ./help { Help }
import ./keyboard
import ./record { Reading }
import ./toolbar { Toolbar }
import ./world { World }

pub const seed = 1
const milliseconds_between_counts = 400.0
const notice_time = 3s

// The parts of the page that lie over the water, and could hide a followed beetle.
const covers: List<Text> = [".heading", ".follow-card", ".experiment", ".hint", ".toolbar"]

var screen: HTMLCanvasElement? = none
var has_gpu: Bool? = none
var zones: List<ZoneCensus> = []
var diary: Diary? = none
var reading: Reading? = none
var is_enlarged = false

// A browser may take its GPU away, as after a long sleep, and then have none for a while.
task find_gpu {
  loop {
    @has_gpu = await gpu.start()
    if @has_gpu == true {
      await gpu.lost()
      @has_gpu = none
    }

    await sleep(2s)
  }
}

// style.css says what comes of this.
fn watch_page_size() {
  viewport = window.visual_viewport else return
  viewport.on_resize(_ => @is_enlarged = viewport.scale > 1.01)
}

// Sizes the canvas to the window, and returns its width over its height.
fn fit(canvas: HTMLCanvasElement) -> F32 {
  graphics.resize_to_display(canvas, most_pixels: 3_000_000)
  F32(max(canvas.width, 1)) / F32(max(canvas.height, 1))
}

fn draw(canvas: HTMLCanvasElement, world: World, edit trails: Trails) {
  shot = Shot {
    camera: world.viewpoint.lens.camera(),
    shows_hunger: controls.shows_hunger,
    is_paused: controls.is_paused,
    followed: world.viewpoint.followed(),
  }

  picture.draw(canvas, world.pond, world.dye, shot, edit trails)
}

// A drag is refused many times a second, and one notice does for them all.
action say_pond_is_full() {
  skip if running

  toasts.show("The pond has no room for more crumbs.", duration: notice_time)
  await sleep(notice_time)
}

// The world keeps nothing that matters on the GPU, so it just waits while there is none.
task play {
  run while @screen is some(canvas)

  var last_frame = await Window.next_frame(), next_count = last_frame
  var world = World(seed, fit(canvas)), trails = Trails()
  loop {
    now = await Window.next_frame()
    seconds = F32(now - replace(edit last_frame, now)) / 1000
    if @has_gpu != true {
      controls.drop_unseen_requests()
      continue
    }

    world.resize(fit(canvas))
    requests = controls.take_requests()
    for request in requests {
      if not world.obey(request) { say_pond_is_full() }
      if request is :start_again { trails = Trails() }
    }

    if page.rect("canvas") is some(water) {
      world.keep_clear_of(covers.filter_map(part => page.rect(part)), water)
    }

    controls.rest_aim_at(world.viewpoint.focus())
    world.advance(seconds, controls.pace())
    draw(canvas, world, edit trails)

    // Figures that changed on every frame couldn't be read, but the panel's buttons show at once.
    if now >= next_count or requests.any(request => request.is_from_panel()) {
      next_count = now + milliseconds_between_counts
      @zones = census.take_census(world.pond)
      @diary = world.diary
      @reading = world.record.reading(world.pond, world.dye)
    }
  }
}

view Page() {
  // A pinch on a touchpad comes as a turn of the wheel with Ctrl, and would enlarge the page.
  <main
    class="dark"
    class.enlarged={@is_enlarged}
    on.mount={watch_page_size()}
    on.keydown={keyboard.press_key(event)}
    on.wheel={if event.ctrl { event.prevent_default() }}
  >
    <canvas
      role="img"
      aria-label="Rafts of whirligig beetles, swirling on a pond"
      on.mount={@screen = element}
      on.pointerdown={controls.put_down(event)}
      on.pointermove={controls.move(event)}
      on.pointerup={controls.lift(event)}
      on.pointercancel={controls.cancel(event)}
      on.wheel={controls.wheel(event)}
      on.contextmenu={event.prevent_default()}
    ></canvas>
    if @has_gpu == false {
      <p class="notice">"This page needs WebGPU."</p>
    } else {
      <Heading zones={@zones} shows_hunger={controls.shows_hunger}/>
      if @diary is some(diary) { <Card diary={diary} on.close={controls.let_go()}/> }
      if experiment.is_open { <Experiment reading={@reading}/> }
      <Toolbar on.mount={keyboard.listen_for_escape()}/>
      if help.is_open { <Help/> }
      <toasts.ToastList/>
      if controls.aim is some(aim) {
        <div class="aim" style.left="{aim.x * 100}%" style.top="{aim.y * 100}%"></div>
      }
    }
  </main>
}
