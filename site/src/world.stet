// The pond together with all that watches it, and what the viewer can ask of them. app.stet calls
// these methods. Nothing here draws.
import page { Rect }
import shading { Vec2 }
import ./conditions { Midges, PikeCount, Setting }
import ./diary { Diary }
import ./dye { Dye }
import ./pond { Pond, step_seconds }
import ./record { Record }
import ./search
import ./viewpoint { Viewpoint }

// A Vec2 here is a spot in the window, from (0, 0) to (1, 1). `sprinkle` and `stir` are the gentler
// forms of `feed` and `slap`, for a drag.
pub type Request =
  | feed(Vec2)
  | sprinkle(Vec2)
  | slap(Vec2)
  | stir(Vec2)
  | look(from: Vec2, to: Vec2, scale: F32)
  | follow(Vec2)
  | let_go
  | dab(Vec2)
  | paint(from: Vec2, to: Vec2)
  | wash_off
  | set(Setting)
  | start_again

// The others are all about what's in the picture.
pub fn Request.is_from_panel(self) -> Bool { self is :wash_off | :set(_) | :start_again }

const longest_frame: F32 = 0.1

// `unspent` is time that has passed, but isn't yet enough for a step.
pub type World {
  pub readonly pond: Pond,
  pub readonly diary: Diary? = none,
  pub readonly dye: Dye = Dye(),
  pub readonly record: Record,
  pub readonly viewpoint: Viewpoint,
  seed: Int,
  aspect: F32,
  unspent: F32 = step_seconds / 4,
}
  // The record has seen each of the pond's steps once.
  claim @record.history.size == @pond.steps + 1 and @record.history[@pond.steps] == @pond.tally
  // For as long as the followed beetle lives, its diary has just what it holds.
  claim if @diary is some(diary) and diary.doing != :taken {
    @pond.larder.reserves.get(diary.beetle) == diary.now.reserve
  }
  // The picture follows the diary's beetle for as long as that lives, and no other.
  claim @viewpoint.followed()
    == if @diary is some(diary) and diary.doing != :taken { some(diary.beetle) } else { none }
  // Only a request or the passing of time touches the diary.
  claim every pub method except [obey, advance] { identical(@diary, old @diary) }

// `aspect` is the window's width over its height.
pub fn World.new(
  seed: Int,
  aspect: F32,
  midges: Midges = :usual,
  pike_count: PikeCount = 1,
) -> World {
  pond = Pond(seed, aspect, midges: midges, pike_count: pike_count)
  World { pond, record: Record(pond), viewpoint: Viewpoint(pond), seed, aspect }
}

pub fn World.resize(edit self, aspect: F32) {
  if aspect == @aspect { return }
  @aspect = aspect
  @pond.reshape(aspect)
  @viewpoint.refit(@pond)
}

// Returns false if it asked for crumbs, and there wasn't room for them all.
pub fn World.obey(edit self, request: Request) -> ignorable Bool {
  claim if request is :dab(_) | :paint(_, _) | :wash_off {
    identical(self, World { ..old self, dye: @dye })
  }

  // Zooming, moving the picture and following only look.
  claim if request is :look(_, _, _) | :follow(_) | :let_go {
    identical(self, World { ..old self, viewpoint: @viewpoint, diary: @diary })
  }

  // A chart is kept for as long as its beetle is followed, and any other beetle starts a new one.
  claim if request is not :follow(_) | :let_go | :start_again { identical(@diary, old @diary) }
  claim if request is :follow(spot) and old @beetle_near(spot) is some(picked) {
    if picked == old @viewpoint.followed() {
      identical(@diary, old @diary)
    } else {
      @viewpoint.followed() == picked and @diary is some(diary) and diary.entries == [diary.now]
    }
  }

  match request {
    :feed(spot) => return @pond.drop_bread(@place_of(spot), 8)
    :sprinkle(spot) => return @pond.drop_bread(@place_of(spot), 1)
    :slap(spot) => @pond.slap(@place_of(spot))
    :stir(spot) => @pond.slap(@place_of(spot), power: 0.35)
    :look(from, to, scale) => @viewpoint.steer(from, to, scale)
    :follow(spot) => if @beetle_near(spot) is some(beetle) { @follow(beetle) }
    :let_go => @let_go()
    :dab(spot) => @dye.dab(@pond, @place_of(spot))
    :paint(from, to) => @dye.paint(@pond, @place_of(from), @place_of(to))
    :wash_off => @dye.wash_off()
    :set(setting) => @set(setting)
    :start_again =>
      self = World(@seed, @aspect, midges: @pond.midges, pike_count: PikeCount(@pond.pikes.size))
  }

  true
}

// Choosing what's already so is no change, and isn't marked.
fn World.set(edit self, setting: Setting) {
  match setting {
    :midges(midges) if midges != @pond.midges => @pond.set_midges(midges)
    :pike(count) if count != @pond.pikes.size => @pond.set_pike_count(count)
    else => return
  }

  @record.mark(@pond, setting)
}

fn World.place_of(self, spot: Vec2) -> Vec2 { @viewpoint.lens.place_of(spot) }

fn World.beetle_near(self, spot: Vec2) -> Size? { search.nearest(@place_of(spot), @pond.bodies()) }

fn World.follow(edit self, beetle: Size) {
  if beetle != @viewpoint.followed() { @diary = Diary(@pond, beetle) }
  @viewpoint.follow(beetle)
}

fn World.let_go(edit self) {
  @diary = none
  @viewpoint.go_home()
}

// `covers` are the parts of the page that lie over the water.
pub fn World.keep_clear_of(edit self, covers: [Rect], window: Rect) {
  claim identical(self, World { ..old self, viewpoint: @viewpoint })

  @viewpoint.keep_clear_of(covers, window)
}

fn World.step(edit self) {
  @pond.step()
  @dye.observe(@pond)
  @record.observe(@pond, @dye)
  @viewpoint.observe(@pond)
  if edit @diary is some(diary) { diary.observe(@pond) }
}

// Steps are all the same length. After a long gap, or on a slow machine, time is let slip.
pub fn World.advance(edit self, seconds: F32, pace: F32) {
  @unspent += min(seconds * pace, longest_frame)
  while @unspent >= step_seconds {
    @step()
    @unspent -= step_seconds
  }

  @viewpoint.glide(@pond, seconds, pace)
}

// ## Dye and the record only watch

// Take two worlds that are alike but for their dye and their records. They still are after any
// request, and after a step.
pub proof fn watching_changes_nothing(one: World, other: World, request: Request) {
  require one.is_like(other)
  claim if (one.after_obeying(request), other.after_obeying(request)) is (some(a), some(b)) {
    a.is_like(b)
  }

  claim if (one.after_step(), other.after_step()) is (some(a), some(b)) { a.is_like(b) }

  proof maps_go_by_entries()
}

// Nor does it matter to the pond's next step where the viewer is looking, or who is followed.
pub proof fn looking_changes_nothing(one: World, other: World) {
  require identical(one.pond, other.pond)
  claim if (one.after_step(), other.after_step()) is (some(a), some(b)) {
    identical(a.pond, b.pond)
  }
}

spec fn World.is_like(self, other: World) -> Bool {
  identical(@pond, other.pond)
    and identical(@viewpoint, other.viewpoint)
    and identical(@diary, other.diary)
    and identical((@seed, @aspect, @unspent), (other.seed, other.aspect, other.unspent))
}

// These two are optional, since a spec function can't take it that a call which edits returns.
fn World.after_obeying(self, request: Request) -> World? {
  var next = self
  next.obey(request)
  next
}

fn World.after_step(self) -> World? {
  var next = self
  next.step()
  next
}
