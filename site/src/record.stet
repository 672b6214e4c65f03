// What has happened lately, by the pond's own time. It reads the pond, and the pond knows nothing
// of it.
import ./census
import ./conditions { Setting }
import ./dye { Dye }
import ./pond { Pond, steps_a_second }
import ./tally { Tally, Zone }

pub const seconds_charted = 300
const steps_a_minute = 60 * steps_a_second

// `rim` and `middle` are mean hungers, and `dyed` is the share of living dyed beetles that are at
// the rim. Each is a percentage, or none if there's nobody to measure. `washes` tells one dyed
// group from the next.
pub data Point { second: Size, rim: Int?, middle: Int?, dyed: Int?, washes: Size }

pub data Change { step: Size, setting: Setting }

// `history` has the pond's tally at every step from the start until now, and `totals` is the part
// of it that's really kept, from a minute ago.
pub type Record {
  pub readonly points: List<Point>,
  pub readonly changes: List<Change> = [],
  totals: Deque<Tally>,
  pub readonly history: ProofOnly<List<Tally>>,
}
  claim @history.size > 0 and @totals.size == min(@history.size, 3601)
  claim every k in 0..@totals.size { @totals[k] == @history[@history.size - @totals.size + k] }

pub fn Record.new(pond: Pond) -> Record {
  Record {
    points: [point_for(pond, Dye())],
    totals: Deque.of([pond.tally]),
    history: proof_only([pond.tally]),
  }
}

// Call this after each of the pond's steps, once the dye has seen it.
pub fn Record.observe(edit self, pond: Pond, dye: Dye) {
  claim @history == old @history + [pond.tally]

  @history = proof_only(@history + [pond.tally])
  @totals.push_back(pond.tally)
  if @totals.size > steps_a_minute + 1 { @totals.pop_front() }
  if pond.steps % steps_a_second != 0 { return }

  @points.push(point_for(pond, dye))
  if @points.size > seconds_charted + 1 { _ = @points.remove(0) }
  first_step = @points[0].second * steps_a_second
  @changes.retain(change => change.step >= first_step)
}

pub fn Record.mark(edit self, pond: Pond, setting: Setting) {
  @changes.push(Change { step: pond.steps, setting })
}

pub fn Record.last_minute(self) -> Tally {
  spec then = @history[max(@history.size - 1 - 3600, 0)]
  spec now = @history[@history.size - 1]
  claim every zone: Zone {
    result.in_zone(zone).meals == now.in_zone(zone).meals - then.in_zone(zone).meals
      and result.in_zone(zone).taken == now.in_zone(zone).taken - then.in_zone(zone).taken
  }

  @totals[@totals.size - 1].since(@totals[0])
}

// All that the Experiment panel shows of the pond.
pub data Reading {
  points: List<Point>,
  changes: List<Change>,
  last_minute: Tally,
  dyed_alive: Size,
  dyed_at_rim: Size,
  dyed_taken: Size,
}

pub fn Record.reading(self, pond: Pond, dye: Dye) -> Reading {
  Reading {
    points: @points,
    changes: @changes,
    last_minute: @last_minute(),
    dyed_alive: dye.beetles.size,
    dyed_at_rim: dye.at_rim(pond),
    dyed_taken: dye.taken,
  }
}

fn point_for(pond: Pond, dye: Dye) -> Point {
  [rim, middle] = census.take_census(pond)[..] else panic("there are two zones")
  alive = dye.beetles.size
  Point {
    second: pond.steps / steps_a_second,
    rim: rim.hunger,
    middle: middle.hunger,
    dyed: if alive == 0 { none } else { dye.at_rim(pond) * 100 / alive },
    washes: dye.washes,
  }
}
