// Helpers that run a pond with no page, and measure it from outside, as no beetle can.
import shading { Vec2 }
import ../beetle { Beetle }
import ../conditions { PikeCount }
import ../pond { Pond, steps_a_second }
import ../tally { Score, Tally }

// The least change sends every beetle down another path, so one raft's fate is partly luck. A test
// of such a fate judges several ponds together, and leaves room for the spread between them.
pub fn lone_rafts(count: Size, pike_count: PikeCount = 0) -> List<Pond> {
  List.filled_by(count, k => Pond(k + 1, 1.6, rafts: [80], pike_count: pike_count))
}

pub fn run_all_for(edit ponds: List<Pond>, seconds: Int) {
  for edit pond in ponds { run_for(edit pond, seconds) }
}

pub fn run_for(edit pond: Pond, seconds: Int) {
  for _ in 0..seconds * steps_a_second { pond.step() }
}

// The meals and the losses at the rim and in the middle together.
pub fn total(tally: Tally) -> Score {
  Score { meals: tally.rim.meals + tally.middle.meals, taken: tally.rim.taken + tally.middle.taken }
}

pub fn bolting(pond: Pond) -> Int { pond.beetles.count(beetle => beetle.nerves.is_bolting()) }

fn center_of(beetles: [Beetle]) -> Vec2 {
  var sum = Vec2.zero()
  for beetle in beetles { sum += beetle.at }
  sum / F32(beetles.size)
}

pub fn center(pond: Pond) -> Vec2 { center_of(pond.beetles) }

// The very middle of the raft that begins in the middle of the page's pond.
pub fn central_raft(pond: Pond) -> Vec2 { center_of(pond.beetles[..130]) }

pub fn mean(numbers: [F32]) -> F32 { numbers.sum() / F32(numbers.size) }

// How far each beetle is from the center of them all.
pub fn distances(pond: Pond) -> List<F32> {
  middle = center(pond)
  pond.beetles.map(beetle => (beetle.at - middle).length())
}

// This is 1 or -1 if they all circle the center the same way, and 0 if they don't agree at all.
pub fn swirl(pond: Pond) -> F32 {
  middle = center(pond)
  mean(pond.beetles.map(beetle => (beetle.at - middle).normalize_or_zero().cross(beetle.heading)))
}

// The mean distance from the center of the beetles whose hunger is in this range.
pub fn distance_of(pond: Pond, least: Int, most: Int) -> F32 {
  var found = List<F32>()
  for k, distance in distances(pond) {
    if least <= pond.hunger(k) <= most { found.push(distance) }
  }

  mean(found)
}

// The sizes of the groups, in which each beetle is within 7 of another.
pub fn rafts(pond: Pond) -> List<Int> {
  var left = pond.beetles.map(beetle => beetle.at), sizes = List<Int>()
  while left.pop() is some(first) {
    var waiting: List<Vec2> = [first], size = 0
    while waiting.pop() is some(member) {
      size += 1
      waiting.extend(left.filter(at => (at - member).length() < 7))
      left.retain(at => (at - member).length() >= 7)
    }

    sizes.push(size)
  }

  sizes.sorted_by(size => -size)
}
