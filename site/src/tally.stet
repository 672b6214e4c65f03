// The score of the bargain: who has been fed, and who has been eaten, at the rim and in the middle.
import ./appetite { Depth }

pub type Zone = rim | middle

// This splits a raft about in half.
pub fn zone_at(depth: Depth) -> Zone {
  if depth < 55 { :rim } else { :middle }
}

pub data Score { meals: Size = 0, taken: Size = 0 }

pub data Tally { rim: Score = Score {}, middle: Score = Score {} }

pub fn Tally.in_zone(self, zone: Zone) -> edit Score {
  match zone {
    :rim => @rim
    :middle => @middle
  }
}

pub spec fn Tally.meals(self) -> Int { @rim.meals + @middle.meals }
pub spec fn Tally.taken(self) -> Int { @rim.taken + @middle.taken }

// What has been added since an earlier count.
pub fn Tally.since(self, earlier: Tally) -> Tally {
  Tally { rim: @rim.since(earlier.rim), middle: @middle.since(earlier.middle) }
}

fn Score.since(self, earlier: Score) -> Score {
  Score { meals: @meals - earlier.meals, taken: @taken - earlier.taken }
}
