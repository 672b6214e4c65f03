// The choice at the heart of the pond: how deep in its raft a beetle wants to be. The rim has the
// food and the middle has the safety, so hunger argues for one and fear for the other.

pub const full_reserve = 100

pub type Hunger = Int where 0 <= it <= 100
pub type Fear = Int where 0 <= it <= 100

// 0 is open water, the rim is at about 25, and 100 is the very middle of a raft.
pub type Depth = Int where 0 <= it <= 100

// Even a starving beetle wants some company, or the rafts would come apart.
const rim: Depth = 20

pub fn hunger_of(reserve: Size) -> Hunger { max(full_reserve - reserve, 0) }

pub fn preferred_depth(hunger: Hunger, fear: Fear) -> Depth {
  claim result >= rim

  calm_choice = 100 - hunger * (100 - rim) / 100
  min(calm_choice + fear / 4, 100)
}

// How hard a beetle swims toward the middle. It's negative for one that wants to go outward.
pub fn inward_urge(hunger: Hunger, fear: Fear, depth: Depth) -> Int {
  claim (result > 0) == (depth < preferred_depth(hunger, fear))
  claim (result < 0) == (depth > preferred_depth(hunger, fear))

  (preferred_depth(hunger, fear) - depth).clamp(-40, 40)
}

pub proof fn hungrier_is_never_more_central(fed: Hunger, hungrier: Hunger, fear: Fear) {
  require fed <= hungrier
  claim preferred_depth(hungrier, fear) <= preferred_depth(fed, fear)
}

// The same from the beetle's side: wherever it is, losing food never pushes it inward harder.
pub proof fn losing_food_never_pushes_inward(more: Size, less: Size, fear: Fear, depth: Depth) {
  require less <= more
  claim inward_urge(hunger_of(less), fear, depth) <= inward_urge(hunger_of(more), fear, depth)
}

// Hunger always matters: halfway in, a starving beetle heads out and a full one heads in, however
// frightened they are.
pub proof fn the_starving_and_the_full_part_ways(fear: Fear) {
  claim inward_urge(hunger_of(0), fear, 50) < 0 < inward_urge(hunger_of(full_reserve), fear, 50)
}

pub proof fn warier_is_never_less_central(hunger: Hunger, calm: Fear, warier: Fear) {
  require calm <= warier
  claim preferred_depth(hunger, calm) <= preferred_depth(hunger, warier)
}
