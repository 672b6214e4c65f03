// The pond's account of food, in whole numbers. Other modules can change a Larder only through
// these methods, so its rules hold whatever the beetles, the pike and the viewer do.

pub const largest_reserve = 200

pub type CrumbId = Size
pub type Value = Int where 1 <= it <= 100

// `reserves` has the food that each beetle holds. `lost` is food that sank, or that a pike took
// along with a beetle.
pub type Larder {
  pub readonly reserves: List<Size>,
  pub readonly afloat: Map<CrumbId, Value> = Map(),
  pub readonly supplied: Size,
  pub readonly burned: Size = 0,
  pub readonly lost: Size = 0,
  next_id: CrumbId = 0,
}
  // Food is never made or mislaid: all that came in can be accounted for.
  claim @supplied == @afloat.values().sum() + @reserves.sum() + @burned + @lost
  // No beetle ever holds more than 200.
  claim every reserve in @reserves { reserve <= 200 }
  claim every id, _ in @afloat { id < @next_id }
  claim every method { @keeps_gone(old self) }

pub fn Larder.new(reserves: List<Size>) -> Larder {
  require reserves.all(reserve => reserve <= largest_reserve)
  claim result.reserves == reserves and result.afloat.is_empty()

  Larder { reserves, supplied: reserves.sum() }
}

// A crumb is gone once it has been eaten or has sunk.
spec fn Larder.is_gone(self, crumb: Int) -> Bool {
  0 <= crumb < @next_id and not @afloat.has(crumb)
}

// Whether every crumb that was gone earlier is still gone.
pub spec fn Larder.keeps_gone(self, earlier: Larder) -> Bool {
  every id: CrumbId { not earlier.is_gone(id) or @is_gone(id) }
}

// Whether every crumb that had been dropped earlier is just as it was, afloat or gone.
pub spec fn Larder.only_adds_to(self, earlier: Larder) -> Bool {
  @next_id >= earlier.next_id
    and every id in 0..earlier.next_id { @afloat.get(id) == earlier.afloat.get(id) }
}

pub fn Larder.drop(edit self, value: Value) -> CrumbId {
  claim @afloat.get(result) == value and not (old @afloat).has(result)
  claim every id: CrumbId { id == result or @afloat.get(id) == (old @afloat).get(id) }
  claim @reserves == old @reserves and @supplied == old @supplied + value

  id = @next_id
  @afloat[id] = value
  @supplied += value
  @next_id += 1
  id
}

// A crumb is never split, so a beetle needs room for all of it.
pub fn Larder.has_room(self, beetle: Size, value: Value) -> Bool {
  @reserves[beetle] <= largest_reserve - value
}

// Gives a crumb's whole value to one beetle. Returns false if it isn't afloat, or doesn't fit.
pub fn Larder.eat(edit self, crumb: CrumbId, beetle: Size) -> Bool {
  require beetle < @reserves.size
  spec worth = (old @afloat).get(crumb) else 0
  claim result == ((old @afloat).has(crumb) and old @reserves[beetle] + worth <= 200)
  claim if (old self).is_gone(crumb) { @reserves == old @reserves }
  claim if result { @is_gone(crumb) } else { identical(self, old self) }
  claim @reserves.size == old @reserves.size
  claim @reserves[beetle] == old @reserves[beetle] + (if result { worth } else { 0 })
  claim every other in 0..@reserves.size {
    other == beetle or @reserves[other] == (old @reserves)[other]
  }

  claim every id: CrumbId { id == crumb or @afloat.get(id) == (old @afloat).get(id) }

  value = @afloat.get(crumb) else return false
  if not @has_room(beetle, value) { return false }
  _ = @afloat.swap_remove(crumb)
  @reserves[beetle] += value
  true
}

pub fn Larder.sink(edit self, crumb: CrumbId) {
  claim not @afloat.has(crumb) and @reserves == old @reserves
  claim every id: CrumbId { id == crumb or @afloat.get(id) == (old @afloat).get(id) }

  value = @afloat.swap_remove(crumb) else return
  @lost += value
}

// What's left of a reserve once it has burned one, and one more for each hundred.
pub spec fn digested(reserve: Int) -> Int { max(reserve - 1 - reserve / 100, 0) }

// Burns a little of a beetle's reserve. A stuffed beetle burns more, so a feast soon wears off.
pub fn Larder.digest(edit self, beetle: Size) {
  require beetle < @reserves.size
  claim @reserves.size == old @reserves.size and identical(@afloat, old @afloat)
  claim @reserves[beetle] < old @reserves[beetle] or @reserves[beetle] == 0
  claim @reserves[beetle] == digested(old @reserves[beetle])
  claim every other in 0..@reserves.size {
    other == beetle or @reserves[other] == (old @reserves)[other]
  }

  amount = min(@reserves[beetle], 1 + @reserves[beetle] / 100)
  @reserves[beetle] -= amount
  @burned += amount
}

// A pike has taken this beetle, so the one that takes its place starts with nothing.
pub fn Larder.forfeit(edit self, beetle: Size) {
  require beetle < @reserves.size
  claim @reserves.size == old @reserves.size and identical(@afloat, old @afloat)
  claim @reserves[beetle] == 0
  claim every other in 0..@reserves.size {
    other == beetle or @reserves[other] == (old @reserves)[other]
  }

  @lost += @reserves[beetle]
  @reserves[beetle] = 0
}
