// The diary of the one beetle that the viewer is following.
import ./appetite { Depth, Hunger }
import ./pond { Pond, steps_a_second }

// With an entry each second, this is room for about two trips to the rim and back.
const most_entries = 240

pub table Doing | label: Str {
  bolting       | "Bolting"
  eating        | "Swallowing a meal"
  lost          | "Looking for a raft"
  going_in      | "Slipping inward"
  going_out     | "Working outward"
  at_rim        | "Waiting for food at the rim"
  inside        | "Circling among the others"
  taken         | "Taken by the pike"
}

// `reserve` is the food in the beetle, and `depth` is its own estimate.
pub data Entry { reserve: Size, hunger: Hunger, depth: Depth }

pub type Diary {
  pub readonly beetle: Size,
  pub readonly entries: List<Entry>,
  pub readonly now: Entry,
  pub readonly doing: Doing,
}
  // The amount and the hunger are always of the same moment.
  claim @now.hunger == max(100 - @now.reserve, 0)

pub fn Diary.new(pond: Pond, beetle: Size) -> Diary {
  claim result.beetle == beetle and result.doing != :taken

  now = entry_for(pond, beetle)
  Diary { beetle, entries: [now], now, doing: doing_of(pond, beetle) }
}

// Call this after each of the pond's steps. The diary ends if its beetle is taken, since the same
// number then belongs to a newcomer.
pub fn Diary.observe(edit self, pond: Pond) {
  claim @beetle == old @beetle
  claim (@doing == :taken) == (old @doing == :taken or pond.just_taken.has(@beetle))
  claim if @doing == :taken { @now == old @now }

  // No entry is changed, and the oldest goes only to make room, once there are four minutes of
  // them.
  spec kept = (old @entries)[if old @entries.size < 240 { 0 } else { 1 }..]
  claim @entries == old @entries
    or (@entries.size == kept.size + 1 and @entries[..kept.size] == kept)

  if pond.just_taken.has(@beetle) { @doing = :taken }
  if @doing == :taken { return }

  (@now, @doing) = (entry_for(pond, @beetle), doing_of(pond, @beetle))
  if pond.steps % steps_a_second != 0 { return }

  // The estimate jitters from second to second, so each entry leans on the last.
  last = @entries.last() else @now
  @entries.push(Entry { ..@now, depth: (last.depth * 3 + @now.depth) / 4 })
  if @entries.size > most_entries { _ = @entries.remove(0) }
}

fn entry_for(pond: Pond, beetle: Size) -> Entry {
  Entry {
    reserve: pond.larder.reserves[beetle],
    hunger: pond.hunger(beetle),
    depth: pond.beetles[beetle].place.depth(),
  }
}

fn doing_of(pond: Pond, number: Size) -> Doing {
  beetle = pond.beetles[number]
  urge = appetite.inward_urge(pond.hunger(number), beetle.nerves.fear(), beetle.place.depth())
  if beetle.nerves.is_bolting() { return :bolting }
  if beetle.since_meal < 2 { return :eating }
  if beetle.place.loneliness() > 0.9 { return :lost }
  if urge > 20 { return :going_in }
  if urge < -20 { return :going_out }
  if pond.zone(number) == :rim and pond.hunger(number) > 55 { :at_rim } else { :inside }
}
