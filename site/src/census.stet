// The figures that the page shows for the rim and for the middle.
import ./pond { Pond }
import ./tally { Score, Zone }

// `hunger` is the mean for the beetles that are there now, and none if there aren't any.
pub data ZoneCensus { key zone: Zone, hunger: Int?, score: Score }

pub fn take_census(pond: Pond) -> List<ZoneCensus> {
  Zone.all.map(zone => {
    var count = 0, total = 0
    for k in 0..pond.beetles.size {
      if pond.zone(k) != zone { continue }
      count += 1
      total += pond.hunger(k)
    }

    hunger: Int? = if count == 0 { none } else { total / count }
    ZoneCensus { zone, hunger, score: pond.tally.in_zone(zone) }
  })
}
