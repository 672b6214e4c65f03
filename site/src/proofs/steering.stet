// That hunger never adds to the inward part of a wish, one pull at a time. The small numbers on the
// right of each claim are room for rounding.
part of steering

pub proof fn hunger_never_steers_inward(senses: Senses, place: Place, fed: Mood, hunger: Hunger) {
  require fed.hunger <= hunger, is_ordinary(senses, place, fed.spin, fed.scent)

  spec hungrier = Mood { ..fed, hunger }
  claim (wish(senses, place, hungrier) - wish(senses, place, fed)).dot(place.inward()) <= 0.007
  claim is_within(wish(senses, place, hungrier), 1200) and is_within(wish(senses, place, fed), 1200)

  inward = place.inward()
  seeking_never_gains(place, fed, hunger)
  chasing_never_gains(inward, fed, hunger)
  sum_never_gains(
    inward,
    seek_depth(place, fed),
    seek_depth(place, hungrier),
    chase_food(inward, fed),
    chase_food(inward, hungrier),
    circle(place, fed.spin),
    keep_clear(senses),
    roam(senses, place),
  )
}

proof fn seeking_never_gains(place: Place, fed: Mood, hunger: Hunger) {
  require fed.hunger <= hunger, is_direction(place.inward())

  spec (less, more) = (seek_depth(place, fed), seek_depth(place, Mood { ..fed, hunger }))
  claim (more - less).dot(place.inward()) <= 0.0001
  claim is_within(less, 20) and is_within(more, 20)

  depth = place.depth()
  urge = appetite.inward_urge(fed.hunger, fed.fear, depth)
  weaker = appetite.inward_urge(hunger, fed.fear, depth)
  speed_follows_urge(weaker, urge, depth)
  slower_never_gains(place.inward(), inward_speed(weaker, depth), inward_speed(urge, depth))
}

proof fn speed_follows_urge(weaker: Int, urge: Int, depth: Depth) {
  require -40 <= weaker <= urge <= 40
  claim -15 <= inward_speed(weaker, depth) <= inward_speed(urge, depth) <= 15

  prove 0 <= smoothstep(24, 6, F32(depth)) <= 1.1
}

proof fn slower_never_gains(inward: Vec2, slower: F32, speed: F32) {
  require is_within(inward, 1.001), -15 <= slower <= speed <= 15
  claim (inward * slower - inward * speed).dot(inward) <= 0.0001
  claim is_within(inward * slower, 20) and is_within(inward * speed, 20)
}

proof fn chasing_never_gains(inward: Vec2, fed: Mood, hunger: Hunger) {
  require fed.hunger <= hunger, is_direction(inward), is_within(fed.scent, 2)

  spec (less, more) = (chase_food(inward, fed), chase_food(inward, Mood { ..fed, hunger }))
  claim (more - less).dot(inward) <= 0.003
  claim is_within(less, 200) and is_within(more, 200)

  a_dash_never_leads_in(inward, fed.scent)
  zeal_follows_hunger(fed.hunger, hunger)
  more_of_a_dash_never_gains(
    inward,
    fed.scent,
    dash(inward, fed.scent),
    zeal(fed.hunger),
    zeal(hunger),
  )
}

proof fn a_dash_never_leads_in(inward: Vec2, scent: Vec2) {
  require is_direction(inward), is_within(scent, 2)
  claim dash(inward, scent).dot(inward) <= 0.0001 and is_within(dash(inward, scent), 7)
}

proof fn zeal_follows_hunger(fed: Hunger, hungrier: Hunger) {
  require fed <= hungrier
  claim 0 <= zeal(fed) <= zeal(hungrier) <= 25
}

proof fn more_of_a_dash_never_gains(inward: Vec2, scent: Vec2, way: Vec2, less: F32, more: F32) {
  require is_within(inward, 1.001), is_within(scent, 2), is_within(way, 7)
  require way.dot(inward) <= 0.0001, 0 <= less <= more <= 25
  claim ((scent + way * more) - (scent + way * less)).dot(inward) <= 0.003
  claim is_within(scent + way * less, 200) and is_within(scent + way * more, 200)
}

proof fn sum_never_gains(
  inward: Vec2,
  seek: Vec2,
  more_seek: Vec2,
  chase: Vec2,
  more_chase: Vec2,
  a: Vec2,
  b: Vec2,
  c: Vec2,
) {
  require is_within(inward, 1.001)
  require is_within(seek, 20), is_within(more_seek, 20), (more_seek - seek).dot(inward) <= 0.0001
  require is_within(chase, 200),
    is_within(more_chase, 200),
    (more_chase - chase).dot(inward) <= 0.003
  require is_within(a, 300), is_within(b, 300), is_within(c, 300)

  spec (less, more) = (seek + chase + a + b + c, more_seek + more_chase + a + b + c)
  claim (more - less).dot(inward) <= 0.007
  claim is_within(less, 1200) and is_within(more, 1200)
}

// Nor does it matter that a beetle also shies from a threat, and drifts with its raft.
pub proof fn shying_never_gains(inward: Vec2, less: Vec2, more: Vec2, shy: Vec2, drift: Vec2) {
  require is_within(inward, 1.001), (more - less).dot(inward) <= 0.007
  require is_within(less, 1200), is_within(more, 1200), is_within(shy, 300), is_within(drift, 300)
  claim ((more - shy + drift) - (less - shy + drift)).dot(inward) <= 0.01
}
