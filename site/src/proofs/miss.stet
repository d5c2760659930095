// What `nearest_miss` knows, part of the way through its search.
part of miss

// The search goes back through the ticks, and has got as far as this tick, limb and ledge.
spec fn is_best_so_far(
  miss: Miss?,
  climb: Climb,
  may_be_rising: Bool,
  at: (Int, Int, Int),
) -> Bool {
  is_fair = if miss is some(found) {
    found.is_from(climb)
      and is_chance(climb, found.tick, Int(found.limb), found.ledge, may_be_rising)
  }

  is_fair and every tick: Int, limb_index: Int, ledge: Int {
    is_seen =
      tick > at.0 or (tick == at.0 and (limb_index < at.1 or (limb_index == at.1 and ledge < at.2)))
    not is_seen
      or not is_chance(climb, tick, limb_index, ledge, may_be_rising)
      or is_as_close(miss, climb, tick, limb_index, ledge)
  }
}
