// What makes a miss the right one to show.
part of miss

// The miss has a hoof where it really was, and the point of a ledge that was nearest to it.
spec fn Miss.is_from(self, climb: Climb) -> Bool {
  ledge = climb.ledges.get(@ledge) else return false
  stance = climb.stances.get(@tick) else return false
  hoof = stance.hooves.get(Int(@limb)) else return false
  @hoof == hoof.at
    and @target.y == ledge.y
    and @target.x == min(max(@hoof.x, ledge.left), ledge.right)
}

// The ledge is the one whose icicles were hit, or else one that would have been a step up.
spec fn Miss.explains(self, climb: Climb) -> Bool {
  if climb.ending is :struck(limb, ledge) {
    return @limb == limb and @ledge == ledge and @tick == climb.stances.size - 1
  }

  @is_step_up(climb)
}

spec fn Miss.is_step_up(self, climb: Climb) -> Bool {
  @tick > climb.effort.best_tick and would_gain(climb, @limb, @ledge)
}

// A grip on this ledge would have won, or been the best foothold yet.
spec fn would_gain(climb: Climb, limb: Limb, index: Int) -> Bool {
  index == climb.ledges.size - 1
    or climb.ledges[index].y - limb.axle_height > climb.effort.best_foothold
}

// No hoof came closer to a step up. One that was rising only counts if they all were.
spec fn Miss.is_closest(self, climb: Climb, all_were_rising: Bool) -> Bool {
  is_chance(climb, @tick, Int(@limb), @ledge, all_were_rising)
    and is_unbeaten(self, climb, all_were_rising)
    and (not all_were_rising or is_unbeaten(none, climb, false))
}

spec fn is_unbeaten(miss: Miss?, climb: Climb, may_be_rising: Bool) -> Bool {
  every tick: Int, limb_index: Int, ledge: Int {
    not is_chance(climb, tick, limb_index, ledge, may_be_rising)
      or is_as_close(miss, climb, tick, limb_index, ledge)
  }
}

// The tick is in the last turn since the best foothold, and the ledge would have been a step up.
spec fn is_chance(
  climb: Climb,
  tick: Int,
  limb_index: Int,
  index: Int,
  may_be_rising: Bool,
) -> Bool {
  hoof = climb.stances.get(tick)?.hooves.get(limb_index) else return false
  before = climb.stances.get(tick - 1)?.hooves.get(limb_index) else return false
  tick > climb.effort.best_tick
    and tick >= climb.stances.size - 360
    and 0 <= index < climb.ledges.size
    and would_gain(climb, Limb.all[limb_index], index)
    and (may_be_rising or hoof.at.y <= before.at.y)
}

spec fn is_as_close(miss: Miss?, climb: Climb, tick: Int, limb_index: Int, index: Int) -> Bool {
  miss is some(found) and found.gap() <= gap_at(climb, tick, limb_index, index)
}

spec fn gap_at(climb: Climb, tick: Int, limb_index: Int, index: Int) -> Int {
  opaque
  (hoof, ledge) = (climb.stances[tick].hooves[limb_index].at, climb.ledges[index])
  distance(hoof, Point { x: min(max(hoof.x, ledge.left), ledge.right), y: ledge.y })
}
