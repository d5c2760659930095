// What makes a fault the true one.
part of miss

// A hoof whose downstroke passes the ledge's level is short of it or beyond it. Any other really is
// on the side of the ledge that's named.
spec fn Miss.is_truly_told(self, climb: Climb, fault: Fault) -> Bool {
  if not any tick: Int { @passes_level_at(climb, tick) } { return @is_on_named_side(fault) }
  every tick: Int {
    not @passes_level_at(climb, tick)
      or is_side_passed(fault, climb.ledges[@ledge], @at(climb, tick - 1), @at(climb, tick))
  }
}

spec fn Miss.is_on_named_side(self, fault: Fault) -> Bool {
  match fault {
    :too_low => @hoof.y <= @target.y
    :too_high => @hoof.y > @target.y
    :too_near => @hoof.x < @target.x
    :too_far => @hoof.x > @target.x
    :rising | :icicles => false
  }
}

// The hoof comes down to the ledge's level in this tick, and never rises between that and the miss.
spec fn Miss.passes_level_at(self, climb: Climb, tick: Int) -> Bool {
  @never_rises(climb, min(tick, @tick) - 1, max(tick, @tick))
    and @at(climb, tick - 1).y > @target.y >= @at(climb, tick).y
}

spec fn Miss.never_rises(self, climb: Climb, first: Int, last: Int) -> Bool {
  0 <= first and last < climb.stances.size and every earlier in first..=last {
    every later in earlier..=last { @at(climb, later).y <= @at(climb, earlier).y }
  }
}

spec fn Miss.at(self, climb: Climb, tick: Int) -> Point {
  climb.stances[tick].hooves[Int(@limb)].at
}

// If the hoof's line does meet the ledge, it has skidded off one end within the tick.
spec fn is_side_passed(fault: Fault, ledge: Ledge, from: Point, to: Point) -> Bool {
  past_left = (to.x - from.x) * (from.y - ledge.y) - (from.y - to.y) * (ledge.left - from.x)
  past_right = (to.x - from.x) * (from.y - ledge.y) - (from.y - to.y) * (ledge.right - from.x)
  is_short = past_left < 0 or (past_right <= 0 and to.x < ledge.left)
  fault == if is_short { :too_near } else { :too_far }
}
