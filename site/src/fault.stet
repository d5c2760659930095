// Says what went wrong at a miss, once the search has found it.
part of miss

pub type Fault = too_low | too_near | too_far | too_high | rising | icicles

pub fn Miss.fault(self, climb: Climb) -> Fault {
  claim if @is_from(climb) and climb.ending is :fell | :stalled {
    if @is_coming_down(climb, @tick) {
      result != :rising and @is_truly_told(climb, result)
    } else {
      result == :rising
    }
  }

  if climb.ending is :struck(_, _) { return :icicles }
  if not @is_coming_down(climb, @tick) { return :rising }

  // The nearest tick can be above or below the ledge, though the hoof went by beside it.
  tick = @passing_tick(climb) else return @nearest_side()
  side_passed(climb.ledges[@ledge], @hoof_at(climb, tick - 1), @hoof_at(climb, tick))
}

fn Miss.nearest_side(self) -> Fault {
  claim @is_on_named_side(result)

  (across, up) = (@hoof.x - @target.x, @hoof.y - @target.y)
  if across.abs() > up.abs() {
    return if across < 0 { :too_near } else { :too_far }
  }

  if up > 0 { :too_high } else { :too_low }
}

// When the hoof's downstroke got to the ledge's level, if it did.
fn Miss.passing_tick(self, climb: Climb) -> Int? {
  proved require @is_coming_down(climb, @tick)
  claim every tick: Int { @passes_level_at(climb, tick) == (result == tick) }

  var tick: Int = @tick
  while @hoof_at(climb, tick).y > @target.y {
    invariant @tick <= tick and @never_rises(climb, @tick - 1, tick)
    invariant tick == @tick or @at(climb, tick - 1).y > @target.y

    tick += 1
    if not @is_coming_down(climb, tick) { return none }
  }

  while @hoof_at(climb, tick - 1).y <= @target.y {
    invariant @never_rises(climb, min(tick, @tick) - 1, max(tick, @tick))
    invariant @at(climb, tick).y <= @target.y

    tick -= 1
    if not @is_coming_down(climb, tick) { return none }
  }

  tick
}

// A hoof that lands and skids off within the tick has missed at the end that it left by.
fn side_passed(ledge: Ledge, from: Point, to: Point) -> Fault {
  require from.y > ledge.y >= to.y
  claim is_side_passed(result, ledge, from, to)

  is_short = if ledge.is_crossed(from, to) {
    to.x < ledge.left
  } else {
    (to.x - from.x) * (from.y - ledge.y) < (ledge.left - from.x) * (from.y - to.y)
  }

  if is_short { :too_near } else { :too_far }
}

fn Miss.is_coming_down(self, climb: Climb, tick: Int) -> Bool {
  1 <= tick < climb.stances.size and @hoof_at(climb, tick).y <= @hoof_at(climb, tick - 1).y
}

fn Miss.hoof_at(self, climb: Climb, tick: Int) -> Point {
  climb.stances[tick].hooves[Int(@limb)].at
}

// Whether the loop did come down onto the ledge, but the hoof was on another part of it.
pub fn Miss.is_mistimed(self, climb: Climb) -> Bool {
  (points, ledge) = (@placed_loop(climb), climb.ledges[@ledge])
  for degree in 1..points.size {
    (before, after) = (points[degree - 1], points[degree])
    if before.y > ledge.y >= after.y and ledge.is_crossed(before, after) { return true }
  }

  false
}
