// Finds the moment that a failed climb came closest to going on, for the replay to stop at.
import ./climb { Climb, foothold }
import ./footing { Ledge }
import ./gait { Limb }
import ./geometry { Point, distance, full_turn }
import ./ledges { is_topped, summit_number }

part proofs/miss

pub type Fault = too_low | too_near | too_far | too_high | rising | icicles

pub data Miss {
  limb: Limb,
  ledge: Int,
  tick: Size,
  fault: Fault,

  // Where the hoof was, and the nearest part of the ledge.
  hoof: Point,
  target: Point,
}

pub fn Miss.gap(self) -> Int { distance(@hoof, @target) }

// The miss has a hoof where it really was, and the point of a ledge that was nearest to it.
spec fn Miss.is_from(self, climb: Climb) -> Bool {
  ledge = climb.ledges.get(@ledge) else return false
  stance = climb.stances.get(@tick) else return false
  hoof = stance.hooves.get(Int(@limb)) else return false
  @hoof == hoof.at
    and @target.y == ledge.y
    and @target.x == min(max(@hoof.x, ledge.left), ledge.right)
}

// The ledge is the one whose icicles were hit, or else one that would have been a step up.
spec fn Miss.explains(self, climb: Climb) -> Bool {
  if climb.ending is :struck(limb, ledge) {
    return @limb == limb and @ledge == ledge and @tick == climb.stances.size - 1
  }

  @is_step_up(climb)
}

spec fn Miss.is_step_up(self, climb: Climb) -> Bool {
  @tick > climb.effort.best_tick and would_gain(climb, @limb, @ledge)
}

// A grip on this ledge would have won, or been the best foothold yet.
spec fn would_gain(climb: Climb, limb: Limb, index: Int) -> Bool {
  index == climb.ledges.size - 1
    or climb.ledges[index].y - limb.axle_height > climb.effort.best_foothold
}

// No hoof came closer to a step up. One that was rising only counts if they all were.
spec fn Miss.is_closest(self, climb: Climb) -> Bool {
  all_were_rising = @fault == :rising
  is_chance(climb, @tick, Int(@limb), @ledge, all_were_rising)
    and is_unbeaten(self, climb, all_were_rising)
    and (not all_were_rising or is_unbeaten(none, climb, false))
}

spec fn is_unbeaten(miss: Miss?, climb: Climb, may_be_rising: Bool) -> Bool {
  every tick: Int, limb_index: Int, ledge: Int {
    not is_chance(climb, tick, limb_index, ledge, may_be_rising)
      or is_as_close(miss, climb, tick, limb_index, ledge)
  }
}

// The tick is in the last turn since the best foothold, and the ledge would have been a step up.
spec fn is_chance(
  climb: Climb,
  tick: Int,
  limb_index: Int,
  index: Int,
  may_be_rising: Bool,
) -> Bool {
  hoof = climb.stances.get(tick)?.hooves.get(limb_index) else return false
  before = climb.stances.get(tick - 1)?.hooves.get(limb_index) else return false
  tick > climb.effort.best_tick
    and tick >= climb.stances.size - 360
    and 0 <= index < climb.ledges.size
    and would_gain(climb, Limb.all[limb_index], index)
    and (may_be_rising or hoof.at.y <= before.at.y)
}

spec fn is_as_close(miss: Miss?, climb: Climb, tick: Int, limb_index: Int, index: Int) -> Bool {
  miss is some(found) and found.gap() <= gap_at(climb, tick, limb_index, index)
}

spec fn gap_at(climb: Climb, tick: Int, limb_index: Int, index: Int) -> Int {
  opaque
  (hoof, ledge) = (climb.stances[tick].hooves[limb_index].at, climb.ledges[index])
  distance(hoof, Point { x: min(max(hoof.x, ledge.left), ledge.right), y: ledge.y })
}

// A hoof whose downstroke passes the ledge's level is short of it or beyond it. Any other really is
// on the side of the ledge that's named.
spec fn Miss.is_truly_told(self, climb: Climb) -> Bool {
  if not any tick: Int { @passes_level_at(climb, tick) } { return @is_on_named_side() }
  every tick: Int {
    not @passes_level_at(climb, tick)
      or is_side_passed(@fault, climb.ledges[@ledge], @at(climb, tick - 1), @at(climb, tick))
  }
}

spec fn Miss.is_on_named_side(self) -> Bool {
  match @fault {
    :too_low => @hoof.y <= @target.y
    :too_high => @hoof.y > @target.y
    :too_near => @hoof.x < @target.x
    :too_far => @hoof.x > @target.x
    :rising | :icicles => false
  }
}

// The hoof comes down to the ledge's level in this tick, and never rises between that and the miss.
spec fn Miss.passes_level_at(self, climb: Climb, tick: Int) -> Bool {
  @never_rises(climb, min(tick, @tick) - 1, max(tick, @tick))
    and @at(climb, tick - 1).y > @target.y >= @at(climb, tick).y
}

spec fn Miss.never_rises(self, climb: Climb, first: Int, last: Int) -> Bool {
  0 <= first and last < climb.stances.size and every earlier in first..=last {
    every later in earlier..=last { @at(climb, later).y <= @at(climb, earlier).y }
  }
}

spec fn Miss.at(self, climb: Climb, tick: Int) -> Point {
  climb.stances[tick].hooves[Int(@limb)].at
}

// If the hoof's line does meet the ledge, it has skidded off one end within the tick.
spec fn is_side_passed(fault: Fault, ledge: Ledge, from: Point, to: Point) -> Bool {
  past_left = (to.x - from.x) * (from.y - ledge.y) - (from.y - to.y) * (ledge.left - from.x)
  past_right = (to.x - from.x) * (from.y - ledge.y) - (from.y - to.y) * (ledge.right - from.x)
  is_short = past_left < 0 or (past_right <= 0 and to.x < ledge.left)
  fault == if is_short { :too_near } else { :too_far }
}

// A climb that's won has no miss, and nor has one that jams.
pub fn miss_in(climb: Climb) -> Miss? {
  claim if climb.ending is :summit | :jammed(_) {
    result is none
  } else if climb.ibex.turn.leg.hoof is not none and is_topped(climb.ledges) {
    result is not none
  }

  claim if result is some(miss) { miss.is_from(climb) and miss.explains(climb) }
  claim if result is some(miss) and climb.ending is :fell | :stalled { miss.is_closest(climb) }
  claim if result is some(miss) and climb.ending is :fell | :stalled and miss.fault != :rising {
    miss.is_truly_told(climb)
  }

  match climb.ending {
    :summit | :jammed(_) => none
    :struck(limb, ledge) => Miss {
      ..measure(climb, limb, ledge, climb.last_tick()),
      fault: :icicles,
    }
    :fell | :stalled => if nearest_miss(climb) is some(miss) {
      Miss { ..miss, fault: miss.stroke_fault(climb) }
    } else {
      Miss { ..try nearest_miss(climb, may_be_rising: true), fault: :rising }
    }
  }
}

// Only the summit or a higher foothold counts as a step up, and only in the last turn since the
// last step. A hoof that's rising can't grip, so it doesn't count however close it comes, unless
// the ibex fell with all four on their way up.
fn nearest_miss(climb: Climb, may_be_rising: Bool = false) -> Miss? {
  spec must_find_one = may_be_rising
    and climb.ending is :fell | :stalled
    and climb.ibex.turn.leg.hoof is not none
    and is_topped(climb.ledges)
  claim if result is some(miss) {
    miss.is_from(climb) and miss.is_step_up(climb)
  } else {
    not must_find_one
  }

  claim is_best_so_far(result, climb, may_be_rising, (0, 0, 0))

  var nearest: Miss? = none
  summit = summit_number(climb.ledges)
  first_tick = max(climb.effort.best_tick, climb.last_tick() - full_turn) + 1

  // Of two misses that are as close, the later one says more about the fall.
  for tick in reverse first_tick..climb.stances.size {
    // At each level of the search, nothing that it has passed came closer than what it has.
    invariant is_best_so_far(nearest, climb, may_be_rising, (tick, 0, 0))

    for limb_index, hoof in climb.stances[tick].hooves {
      invariant is_best_so_far(nearest, climb, may_be_rising, (tick, limb_index, 0))

      // At worst it finds the last hoof and the last ledge, since that's the summit.
      invariant if nearest is some(found) {
        found.is_from(climb) and found.is_step_up(climb)
      } else {
        not must_find_one or limb_index < 4
      }

      if not may_be_rising and hoof.at.y > climb.stances[tick - 1].hooves[limb_index].at.y {
        continue
      }

      for index, ledge in climb.ledges {
        invariant is_best_so_far(nearest, climb, may_be_rising, (tick, limb_index, index))
        invariant if nearest is some(found) {
          found.is_from(climb) and found.is_step_up(climb)
        } else {
          not must_find_one or limb_index < 3 or index < climb.ledges.size
        }

        is_higher = foothold(Limb.all[limb_index], ledge.y) > climb.effort.best_foothold
        if not is_higher and index != summit { continue }
        miss = measure(climb, Limb.all[limb_index], index, tick)
        if nearest is some(other) and other.gap() <= miss.gap() { continue }
        nearest = miss
      }
    }
  }

  nearest
}

fn measure(climb: Climb, limb: Limb, ledge: Int, tick: Size) -> Miss {
  claim result.is_from(climb) and (result.limb, result.ledge, result.tick) == (limb, ledge, tick)
  claim result.gap() == gap_at(climb, tick, Int(limb), ledge) and result.is_on_named_side()

  Ledge { y, left, right, .. } = climb.ledges[ledge]
  hoof = climb.stances[tick].hooves[Int(limb)].at
  target = Point { x: hoof.x.clamp(left, right), y }
  Miss { limb, ledge, tick, fault: fault_of(hoof.x - target.x, hoof.y - y), hoof, target }
}

fn fault_of(across: Int, up: Int) -> Fault {
  if across.abs() > up.abs() {
    return if across < 0 { :too_near } else { :too_far }
  }

  if up > 0 { :too_high } else { :too_low }
}

// The nearest tick can be above or below the ledge, though the hoof went by beside it.
fn Miss.stroke_fault(self, climb: Climb) -> Fault {
  proved require @is_from(climb) and @is_coming_down(climb, @tick) and @is_on_named_side()
  claim result != :rising and Miss { ..self, fault: result }.is_truly_told(climb)

  tick = @passing_tick(climb) else return @fault
  side_passed(climb.ledges[@ledge], @hoof_at(climb, tick - 1), @hoof_at(climb, tick))
}

// When the hoof's downstroke got to the ledge's level, if it did.
fn Miss.passing_tick(self, climb: Climb) -> Int? {
  proved require @is_from(climb) and @is_coming_down(climb, @tick)
  claim every tick: Int { @passes_level_at(climb, tick) == (result == tick) }

  var tick: Int = @tick
  while @hoof_at(climb, tick).y > @target.y {
    invariant @tick <= tick and @never_rises(climb, @tick - 1, tick)
    invariant tick == @tick or @at(climb, tick - 1).y > @target.y

    tick += 1
    if not @is_coming_down(climb, tick) { return none }
  }

  while @hoof_at(climb, tick - 1).y <= @target.y {
    invariant @never_rises(climb, min(tick, @tick) - 1, max(tick, @tick))
    invariant @at(climb, tick).y <= @target.y

    tick -= 1
    if not @is_coming_down(climb, tick) { return none }
  }

  tick
}

// A hoof that lands and skids off within the tick has missed at the end that it left by.
fn side_passed(ledge: Ledge, from: Point, to: Point) -> Fault {
  require from.y > ledge.y >= to.y
  claim is_side_passed(result, ledge, from, to)

  is_short = if ledge.is_crossed(from, to) {
    to.x < ledge.left
  } else {
    (to.x - from.x) * (from.y - ledge.y) < (ledge.left - from.x) * (from.y - to.y)
  }

  if is_short { :too_near } else { :too_far }
}

fn Miss.is_coming_down(self, climb: Climb, tick: Int) -> Bool {
  1 <= tick < climb.stances.size and @hoof_at(climb, tick).y <= @hoof_at(climb, tick - 1).y
}

fn Miss.hoof_at(self, climb: Climb, tick: Int) -> Point {
  climb.stances[tick].hooves[Int(@limb)].at
}

// The hoof's loop, where the body was holding it at the moment of the miss.
pub fn Miss.placed_loop(self, climb: Climb) -> List<Point> {
  claim if @is_from(climb) { result.has(@hoof) }

  axle_height = climb.stances[@tick].height + @limb.axle_height
  points = climb.ibex.turn.hoof_loop().map(point => point.raised(axle_height))
  spec angle = climb.ibex.turn.angle_after(climb.ibex.gait.driven(@limb, @tick))
  prove if @is_from(climb) { points[angle] == @hoof }
  points
}

// Whether the loop did come down onto the ledge, but the hoof was on another part of it.
pub fn Miss.is_mistimed(self, climb: Climb) -> Bool {
  (points, ledge) = (@placed_loop(climb), climb.ledges[@ledge])
  for degree in 1..points.size {
    (before, after) = (points[degree - 1], points[degree])
    if before.y > ledge.y >= after.y and ledge.is_crossed(before, after) { return true }
  }

  false
}
