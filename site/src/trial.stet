// One of the Scout's trials: how a climb would go, with one small change to the design.
import ./assembly { driven_part }
import ./cliffs { Cliff }
import ./climb { Climb, Ibex }
import ./cost { bill_for }
import ./design { Design }
import ./gait { Delay, Limb }
import ./geometry { Point, nearest_hole }
import ./leg { Leg }
import ./medals { medals_for, score_of }
import ./turn { Turn }

// A move's place isn't a Hole, since it may be off the board.
pub type Change = move(pin: Int, x: Int, y: Int) | delay(limb: Limb, degrees: Delay)

pub type Bar = off_the_board | hole_taken | past_limits

// Ledge 0 is the ground.
pub type Outcome =
  | summit(medals: Int, ticks: Int)
  | jam(angle: Int)
  | ledge(highest: Int, hit_icicles: Bool)

pub type Mark = barred(Bar) | tried(outcome: Outcome, cost: Int, hoof_loop: List<Point>)

// A mark carries what it was worked out for, so that it can't be taken for another design's.
pub type Trial {
  pub readonly design: Design,
  pub readonly cliff: Cliff,
  pub readonly change: Change,
  pub readonly mark: Mark,
}
  claim @mark == mark_for(@design, @cliff, @change)

pub fn Trial.new(design: Design, cliff: Cliff, change: Change) -> Trial {
  claim result.design == design and result.cliff == cliff and result.change == change

  Trial { design, cliff, change, mark: mark_for(design, cliff, change) }
}

spec fn is_barred(leg: Leg, change: Change) -> Bool {
  :move(pin, x, y) = change else return false
  not (-30 <= x <= 100 and -56 <= y <= 56)
    or (any index, other in leg.pins { index != pin and other.at.x == x and other.at.y == y })
    or (pin == 0 and (x != 0 or y != 0))
    or (pin == 1 and x * x + y * y > 14 * 14)
    or (leg.pins[pin].is_anchor and (x.abs() > 14 or y.abs() > 28))
}

spec fn differs_only_by(before: Design, after: Design, change: Change) -> Bool {
  match change {
    :move(pin, x, y) => after.gait == before.gait
      and after.leg.rods == before.leg.rods
      and after.leg.hoof == before.leg.hoof
      and after.leg.is_clockwise == before.leg.is_clockwise
      and after.leg.pins.size == before.leg.pins.size
      and every index, now in after.leg.pins {
        was = before.leg.pins[index]
        now.is_anchor == was.is_anchor
          and if index == pin { now.at.x == x and now.at.y == y } else { now.at == was.at }
      }
    :delay(limb, degrees) => after.leg == before.leg and every other: Limb {
      after.gait.delays[Int(other)]
        == if other == limb { degrees } else { before.gait.delays[Int(other)] }
    }
  }
}

// Unlike a drag, this doesn't slide a pin along its limits.
pub fn changed(design: Design, change: Change) -> Design fails Bar {
  claim fails == is_barred(design.leg, change)
  claim if succeeds { differs_only_by(design, result, change) }

  var leg = design.leg, gait = design.gait
  match change {
    :move(pin, x, y) => {
      hole = nearest_hole(x, y)
      if hole.x != x or hole.y != y { fail Bar.off_the_board }
      if leg.pins[pin].at != hole and leg.pins.any(other => other.at == hole) {
        fail Bar.hole_taken
      }

      leg.move_pin(pin, hole) catch _ { fail Bar.past_limits }
    }
    :delay(limb, degrees) => gait.delays[Int(limb)] = degrees
  }

  Design { leg, gait }
}

pub fn mark_for(design: Design, cliff: Cliff, change: Change) -> Mark {
  claim (result is :barred(_)) == is_barred(design.leg, change)
  claim if result is :tried(outcome, cost, _) {
    Design { leg, gait } = changed(design, change) catch _ { design }
    climb = Climb(Ibex { turn: Turn(driven_part(leg)), gait }, cliff.ledges)
    tells_of(outcome, climb, cliff) and cost == bill_for(leg).total
  }

  Design { leg, gait } = changed(design, change) catch bar { return :barred(bar) }
  climb = Climb(Ibex { turn: Turn(driven_part(leg)), gait }, cliff.ledges)
  :tried(outcome_of(climb, cliff), bill_for(leg).total, climb.ibex.turn.hoof_loop())
}

spec fn tells_of(outcome: Outcome, climb: Climb, cliff: Cliff) -> Bool {
  (is_won, jam) = (climb.ending == :summit, climb.ibex.turn.jam_angle())
  match outcome {
    :summit(medals, ticks) => is_won
      and ticks == climb.stances.size - 1
      and medals
        == 1
          + (if ticks < cliff.climber_ticks { 1 } else { 0 })
          + (if bill_for(climb.ibex.turn.leg).total <= cliff.budget { 1 } else { 0 })
    :jam(angle) => not is_won and jam == angle
    :ledge(highest, hit_icicles) => not is_won
      and jam is none
      and highest == climb.highest_ledge(climb.stances.size - 1)
      and hit_icicles == (climb.ending is :struck(_, _))
  }
}

fn outcome_of(climb: Climb, cliff: Cliff) -> Outcome {
  claim tells_of(result, climb, cliff)

  if score_of(climb) is some(score) { return :summit(medals_for(cliff, score).size, score.ticks) }
  if climb.ibex.turn.jam_angle() is some(angle) { return :jam(angle) }
  :ledge(climb.highest_ledge(climb.last_tick()), climb.ending is :struck(_, _))
}
