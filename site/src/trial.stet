// One of the Scout's trials: how a climb would go, with one small change to the design.
import ./assembly { driven_part }
import ./cliffs { Cliff }
import ./climb { Climb, Ibex }
import ./cost { bill_for }
import ./gait { Delay, Limb }
import ./geometry { Point, nearest_hole }
import ./medals { medals_for, score_of }
import ./notebook { Design }
import ./turn { Turn }

// A move's place isn't a Hole, since it may be off the board.
pub type Change = move(pin: Int, x: Int, y: Int) | delay(limb: Limb, degrees: Delay)

pub type Bar = off_the_board | hole_taken | past_limits

// Ledge 0 is the ground.
pub type Outcome =
  | summit(medals: Int, ticks: Int)
  | jam(angle: Int)
  | ledge(highest: Int, hit_icicles: Bool)

pub type Mark = barred(Bar) | tried(outcome: Outcome, cost: Int, hoof_loop: List<Point>)

// A mark carries what it was worked out for, so that it can't be taken for another design's.
pub type Trial {
  pub readonly design: Design,
  pub readonly cliff: Cliff,
  pub readonly change: Change,
  pub readonly mark: Mark,
}

pub fn Trial.new(design: Design, cliff: Cliff, change: Change) -> Trial {
  Trial { design, cliff, change, mark: mark_for(design, cliff, change) }
}

// Unlike a drag, this doesn't slide a pin along its limits.
pub fn changed(design: Design, change: Change) -> Design fails Bar {
  var leg = design.leg, gait = design.gait
  match change {
    :move(pin, x, y) => {
      hole = nearest_hole(x, y)
      if hole.x != x or hole.y != y { fail Bar.off_the_board }
      if leg.pins[pin].at != hole and leg.pins.any(other => other.at == hole) {
        fail Bar.hole_taken
      }

      leg.move_pin(pin, hole) catch _ { fail Bar.past_limits }
    }
    :delay(limb, degrees) => gait.delays[Int(limb)] = degrees
  }

  Design { leg, gait }
}

pub fn mark_for(design: Design, cliff: Cliff, change: Change) -> Mark {
  Design { leg, gait } = changed(design, change) catch bar { return :barred(bar) }
  climb = Climb(Ibex { turn: Turn(driven_part(leg)), gait }, cliff.ledges)
  :tried(outcome_of(climb, cliff), bill_for(leg).total, climb.ibex.turn.hoof_loop())
}

fn outcome_of(climb: Climb, cliff: Cliff) -> Outcome {
  if score_of(climb) is some(score) { return :summit(medals_for(cliff, score).size, score.ticks) }
  if climb.ibex.turn.jam_angle() is some(angle) { return :jam(angle) }
  :ledge(climb.highest_ledge(climb.last_tick()), climb.ending is :struck(_, _))
}
