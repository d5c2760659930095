// What a climb earns.
import json { Json }
import ./assembly { Assembly, driven_part }
import ./cliffs { Cliff }
import ./climb { Climb, Ibex }
import ./cost { bill_for }
import ./gait { Gait }
import ./leg { Leg }
import ./turn { Turn }

pub type Medal = summit | swift | thrifty

pub data Score { ticks: Int, cost: Int }
pub Score is Json

// Only a climb that gets to the summit has a score.
pub fn score_of(climb: Climb) -> Score? {
  claim (result is none) == (climb.ending != :summit)
  claim if result is some(score) {
    score.cost == bill_for(climb.ibex.turn.leg).total and score.ticks == climb.stances.size - 1
  }

  if climb.ending != :summit { return none }
  Score { ticks: climb.last_tick(), cost: bill_for(climb.ibex.turn.leg).total }
}

// Nothing on the way from the board to the summit changes what the leg costs.
pub proof fn pays_for_the_leg_on_the_board(leg: Leg, gait: Gait, cliff: Cliff) {
  claim if Assembly(leg).loose_pins.is_empty()
      and score_of(Climb(Ibex { turn: Turn(driven_part(leg)), gait }, cliff.ledges))
        is some(score) {
    score.cost == bill_for(leg).total
  }
}

pub fn medals_for(cliff: Cliff, score: Score?) -> List<Medal> {
  claim result.has(:summit) == (score is not none)
  claim result.has(:swift) == (score is some(won) and won.ticks < cliff.climber_ticks)
  claim result.has(:thrifty) == (score is some(won) and won.cost <= cliff.budget)

  Score { ticks, cost } = score else return []
  var medals: List<Medal> = [:summit]
  if ticks < cliff.climber_ticks { medals.push(:swift) }
  if cost <= cliff.budget { medals.push(:thrifty) }
  medals
}
