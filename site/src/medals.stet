// What a climb earns.
import json { Json }
import ./cliffs { Cliff }
import ./climb { Climb }
import ./cost { bill_for }

pub type Medal = summit | swift | thrifty

pub data Score { ticks: Int, cost: Int }
pub Score is Json

// Only a climb that gets to the summit has a score.
pub fn score_of(climb: Climb) -> Score? {
  if climb.ending != :summit { return none }
  Score { ticks: climb.last_tick(), cost: bill_for(climb.ibex.turn.leg).total }
}

pub fn medals_for(cliff: Cliff, score: Score?) -> List<Medal> {
  Score { ticks, cost } = score else return []
  var medals: List<Medal> = [:summit]
  if ticks < cliff.climber_ticks { medals.push(:swift) }
  if cost <= cliff.budget { medals.push(:thrifty) }
  medals
}
