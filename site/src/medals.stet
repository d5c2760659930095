// What a climb earns.
import json { Json }
import ./cliffs { Cliff }
import ./climb { Climb }
import ./cost { bill_for }

pub table Medal | label: Str {
  summit        | "Summit"
  swift         | "Swift"
  thrifty       | "Thrifty"
}

pub Medal is Json

pub fn medals_for(cliff: Cliff, climb: Climb) -> List<Medal> {
  claim result.is_empty() == (climb.ending != :summit)

  if climb.ending != :summit { return [] }
  var medals: List<Medal> = [:summit]
  if climb.last_tick() < cliff.climber_ticks { medals.push(:swift) }
  if bill_for(climb.ibex.turn.leg).total <= cliff.budget { medals.push(:thrifty) }
  medals
}
