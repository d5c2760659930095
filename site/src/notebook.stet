// What a player has made and won.
import json { Json }
import ./design { Design }
import ./medals { Score }

// Its keys are positions in the list of cliffs. They're saved, so a new cliff has to go at the end
// of that.
pub data Notebook {
  open_cliff: Int = 0,
  designs: Map<Int, Design> = Map(),
  records: Map<Int, Score> = Map(),
}

pub Notebook is Json

// A cliff that hasn't been worked on starts with the design from the one before.
pub fn Notebook.design_for(self, cliff: Int) -> Design {
  for earlier in reverse 0..cliff + 1 {
    if @designs.get(earlier) is some(design) { return design }
  }

  Design()
}

// The best time and the best cost may come from different climbs, so no medal is ever lost.
pub fn Notebook.add_score(edit self, cliff: Int, score: Score) {
  claim @records.get(cliff) is some(now) and now.ticks <= score.ticks and now.cost <= score.cost
  claim every other, before in old @records {
    @records.get(other) is some(now) and now.ticks <= before.ticks and now.cost <= before.cost
  }

  // Nor is a record ever better than some climb made it, or credited to another cliff.
  spec earlier = (old @records).get(cliff) else score
  claim @records.get(cliff) is some(now)
    and (now.ticks == score.ticks or now.ticks == earlier.ticks)
    and (now.cost == score.cost or now.cost == earlier.cost)
  claim every other: Int {
    other == cliff or @records.get(other) == (old @records).get(other)
  }

  best = @records.get(cliff) else score
  @records[cliff] = Score { ticks: min(best.ticks, score.ticks), cost: min(best.cost, score.cost) }
}
