// What older versions of the page saved, before there were entries. It's read, and never written.
// Each map's keys are positions in the list of cliffs.
import json { Json }
import ../bests { Bests, Win }
import ../design { Design }
import ../medals { Score }
import ./ledger { Ledger }

pub data Notebook {
  open_cliff: Int = 0,
  designs: Map<Int, Design> = Map(),
  records: Map<Int, Score> = Map(),
}

pub Notebook is Json

// This came later than the notebook, so a record there may have no win here.
pub data Cabinet { bests: Map<Int, KeptWins> = Map() }
pub Cabinet is Json

pub data KeptWins { fastest: Win, cheapest: Win }
pub KeptWins is Json

pub fn ledger_of(notebook: Notebook, cabinet: Cabinet) -> Ledger {
  // No design, record or kept win is lost.
  claim result.open_cliff == notebook.open_cliff and result.designs == notebook.designs
  claim every cliff, record in notebook.records { result.bests.has_record(cliff, record) }
  claim every cliff, kept in cabinet.bests {
    both = Score { ticks: kept.fastest.score.ticks, cost: kept.cheapest.score.cost }
    result.bests.has_record(cliff, both) and result.bests.has_designs_for(cliff, both)
  }

  var bests = Bests {}
  for cliff, record in notebook.records { bests.add_score(cliff, record) }

  // A win counts toward the record too. Two older windows that saved at once could wipe a record
  // from the notebook and leave its win in the cabinet, and this gives back its medals.
  for cliff, kept in cabinet.bests {
    bests.add_win(cliff, kept.fastest)
    bests.add_win(cliff, kept.cheapest)
  }

  Ledger { open_cliff: notebook.open_cliff, designs: notebook.designs, bests }
}
