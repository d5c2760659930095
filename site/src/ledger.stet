// What a player has made and won is saved as entries, each under a key of its own. A browser has no
// lock, so of two windows that write one key at once, only the last counts.
import json { Json }
import ./bests { Cabinet, Win }
import ./design { Design }
import ./medals { Score }
import ./notebook { Notebook }

// A cliff is its position in the list of cliffs.
pub type Entry =
  | opened(cliff: Int)
  // `over` is what the older notebook had for the cliff. If that has changed, a tab that's still
  // running an older page has saved since.
  | drawn(cliff: Int, design: Design, over: Design?)
  // This came from an earlier cliff, and gives way to any design that's drawn on this one.
  | carried(cliff: Int, design: Design)
  | won(cliff: Int, win: Win)

pub Entry is Json { is_saved = true }

pub fn Entry.key(self) -> Text {
  match self {
    :opened(_) => "opened"
    :drawn(cliff, _, _) => "drawn/{cliff}"
    :carried(cliff, _) => "carried/{cliff}"
    :won(cliff, win) => "won/{cliff}/{win.score.ticks}/{win.score.cost}"
  }
}

// An entry can only overwrite a win if it's a win on that cliff, with the same time and cost.
pub proof fn keeps_wins_apart(cliff: Int, win: Win, other: Entry) {
  claim if other.key() == Entry.won(cliff, win).key() {
    other is :won(same_cliff, rival) and same_cliff == cliff and rival.score == win.score
  }
}

// What it all adds up to.
pub data Ledger { notebook: Notebook, cabinet: Cabinet }

// `older` is what was saved before there were entries.
pub fn Ledger.new(older: Ledger, entries: [Entry]) -> Ledger {
  // Whatever else was saved, and in whatever order, no win or older record is lost.
  claim every entry in entries {
    if entry is :won(cliff, win) {
      result.has_record(cliff, win.score) and result.has_designs_for(cliff, win.score)
    }
  }

  claim every cliff, record in older.notebook.records { result.has_record(cliff, record) }
  claim every cliff: Int, score: Score {
    if older.has_designs_for(cliff, score) { result.has_designs_for(cliff, score) }
  }

  var ledger = copy older
  for cliff, bests in older.cabinet.bests {
    ledger.notebook.add_score(cliff, bests.fastest.score)
    ledger.notebook.add_score(cliff, bests.cheapest.score)
  }

  for entry in entries { ledger.add(entry, older.notebook) }
  ledger
}

// The cliff's record is at least as fast and as cheap as this score.
spec fn Ledger.has_record(self, cliff: Int, score: Score) -> Bool {
  @notebook.records.get(cliff) is some(best)
    and best.ticks <= score.ticks
    and best.cost <= score.cost
}

// The cliff keeps a win that's at least as fast as this score, and one that's at least as cheap.
spec fn Ledger.has_designs_for(self, cliff: Int, score: Score) -> Bool {
  @cabinet.bests.get(cliff) is some(kept)
    and kept.fastest.score.ticks <= score.ticks
    and kept.cheapest.score.cost <= score.cost
}

fn Ledger.add(edit self, entry: Entry, older: Notebook) {
  // Only a design that's drawn on a cliff replaces that cliff's.
  claim every cliff, design in old @notebook.designs {
    (entry is :drawn(drawn_on, _, _) and drawn_on == cliff)
      or @notebook.designs.get(cliff) == design
  }

  match entry {
    :opened(cliff) => @notebook.open_cliff = cliff
    :drawn(cliff, design, over) => {
      is_replaced = older.designs.get(cliff) is some(theirs) and over != theirs
      if not is_replaced { @notebook.designs[cliff] = design }
    }
    :carried(cliff, design) => if not @notebook.designs.has(cliff) {
      @notebook.designs[cliff] = design
    }
    :won(cliff, win) => {
      @notebook.add_score(cliff, win.score)
      @cabinet.add(cliff, win)
    }
  }
}
