// What a player has made and won is saved as entries, each under a key of its own. A browser has no
// lock, so of two windows that write one key at once, only the last counts.
import json { Json }
import ./bests { Cabinet, Win }
import ./notebook { Design, Notebook }

// A cliff is its position in the list of cliffs.
pub type Entry =
  | opened(cliff: Int)
  // `over` is what the older notebook had for the cliff. If that has changed, a tab that's still
  // running an older page has saved since.
  | drawn(cliff: Int, design: Design, over: Design?)
  // This came from an earlier cliff, and gives way to any design that's drawn on this one.
  | carried(cliff: Int, design: Design)
  | won(cliff: Int, win: Win)

pub Entry is Json { is_saved = true }

pub fn Entry.key(self) -> Text {
  match self {
    :opened(_) => "opened"
    :drawn(cliff, _, _) => "drawn/{cliff}"
    :carried(cliff, _) => "carried/{cliff}"
    :won(cliff, win) => "won/{cliff}/{win.score.ticks}/{win.score.cost}"
  }
}

// What it all adds up to.
pub data Ledger { notebook: Notebook, cabinet: Cabinet }

// `older` is what was saved before there were entries.
pub fn Ledger.new(older: Ledger, entries: [Entry]) -> Ledger {
  var ledger = copy older
  for cliff, bests in older.cabinet.bests {
    ledger.notebook.add_score(cliff, bests.fastest.score)
    ledger.notebook.add_score(cliff, bests.cheapest.score)
  }

  for entry in entries { ledger.add(entry, older.notebook) }
  ledger
}

fn Ledger.add(edit self, entry: Entry, older: Notebook) {
  match entry {
    :opened(cliff) => @notebook.open_cliff = cliff
    :drawn(cliff, design, over) => {
      is_replaced = older.designs.get(cliff) is some(theirs) and over != theirs
      if not is_replaced { @notebook.designs[cliff] = design }
    }
    :carried(cliff, design) => if not @notebook.designs.has(cliff) {
      @notebook.designs[cliff] = design
    }
    :won(cliff, win) => {
      @notebook.add_score(cliff, win.score)
      @cabinet.add(cliff, win)
    }
  }
}
