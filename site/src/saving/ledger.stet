// What a player has made and won is saved as entries, each under a key of its own. A browser has no
// lock, so of two windows that write one key at once, only the last counts.
import json { Json }
import ../bests { Bests, Win }
import ../design { Design }
import ../medals { Score }

// A cliff is its position in the list of cliffs, so a new cliff has to go at the end of that.
pub type Entry =
  | opened(cliff: Int)
  // `over` is what the older notebook had for the cliff. If that has changed, a tab that's still
  // running an older page has saved since.
  | drawn(cliff: Int, design: Design, over: Design?)
  // This came from an earlier cliff, and gives way to any design that's drawn on this one.
  | carried(cliff: Int, design: Design)
  | won(cliff: Int, win: Win)

pub Entry is Json { is_saved = true }

pub fn Entry.key(self) -> Text {
  match self {
    :opened(_) => "opened"
    :drawn(cliff, _, _) => "drawn/{cliff}"
    :carried(cliff, _) => "carried/{cliff}"
    :won(cliff, win) => "won/{cliff}/{win.score.ticks}/{win.score.cost}"
  }
}

// An entry can only overwrite a win if it's a win on that cliff, with the same time and cost.
pub proof fn keeps_wins_apart(cliff: Int, win: Win, other: Entry) {
  claim if other.key() == Entry.won(cliff, win).key() {
    other is :won(same_cliff, rival) and same_cliff == cliff and rival.score == win.score
  }
}

// What it all adds up to.
pub data Ledger { open_cliff: Int, designs: Map<Int, Design>, bests: Bests }

// `older` is what was saved before there were entries.
pub fn Ledger.new(older: Ledger, entries: [Entry]) -> Ledger {
  // Whatever else was saved, and in whatever order, no win or older record is lost.
  claim every entry in entries {
    if entry is :won(cliff, win) {
      result.bests.has_record(cliff, win.score) and result.bests.has_designs_for(cliff, win.score)
    }
  }

  claim every cliff: Int, score: Score {
    if older.bests.has_record(cliff, score) { result.bests.has_record(cliff, score) }
  }

  claim every cliff: Int, score: Score {
    if older.bests.has_designs_for(cliff, score) { result.bests.has_designs_for(cliff, score) }
  }

  var ledger = copy older
  for entry in entries { ledger.add(entry, older) }
  ledger
}

fn Ledger.add(edit self, entry: Entry, older: Ledger) {
  // Only a design that's drawn on a cliff replaces that cliff's.
  claim every cliff, design in old @designs {
    (entry is :drawn(drawn_on, _, _) and drawn_on == cliff) or @designs.get(cliff) == design
  }

  match entry {
    :opened(cliff) => @open_cliff = cliff
    :drawn(cliff, design, over) => {
      is_replaced = older.designs.get(cliff) is some(theirs) and over != theirs
      if not is_replaced { @designs[cliff] = design }
    }
    :carried(cliff, design) => if not @designs.has(cliff) { @designs[cliff] = design }
    :won(cliff, win) => @bests.add_win(cliff, win)
  }
}

// A cliff that hasn't been worked on starts with the design from the one before.
pub fn Ledger.design_for(self, cliff: Int) -> Design {
  for earlier in reverse 0..cliff + 1 {
    if @designs.get(earlier) is some(design) { return design }
  }

  Design()
}
