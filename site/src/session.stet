// The cliff that this tab has open and its steps of Undo, kept up with what any tab has saved.
import ./bests { Win }
import ./cliffs { cliffs }
import ./design { Design }
import ./editor
import ./history { History }
import ./saving/saves { saves }

live saved = saves(on.outside_change: hear_other_tab())
pub live bests = @saved.ledger.bests.by_cliff

pub var cliff_index = @saved.ledger.open_cliff.clamp(0, cliffs.size - 1)
pub var history = caught_up(@cliff_index, @saved.last_history(@cliff_index))

// An edit starts from the design that's saved, so it can't wipe out work that this tab hasn't seen.
tested claim if @saved.ledger.designs.get(@cliff_index) is some(latest) { @history.own() == latest }

// The other cliffs that have something to undo or redo.
var shelved = Map<Int, History>()

pub fn record(design: Design) { take_step(it => it.record(design)) }

pub fn step_back() {
  if @history.can_undo() { take_step(it => it.undo()) }
}

pub fn step_forward() {
  if @history.can_redo() { take_step(it => it.redo()) }
}

fn take_step(step: fn(edit History)) {
  // A tab that was asleep hears nothing of steps that ended on the design that they began from.
  catch_up()
  step(edit @history)
  @saved.draw(@cliff_index, @history)
}

pub fn borrow(design: Design) { @history.borrow(design) }

pub fn open_cliff(index: Int) {
  @saved.keep_for_this_tab(@cliff_index, @history)
  if @history.can_undo() or @history.can_redo() { @shelved[@cliff_index] = @history }
  @cliff_index = index
  @history = caught_up(index, @shelved.swap_remove(index) else @saved.last_history(index))
  @saved.open(index)
}

// Once a cliff is won, a design that was carried over from an earlier one belongs to it too.
pub fn add_win(win: Win) {
  @saved.add_win(@cliff_index, win)
  @saved.carry(@cliff_index, @history.own())
}

fn hear_other_tab() {
  catch_up()
  @saved.keep_for_this_tab(@cliff_index, @history)
}

fn catch_up() {
  before = copy @history.own()
  @history = caught_up(@cliff_index, @history)
  if @history.own() != before { editor.cancel() }
}

// Another tab's change is a step of history here, so neither tab's work is lost.
fn caught_up(index: Int, take steps: History) -> History {
  latest = @saved.ledger.designs.get(index) else return steps
  steps.catch_up(@saved.shared_history(index) else History(latest), latest)
  steps
}
