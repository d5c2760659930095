// The design that's on the board, and all that follows from it.
import storage
import extra/undo
import ./assembly { Assembly, driven_part }
import ./cliffs { cliffs }
import ./editor
import ./medals { Score }
import ./notebook { Design, Notebook }
import ./climb { Ibex }
import ./gait { Delay, Gait, Limb }
import ./leg { Leg }
import ./turn { Turn }

live saved = storage.slot("notebook", Notebook {}, on.outside_change: catch_up())
pub live records = @saved.value.records

// A design from a link lies over the player's own until they change it, and only their own is
// saved.
pub data Sheet { own: Design, borrowed: Design? = none }

// Each tab has its own cliff open.
pub var cliff_index = @saved.value.open_cliff.clamp(0, cliffs.size - 1)

var sheet = Sheet { own: @saved.value.design_for(@cliff_index) }
live committed = @sheet.borrowed else @sheet.own
pub var history = undo.History<Sheet>.new()

// An edit starts from the design that's saved, so it can't wipe out work that this tab hasn't seen.
tested claim if @saved.value.designs.get(@cliff_index) is some(latest) { @sheet.own == latest }

// The other cliffs that have something to undo or redo.
var shelved = Map<Int, (Sheet, undo.History<Sheet>)>()

// A change that's still being made, such as a drag. It becomes one step of history when it ends.
var draft: Design? = none
pub live design = @draft else @committed

pub live cliff = cliffs[@cliff_index]
pub live leg = @design.leg
pub live loose_pins = Assembly(@leg).loose_pins

// A half-built leg still turns, as far as it's built.
pub live turn = Turn(driven_part(@leg))
pub live ibex = Ibex { turn: @turn, gait: @design.gait }
pub live hoof_loop = @turn.hoof_loop()

pub fn draft_leg(changed: Leg) { @draft = Design { ..@design, leg: changed } }

pub fn draft_gait(gait: Gait) { @draft = Design { ..@design, gait } }

pub fn draft_delay(limb: Limb, delay: Delay) {
  var gait = copy @design.gait
  gait.delays[Int(limb)] = delay
  draft_gait(gait)
}

pub fn discard_draft() { @draft = none }

pub fn commit() {
  finished = @draft.take() else return
  if finished == @committed { return }
  step_to(Sheet { own: finished })
  save()
}

fn step_to(take next: Sheet) { @history.record(replace(edit @sheet, next)) }

pub fn step_back() {
  if @history.undo(edit @sheet) { save() }
}

pub fn step_forward() {
  if @history.redo(edit @sheet) { save() }
}

fn save() {
  (index, latest) = (@cliff_index, @sheet.own)
  @saved.change(notebook => notebook.designs[index] = copy latest)
}

pub fn open_cliff(index: Int) {
  if @history.can_undo() or @history.can_redo() { @shelved[@cliff_index] = (@sheet, @history) }
  @cliff_index = index
  (@sheet, @history) = @shelved.swap_remove(index)
    else (Sheet { own: @saved.value.design_for(index) }, undo.History<Sheet>.new())
  @saved.change(notebook => notebook.open_cliff = index)
  catch_up()
}

// Another tab's change is a step of history here, so neither tab's work is lost.
fn catch_up() {
  latest = copy @saved.value.designs.get(@cliff_index) else return
  if latest == @sheet.own { return }
  editor.cancel()
  borrowed = @sheet.borrowed
  step_to(Sheet { own: latest })
  if borrowed is some(other) { borrow(other) }
}

pub fn borrow(other: Design) { step_to(Sheet { ..@sheet, borrowed: other }) }

// Once a cliff is won, a design that was carried over from an earlier one belongs to it too.
pub fn add_score(score: Score) {
  (index, own) = (@cliff_index, @sheet.own)
  @saved.change(notebook => {
    notebook.add_score(index, score)
    if not notebook.designs.has(index) { notebook.designs[index] = copy own }
  })
}
