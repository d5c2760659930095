// The design that's on the board, and all that follows from it.
import storage
import extra/undo
import ./assembly { Assembly, driven_part }
import ./cliffs { cliffs }
import ./medals { Score }
import ./notebook { Design, Notebook }
import ./climb { Ibex }
import ./gait { Delay, Gait, Limb }
import ./leg { Leg }
import ./turn { Turn }

live saved = storage.slot("notebook", Notebook {})
pub live records = @saved.value.records

// These are read from the notebook and don't follow it, so another tab can't disturb an edit.
pub var cliff_index = @saved.value.open_cliff.clamp(0, cliffs.size - 1)
var committed = @saved.value.design_for(@cliff_index)
pub var history = undo.History<Design>.new()

// A change that's still being made, such as a drag. It becomes one step of history when it ends.
var draft: Design? = none
pub live design = @draft else @committed

pub live cliff = cliffs[@cliff_index]
pub live leg = @design.leg
pub live loose_pins = Assembly(@leg).loose_pins

// A half-built leg still turns, as far as it's built.
pub live turn = Turn(driven_part(@leg))
pub live ibex = Ibex { turn: @turn, gait: @design.gait }
pub live hoof_loop = @turn.hoof_loop()

pub fn draft_leg(changed: Leg) { @draft = Design { ..@design, leg: changed } }

pub fn draft_gait(gait: Gait) { @draft = Design { ..@design, gait } }

pub fn draft_delay(limb: Limb, delay: Delay) {
  var gait = copy @design.gait
  gait.delays[Int(limb)] = delay
  draft_gait(gait)
}

pub fn discard_draft() { @draft = none }

pub fn commit() {
  finished = @draft.take() else return
  if finished == @committed { return }
  @history.record(replace(edit @committed, finished))
  save()
}

pub fn step_back() {
  if @history.undo(edit @committed) { save() }
}

pub fn step_forward() {
  if @history.redo(edit @committed) { save() }
}

fn save() {
  (index, latest) = (@cliff_index, @committed)
  @saved.change(notebook => notebook.designs[index] = copy latest)
}

pub fn open_cliff(index: Int) {
  @cliff_index = index
  @committed = @saved.value.design_for(index)
  @history.clear()
  @saved.change(notebook => notebook.open_cliff = index)
}

// Someone else's design isn't saved over the player's own until they change it.
pub fn borrow(other: Design) { @history.record(replace(edit @committed, other)) }

// A winning design that was carried over from an earlier cliff now belongs to this one too.
pub fn add_score(score: Score) {
  (index, winner) = (@cliff_index, @committed)
  @saved.change(notebook => {
    notebook.add_score(index, score)
    if not notebook.designs.has(index) { notebook.designs[index] = copy winner }
  })
}
