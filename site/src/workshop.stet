// The design that's on the board, and all that follows from it.
import extra/undo
import ./assembly { Assembly, driven_part }
import ./cliffs { cliffs }
import ./notebook { Design }
import ./climb { Ibex }
import ./gait { Delay, Gait, Limb }
import ./leg { Leg }
import ./turn { Turn }

var committed = Design()
pub var history = undo.History<Design>.new()

// A change that's still being made, such as a drag. It becomes one step of history when it ends.
var draft: Design? = none
pub live design = @draft else @committed

pub live cliff = cliffs[0]
pub live leg = @design.leg
pub live loose_pins = Assembly(@leg).loose_pins

// A half-built leg still turns, as far as it's built.
pub live turn = Turn(driven_part(@leg))
pub live ibex = Ibex { turn: @turn, gait: @design.gait }
pub live hoof_loop = @turn.hoof_loop()

pub fn draft_leg(changed: Leg) { @draft = Design { ..@design, leg: changed } }

pub fn draft_gait(gait: Gait) { @draft = Design { ..@design, gait } }

pub fn draft_delay(limb: Limb, delay: Delay) {
  var gait = copy @design.gait
  gait.delays[Int(limb)] = delay
  draft_gait(gait)
}

pub fn discard_draft() { @draft = none }

pub fn commit() {
  finished = @draft.take() else return
  if finished == @committed { return }
  @history.record(replace(edit @committed, finished))
}

pub fn step_back() { @history.undo(edit @committed) }
pub fn step_forward() { @history.redo(edit @committed) }
