// The design that's on the board, and all that follows from it.
import ./assembly { Assembly, driven_part }
import ./cliffs { cliffs }
import ./climb { Ibex }
import ./design { Design }
import ./gait { Delay, Gait, Limb }
import ./leg { Leg }
import ./session
import ./turn { Turn }

live committed = session.history.shown()

// A change that's still being made, such as a drag. It becomes one step of history when it ends.
var draft: Design? = none
pub live design = @draft else @committed

// A finger moves a slider as soon as it lands, though it may only be about to scroll the page.
pub var is_tentative = false

pub live cliff = cliffs[session.cliff_index]
pub live leg = @design.leg
pub live loose_pins = Assembly(@leg).loose_pins

// A half-built leg still turns, as far as it's built.
pub live turn = Turn(driven_part(@leg))
pub live ibex = Ibex { turn: @turn, gait: @design.gait }
pub live hoof_loop = @turn.hoof_loop()

pub fn draft_leg(changed: Leg) { @draft = Design { ..@design, leg: changed } }

pub fn draft_gait(gait: Gait) { @draft = Design { ..@design, gait } }

pub fn draft_delay(limb: Limb, delay: Delay) {
  var gait = copy @design.gait
  gait.delays[Int(limb)] = delay
  draft_gait(gait)
}

pub fn mark_tentative() { @is_tentative = true }

pub fn discard_draft() {
  @draft = none
  @is_tentative = false
}

pub fn commit() {
  @is_tentative = false
  finished = @draft.take() else return
  if finished != @committed { session.record(finished) }
}
