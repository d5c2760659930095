// The design that's on the board, and all that follows from it.
import ./assembly { Assembly, driven_part }
import ./cliffs { cliffs }
import ./climb { Ibex }
import ./design { Design }
import ./gait { Delay, Gait, Limb }
import ./leg { Leg }
import ./session
import ./turn { Turn }

live committed = session.history.shown()

// A change that's still being made, such as a drag. It becomes one step of history when it ends.
data Draft {
  design: Design,

  // A finger moves a slider as soon as it lands, though it may only be about to scroll the page.
  is_tentative: Bool,
}

var draft: Draft? = none
pub live design = @draft?.design else @committed

// The design without any change that the player may not have meant.
pub live intended = if @draft is some(draft) and draft.is_tentative { @committed } else { @design }

pub live cliff = cliffs[session.cliff_index]
pub live leg = @design.leg
pub live loose_pins = Assembly(@leg).loose_pins

// A half-built leg still turns, as far as it's built.
pub live turn = Turn(driven_part(@leg))
pub live ibex = Ibex { turn: @turn, gait: @design.gait }
pub live hoof_loop = @turn.hoof_loop()

// All that's drafted from now until it's committed or discarded is tentative.
pub fn begin_tentative_draft() { @draft = Draft { design: @design, is_tentative: true } }

fn redraft(changed: Design) {
  @draft = Draft { design: changed, is_tentative: @draft?.is_tentative == true }
}

pub fn draft_leg(changed: Leg) { redraft(Design { ..@design, leg: changed }) }

pub fn draft_gait(gait: Gait) { redraft(Design { ..@design, gait }) }

pub fn draft_delay(limb: Limb, delay: Delay) {
  var gait = copy @design.gait
  gait.delays[Int(limb)] = delay
  draft_gait(gait)
}

pub fn discard_draft() { @draft = none }

pub fn commit() {
  finished = @draft.take()?.design else return
  if finished != @committed { session.record(finished) }
}
