// The design that's on the board, and all that follows from it.
import json
import page
import widgets/toasts
import ./assembly { Assembly, driven_part }
import ./bests { Win }
import ./cliffs { cliffs }
import ./design { Design }
import ./editor
import ./history { History }
import ./climb { Ibex }
import ./gait { Delay, Gait, Limb }
import ./leg { Leg }
import ./saving/saves { saves }
import ./turn { Turn }

live saved = saves(on.outside_change: hear_other_tab())
pub live bests = @saved.ledger.bests.by_cliff

// Each tab has its own cliff open.
pub var cliff_index = @saved.ledger.open_cliff.clamp(0, cliffs.size - 1)

pub var history = caught_up(@cliff_index, last_history(@cliff_index))
live committed = @history.shown()

// An edit starts from the design that's saved, so it can't wipe out work that this tab hasn't seen.
tested claim if @saved.ledger.designs.get(@cliff_index) is some(latest) { @history.own() == latest }

// The other cliffs that have something to undo or redo.
var shelved = Map<Int, History>()

// A change that's still being made, such as a drag. It becomes one step of history when it ends.
var draft: Design? = none
pub live design = @draft else @committed

// A finger moves a slider as soon as it lands, though it may only be about to scroll the page.
pub var is_tentative = false

pub live cliff = cliffs[@cliff_index]
pub live leg = @design.leg
pub live loose_pins = Assembly(@leg).loose_pins

// A half-built leg still turns, as far as it's built.
pub live turn = Turn(driven_part(@leg))
pub live ibex = Ibex { turn: @turn, gait: @design.gait }
pub live hoof_loop = @turn.hoof_loop()

pub fn draft_leg(changed: Leg) { @draft = Design { ..@design, leg: changed } }

pub fn draft_gait(gait: Gait) { @draft = Design { ..@design, gait } }

pub fn draft_delay(limb: Limb, delay: Delay) {
  var gait = copy @design.gait
  gait.delays[Int(limb)] = delay
  draft_gait(gait)
}

pub fn mark_tentative() { @is_tentative = true }

pub fn discard_draft() {
  @draft = none
  @is_tentative = false
}

pub fn commit() {
  @is_tentative = false
  finished = @draft.take() else return
  if finished == @committed { return }
  take_step(it => it.record(finished))
}

pub fn step_back() {
  if @history.can_undo() { take_step(it => it.undo()) }
}

pub fn step_forward() {
  if @history.can_redo() { take_step(it => it.redo()) }
}

fn take_step(step: fn(edit History)) {
  // A tab that was asleep hears nothing of steps that ended on the design that they began from.
  catch_up()
  step(edit @history)

  // The history goes first, so that it's there when another tab hears of the design.
  is_kept = store_history([:local, :session])
  @saved.draw(@cliff_index, @history.own())
  if not is_kept and not @saved.has_failed {
    toasts.show("This browser couldn’t save your steps to undo.", kind: :error)
  }
}

pub fn open_cliff(index: Int) {
  keep_for_this_tab()
  if @history.can_undo() or @history.can_redo() { @shelved[@cliff_index] = @history }
  @cliff_index = index
  @history = caught_up(index, @shelved.swap_remove(index) else last_history(index))
  @saved.open(index)
}

fn hear_other_tab() {
  catch_up()
  keep_for_this_tab()
}

fn catch_up() {
  before = copy @history.own()
  @history = caught_up(@cliff_index, @history)
  if @history.own() != before { editor.cancel() }
}

// Another tab's change is a step of history here, so neither tab's work is lost.
fn caught_up(index: Int, take steps: History) -> History {
  latest = @saved.ledger.designs.get(index) else return steps
  steps.catch_up(load_history(:local, index) else History(latest), latest)
  steps
}

// Two tabs' histories can differ, so each keeps its own for a reload. A new tab starts from the one
// that was saved with the cliff's design.
fn last_history(index: Int) -> History {
  load_history(:session, index)
    else load_history(:local, index)
    else History(@saved.ledger.design_for(index))
}

fn load_history(area: page.StorageArea, index: Int) -> History? {
  json.try_decode<History>(try Storage.get(area, "history/{index}"))
}

// A cliff with no design of its own keeps nothing, and so goes on following the one before.
fn keep_for_this_tab() {
  if @saved.ledger.designs.has(@cliff_index) { _ = store_history([:session]) }
}

fn store_history(areas: [page.StorageArea]) -> Bool {
  text = json.encode(@history.kept())
  areas.all(area => Storage.set(area, "history/{@cliff_index}", text))
}

pub fn borrow(other: Design) { @history.borrow(other) }

// Once a cliff is won, a design that was carried over from an earlier one belongs to it too.
pub fn add_win(win: Win) {
  @saved.add_win(@cliff_index, win)
  @saved.carry(@cliff_index, @history.own())
}
