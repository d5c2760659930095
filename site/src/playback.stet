// The climb that's being shown, and how far it has got.
import ./bests { win_of }
import ./climb { Climb }
import ./clock { ticks_per_second }
import ./medals { score_of }
import ./miss { miss_in }
import ./session
import ./workshop

// After its last tick, the ibex takes this long to hop onto the summit or tumble to the ground. It
// then rests there for a moment.
const finale_ticks = 190
const resting_ticks = 80

// A replay starts this long before the miss, and runs in slow motion.
const lead_in_ticks = 140
const replay_speed = 0.35

pub type Phase = waiting | climbing | replaying | paused

pub var phase = Phase.waiting
pub var climb: Climb? = none
var clock = 0.0

// The miss is kept back until the fall has been seen.
pub live miss = if @phase != :climbing and @climb is some(climb) { miss_in(climb) } else { none }

live last_tick = @climb?.last_tick() else 0
pub live tick = @clock.to_int_clamped(0, @last_tick)

// This goes from 0 to 1 during the finale.
pub live finale = ((@clock - F64(@last_tick)) / F64(finale_ticks)).clamp(0.0, 1.0)

pub live stance = if @climb is some(climb) {
  climb.stances[@tick]
} else {
  workshop.ibex.first_stance()
}

pub live can_start = workshop.loose_pins.is_empty() and workshop.leg.hoof is not none

// The ibex that would set off is the one on the board.
tested claim if @can_start { workshop.ibex.design() == workshop.design }

// As soon as the ibex is seen on the summit, its score is in the records of the cliff that it
// climbed.
tested claim if @climb is some(climb) and @tick == @last_tick and score_of(climb) is some(score) {
  climb.ledges == workshop.cliff.ledges
    and session.bests.get(session.cliff_index) is some(best)
    and best.record.ticks <= score.ticks
    and best.record.cost <= score.cost
}

// Whether the player has changed the design since this climb began.
live is_outdated = @climb is some(climb) and climb.ibex.design() != workshop.intended

pub live has_new_loop = @climb is some(climb)
  and climb.ibex.turn.leg != workshop.leg
  and not workshop.hoof_loop.is_empty()

pub fn start() {
  if not @can_start { return }
  @climb = Climb(workshop.ibex, workshop.cliff.ledges)
  @clock = 0.0
  @phase = :climbing
}

pub fn reset() {
  @climb = none
  @clock = 0.0
  @phase = :waiting
}

pub fn finish() {
  @phase = :paused
  run_on_to(F64(@miss?.tick else (@last_tick + finale_ticks)))
}

// A win counts from its last tick, since the player may not wait for the finale.
pub fn run_on_to(moment: F64) {
  had_ended = @tick == @last_tick
  @clock = moment
  if had_ended or @tick < @last_tick { return }
  if @climb is some(climb) and win_of(climb) is some(win) { session.add_win(win) }
}

pub fn replay() {
  moment = @miss?.tick else return
  @clock = F64(max(moment - lead_in_ticks, 0))
  @phase = :replaying
}

pub fn scrub_to(moment: Int) {
  @clock = F64(moment)
  @phase = :paused
}

fn advance(ticks: F64) {
  if @miss is some(miss) {
    @clock += ticks * replay_speed
    if @tick >= miss.tick { scrub_to(miss.tick) }
    return
  }

  run_on_to(@clock + ticks)
  if @clock >= F64(@last_tick + finale_ticks + resting_ticks) {
    finish()
    replay()
  }
}

task play {
  run while @phase == :climbing or @phase == :replaying

  var last_frame = await Window.next_frame()
  loop {
    now = await Window.next_frame()

    // A hidden tab gets no frames, so a long gap counts as a short one.
    advance(min(now - last_frame, 100.0) / 1000.0 * ticks_per_second)
    last_frame = now
  }
}

// A miss stays up, so that the player can fit the loop to the ledge as they edit.
task drop_outdated_climb {
  run while @is_outdated and @miss is none

  reset()
}
