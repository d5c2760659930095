// The climb that's being shown, and how far it has got.
import ./climb { Climb }
import ./notebook { Design }
import ./workshop

pub const ticks_per_second = 180.0

// After its last tick, the ibex takes this long to hop onto the summit or tumble to the ground.
const finale_ticks = 190

pub type Phase = waiting | climbing | finished

pub var phase = Phase.waiting
pub var climb: Climb? = none
var clock = 0.0

live last_tick = @climb?.last_tick() else 0
pub live tick = @clock.to_int_clamped(0, @last_tick)

// This goes from 0 to 1 during the finale.
pub live finale = ((@clock - F64(@last_tick)) / F64(finale_ticks)).clamp(0.0, 1.0)

pub live stance = if @climb is some(climb) {
  climb.stances[@tick]
} else {
  workshop.ibex.first_stance()
}

pub live can_start = workshop.loose_pins.is_empty() and workshop.leg.hoof is not none

// Whether the design on the board has changed since this climb began.
pub live is_outdated = @climb is some(climb)
  and Design { leg: climb.ibex.turn.leg, gait: climb.ibex.gait } != workshop.design

pub fn seconds(ticks: Int) -> Text { "{(F64(ticks) / ticks_per_second).to_fixed(1)} s" }

pub fn start() {
  if not @can_start { return }
  @climb = Climb(workshop.ibex, workshop.cliff.ledges)
  @clock = 0.0
  @phase = :climbing
}

pub fn reset() {
  @climb = none
  @clock = 0.0
  @phase = :waiting
}

pub fn finish() {
  @clock = F64(@last_tick + finale_ticks)
  @phase = :finished
}

fn advance(ticks: F64) {
  @clock += ticks
  if @finale == 1.0 { finish() }
}

task play {
  run while @phase == :climbing

  var last_frame = await Window.next_frame()
  loop {
    now = await Window.next_frame()

    // A hidden tab gets no frames, so a long gap counts as a short one.
    advance(min(now - last_frame, 100.0) / 1000.0 * ticks_per_second)
    last_frame = now
  }
}

task drop_outdated_climb {
  run while @is_outdated

  reset()
}
