// Gerald, the climber. He lurches up and slips back, and gets to the top exactly on time.
import math { tau }
import ./cliffs { Cliff }
import ./geometry { in_cm }

// His hands are this far above his boots, in centimeters.
pub const reach = 84.0

const ticks_per_lurch = 280

pub data Struggle { height: F64, lurch: Size, is_slipping: Bool, is_on_top: Bool }

pub fn struggle(cliff: Cliff, tick: Size) -> Struggle {
  lurches = F64(cliff.climber_ticks / ticks_per_lurch)
  done = lurches * min(F64(tick) / F64(cliff.climber_ticks), 1.0)
  share = (done + 0.3 * (done * tau).sin()) / lurches
  Struggle {
    height: share * (in_cm(cliff.summit().y) - reach),
    lurch: done.to_int_clamped(0, 100),
    is_slipping: 0.35 < done.floor_mod(1.0) < 0.65,
    is_on_top: tick >= cliff.climber_ticks,
  }
}
