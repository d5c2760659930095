// The camera glides toward whatever there is to look at.
import ./climb { Climb }
import ./geometry { cm, in_cm }
import ./miss { Miss }
import ./playback
import ./staging { Placement, Shot, close_up, following, place_ibex, whole_cliff }
import ./workshop

// The camera covers about two thirds of the way that's left in this time.
const lag_ms = 260.0

pub live placement = if playback.climb is some(climb) {
  place_ibex(climb, playback.tick, playback.finale)
} else {
  Placement { y: in_cm(playback.stance.height) }
}

live target = if playback.phase == :waiting {
  whole_cliff(workshop.cliff)
} else if playback.climb is some(climb)
    and playback.miss is some(miss)
    and is_close_to(climb, miss) {
  close_up(climb, miss)
} else {
  following(@placement)
}

// The player may have scrubbed to a moment when the ibex was somewhere else altogether.
fn is_close_to(climb: Climb, miss: Miss) -> Bool {
  (playback.stance.height - climb.stances[miss.tick].height).abs() < 50 * cm
}

pub var shot: Shot = whole_cliff(workshop.cliff)

task glide {
  run while not @shot.is_near(@target)

  is_instant = Window.matches_media("(prefers-reduced-motion: reduce)")
  var last_frame = await Window.next_frame()
  loop {
    now = await Window.next_frame()
    share = if is_instant { 1.0 } else { 1.0 - ((last_frame - now) / lag_ms).exp() }
    @shot = @shot + (@target - @shot) * share
    last_frame = now
  }
}
