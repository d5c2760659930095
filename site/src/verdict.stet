// Puts a jam, or the end of a climb, into words.
import ./cliffs { Cliff }
import ./climb { Climb }
import ./clock { seconds, shown_time }
import ./geometry { cm, in_cm }
import ./ledges { summit_number }
import ./medals { Score }
import ./miss { Fault, Miss }
import ./turn { Cause }

pub fn headline(climb: Climb) -> Text {
  match climb.ending {
    :summit => "Summit in {seconds(climb.last_tick())}!"
    :fell => "It lost its footing"
    :stalled => "It got no higher, and ran down"
    :jammed(angle) => "It jammed at {angle}°"
    :struck(_, _) => "It hit the icicles"
  }
}

pub table jam_reason(cause: Cause) -> Str {
  :stretch        => "The red rods can go no further."
  :snap           => "A rod would snap across."
  :more_turns     => "It needs more than one turn to come home, if it ever does."
  :too_many_knees => "Too many knees come into line for the game to work it out."
}

pub fn jam_report(cause: Cause) -> Text {
  match cause {
    :stretch => "Rods never stretch. Try a shorter crank, or move the pin where the red rods meet."
    :snap => "{jam_reason(cause)} Keep the two pins that hold a knee from passing so close."
    :more_turns | :too_many_knees =>
      "{jam_reason(cause)} Move a pin, so that fewer rods come into line."
  }
}

pub fn race_result(cliff: Cliff, score: Score) -> Text {
  lead = (shown_time(cliff.climber_ticks) - shown_time(score.ticks)).abs()
  margin = if lead == 0.0 { "a whisker" } else { "{lead} s" }
  if score.ticks < cliff.climber_ticks {
    "You beat Gerald by {margin}."
  } else {
    "Gerald beat you by {margin}."
  }
}

pub fn budget_result(cliff: Cliff, score: Score) -> Text {
  standing = if score.cost <= cliff.budget { "within" } else { "{score.cost - cliff.budget} over" }
  "At {score.cost} cogs, the leg is {standing} budget."
}

pub fn gap_text(miss: Miss) -> Text {
  if miss.gap() < cm / 10 { "under 1 mm" } else { "{in_cm(miss.gap()).to_fixed(1)} cm" }
}

pub fn account(climb: Climb, miss: Miss) -> Text {
  ledge = if miss.ledge == summit_number(climb.ledges) {
    "the summit"
  } else {
    "ledge {miss.ledge}"
  }

  event = match miss.fault(climb) {
    :too_low => "was {gap_text(miss)} too low for {ledge}"
    :too_near => "came down {gap_text(miss)} short of {ledge}"
    :too_far => "came down {gap_text(miss)} beyond {ledge}"
    :too_high => "got no closer than {gap_text(miss)} above {ledge}"
    :rising => "was still rising, {gap_text(miss)} from {ledge}"
    :icicles => "came up under {ledge}"
  }

  "The {miss.limb.label.lower_ascii()} hoof {event}."
}

pub fn advice(climb: Climb, miss: Miss) -> Text {
  remedy(miss.fault(climb), miss.is_mistimed(climb))
}

table remedy(fault: Fault, is_mistimed: Bool) -> Str {
  :icicles  | _    => "Keep the upstroke out of the lane, or shift that leg’s timing."
  :rising   | _    => "All four hooves were on their way up. Stagger their timing."
  :too_low  | true => "Its loop clears the ledge, but at the wrong moment. Make it taller, or change the timing."
  _         | true => "Its loop crosses the ledge, but at the wrong moment. Try other timing."
  :too_low  | _    => "Make the loop taller."
  :too_near | _    => "Push the downstroke further out."
  :too_far  | _    => "Bring the downstroke closer in."
  :too_high | _    => "Make the loop reach lower."
}
