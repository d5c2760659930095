// Puts the Scout's marks into words.
import ./clock { seconds }
import ./survey { Survey }
import ./trial { Bar, Change, Outcome }

pub fn describe(survey: Survey, change: Change) -> Text {
  findings = match survey.marks.get(change) {
    none => "not tried yet"
    some(:barred(bar)) => "barred, since {bar_reason(bar)}"
    some(:tried(outcome, cost, _)) => "{outcome_text(outcome)}, {cost} cogs"
  }

  "{place(change)}: {findings}"
}

pub fn conclusion(survey: Survey) -> Text {
  best = survey.best() else return "Scouting…"
  if best == survey.present {
    "Nothing here does better."
  } else {
    "Best is {describe(survey, best)}."
  }
}

fn place(change: Change) -> Text {
  match change {
    :move(_, x, y) => "({x}, {y})"
    :delay(_, degrees) => "{degrees}°"
  }
}

table bar_reason(bar: Bar) -> Str {
  :off_the_board => "it’s off the board"
  :hole_taken    => "another pin has it"
  :past_limits   => "it’s past this pin’s limits"
}

fn outcome_text(outcome: Outcome) -> Text {
  match outcome {
    :summit(medals, ticks) => "summit in {seconds(ticks)}, {medals.with_noun("medal")}"
    :jam(angle) => "jams at {angle}°"
    :ledge(highest, hit_icicles) => {
      reached = if highest == 0 { "the ground" } else { "ledge {highest}" }
      if hit_icicles { "{reached}, then icicles" } else { reached }
    }
  }
}
