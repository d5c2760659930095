import ./cliffs { cliffs }
import ./footing { Ledge }
import ./ladders { attempt, ladder, wheel }
import ./miss { miss_in }

fn explanation(ledges: [Ledge]) -> Text {
  climb = attempt(wheel, :pronk, ledges)
  miss = miss_in(climb) else panic("there's no miss")
  "{headline(climb)}. {account(climb, miss)} {advice(climb, miss)}"
}

expect explanation(ladder([120]))
  == "It got no higher, and ran down. The near fore hoof was 6.0 cm too low for the summit. "
    + "Make the loop taller."

expect explanation(ladder([84, 900], right: 26))
  == "It got no higher, and ran down. The near fore hoof came down 4.0 cm beyond ledge 1. "
    + "Bring the downstroke closer in."

test "icicles are blamed on the upstroke" {
  var ledges = ladder([99, 900], left: -40, right: -1)
  ledges[1].has_icicles = true
  expect explanation(ledges)
    == "It hit the icicles. The near fore hoof came up under ledge 1. "
      + "Keep the upstroke out of the lane, or shift that leg’s timing."
}

fn tenths_in(time: Str) -> Int {
  time.replace(".", "").replace(" s", "").to_int() else panic("no time")
}

test "for every time up to 30 s, the margin is the difference of the times shown" {
  for cliff in cliffs {
    for ticks in 1..=5400 {
      lead = (tenths_in(seconds(ticks)) - tenths_in(seconds(cliff.climber_ticks))).abs()
      margin = if lead == 0 { "a whisker" } else { "{lead / 10}.{lead % 10} s" }
      result = if ticks < cliff.climber_ticks { "You beat Gerald" } else { "Gerald beat you" }
      expect race_result(cliff, Score { ticks, cost: 40 }) == "{result} by {margin}."
    }
  }
}
