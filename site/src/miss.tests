import ./cliffs { cliffs }
import ./gait { Gait, Preset }
import ./ladders { attempt, ladder, wheel }
import ./climb { Ibex }
import ./notation { known_leg }
import ./patterns { Pattern }
import ./turn { Turn }

fn miss_of(climb: Climb) -> Miss { miss_in(climb) else panic("there's no miss") }

// While the ibex sits, its fore hooves go round a circle of 30 cm whose middle is 84 cm up.

test "a ledge above the loop is missed at the loop's top" {
  climb = attempt(wheel, :pronk, ladder([120, 900]))
  miss = miss_of(climb)
  expect (miss.limb, miss.ledge, miss.fault(climb)) == (:near_fore, 1, :too_low)
  expect miss.gap() / 100 == 60 and not miss.is_mistimed(climb)
  expect miss.placed_loop(climb)[0] == Point { x: 0, y: 114_000 }
}

test "a ledge beyond the loop is missed at the loop's side" {
  climb = attempt(wheel, :pronk, ladder([84, 900], left: 33))
  miss = miss_of(climb)
  expect miss.fault(climb) == :too_near and miss.gap() == 3000
  expect miss.hoof == Point { x: 30_000, y: 84_000 }
    and miss.target == Point { x: 33_000, y: 84_000 }
}

test "a ledge that the hoof only rises past is measured from the way down" {
  climb = attempt(wheel, :pronk, ladder([84, 900], left: -35, right: 26))
  miss = miss_of(climb)
  expect miss.fault(climb) == :too_far and miss.gap() == 4000
}

test "a hoof that's nearest while it's over the ledge, and then slips past its end, is short of it" {
  climb = attempt("w11.0_a2.22_j28.28_j64.11_r1.3_r2.3_r1.4_r3.4_h4", :trot, cliffs[6].ledges)
  miss = miss_of(climb)
  expect miss.hoof == miss.target.raised(309) and miss.fault(climb) == :too_near
}

test "a ledge that the fore hooves have used can still be missed by a hind one" {
  climb = attempt(wheel, :walk, ladder([70, 99, 300]))
  expect climb.highest_ledge(climb.last_tick()) == 2
  miss = miss_of(climb)
  expect (miss.limb, miss.ledge, miss.fault(climb)) == (:near_hind, 2, :too_high)
}

test "whichever hoof came closest is the one that's blamed" {
  // This is a walk, and then a walk with the near and far sides swapped.
  leg = known_leg("c10.0_a2.22_j28.28_j48.6_r1.3_r2.3_r1.4_r3.4_h4")
  (gait, limb) =
    each((Preset.walk.gait, Limb.far_fore), (Gait { delays: [270, 90, 180, 0] }, Limb.near_fore))
  climb = Climb(Ibex { turn: Turn(leg), gait }, cliffs[1].ledges)
  miss = miss_of(climb)
  expect climb.ending == :fell and (miss.limb, miss.ledge, miss.fault(climb)) == (limb, 3, :too_low)
  expect (miss.gap() + 50) / 100 == 9
}

test "a loop that comes down onto the ledge puts the blame on the timing" {
  climb = attempt(wheel, :pronk, ladder([70, 99, 135, 160, 200]))
  expect miss_of(climb).is_mistimed(climb)
}

test "a fall has a miss even if every hoof was rising all through it" {
  climb = attempt("c-5.10_a2.16_j79.-55_r1.3_r2.3_h3", :pronk, cliffs[0].ledges)
  miss = miss_of(climb)
  expect climb.ending == :fell
    and miss.fault(climb) == :rising
    and miss.placed_loop(climb).has(miss.hoof)
}

test "every failed climb has a miss, whose hoof is on the loop that's drawn" {
  pattern = each(Pattern.rocker, Pattern.apprentice, Pattern.chebyshev, Pattern.jansen)
  climb =
    attempt(pattern.notation, each(Preset.walk, Preset.pronk), cliffs[each(1..cliffs.size)].ledges)
  miss = miss_of(climb)
  expect miss.placed_loop(climb).has(miss.hoof)
}

type Nudge = Int where -7 <= it <= 7

test "any four-bar leg and timing gets an explanation" (
  crank: Nudge,
  anchor: Nudge,
  hoof: (Nudge, Nudge),
  gait: Gait,
  cliff: u8,
) {
  pins = "c7.{crank}_a{anchor}.22_j28.28_j{50 + 3 * hoof.0}.{5 * hoof.1}"
  turn = Turn(known_leg("{pins}_r1.3_r2.3_r1.4_r3.4_h4"))
  climb = Climb(Ibex { turn, gait }, cliffs[Int(cliff) % cliffs.size].ledges)
  if climb.ending is :summit | :jammed(_) { return }

  miss = miss_of(climb)
  expect miss.ledge > 0 and miss.placed_loop(climb).has(miss.hoof)
  expect climb.stances[miss.tick].hooves[Int(miss.limb)].grip != miss.ledge
}
