import ./cliffs { cliffs }
import ./ladders { attempt, ladder }
import ./notation { known_leg, read_gait, write_leg }

pub fn design_of(leg: Str, timing: Str = "90.270.0.180") -> Design {
  Design { leg: known_leg(leg), gait: read_gait(timing) else panic("the timing is mistyped") }
}

fn outcome(design: Design, cliff: Cliff, change: Change) -> Outcome? {
  if mark_for(design, cliff, change) is :tried(found, _, _) { found } else { none }
}

test "a trial changes one pin or one delay, and nothing else" {
  design = design_of("w11.3_a9.3_j25.31_r1.3_r2.3_h3", "1.2.3.4")
  expect changed(design, :move(3, 30, 26)) == design_of("w11.3_a9.3_j30.26_r1.3_r2.3_h3", "1.2.3.4")
  expect changed(design, :delay(:near_hind, 45)) == design_of(write_leg(design.leg), "1.2.45.4")
  expect changed(design, :move(1, 11, 3)) == design
}

test "a hole is barred if it's off the board, taken or past the pin's limits" {
  design = design_of("c11.3_a12.26_j98.-54_j16.26_r1.3_r2.3_r1.4_r2.4_h3")
  for (pin, x, y, bar) in [
    (3, 101, -54, Bar.off_the_board),
    (3, 98, -57, :off_the_board),
    (4, 12, 26, :hole_taken),
    (2, 16, 26, :hole_taken),
    (2, 15, 26, :past_limits),
    (2, 12, 29, :past_limits),
    (1, 14, 1, :past_limits),
  ] {
    expect mark_for(design, cliffs[0], :move(pin, x, y)) == :barred(bar)
  }

  for (pin, x, y) in [(3, 100, -56), (2, 14, 28), (1, 14, 0)] {
    expect changed(design, :move(pin, x, y)) succeeds
  }
}

test "a mark has its own leg's medals, cost and loop" {
  :tried(:summit(medals, _), cost, hoof_loop) =
    mark_for(Design(), cliffs[0], :move(1, 12, -4)) else panic("it isn't a summit")
  leg = known_leg("c12.-4_a2.22_j28.28_j46.6_r1.3_r2.3_r1.4_r3.4_h4")
  expect (medals, cost) == (2, 41) and hoof_loop == Turn(leg).hoof_loop()
}

test "a jam is a jam even if the ibex would fall first" {
  kite = "c10.0_a0.10_j30.30_r1.3_r2.3_h3"
  expect attempt(kite, :pronk, cliffs[0].ledges).ending == :fell
  expect outcome(design_of(kite, "0.0.0.0"), cliffs[0], :move(1, 10, 0)) == :jam(270)
}

test "a summit is a summit even if the leg would jam later" {
  // The fore hooves start at (12, 98), and come down to 97 before the jam at 14°.
  design = design_of("c12.0_a2.22_j12.14_r1.3_r2.3_h3", "0.0.0.0")
  low_cliff = Cliff { ..cliffs[0], ledges: ladder([97]) }
  expect Turn(design.leg).jam_angle() == 14
  expect outcome(design, low_cliff, :move(1, 12, 0)) is some(:summit(3, _))
}

test "icicles can end a climb that never left the ground" {
  var ledges = ladder([90, 900], left: -40, right: -1)
  ledges[1].has_icicles = true
  icy_cliff = Cliff { ..cliffs[0], ledges }
  expect outcome(design_of("c10.0_h1"), icy_cliff, :move(1, 10, 0)) == :ledge(0, true)
  expect outcome(design_of("c10.0_h1"), icy_cliff, :move(1, 5, 0)) == :ledge(0, false)
}
