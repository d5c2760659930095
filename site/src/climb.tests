import ./cliffs { cliffs }
import ./ladders { attempt, ladder, wheel }
import ./notation { known_leg }

test "the climb is won as a hoof comes down on the last ledge" {
  // The fore axle sits at 84 cm, so its hoof is down to 99 cm when the crank has turned by 60°.
  climb = attempt(wheel, :pronk, ladder([99]))
  expect climb.ending == :summit and climb.last_tick() == 60
}

test "a limb sets off later by its delay" {
  expect attempt(wheel, :walk, ladder([99])).last_tick() == 90 + 60
}

test "a hoof hauls the body up by as much as it comes down" {
  climb = attempt(wheel, :pronk, ladder([99, 900]))
  expect climb.stances[180].height == (34 + 45) * cm
  expect climb.highest_ledge(59) == 0 and climb.highest_ledge(60) == 1
}

test "the same leg falls when all four move together, and gets up when they take turns" {
  ledges = ladder([70, 99, 135, 160, 200])
  expect attempt(wheel, :pronk, ledges).ending == :fell
  expect attempt(wheel, :walk, ledges).ending == :summit
}

test "a fall is over once the body has dropped 12 cm" {
  climb = attempt(wheel, :pronk, ladder([99, 900]))
  heights = climb.stances.map(stance => stance.height).reversed()
  expect heights[0] < (79 - 12) * cm <= heights[1]
}

test "an ibex that gets nowhere runs down after two turns" {
  climb = attempt(wheel, :walk, ladder([900]))
  expect climb.ending == :stalled and climb.last_tick() == 720
}

test "the first limb to get to the jam stops the climb there" {
  climb = attempt("c10.0_a0.16_j5.0_r1.3_r2.3_h3", :walk, ladder([900]))
  expect climb.ending == :jammed(21) and climb.last_tick() == 21
}

test "a jam waits for the first limb to set off" {
  turn = Turn(known_leg("c10.0_a0.16_j5.0_r1.3_r2.3_h3"))
  climb = Climb(Ibex { turn, gait: Gait { delays: [90, 75, 200, 40] } }, ladder([900]))
  expect climb.ending == :jammed(21) and climb.last_tick() == 40 + 21
}

test "a hoof that comes up into icicles ends the climb" {
  var ledges = ladder([99, 900], left: -40, right: -1)
  ledges[1].has_icicles = true
  climb = attempt(wheel, :pronk, ledges)
  expect climb.ending == :struck(:near_fore, 1) and climb.last_tick() == 300
}

test "a fast hoof isn't lifted onto a ledge that it passed beneath" {
  // In one tick the hind hooves go from 21 cm out to 35 cm, below the corner of ledge 3 at 33 cm.
  climb = attempt("w-4.-7_a-11.-4_j62.29_r1.3_r2.3_h3", :bound, cliffs[0].ledges)
  expect climb.stances[300].hooves.all(hoof => hoof.grip != 3)
}
