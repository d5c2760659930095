import ./cliffs { cliffs }
import ./climb { Ibex }
import ./gait { Gait }
import ./ladders { attempt, ladder, wheel }
import ./notation { known_leg }
import ./patterns { Pattern }
import ./turn { Turn }

// These are spoilers. There's one for each cliff.
const solutions: List<(Text, Gait)> = [
  ("w3.1_a10.9_j32.20_r1.3_r2.3_h3", Gait { delays: [5, 185, 250, 95] }),
  ("c11.3_a9.3_j25.31_r1.3_r2.3_h3", Gait { delays: [280, 200, 30, 145] }),
  ("w4.2_a14.14_j63.38_r1.3_r2.3_h3", Gait { delays: [70, 295, 200, 100] }),
  ("c10.0_a8.-14_j52.-23_r1.3_r2.3_h3", Gait { delays: [90, 255, 5, 150] }),
  ("w0.5_a7.-6_j7.-1_j45.-13_r1.3_r2.3_r1.4_r3.4_h4", Gait { delays: [70, 235, 310, 120] }),
  ("w-3.4_a4.11_j54.-9_r1.3_r2.3_h3", Gait { delays: [350, 195, 130, 285] }),
  ("w2.-3_a-1.12_j-2.5_j61.-5_r1.3_r2.3_r1.4_r3.4_h4", Gait { delays: [280, 45, 100, 140] }),
]

test "every medal on every cliff can be won" {
  index = each(0..cliffs.size)
  (leg, gait) = solutions[index]
  climb = Climb(Ibex { turn: Turn(known_leg(leg)), gait }, cliffs[index].ledges)
  expect medals_for(cliffs[index], score_of(climb)) == [:summit, :swift, :thrifty]
}

test "each of the early cliffs is won by taking its hint and moving one pin" {
  (index, leg) = each(
    (1, "c11.0_a2.16_j28.28_j46.6_r1.3_r2.3_r1.4_r3.4_h4"),
    (2, "c7.0_a6.-24_j74.-35_r1.3_r2.3_h3"),
    (3, "c0.-10_a0.20_j20.5_j52.22_r1.3_r2.3_r1.4_r3.4_h4"),
  )
  expect attempt(leg, :walk, cliffs[index].ledges).ending == :summit
}

test "every pattern turns freely, and none gets up any cliff but the first as it stands" {
  pattern = Pattern.all[each(0..Pattern.all.size)]
  expect Turn(pattern.leg()).jam_angle() is none
  for cliff in cliffs[1..] {
    expect attempt(pattern.notation, :walk, cliff.ledges).ending != :summit
  }
}

test "each cliff's ledges go up, by uneven steps" {
  ledges = cliffs[each(0..cliffs.size)].ledges
  gaps = List.filled_by(ledges.size - 1, index => ledges[index + 1].y - ledges[index].y)
  expect gaps.all(gap => gap > 0) and Set.of(gaps).size >= 4
}

test "a tie with the budget earns its medal, but a tie with the climber doesn't" {
  // This leg costs 18 cogs, and takes 60 ticks.
  climb = attempt(wheel, :pronk, ladder([99]))
  expect medals_for(Cliff { ..cliffs[0], budget: 18, climber_ticks: 60 }, score_of(climb))
    == [:summit, :thrifty]
  expect medals_for(Cliff { ..cliffs[0], budget: 17, climber_ticks: 61 }, score_of(climb))
    == [:summit, :swift]
}
