// The pattern book, whose legs a player can start from.
import ./leg { Leg }
import ./notation { known_leg }

const strandbeest = "c3.10_a5.-26_j-21.-15_j32.-21_j-7.-51_j19.-43_j63.-34"
  + "_r1.3_r2.3_r1.4_r2.4_r2.5_r3.5_r5.6_r4.6_r4.7_r6.7_h7"

pub table Pattern | label: Str             | notation: Str {
  bare_crank      | "A bare crank"         | "c10.0"
  rocker          | "The rocker"           | "c7.0_a6.-24_j44.-20_r1.3_r2.3_h3"
  apprentice      | "The apprentice’s leg" | "c7.0_a2.22_j28.28_j46.6_r1.3_r2.3_r1.4_r3.4_h4"
  chebyshev       | "Chebyshev’s lambda"   | "c0.-10_a0.20_j20.5_j40.20_r1.3_r2.3_r1.4_r3.4_h4"
  jansen          | "Jansen’s strandbeest" | strandbeest
}

pub fn Pattern.leg(self) -> Leg { known_leg(@notation) }
