// Cliffs and legs that are simple enough to work out by hand.
import ./climb { Climb, Ibex }
import ./footing { Ledge }
import ./gait { Preset }
import ./geometry { cm }
import ./notation { known_leg }
import ./turn { Turn }

// This hoof goes round a circle of 30 cm about the axle, starting from the top.
pub const wheel = "c0.10_j0.30_r0.2_r1.2_h2"

// The ground, and then ledges at these heights in centimeters.
pub fn ladder(heights: [Int], left: Int = 0, right: Int = 40) -> List<Ledge> {
  ground: List<Ledge> = [Ledge { y: 0, left: -500 * cm, right: 500 * cm }]
  ground + heights.map(y => Ledge { y: y * cm, left: left * cm, right: right * cm })
}

pub fn attempt(leg: Str, preset: Preset, ledges: [Ledge]) -> Climb {
  Climb(Ibex { turn: Turn(known_leg(leg)), gait: preset.gait }, ledges)
}
