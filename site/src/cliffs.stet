// The cliffs, from the easiest to the hardest.
import ./footing { Ledge }
import ./geometry { cm }
import ./ledges { has_summit, shelves_of, summit_of }

// The weather only sets the colors.
pub type Weather = morning | desert | sunset | mist | frost | dawn | night

pub data Cliff {
  name: Text,
  hint: Text,
  weather: Weather,

  // A leg that costs no more than this earns a medal.
  budget: Int,

  // How long the climber takes to get to the top.
  climber_ticks: Int,

  // The first is the ground, and the last is the summit.
  ledges: List<Ledge>,
} where has_summit(ledges)

pub fn Cliff.summit(self) -> Ledge { summit_of(@ledges) }

// The left and right edges of the strip that holds all the ledges below the summit.
pub fn Cliff.lane(self) -> (Int, Int) {
  shelves = shelves_of(@ledges)
  (shelves.map(shelf => shelf.left).min() else 0, shelves.map(shelf => shelf.right).max() else 0)
}

fn ledge(y: Int, left: Int, right: Int) -> Ledge {
  Ledge { y: y * cm, left: left * cm, right: right * cm }
}

fn icy(y: Int, left: Int, right: Int) -> Ledge {
  Ledge { ..ledge(y, left, right), has_icicles: true }
}

fn top(y: Int, left: Int) -> Ledge { ledge(y, left, 2000) }

const ground = ledge(0, -2000, 2000)

pub const cliffs: List<Cliff> = [
  Cliff {
    name: "Kid’s Steps",
    hint: "The ibex gets four copies of the leg on the board, and each hoof has to come down onto "
      + "the ledges. Try it as it is. Then lengthen the crank, for a taller loop.",
    weather: :morning,
    budget: 32,
    climber_ticks: 990,
    ledges: [
      ground, ledge(27, 32, 50), ledge(66, 29, 52), ledge(100, 33, 54),
      ledge(133, 26, 50), ledge(165, 30, 53), ledge(202, 29, 51), top(230, 33),
    ],
  },
  Cliff {
    name: "Giant’s Stair",
    hint: "The gaps are huge. Bring the anchor nearer the axle, and the leg swings further.",
    weather: :desert,
    budget: 34,
    climber_ticks: 1260,
    ledges: [
      ground, ledge(32, 28, 50), ledge(73, 25, 53), ledge(112, 27, 50),
      ledge(175, 22, 54), ledge(217, 27, 49), ledge(283, 24, 54), top(324, 28),
    ],
  },
  Cliff {
    name: "Long Reach",
    hint: "The rock is a long way off, and long rods cost more. The pattern book’s rocker needs only two.",
    weather: :sunset,
    budget: 44,
    climber_ticks: 1260,
    ledges: [
      ground, ledge(30, 60, 80), ledge(64, 63, 82), ledge(106, 61, 79),
      ledge(138, 64, 84), ledge(184, 62, 80), ledge(222, 64, 83), ledge(268, 60, 80),
      ledge(305, 63, 82), top(350, 62),
    ],
  },
  Cliff {
    name: "The Needle",
    hint: "These ledges are barely a hoof wide, so the downstroke has to be almost straight. "
      + "Chebyshev knew how.",
    weather: :mist,
    budget: 42,
    climber_ticks: 1800,
    ledges: [
      ground, ledge(26, 49, 54), ledge(62, 50, 55), ledge(100, 48, 53),
      ledge(131, 49, 54), ledge(176, 50, 54), ledge(212, 48, 53), ledge(254, 49, 53),
      ledge(284, 50, 55), ledge(327, 49, 53), top(366, 49),
    ],
  },
  Cliff {
    name: "Frozen Falls",
    hint: "A hoof that rises into icicles knocks the ibex off. Swing out, up, and in again.",
    weather: :frost,
    budget: 40,
    climber_ticks: 1800,
    ledges: [
      ground, ledge(28, 46, 56), ledge(62, 45, 55), ledge(98, 47, 57),
      icy(138, 45, 54), ledge(170, 47, 56), icy(210, 46, 56), ledge(246, 45, 55),
      icy(287, 47, 56), ledge(320, 46, 55), top(358, 46),
    ],
  },
  Cliff {
    name: "The Zigzag",
    hint: "The ledges are near, then far, then near. Use both sides, or stride past one.",
    weather: :dawn,
    budget: 46,
    climber_ticks: 1620,
    ledges: [
      ground, ledge(28, 38, 47), ledge(60, 50, 59), ledge(96, 38, 48),
      ledge(126, 51, 60), ledge(164, 37, 47), ledge(198, 49, 58), ledge(232, 39, 48),
      ledge(268, 50, 59), ledge(300, 38, 47), top(336, 49),
    ],
  },
  Cliff {
    name: "North Face",
    hint: "It’s narrow, icy and very tall. This is the one that they’ll ask you about.",
    weather: :night,
    budget: 45,
    climber_ticks: 2340,
    ledges: [
      ground, ledge(30, 52, 60), ledge(70, 53, 60), ledge(112, 51, 58),
      ledge(160, 54, 61), icy(200, 52, 59), ledge(247, 53, 59), ledge(288, 51, 58),
      ledge(340, 54, 60), icy(382, 52, 59), ledge(431, 53, 60), ledge(470, 51, 58),
      ledge(522, 53, 59), top(566, 52),
    ],
  },
]
