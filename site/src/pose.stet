// Where a leg's pins are at one degree of the crank, and the check that every pose has to pass.
import ./dial { Angle, is_turned, turned }
import ./geometry { Point, full_turn, squared_distance }
import ./leg { Leg, Rod, crank_pin }

// Places are rounded, so a rod's ends may be off its length by this much, which is 0.03 mm.
const play = 3

pub data Pose { pins: List<Point> }

// The rod's ends are as far apart as they're drawn, to within 0.03 mm.
spec fn is_true_to_length(leg: Leg, rod: Rod, pose: Pose) -> Bool {
  (a, b, length) = (pose.pins[rod.from], pose.pins[rod.to], leg.length_of(rod))
  squared_span = (a.x - b.x) * (a.x - b.x) + (a.y - b.y) * (a.y - b.y)
  max(length - 3, 0) * max(length - 3, 0) <= squared_span <= (length + 3) * (length + 3)
}

// Each anchor is where it's drawn, and the crank has turned this far in its own direction.
pub spec fn is_driven_to(leg: Leg, degrees: Angle, pose: Pose) -> Bool {
  pose.pins.size == leg.pins.size
    and is_turned(leg.pins[crank_pin].at, degrees, leg.is_clockwise, pose.pins[crank_pin])
    and every index, pin in leg.pins {
      if pin.is_anchor {
        pose.pins[index].x == pin.at.x * 1000 and pose.pins[index].y == pin.at.y * 1000
      }
    }
}

pub spec fn is_sound(leg: Leg, degrees: Angle, pose: Pose) -> Bool {
  is_driven_to(leg, degrees, pose) and every rod in leg.rods { is_true_to_length(leg, rod, pose) }
}

pub fn drawn_pose(leg: Leg) -> Pose {
  claim result.pins == leg.pins.map(pin => pin.at.point())
  claim is_sound(leg, 0, result)

  Pose { pins: leg.pins.map(pin => pin.at.point()) }
}

// Only the joints' places come from the proposal, so no proposal can move an anchor or the crank.
pub fn pose_from(leg: Leg, degrees: Angle, proposal: [Point]) -> Pose {
  require proposal.size == leg.pins.size
  claim is_driven_to(leg, degrees, result)

  Pose {
    pins: List.filled_by(leg.pins.size, index => {
      pin = leg.pins[index]
      if index == crank_pin { return turned(pin.at, degrees, leg.is_clockwise) }
      if pin.is_anchor { pin.at.point() } else { proposal[index] }
    }),
  }
}

pub fn is_strained(leg: Leg, rod: Rod, from: Pose, to: Pose) -> Bool {
  not keeps_length(leg, rod, to) or snaps(rod, from, to)
}

fn keeps_length(leg: Leg, rod: Rod, pose: Pose) -> Bool {
  claim result == is_true_to_length(leg, rod, pose)

  length = leg.length_of(rod)
  (shortest, longest) = (max(length - play, 0), length + play)
  squared_span = squared_distance(pose.pins[rod.from], pose.pins[rod.to])
  shortest * shortest <= squared_span <= longest * longest
}

// If the two pins that hold a knee pass over each other, the knee would have to flip to their other
// side at once. So a rod may not swing by more than 60° in one degree, which is when its end moves
// further than its own length.
fn snaps(rod: Rod, from: Pose, to: Pose) -> Bool {
  swing = squared_distance(from.span_of(rod), to.span_of(rod))
  swing > squared_distance(from.pins[rod.from], from.pins[rod.to])
}

fn Pose.span_of(self, rod: Rod) -> Point {
  Point { x: @pins[rod.to].x - @pins[rod.from].x, y: @pins[rod.to].y - @pins[rod.from].y }
}
