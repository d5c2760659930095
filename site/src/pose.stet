// Where a leg's pins are at one degree of the crank, and the check that every pose has to pass.
import vectors { Vec2 }
import ./dial { Angle, is_turned, turned }
import ./geometry { Point, distance, is_nearest_point, nearest_point, squared_distance }
import ./leg { Leg, Rod, crank_pin }
import ./triangle { are_apart }

// Places are rounded, so a rod's ends may be off its length by this much, which is 0.03 mm.
const play = 3

// Before rounding, they may be off by only this many centimeters. A leg that's a hair short of
// finishing its turn would get through on the play.
const tolerance = 1e-8

pub data Pose { pins: List<Point> }

// The rod's ends are as far apart as they're drawn, to within 0.03 mm.
spec fn is_true_to_length(leg: Leg, rod: Rod, pose: Pose) -> Bool {
  (a, b, length) = (pose.pins[rod.from], pose.pins[rod.to], leg.length_of(rod))
  squared_span = (a.x - b.x) * (a.x - b.x) + (a.y - b.y) * (a.y - b.y)
  max(length - 3, 0) * max(length - 3, 0) <= squared_span <= (length + 3) * (length + 3)
}

// Each anchor is where it's drawn, and the crank has turned this far in its own direction.
pub spec fn is_driven_to(leg: Leg, degrees: Angle, pose: Pose) -> Bool {
  pose.pins.size == leg.pins.size
    and is_turned(leg.pins[crank_pin].at, degrees, leg.is_clockwise, pose.pins[crank_pin])
    and every index, pin in leg.pins {
      if pin.is_anchor {
        pose.pins[index].x == pin.at.x * 1000 and pose.pins[index].y == pin.at.y * 1000
      }
    }
}

pub spec fn is_sound(leg: Leg, degrees: Angle, pose: Pose) -> Bool {
  is_driven_to(leg, degrees, pose) and every rod in leg.rods { is_true_to_length(leg, rod, pose) }
}

pub fn drawn_pose(leg: Leg) -> Pose {
  claim result.pins == leg.pins.map(pin => pin.at.point())
  claim is_sound(leg, 0, result)

  Pose { pins: leg.pins.map(pin => pin.at.point()) }
}

// Only the joints' places come from the proposal, so no proposal can move an anchor or the crank.
pub fn pose_from(leg: Leg, degrees: Angle, proposal: [Vec2<F64>]) -> Pose {
  require proposal.size == leg.pins.size
  claim is_driven_to(leg, degrees, result) and has_joints_of(leg, proposal, result)

  Pose {
    pins: List.filled_by(leg.pins.size, index => {
      pin = leg.pins[index]
      if index == crank_pin { return turned(pin.at, degrees, leg.is_clockwise) }
      if pin.is_anchor { pin.at.point() } else { nearest_point(proposal[index]) }
    }),
  }
}

pub spec fn has_joints_of(leg: Leg, proposal: [Vec2<F64>], pose: Pose) -> Bool {
  proposal.size == leg.pins.size
    and pose.pins.size == leg.pins.size
    and every index, pin in leg.pins {
      pin.is_anchor or index == crank_pin or is_nearest_point(proposal[index], pose.pins[index])
    }
}

// To get from one pose to the next, the rod would have to change its length or snap across. `to` is
// what the proposal rounds to, which means nothing unless all the rods fit the proposal.
pub spec fn would_give(leg: Leg, rod: Rod, from: Pose, proposal: [Vec2<F64>], to: Pose) -> Bool {
  if any other in leg.rods { not is_exact(leg, other, proposal) } {
    not is_exact(leg, rod, proposal)
  } else {
    is_wrenched(leg, rod, from, to)
  }
}

spec fn is_wrenched(leg: Leg, rod: Rod, from: Pose, to: Pose) -> Bool {
  opaque

  not is_true_to_length(leg, rod, to) or is_snap(rod, from, to)
}

pub fn strained_rods(leg: Leg, from: Pose, proposal: [Vec2<F64>], to: Pose) -> List<Rod> {
  require from.pins.size == leg.pins.size and to.pins.size == leg.pins.size
  require proposal.size == leg.pins.size
  claim every rod in leg.rods { result.has(rod) == would_give(leg, rod, from, proposal, to) }
  claim every rod in result { leg.rods.has(rod) }

  misfits = misfits_in(leg, proposal)
  if misfits.is_empty() { wrenched_rods(leg, from, to) } else { misfits }
}

pub fn misfits_in(leg: Leg, proposal: [Vec2<F64>]) -> List<Rod> {
  claim every rod in leg.rods { result.has(rod) != is_exact(leg, rod, proposal) }
  claim every rod in result { leg.rods.has(rod) }

  leg.rods.filter(rod => not fits(leg, rod, proposal))
}

fn wrenched_rods(leg: Leg, from: Pose, to: Pose) -> List<Rod> {
  claim every rod in leg.rods { result.has(rod) == is_wrenched(leg, rod, from, to) }
  claim every rod in result { leg.rods.has(rod) }

  leg.rods.filter(rod => not can_move(leg, rod, from, to))
}

fn can_move(leg: Leg, rod: Rod, from: Pose, to: Pose) -> Bool {
  claim result != is_wrenched(leg, rod, from, to)

  keeps_length(leg, rod, to) and not snaps(rod, from, to)
}

pub spec fn is_exact(leg: Leg, rod: Rod, proposal: [Vec2<F64>]) -> Bool {
  opaque
  drawn = leg.pins[rod.to].at.place() - leg.pins[rod.from].at.place()
  are_apart(proposal[rod.from], proposal[rod.to], drawn.length())
}

fn fits(leg: Leg, rod: Rod, proposal: [Vec2<F64>]) -> Bool {
  claim result == is_exact(leg, rod, proposal)

  drawn = leg.pins[rod.to].at.place() - leg.pins[rod.from].at.place()
  ((proposal[rod.to] - proposal[rod.from]).length() - drawn.length()).abs() <= tolerance
}

fn keeps_length(leg: Leg, rod: Rod, pose: Pose) -> Bool {
  claim result == is_true_to_length(leg, rod, pose)

  // Nearly every rod passes this, which saves a slow square root.
  squared_span = squared_distance(pose.pins[rod.from], pose.pins[rod.to])
  (a, b) = (leg.pins[rod.from].at.point(), leg.pins[rod.to].at.point())
  if is_well_within_play(a, b, squared_span) { return true }

  length = leg.length_of(rod)
  (shortest, longest) = (max(length - play, 0), length + play)
  shortest * shortest <= squared_span <= longest * longest
}

fn is_well_within_play(a: Point, b: Point, squared_span: Int) -> Bool {
  spec length = distance(a, b)
  claim if result {
    length >= 5 and (length - 3) * (length - 3) <= squared_span <= (length + 3) * (length + 3)
  }

  longer_side = max((a.x - b.x).abs(), (a.y - b.y).abs())
  prove longer_side <= length
  longer_side >= 5 and (squared_span - squared_distance(a, b)).abs() <= 4 * longer_side
}

// If the two pins that hold a knee pass over each other, the knee would have to flip to their other
// side at once. So a rod may not swing by more than 60° in one degree, which is when its end moves
// further than its own length.
fn snaps(rod: Rod, from: Pose, to: Pose) -> Bool {
  claim result == is_snap(rod, from, to)

  swing = squared_distance(from.span_of(rod), to.span_of(rod))
  swing > squared_distance(from.pins[rod.from], from.pins[rod.to])
}

pub spec fn is_snap(rod: Rod, from: Pose, to: Pose) -> Bool {
  (a, b, c, d) = (from.pins[rod.from], from.pins[rod.to], to.pins[rod.from], to.pins[rod.to])
  (x, y, next_x, next_y) = (b.x - a.x, b.y - a.y, d.x - c.x, d.y - c.y)
  (x - next_x) * (x - next_x) + (y - next_y) * (y - next_y) > x * x + y * y
}

fn Pose.span_of(self, rod: Rod) -> Point {
  Point { x: @pins[rod.to].x - @pins[rod.from].x, y: @pins[rod.to].y - @pins[rod.from].y }
}
