// One turn of the crank, a degree at a time. All that moves on the page is drawn from a Turn.
import ./assembly { Assembly }
import ./geometry { Point, squared_distance }
import ./leg { Leg, Rod }

pub const full_turn = 360

// Places are rounded, so a rod's ends may be off its length by this much, which is 0.03 mm.
const play = 3

// Where each of the leg's pins is.
pub data Pose { pins: List<Point> }

pub type Turn {
  pub readonly leg: Leg,

  // There's a pose for each degree that the crank gets to, from 0 up to 360 or to the jam.
  poses: List<Pose>,

  // The rods that would have to give, for the crank to pass its jam.
  strained_rods: List<Rod>,
}
  claim 1 <= @poses.size <= full_turn + 1
  // Rods never stretch.
  claim every pose in @poses { is_sound(@leg, pose) }

// The rod's ends are as far apart as they're drawn, to within 0.03 mm.
spec fn is_true_to_length(leg: Leg, rod: Rod, pose: Pose) -> Bool {
  (a, b, length) = (pose.pins[rod.from], pose.pins[rod.to], leg.length_of(rod))
  squared_span = (a.x - b.x) * (a.x - b.x) + (a.y - b.y) * (a.y - b.y)
  max(length - 3, 0) * max(length - 3, 0) <= squared_span <= (length + 3) * (length + 3)
}

pub spec fn is_sound(leg: Leg, pose: Pose) -> Bool {
  pose.pins.size == leg.pins.size and every rod in leg.rods { is_true_to_length(leg, rod, pose) }
}

pub fn Turn.new(leg: Leg) -> Turn {
  claim result.leg == leg

  assembly = Assembly(leg)
  follow(leg, List.filled_by(full_turn, degrees => Pose { pins: assembly.propose(degrees + 1) }))
}

// Moves the leg from how it's drawn through each of the proposed poses, for as long as it can.
fn follow(leg: Leg, proposals: [Pose]) -> Turn {
  require proposals.size == full_turn
  claim result.leg == leg

  // The crank stops early only if the next degree would strain a rod.
  claim if result.jam_angle() is some(jam) { not can_move(leg, result.poses[jam], proposals[jam]) }

  var poses: List<Pose> = [drawn_pose(leg)]
  for angle, next in proposals {
    if not can_move(leg, poses[angle], next) {
      strained_rods = leg.rods.filter(rod => is_strained(leg, rod, poses[angle], next))
      return Turn { leg, poses, strained_rods }
    }

    poses.push(next)
  }

  Turn { leg, poses, strained_rods: [] }
}

pub fn drawn_pose(leg: Leg) -> Pose {
  claim is_sound(leg, result)

  Pose { pins: leg.pins.map(pin => pin.at.point()) }
}

fn can_move(leg: Leg, from: Pose, to: Pose) -> Bool {
  claim if result { is_sound(leg, to) }

  to.pins.size == leg.pins.size and not leg.rods.any(rod => is_strained(leg, rod, from, to))
}

fn is_strained(leg: Leg, rod: Rod, from: Pose, to: Pose) -> Bool {
  not keeps_length(leg, rod, to) or snaps(rod, from, to)
}

fn keeps_length(leg: Leg, rod: Rod, pose: Pose) -> Bool {
  claim result == is_true_to_length(leg, rod, pose)

  length = leg.length_of(rod)
  (shortest, longest) = (max(length - play, 0), length + play)
  squared_span = squared_distance(pose.pins[rod.from], pose.pins[rod.to])
  shortest * shortest <= squared_span <= longest * longest
}

// If the two pins that hold a knee pass over each other, the knee would have to flip to their other
// side at once. So a rod may not swing by more than 60° in one degree, which is when its end moves
// further than its own length.
fn snaps(rod: Rod, from: Pose, to: Pose) -> Bool {
  swing = squared_distance(from.span_of(rod), to.span_of(rod))
  swing > squared_distance(from.pins[rod.from], from.pins[rod.to])
}

fn Pose.span_of(self, rod: Rod) -> Point {
  Point { x: @pins[rod.to].x - @pins[rod.from].x, y: @pins[rod.to].y - @pins[rod.from].y }
}

// The last whole degree that the crank gets to, if it can't finish its turn.
pub fn Turn.jam_angle(self) -> Int? {
  if @poses.size > full_turn { none } else { @poses.size - 1 }
}

// Where the crank is, after it has been driven for this many degrees.
pub fn Turn.angle_after(self, degrees: Size) -> Int {
  claim if @jam_angle() is some(jam) {
    result == min(degrees, jam)
  } else {
    result == degrees % 360
  }

  if @jam_angle() is some(jam) { min(degrees, jam) } else { degrees % full_turn }
}

pub fn Turn.pose_after(self, degrees: Size) -> read Pose {
  claim is_sound(@leg, result)

  // Driving a jammed leg doesn't move it.
  claim if @jam_angle() is some(jam) and degrees >= jam { result == @poses[jam] }

  @poses[@angle_after(degrees)]
}

pub fn Turn.strained_after(self, degrees: Size) -> List<Rod> {
  if @jam_angle() is some(jam) and degrees >= jam { @strained_rods } else { [] }
}

// The hoof's place at each degree, which is empty if no pin is the hoof.
pub fn Turn.hoof_loop(self) -> List<Point> {
  hoof = @leg.hoof else return []
  @poses.map(pose => pose.pins[hoof])
}
