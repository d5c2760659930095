// One turn of the crank, a degree at a time. All that moves on the page is drawn from a Turn.
import ./assembly { Assembly }
import ./geometry { Point, full_turn }
import ./leg { Leg, Rod }
import ./pose { Pose, drawn_pose, is_driven_to, is_sound, is_strained, pose_from }

pub type Turn {
  pub readonly leg: Leg,

  // There's a pose for each degree that the crank gets to, from 0 up to 360 or to the jam.
  poses: List<Pose>,

  // The rods that would have to give, for the crank to pass its jam.
  strained_rods: List<Rod>,
}
  claim 1 <= @poses.size <= full_turn + 1
  claim @poses[0] == drawn_pose(@leg)
  // Rods never stretch, anchors never move, and each pose has the crank at its own degree.
  claim every degrees, pose in @poses { is_sound(@leg, degrees, pose) }

pub fn Turn.new(leg: Leg) -> Turn {
  claim result.leg == leg

  assembly = Assembly(leg)
  follow(
    leg,
    List.filled_by(
      full_turn,
      degrees => pose_from(leg, degrees + 1, assembly.propose(degrees + 1)),
    ),
  )
}

// Moves the leg from how it's drawn through each of the proposed poses, for as long as it can.
fn follow(leg: Leg, proposals: [Pose]) -> Turn {
  require proposals.size == full_turn
  proved require every angle, next in proposals { is_driven_to(leg, angle + 1, next) }
  claim result.leg == leg

  // The crank stops early only if the next degree would strain a rod.
  claim if result.jam_angle() is some(jam) { not can_move(leg, result.poses[jam], proposals[jam]) }

  var poses: List<Pose> = [drawn_pose(leg)]
  for angle, next in proposals {
    if not can_move(leg, poses[angle], next) {
      strained_rods = leg.rods.filter(rod => is_strained(leg, rod, poses[angle], next))
      return Turn { leg, poses, strained_rods }
    }

    poses.push(next)
  }

  Turn { leg, poses, strained_rods: [] }
}

fn can_move(leg: Leg, from: Pose, to: Pose) -> Bool {
  not leg.rods.any(rod => is_strained(leg, rod, from, to))
}

// The last whole degree that the crank gets to, if it can't finish its turn.
pub fn Turn.jam_angle(self) -> Int? {
  if @poses.size > full_turn { none } else { @poses.size - 1 }
}

// Where the crank is, after it has been driven for this many degrees.
pub fn Turn.angle_after(self, degrees: Size) -> Int {
  claim if @jam_angle() is some(jam) {
    result == min(degrees, jam)
  } else {
    result == degrees % 360
  }

  if @jam_angle() is some(jam) { min(degrees, jam) } else { degrees % full_turn }
}

pub fn Turn.pose_after(self, degrees: Size) -> read Pose {
  claim is_sound(@leg, @angle_after(degrees), result)

  // Driving a jammed leg doesn't move it.
  claim if @jam_angle() is some(jam) and degrees >= jam { result == @poses[jam] }

  @poses[@angle_after(degrees)]
}

pub fn Turn.strained_after(self, degrees: Size) -> List<Rod> {
  if @jam_angle() is some(jam) and degrees >= jam { @strained_rods } else { [] }
}

// The hoof's place at each degree, which is empty if no pin is the hoof.
pub fn Turn.hoof_loop(self) -> List<Point> {
  hoof = @leg.hoof else return []
  @poses.map(pose => pose.pins[hoof])
}
