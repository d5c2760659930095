// One turn of the crank, a degree at a time. All that moves on the page is drawn from a Turn.
import vectors { Vec2 }
import ./assembly { Assembly }
import ./geometry { Hole, Point, full_turn, is_nearest_point }
import ./leg { Leg, Rod }
import ./pose {
  Pose, drawn_pose, has_joints_of, is_driven_to, is_exact, is_snap, is_sound, misfits_in, pose_from,
  strained_rods, would_give,
}
import ./route { Search, is_as_drawn, is_at }

part proofs/turn

// Why a leg stops. Only the first means that its rods can't follow the crank.
pub type Cause = stretch | snap | more_turns | too_many_knees

// What was refused for the degree after a jam, and the rods that it would have strained.
data Jam { proposal: List<Vec2<F64>>, pose: Pose, rods: List<Rod>, cause: Cause }

pub type Turn {
  pub readonly leg: Leg,

  // There's a pose for each degree that the crank gets to, from 0 up to 360 or to the jam.
  poses: List<Pose>,
  jam: Jam?,
}
  claim is_motion(@leg, @poses)
  // The crank stops early only if some rod would have to give, and just those rods are named.
  claim if @jam is some(jam) { is_stopped_by(@leg, @poses, jam) } else { @poses.size == 361 }
  claim if @jam is some(jam) { is_fairly_blamed(@leg, jam) }

// The leg starts as it's drawn. Rods never stretch or snap across, anchors never move, and each
// pose has the crank at its own degree.
spec fn is_motion(leg: Leg, poses: [Pose]) -> Bool {
  1 <= poses.size <= 361
    and (every degrees, pose in poses { is_sound(leg, degrees, pose) })
    and (every index, pin in leg.pins { poses[0].pins[index] == pin.at.point() })
    and every degrees in 1..poses.size {
      every rod in leg.rods { not is_snap(rod, poses[degrees - 1], poses[degrees]) }
    }
}

spec fn is_stopped_by(leg: Leg, poses: [Pose], jam: Jam) -> Bool {
  Jam { proposal, pose, rods, .. } = jam
  poses.size <= 360
    and is_driven_to(leg, poses.size, pose)
    and has_joints_of(leg, proposal, pose)
    and rods.size >= 1
    and (every rod in rods { leg.rods.has(rod) })
    and every rod in leg.rods {
      rods.has(rod) == would_give(leg, rod, poses[poses.size - 1], proposal, pose)
    }
}

// The red rods are only blamed if each would have to stretch, and a snap only if no rod would.
spec fn is_fairly_blamed(leg: Leg, jam: Jam) -> Bool {
  match jam.cause {
    :stretch => every rod in jam.rods { not is_exact(leg, rod, jam.proposal) }
    :snap => every rod in leg.rods { is_exact(leg, rod, jam.proposal) }
    :more_turns | :too_many_knees => true
  }
}

// Takes the first route that finishes the turn, or else the one that gets furthest.
pub fn Turn.new(leg: Leg) -> Turn {
  claim result.leg == leg

  // In what was refused, each knee's two rods did meet if they could.
  claim if result.jam is some(jam) { Assembly(leg).is_fair(jam.proposal) }

  // A finished turn ends where it began, so no pin jumps as the next one starts.
  claim if result.jam is none and Assembly(leg).loose_pins.is_empty() {
    every index, pin in leg.pins { result.poses[360].pins[index] == pin.at.point() }
  }

  assembly = Assembly(leg)
  var poses: List<Pose> = [drawn_pose(leg)]
  var search = Search(leg, assembly)
  var furthest: Turn? = none
  var has_strayed = false
  while search.next(assembly) is some(route) {
    // After a jam, the search goes back to a fork.
    poses.truncate(route.degrees)

    // Every turn is the same, so a route is dropped if it would begin the next in another shape.
    is_astray = poses.size == full_turn and not is_as_drawn(assembly, route.proposal)
    if advance(leg, edit poses, route.proposal) is some(jam) {
      if is_astray and not route.is_cut_short { continue }
      if poses.size > (furthest?.poses.size else 0) { furthest = Turn { leg, poses, jam } }
    } else if is_astray {
      has_strayed = true
      poses.truncate(full_turn)
    } else if poses.size > full_turn {
      proof comes_home(leg, assembly, route.proposal, poses[360])
      return Turn { leg, poses, jam: none }
    } else {
      search.accept(assembly, route)
    }
  }

  var turn = furthest else panic("the route with no crossings either finishes or jams")
  if edit turn.jam is some(jam) {
    // If several causes apply, it's the last that's given.
    if has_strayed { jam.cause = :more_turns }
    if search.may_have_missed_a_way(assembly, jam.proposal) { jam.cause = :too_many_knees }
  }

  turn
}

// Adds the next degree's pose, or says what's in its way.
fn advance(leg: Leg, edit poses: List<Pose>, proposal: [Vec2<F64>]) -> Jam? {
  proved require is_motion(leg, poses) and poses.size <= full_turn
  claim is_motion(leg, poses)
  claim if result is some(jam) {
    is_stopped_by(leg, poses, jam)
      and is_fairly_blamed(leg, jam)
      and identical(jam.proposal[..], proposal)
  } else {
    poses.size == old poses.size + 1
      and has_joints_of(leg, proposal, poses[poses.size - 1])
      and every rod in leg.rods { is_exact(leg, rod, proposal) }
  }

  pose = pose_from(leg, poses.size, proposal)
  rods = strained_rods(leg, poses[poses.size - 1], proposal, pose)
  if not rods.is_empty() {
    cause: Cause = if misfits_in(leg, proposal).is_empty() { :snap } else { :stretch }
    return Jam { proposal, pose, rods, cause }
  }

  poses.push(pose)
  none
}

// The last whole degree that the crank gets to, if it can't finish its turn.
pub fn Turn.jam_angle(self) -> Int? {
  claim if @jam is none { result is none } else { result == @poses.size - 1 }

  if @poses.size > full_turn { none } else { @poses.size - 1 }
}

pub fn Turn.jam_cause(self) -> Cause? { @jam?.cause }

// Where the crank is, after it has been driven for this many degrees.
pub fn Turn.angle_after(self, degrees: Size) -> Int {
  claim if @jam_angle() is some(jam) {
    result == min(degrees, jam)
  } else {
    result == degrees % 360
  }

  if @jam_angle() is some(jam) { min(degrees, jam) } else { degrees % full_turn }
}

pub fn Turn.pose_after(self, degrees: Size) -> read Pose {
  claim is_sound(@leg, @angle_after(degrees), result)

  // Driving a jammed leg doesn't move it.
  claim if @jam_angle() is some(jam) and degrees >= jam { result == @poses[jam] }

  @poses[@angle_after(degrees)]
}

pub fn Turn.strained_after(self, degrees: Size) -> List<Rod> {
  claim if @jam is some(jam) and @jam_angle() == @angle_after(degrees) {
    result == jam.rods
  } else {
    result.is_empty()
  }

  if @jam is some(jam) and degrees >= @poses.size - 1 { jam.rods } else { [] }
}

// The rods of `whole` that stop this turn of its driven part. They're matched by their holes, since
// leaving out a loose pin renumbers the others.
pub fn Turn.jamming_rods_in(self, whole: Leg) -> List<Rod> {
  claim every rod in whole.rods {
    result.has(rod)
      == (@jam is some(jam) and any stuck in jam.rods { @leg.ends_of(stuck) == whole.ends_of(rod) })
  }

  jam = @jam else return []
  whole.rods.filter(rod => jam.rods.any(stuck => @leg.ends_of(stuck) == whole.ends_of(rod)))
}

// The hoof's place at each degree, which is empty if no pin is the hoof.
pub fn Turn.hoof_loop(self) -> List<Point> {
  claim if @leg.hoof is some(hoof) {
    result.size == (@jam_angle() else 360) + 1 and every degrees: Size {
      result[@angle_after(degrees)] == @pose_after(degrees).pins[hoof]
    }
  }

  hoof = @leg.hoof else return []
  @poses.map(pose => pose.pins[hoof])
}
