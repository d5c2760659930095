// Compares legs of several knees with a slow model, which works by angles and creeps round in
// twentieths of a degree.
import ./four_bars { Anchor, Crank }
import ./geometry { Hole, nearest_hole }
import ./notation { read_leg }
import ./turn { Cause, Turn }

const steps_per_degree = 20

// The holders are earlier pins.
data Joint { at: Hole, holders: (Int, Int) }

// The pins are the axle, the crank's pin, two anchors and then the joints. A brace is a spare rod.
data Plan { crank: Crank, anchors: [Anchor; 2], joints: List<Joint>, brace: (Int, Int)? }

const first_joint = 4

fn Plan.rods(self) -> List<(Int, Int)> {
  var rods = List<(Int, Int)>()
  for index, joint in @joints {
    rods.push((joint.holders.0, first_joint + index))
    rods.push((joint.holders.1, first_joint + index))
  }

  if @brace is some(brace) { rods.push(brace) }
  rods
}

fn Plan.notation(self) -> Text {
  words = @anchors.map(at => "a{at.x}.{at.y}")
    + @joints.map(joint => "j{joint.at.x}.{joint.at.y}")
    + @rods().map(((from, to)) => "r{from}.{to}")
  "{@crank.word()}_{words.join("_")}"
}

data Spot { x: F64, y: F64 }

fn spot(x: Int, y: Int) -> Spot { Spot { x: F64(x), y: F64(y) } }
fn Spot.distance_to(self, other: Spot) -> F64 { (other.x - @x).hypot(other.y - @y) }
fn Spot.bearing_of(self, other: Spot) -> F64 { (other.y - @y).atan2(other.x - @x) }

fn Spot.toward(self, bearing: F64, distance: F64) -> Spot {
  Spot { x: @x + distance * bearing.cos(), y: @y + distance * bearing.sin() }
}

fn Plan.drawn(self) -> List<Spot> {
  crank: List<Spot> = [spot(0, 0), spot(@crank.x, @crank.y)]
  crank + @anchors.map(at => spot(at.x, at.y)) + @joints.map(joint => spot(joint.at.x, joint.at.y))
}

// A joint that's on the line takes whichever side is nearer to the rock, or failing that is higher.
fn starts_on_left(from: Spot, to: Spot, joint: Spot) -> Bool {
  line = from.bearing_of(to)
  lean = (from.bearing_of(joint) - line).sin()
  if lean.abs() > 1e-12 { return lean > 0.0 }
  left = joint.toward(line + F64(90).to_radians(), 1.0)
  right = joint.toward(line - F64(90).to_radians(), 1.0)
  if (left.x - right.x).abs() > 1e-9 { left.x > right.x } else { left.y > right.y }
}

// A joint's slack is how far the triangle inequality is from failing there.
data Moment { spots: List<Spot>, slacks: List<F64> }

fn Plan.at(self, degrees: F64) -> Moment {
  drawn = @drawn()
  var spots = copy drawn, slacks = List<F64>()
  turned = (if @crank.is_clockwise { -degrees } else { degrees }).to_radians()
  spots[1] = drawn[0].toward(drawn[0].bearing_of(drawn[1]) + turned, drawn[0].distance_to(drawn[1]))
  for index, joint in @joints {
    (pin, (p, q)) = (first_joint + index, joint.holders)
    (a, b) = (drawn[p].distance_to(drawn[pin]), drawn[q].distance_to(drawn[pin]))
    c = spots[p].distance_to(spots[q])
    corner = ((a * a + c * c - b * b) / (2.0 * a * max(c, 1e-12))).clamp(-1.0, 1.0).acos()
    is_left = starts_on_left(drawn[p], drawn[q], drawn[pin])
    spots[pin] =
      spots[p].toward(spots[p].bearing_of(spots[q]) + (if is_left { corner } else { -corner }), a)
    slacks.push(a + b + c - 2.0 * max(max(a, b), c))
  }

  Moment { spots, slacks }
}

fn Plan.objection(self, before: [Spot], after: [Spot]) -> Cause? {
  drawn = @drawn()
  var cause: Cause? = none
  for (p, q) in @rods() {
    stretch = after[p].distance_to(after[q]) - drawn[p].distance_to(drawn[q])
    swing = after[p].bearing_of(after[q]) - before[p].bearing_of(before[q])
    if stretch.abs() > 1e-8 { return :stretch }
    if swing.cos() < 0.5 { cause = :snap }
  }

  cause
}

// The model's knees never change sides, so it notes whether one may have had the chance.
data Run { poses: List<List<Spot>>, may_fork: Bool = false, cause: Cause? = none }

fn Plan.run(self) -> Run {
  var run = Run { poses: [@drawn()] }, last = @at(0.0)
  for step in 1..=360 * steps_per_degree {
    now = @at(F64(step) / F64(steps_per_degree))
    for index, slack in now.slacks {
      (p, q) = @joints[index].holders
      has_bottomed_out = last.slacks[index] < 0.02 and slack > last.slacks[index] - 1e-9
      if has_bottomed_out or now.spots[p].distance_to(now.spots[q]) < 0.05 { run.may_fork = true }
    }

    if now.slacks.any(slack => slack < -2e-8) { return Run { ..run, cause: :stretch } }
    if step % steps_per_degree == 0 {
      run.cause = @objection(run.poses[run.poses.size - 1], now.spots)
      if run.cause is not none { break }
      run.poses.push(now.spots)
    }

    last = now
  }

  run
}

fn expect_agreement(plan: Plan) {
  notation = plan.notation()
  turn = Turn(read_leg(notation) else return)
  Run { poses, may_fork, cause } = plan.run()
  reached = turn.jam_angle() else 360
  expect (notation, reached) >= (notation, poses.size - 1)

  // A knee only changes sides to get further.
  if may_fork and reached >= poses.size { return }

  expect (notation, reached) == (notation, poses.size - 1)
  if not may_fork { expect (notation, turn.jam_cause()) == (notation, cause) }
  for degrees, spots in poses {
    // A joint whose holders are in one spot could be anywhere around them.
    if plan.joints.any(joint => spots[joint.holders.0].distance_to(spots[joint.holders.1]) < 1e-4) {
      continue
    }

    for pin, point in turn.pose_after(degrees).pins {
      found = Spot { x: F64(point.x) / 1000.0, y: F64(point.y) / 1000.0 }
      expect found.distance_to(spots[pin]) < 0.001
    }
  }
}

// Two different pins from among the first `count`.
fn two_of(count: Int, choice: (u8, u8)) -> (Int, Int) {
  first = Int(choice.0) % count
  (first, (first + 1 + Int(choice.1) % (count - 1)) % count)
}

type Choices = List<(Hole, (u8, u8))> where 1 <= it.size <= 7

fn Plan.extended(self, choices: Choices, brace: (u8, u8)?) -> Plan {
  var joints = copy @joints
  for (at, choice) in choices {
    joints.push(Joint { at, holders: two_of(first_joint + joints.size, choice) })
  }

  Plan { ..self, joints, brace: brace.map(choice => two_of(first_joint + joints.size, choice)) }
}

test "any leg moves and jams as the slow model does" (
  crank: Crank,
  anchors: [Anchor; 2],
  choices: Choices,
  brace: (u8, u8)?,
) {
  set_time_limit(120s)
  expect_agreement(Plan { crank, anchors, joints: [], brace: none }.extended(choices, brace))
}

// Most of those jam at their first knee. This one's always turns, so a jam comes from further on.
test "so does any leg that's built on a crank and rocker" (
  is_clockwise: Bool,
  anchor: Anchor,
  choices: Choices,
) {
  set_time_limit(120s)
  rocker = Plan {
    crank: Crank { x: 7, y: 0, is_clockwise },
    anchors: [Anchor { x: 2, y: 22 }, anchor],
    joints: [Joint { at: Hole { x: 28, y: 28 }, holders: (1, 2) }],
    brace: none,
  }

  expect_agreement(rocker.extended(choices, none))
}

// The knee goes between its holders or beyond either, and its rods are laid in both orders.
test "so does a knee that's drawn in line, whichever way the line runs" (
  crank: Crank,
  anchor: Anchor,
) {
  set_time_limit(120s)
  (across, up) = (anchor.x - crank.x, anchor.y - crank.y)
  gaps = across.gcd(up)
  if gaps == 0 { return }
  for step in [-2, gaps / 2, gaps + 1] {
    at = nearest_hole(crank.x + across / gaps * step, crank.y + up / gaps * step)
    for holders in [(1, 2), (2, 1)] {
      joints: List<Joint> = [Joint { at, holders }]
      expect_agreement(Plan {
        crank,
        anchors: [anchor, Anchor { x: -14, y: 27 }],
        joints,
        brace: none,
      })
    }
  }
}

test "so does a kite, whose crank passes over its anchor on a whole degree" {
  expect_agreement(Plan {
    crank: Crank { x: 3, y: 3, is_clockwise: false },
    anchors: [Anchor { x: 3, y: -3 }, Anchor { x: 0, y: 1 }],
    joints: [Joint { at: Hole { x: 7, y: 0 }, holders: (1, 2) }],
    brace: none,
  })
}
