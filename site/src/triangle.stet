// Where two rods meet, when the other end of each is already placed. Lengths are in centimeters.
import vectors { Vec2, vec2 }

part proofs/triangle

// No rod is shorter than the step between two holes, or longer than the board's diagonal.
pub type RodLength = F64 where 1.0 <= it <= 200.0

// Rods that are this close to being in line are put exactly in line. A square root would otherwise
// turn the last digit's noise into a bend.
const noise = 1e-12

// Whether a rod of this length would join two places, to within a ten-millionth of a millimeter.
pub spec fn are_apart(from: Vec2<F64>, to: Vec2<F64>, length: F64) -> Bool {
  ((to - from).length() - length).abs() <= 1e-8
}

// How far the ends can still move, apart or together, before the rods are in line. It's negative if
// the rods can't meet.
pub fn leeway(a: F64, b: F64, span: F64) -> F64 { min(a + b - span, span - (a - b).abs()) }

// The rods and the span between their ends make a triangle. Ends in the same place are left out,
// and so are those over 20 m from the axle, where no leg reaches.
pub spec fn can_meet(first: Vec2<F64>, second: Vec2<F64>, a: F64, b: F64) -> Bool {
  span = (second - first).length()
  is_in_range(first) and is_in_range(second) and is_triangle(a, b, span)
}

spec fn is_triangle(a: F64, b: F64, span: F64) -> Bool {
  1e-6 <= span and (a - b).abs() <= span <= a + b
}

spec fn is_in_range(place: Vec2<F64>) -> Bool {
  place.x.abs() <= 2000.0 and place.y.abs() <= 2000.0
}

// Rod `a` is pinned at `first`, and `b` at `second`. They can meet on either side of the line from
// one to the other. If they can't meet at all, this is half way between their free ends.
pub fn meeting_place(
  first: Vec2<F64>,
  second: Vec2<F64>,
  a: RodLength,
  b: RodLength,
  is_on_left: Bool,
) -> Vec2<F64> {
  // Rods that can meet do meet, so they aren't taken for a jam.
  claim if can_meet(first, second, a, b) {
    are_apart(first, result, a) and are_apart(second, result, b)
  }

  span = (second - first).length()
  if span == 0.0 { return first }
  heading = direction_of(second - first)
  along = foot_of_apex(a, b, span)
  left = if leeway(a, b, span) <= noise { 0.0 } else { other_side(a, along, is_on_left) }
  place = offset(first, heading, along, left)
  prove if can_meet(first, second, a, b) {
    are_apart(first, place, a) and are_apart(second, place, b)
  } by {
    prove is_hypotenuse(a, along, left, 1e-9)
    second_rod_fits(a, b, span, along, left)
    turning_keeps_length(heading, along, left, first, place, a)
    seen_from_second(first, second, span, heading, along, left, place)
    turning_keeps_length(heading, along - span, left, second, place, b)
  }

  place
}

fn direction_of(line: Vec2<F64>) -> Vec2<F64> {
  claim if line.x.abs() <= 4000.0 and line.y.abs() <= 4000.0 and line.length() >= 1e-6 {
    is_direction(result, line.length(), line)
  }

  line / line.length()
}

// How far the rods meet along the line from `a`'s end to `b`'s.
fn foot_of_apex(a: RodLength, b: RodLength, span: F64) -> F64 {
  claim if is_triangle(a, b, span) { is_foot(a, b, span, result) }
  claim if is_triangle(a, b, span) and leeway(a, b, span) <= noise {
    is_hypotenuse(a, result, 0.0, 1e-9)
  }

  if a + b - span <= noise { return (span + a - b) / 2.0 }
  if span - (a - b).abs() <= noise {
    return if a >= b { (span + a + b) / 2.0 } else { (span - a - b) / 2.0 }
  }

  foot_of_bent_apex(a, b, span)
}

// This is the law of cosines.
fn foot_of_bent_apex(a: RodLength, b: RodLength, span: F64) -> F64 {
  claim if is_triangle(a, b, span) { is_foot(a, b, span, result) }

  lean = ((a - b) / span).clamp(-1.0, 1.0)
  along = (span + lean * (a + b)) / 2.0
  prove if is_triangle(a, b, span) { is_foot(a, b, span, along) } by {
    prove (lean * span - (a - b)).abs() <= 1e-13
    prove (lean * span * (a + b) - (a * a - b * b)).abs() <= 2e-10
    prove along <= a + 1e-12
    prove along >= -a - 1e-12
  }

  along
}

fn other_side(hypotenuse: RodLength, side: F64, is_positive: Bool) -> F64 {
  claim if side.abs() <= hypotenuse + 1e-12 { is_hypotenuse(hypotenuse, side, result, 1e-9) }

  length = max(hypotenuse * hypotenuse - side * side, 0.0).sqrt()
  if is_positive { length } else { -length }
}

fn offset(from: Vec2<F64>, heading: Vec2<F64>, along: F64, left: F64) -> Vec2<F64> {
  claim if is_in_range(from) and is_unit(heading) and along.abs() <= 201.0 and left.abs() <= 201.0 {
    is_offset(from, heading, along, left, result, 1e-12)
  }

  from + vec2(heading.x * along - heading.y * left, heading.y * along + heading.x * left)
}
