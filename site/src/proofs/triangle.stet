// Follows the rounding in `meeting_place`, one short formula at a time.
part of triangle

spec fn is_unit(heading: Vec2<F64>) -> Bool {
  Vec2 { x, y } = heading
  x.abs() <= 1.001 and y.abs() <= 1.001 and (x * x + y * y - 1.0).abs() <= 2e-15
}

spec fn is_direction(heading: Vec2<F64>, span: F64, line: Vec2<F64>) -> Bool {
  is_unit(heading)
    and (heading.x * span - line.x).abs() <= 2e-12
    and (heading.y * span - line.y).abs() <= 2e-12
}

spec fn is_foot(a: F64, b: F64, span: F64, along: F64) -> Bool {
  along.abs() <= a + 1e-12 and (span * span - 2.0 * span * along + a * a - b * b).abs() <= 5e-10
}

spec fn is_hypotenuse(length: F64, along: F64, aside: F64, error: F64) -> Bool {
  along.abs() <= 601.0
    and aside.abs() <= 201.0
    and (along * along + aside * aside - length * length).abs() <= error
}

spec fn is_offset(
  from: Vec2<F64>,
  heading: Vec2<F64>,
  along: F64,
  left: F64,
  to: Vec2<F64>,
  error: F64,
) -> Bool {
  to.x.abs() <= 3000.0
    and to.y.abs() <= 3000.0
    and (to.x - from.x - (heading.x * along - heading.y * left)).abs() <= error
    and (to.y - from.y - (heading.y * along + heading.x * left)).abs() <= error
}

proof fn second_rod_fits(a: RodLength, b: RodLength, span: F64, along: F64, left: F64) {
  require 0.0 <= span <= 400.0
    and is_foot(a, b, span, along)
    and is_hypotenuse(a, along, left, 1e-9)
  claim is_hypotenuse(b, along - span, left, 2e-9)
}

proof fn seen_from_second(
  first: Vec2<F64>,
  second: Vec2<F64>,
  span: F64,
  heading: Vec2<F64>,
  along: F64,
  left: F64,
  place: Vec2<F64>,
) {
  require is_in_range(first) and is_in_range(second) and 0.0 <= span <= 400.0
  require is_direction(heading, span, second - first)
    and along.abs() <= 201.0
    and left.abs() <= 201.0
  require is_offset(first, heading, along, left, place, 1e-12)
  claim is_offset(second, heading, along - span, left, place, 8e-12)
}

proof fn turning_keeps_length(
  heading: Vec2<F64>,
  along: F64,
  left: F64,
  from: Vec2<F64>,
  to: Vec2<F64>,
  length: RodLength,
) {
  spec x = heading.x * along - heading.y * left
  spec y = heading.y * along + heading.x * left

  require is_unit(heading) and is_hypotenuse(length, along, left, 2e-9)
  require is_in_range(from) and is_offset(from, heading, along, left, to, 8e-12)

  claim are_apart(from, to, length)

  prove (x * x + y * y - length * length).abs() <= 4e-9
  nudging_keeps_length(x, y, to - from, length)
}

proof fn nudging_keeps_length(x: F64, y: F64, nudged: Vec2<F64>, length: RodLength) {
  require x.abs() <= 1000.0
    and y.abs() <= 1000.0
    and (x * x + y * y - length * length).abs() <= 4e-9
  require (nudged.x - x).abs() <= 8e-12 and (nudged.y - y).abs() <= 8e-12
  claim (nudged.length() - length).abs() <= 1e-8
}
