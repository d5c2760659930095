// The rods' ends are on the x axis, at 0 and at `span`.
fn meets_at(a: RodLength, b: RodLength, span: F64, is_on_left: Bool, x: F64, y: F64) -> Bool {
  place = meeting_place(vec2(0.0, 0.0), vec2(span, 0.0), a, b, is_on_left)
  (place - vec2(x, y)).length() < 1e-12
}

test "two rods meet on the side that's asked for" {
  expect meets_at(15.0, 20.0, 25.0, true, 9.0, 12.0)
  expect meets_at(15.0, 20.0, 25.0, false, 9.0, -12.0)
}

test "rods that can't meet share the shortfall" {
  expect meets_at(3.0, 5.0, 10.0, true, 4.0, 0.0)
  expect meets_at(9.0, 3.0, 2.0, true, 7.0, 0.0)
  expect meets_at(3.0, 9.0, 2.0, true, -5.0, 0.0)
}

test "noise doesn't bend a straight bar" {
  expect meets_at(30.0, 50.0, 80.0 - 1e-13, true, 30.0, 0.0)
}
