// Holes and points. They're whole numbers, so the rules about them can be proved exactly.
// Everywhere, x runs from the ibex toward the rock, and y runs up.
import json { Json }
import vectors { Vec2, vec2 }

// Moving parts are placed to a hundredth of a millimeter. This is how many of those make 1 cm.
pub const cm = 1000

pub const full_turn = 360

pub const board_left = -30
pub const board_right = 100
pub const board_top = 56
pub const board_bottom = -56

// A hole in the drawing board, in whole centimeters from the crank's axle.
pub data Hole { x: Int, y: Int }
  where board_left <= x <= board_right and board_bottom <= y <= board_top

pub Hole is Json

// A place that a part may move through, in hundredths of a millimeter.
pub data Point { x: Int, y: Int }

pub fn nearest_hole(x: Int, y: Int) -> Hole {
  Hole { x: x.clamp(board_left, board_right), y: y.clamp(board_bottom, board_top) }
}

pub fn Hole.point(self) -> Point { Point { x: @x * cm, y: @y * cm } }

// A linkage is worked out in floats, which count centimeters, and is then rounded to points.
pub fn Hole.place(self) -> Vec2<F64> { vec2(F64(@x), F64(@y)) }

pub fn nearest_point(place: Vec2<F64>) -> Point {
  claim is_nearest_point(place, result)

  Point { x: whole(place.x), y: whole(place.y) }
}

pub spec fn is_nearest_point(place: Vec2<F64>, point: Point) -> Bool {
  opaque
  is_rounded(place.x, point.x) and is_rounded(place.y, point.y)
}

spec fn is_rounded(coordinate: F64, rounded: Int) -> Bool {
  not (coordinate.abs() <= 2000.0) or (F64(rounded) - coordinate * 1000.0).abs() <= 0.501
}

// The limit is far beyond any rod's reach, and keeps a wild place from overflowing when squared.
fn whole(coordinate: F64) -> Int {
  claim is_rounded(coordinate, result)

  (coordinate * F64(cm)).round().to_int_clamped(-10_000 * cm, 10_000 * cm)
}

pub fn Point.raised(self, height: Int) -> Point { Point { x: @x, y: @y + height } }

pub fn squared_distance(a: Point, b: Point) -> Int {
  claim result == (a.x - b.x) * (a.x - b.x) + (a.y - b.y) * (a.y - b.y)

  (across, up) = (a.x - b.x, a.y - b.y)
  across * across + up * up
}

// The distance, rounded down.
pub fn distance(a: Point, b: Point) -> Int {
  claim result >= 0
  claim result * result <= squared_distance(a, b) < (result + 1) * (result + 1)

  squared_distance(a, b).isqrt()
}

pub fn in_cm(length: Int) -> F64 { F64(length) / F64(cm) }

expect distance(Point { x: 1, y: 2 }, Point { x: -2, y: 6 }) == 5
expect nearest_hole(500, -500) == Hole { x: 100, y: -56 }
