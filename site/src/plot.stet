// Turns the rules' points into SVG's. A unit of every drawing is a centimeter, and its y runs down.
import ./geometry { Point, in_cm }

pub fn across(point: Point) -> F64 { in_cm(point.x) }
pub fn down(point: Point) -> F64 { in_cm(-point.y) }

pub fn coordinates(point: Point) -> Text { "{across(point)} {down(point)}" }

pub fn moved_to(point: Point) -> Text { "translate({coordinates(point)})" }

pub fn path_through(points: [Point]) -> Text {
  if points.is_empty() { "" } else { "M " + points.map(coordinates).join(" L ") }
}

// The angle to pass to SVG's `rotate`, so that a shape that points right will point from `a` to
// `b`.
pub fn heading(a: Point, b: Point) -> F64 { F64(a.y - b.y).atan2(F64(b.x - a.x)).to_degrees() }

// The outline of a cogwheel about the origin.
pub fn cogwheel(radius: F64, teeth: Int) -> Text {
  corners = List.filled_by(teeth * 4, corner => {
    angle = (90.0 * F64(corner) / F64(teeth)).to_radians()
    reach = if corner % 4 < 2 { radius } else { radius - 1.4 }
    "{(reach * angle.cos()).to_fixed(2)} {(reach * angle.sin()).to_fixed(2)}"
  })

  "M {corners.join(" L ")} Z"
}

expect path_through([Point { x: 1500, y: 2000 }, Point { x: 0, y: -250 }]) == "M 1.5 -2 L 0 0.25"
