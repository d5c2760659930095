// Where the crank's pin is at each degree, in whole numbers so that claims can speak of it.
import ./geometry { Hole, Point, cm, full_turn }

pub type Angle = Int where 0 <= it <= full_turn

const billion = 1_000_000_000

type Billionths = Int where -billion <= it <= billion
data Mark { cos: Billionths, sin: Billionths }

const marks: List<Mark> = List.filled_by(full_turn + 1, degrees => {
  angle = F64(degrees).to_radians()
  Mark { cos: in_billionths(angle.cos()), sin: in_billionths(angle.sin()) }
})

fn in_billionths(ratio: F64) -> Billionths {
  (ratio * F64(billion)).round().to_int_clamped(-billion, billion)
}

// This is from a printed table, so it owes nothing to the code above.
const one_degree = Mark { cos: 999_847_695, sin: 17_452_406 }

const are_marks_a_degree_apart: Bool = List
  .filled_by(full_turn, degrees => {
    (mark, next) = (marks[degrees], marks[degrees + 1])
    cos = mark.cos * one_degree.cos - mark.sin * one_degree.sin
    sin = mark.sin * one_degree.cos + mark.cos * one_degree.sin
    max((next.cos * billion - cos).abs(), (next.sin * billion - sin).abs())
  })
  .all(error => error <= 2 * billion)

// The marks start on the x axis, and each is one degree anticlockwise of the one before.
pub proof fn dial_is_true() {
  claim marks[0] == Mark { cos: billion, sin: 0 } and marks[360] == marks[0]
  claim are_marks_a_degree_apart
}

// The point is where the hole gets to by turning about the axle, to the nearest 0.01 mm each way.
pub spec fn is_turned(hole: Hole, degrees: Angle, is_clockwise: Bool, point: Point) -> Bool {
  Mark { cos, sin } = marks[degrees]
  (x, y) = if is_clockwise {
    (hole.x * cos + hole.y * sin, hole.y * cos - hole.x * sin)
  } else {
    (hole.x * cos - hole.y * sin, hole.y * cos + hole.x * sin)
  }

  (point.x * 1_000_000 - x).abs() <= 500_000 and (point.y * 1_000_000 - y).abs() <= 500_000
}

pub fn turned(hole: Hole, degrees: Angle, is_clockwise: Bool) -> Point {
  claim is_turned(hole, degrees, is_clockwise, result)
  claim if degrees == 0 or degrees == 360 { result == hole.point() }

  mark = marks[degrees]
  sin = if is_clockwise { -mark.sin } else { mark.sin }
  Point {
    x: rounded(hole.x * mark.cos - hole.y * sin),
    y: rounded(hole.y * mark.cos + hole.x * sin),
  }
}

fn rounded(billionths_of_cm: Int) -> Int {
  (billionths_of_cm * cm + billion / 2).floor_div(billion)
}

test turned {
  Hole { x: 10, y: 0 }, 30, false => Point { x: 8660, y: 5000 }
  Hole { x: 10, y: 0 }, 30, true  => Point { x: 8660, y: -5000 }
  Hole { x: -3, y: 4 }, 90, false => Point { x: -4000, y: -3000 }
  Hole { x: 5, y: 5 }, 225, true  => Point { x: -7071, y: 0 }
}
