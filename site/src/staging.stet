// Where the ibex and the camera go. This is only for show, and nothing here affects a climb.
import ./cliffs { Cliff }
import ./climb { Climb }
import ./geometry { Point, in_cm }
import ./ledges { summit_of }
import ./miss { Miss }

// Where the hind axle is, in centimeters, and how far the body has tipped toward the rock.
pub data Placement { x: F64 = 0.0, y: F64, tilt: F64 = 0.0 }

const half_girth = 19.0

// `finale` goes from 0 to 1 once the climb has ended.
pub fn place_ibex(climb: Climb, tick: Size, finale: F64) -> Placement {
  height = in_cm(climb.stances[tick].height)
  match climb.ending {
    :jammed(_) => Placement { y: height }
    :summit => {
      top = summit_of(climb.ledges)
      hoof = climb.ibex.turn.hoof_loop()[0]
      inland = in_cm(top.left) + max(12.0 - in_cm(hoof.y), 42.0)
      standing = in_cm(top.y) + max(in_cm(hoof.x), half_girth)
      y = mix(height, standing, finale) + 260.0 * finale * (1.0 - finale)
      Placement { x: inland * finale * finale, y, tilt: 90.0 * finale * finale }
    }
    else => Placement {
      x: -22.0 * finale,
      y: mix(height, half_girth, finale * finale),
      tilt: -90.0 * finale,
    }
  }
}

fn mix(from: F64, to: F64, share: F64) -> F64 { from + (to - from) * share }

// The middle of the picture and its width, in centimeters.
pub data Shot { x: F64, y: F64, width: F64 }
pub Shot is vector

const height_per_width = 1.3

pub fn Shot.view_box(self) -> Text {
  height = @width * height_per_width
  [@x - @width / 2.0, -@y - height / 2.0, @width, height].map(side => side.to_fixed(2)).join(" ")
}

pub fn Shot.is_near(self, other: Shot) -> Bool {
  (@x - other.x).abs() + (@y - other.y).abs() + (@width - other.width).abs() < 0.2
}

// There's nothing to see underground.
fn Shot.above_ground(self) -> Shot {
  Shot { ..self, y: max(@y, @width * (height_per_width / 2.0 - 0.08)) }
}

pub fn whole_cliff(cliff: Cliff) -> Shot {
  width = max((in_cm(cliff.summit().y) + 55.0) / (height_per_width - 0.12), 245.0)
  Shot { x: 40.0, y: 0.0, width }.above_ground()
}

pub fn following(ibex: Placement) -> Shot {
  tilt = ibex.tilt.to_radians()
  x = ibex.x + 38.0 * (tilt.cos() + tilt.sin())
  Shot { x, y: ibex.y + 55.0 * tilt.cos(), width: 235.0 }.above_ground()
}

// This takes in the leg's axle, its whole loop, the ledge, and a label to their right.
pub fn close_up(climb: Climb, miss: Miss) -> Shot {
  points = miss.placed_loop(climb) + [miss.target, Point { x: 0, y: miss.hoof.y }]
  (x, width) = middle_and_extent(points.map(point => point.x))
  (y, height) = middle_and_extent(points.map(point => point.y))
  Shot { x: x + 8.0, y, width: max(width, height / height_per_width) + 60.0 }
}

fn middle_and_extent(values: [Int]) -> (F64, F64) {
  (low, high) = (in_cm(values.min() else 0), in_cm(values.max() else 0))
  ((low + high) / 2.0, high - low)
}
