// What each tool does to a leg, when it's used at a hole of the board.
import vectors { vec2 }
import ./geometry { Hole, cm, distance, nearest_hole }
import ./leg { Leg, Pin, Rod, crank_pin, longest_crank, plate_half_height, plate_half_width }

pub table Tool | label: Str | advice: Str {
  move         | "Move"     | "Drag a pin, and its rods are cut to fit. Arrow keys nudge it."
  rod          | "Rod"      | "Drag from a pin to another, or to an empty spot for a new joint."
  anchor       | "Anchor"   | "Click on the body to fix a pin there."
  hoof         | "Hoof"     | "Click the moving pin that should be the hoof."
  erase        | "Erase"    | "Click a pin or a rod to take it off."
  scout        | "Scout"    | "Click a pin to map how a climb would go from the holes around it."
}

// A press this close to a part counts as a press on it.
pub const grasp = 5 * cm
pub const finger_grasp = 10 * cm

pub fn pin_near(leg: Leg, hole: Hole, within: Int = grasp) -> Int? {
  nearest(leg.pins.map(pin => distance(pin.at.point(), hole.point())), within)
}

pub fn rod_near(leg: Leg, hole: Hole) -> Int? {
  nearest(leg.rods.map(rod => distance_to_rod(leg, rod, hole)), grasp)
}

fn nearest(distances: [Int], within: Int) -> Int? {
  least = try distances.min()
  if least <= within { distances.find(least) } else { none }
}

fn distance_to_rod(leg: Leg, rod: Rod, hole: Hole) -> Int {
  (from, to) = (leg.pins[rod.from].at, leg.pins[rod.to].at)
  along = vec2(F64(to.x - from.x), F64(to.y - from.y))
  offset = vec2(F64(hole.x - from.x), F64(hole.y - from.y))
  share = (offset.dot(along) / along.dot(along)).clamp(0.0, 1.0)
  ((offset - along * share).length() * F64(cm)).to_int_clamped()
}

// Joins a pin to the one near `hole`, or to a new joint there.
pub fn lay_rod(edit leg: Leg, from: Int, hole: Hole) {
  to = pin_near(leg, hole) else leg.add_pin(Pin { at: hole })
  if to != from { leg.join(from, to) }
}

pub fn erase_at(edit leg: Leg, hole: Hole) {
  if pin_near(leg, hole) is some(pin) {
    leg.remove_pin(pin)
  } else if rod_near(leg, hole) is some(rod) {
    leg.remove_rod(rod)
  }
}

// A pin that's dragged past its limits slides along them.
pub fn within_limits(leg: Leg, pin: Int, hole: Hole) -> Hole {
  if leg.pins[pin].is_anchor {
    x = hole.x.clamp(-plate_half_width, plate_half_width)
    return nearest_hole(x, hole.y.clamp(-plate_half_height, plate_half_height))
  }

  excess = F64(hole.x).hypot(F64(hole.y)) / F64(longest_crank)
  if pin != crank_pin or excess <= 1.0 { return hole }
  (x, y) = ((F64(hole.x) / excess).trunc(), (F64(hole.y) / excess).trunc())
  nearest_hole(x.to_int_clamped(), y.to_int_clamped())
}
