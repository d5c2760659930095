// Works out where a leg's pins go as its crank turns. This uses floats and only proposes an answer.
// turn.stet measures every rod in that answer before anything uses it.
import vectors { Vec2, vec2 }
import ./geometry { Hole, Point, cm }
import ./leg { Leg, crank_pin }

// A pin that's held by two rods, whose other ends are placed before it is.
data Knee { pin: Int, first: Int, second: Int }

pub type Assembly {
  drawn: List<Vec2<F64>>,
  is_clockwise: Bool,
  knees: List<Knee>,

  // The pins that no two placed pins hold, in order.
  pub readonly loose_pins: List<Int>,
}

pub fn Assembly.new(leg: Leg) -> Assembly {
  var loose_pins = List<Int>()
  for index, pin in leg.pins {
    if not pin.is_anchor and index != crank_pin { loose_pins.push(index) }
  }

  var knees = List<Knee>()
  while next_knee(leg, loose_pins) is some(knee) {
    knees.push(knee)
    loose_pins.retain(pin => pin != knee.pin)
  }

  drawn = leg.pins.map(pin => position(pin.at))
  Assembly { drawn, is_clockwise: leg.is_clockwise, knees, loose_pins }
}

fn next_knee(leg: Leg, loose_pins: [Int]) -> Knee? {
  for pin in loose_pins {
    holders = leg.rods
      .filter(rod => rod.touches(pin))
      .map(rod => if rod.from == pin { rod.to } else { rod.from })
      .filter(other => not loose_pins.has(other))
    if holders is [first, second, ..] { return Knee { pin, first, second } }
  }

  none
}

// The part of a half-built leg that the crank already drives.
pub fn driven_part(leg: Leg) -> Leg {
  var part = leg
  for pin in Assembly(leg).loose_pins.reversed() {
    part.remove_pin(pin) catch _ { panic("a pin of the crank is never loose") }
  }

  part
}

// Where each pin should be, once the crank has turned this far from how it's drawn.
pub fn Assembly.propose(self, degrees: Int) -> List<Point> {
  angle = F64(if @is_clockwise { -degrees } else { degrees }).to_radians()
  arm = @drawn[crank_pin]
  var places = copy @drawn
  places[crank_pin] = arm * angle.cos() + quarter_turned(arm) * angle.sin()
  for knee in @knees {
    places[knee.pin] = @bend(knee, places[knee.first], places[knee.second])
  }

  places.map(place => Point { x: whole(place.x), y: whole(place.y) })
}

// Two rods can meet on either side of the line between their ends, and a knee keeps to the side
// that it's drawn on. If they can't meet at all, this gives a place on that line.
fn Assembly.bend(self, knee: Knee, first: Vec2<F64>, second: Vec2<F64>) -> Vec2<F64> {
  first_rod = @drawn[knee.pin] - @drawn[knee.first]
  second_rod = @drawn[knee.pin] - @drawn[knee.second]
  is_on_left = (@drawn[knee.second] - @drawn[knee.first]).cross(first_rod) >= 0.0

  span = (second - first).length()
  if span == 0.0 { return first }
  heading = (second - first) / span
  along = (span * span + first_rod.dot(first_rod) - second_rod.dot(second_rod)) / (2.0 * span)
  aside = max(first_rod.dot(first_rod) - along * along, 0.0).sqrt()
  first + heading * along + quarter_turned(heading) * (if is_on_left { aside } else { -aside })
}

fn position(hole: Hole) -> Vec2<F64> { vec2(F64(hole.x * cm), F64(hole.y * cm)) }

fn quarter_turned(vector: Vec2<F64>) -> Vec2<F64> { vec2(-vector.y, vector.x) }

// The limit is far beyond any rod's reach, and keeps a wild proposal from overflowing when squared.
fn whole(coordinate: F64) -> Int { coordinate.round().to_int_clamped(-10_000 * cm, 10_000 * cm) }
