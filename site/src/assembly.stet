// Works out where a leg's pins go as its crank turns. This uses floats and only proposes an answer.
// pose.stet measures every rod in that answer before anything uses it.
import vectors { Vec2, vec2 }
import ./leg { Leg, crank_pin }
import ./triangle { RodLength, are_apart, can_meet, leeway, meeting_place }

// A pin that's held by two rods, whose other ends are placed before it is.
pub data Knee {
  pin: Int,
  first: Int,
  second: Int,
  first_rod: RodLength,
  second_rod: RodLength,
  starts_on_left: Bool,
}

// The moment at which a knee's rods are in line, and it goes on to bend the other way.
pub data Crossing { pin: Int, degrees: F64 }

pub fn has_crossed(knee: Knee, crossings: [Crossing], degrees: F64) -> Bool {
  crossings.count(crossing => crossing.pin == knee.pin and crossing.degrees < degrees) % 2 == 1
}

pub type Assembly {
  pub readonly drawn: List<Vec2<F64>>,
  is_clockwise: Bool,
  pub readonly knees: List<Knee>,

  // The pins that no two placed pins hold, in order.
  pub readonly loose_pins: List<Int>,
}
  claim every knee in @knees { is_cut_from(@drawn, knee) }
  // Placing a knee never disturbs an earlier one.
  claim are_in_order(@knees)

spec fn is_cut_from(drawn: [Vec2<F64>], knee: Knee) -> Bool {
  Knee { pin, first, second, .. } = knee
  0 <= pin < drawn.size
    and 0 <= first < drawn.size
    and 0 <= second < drawn.size
    and pin != first
    and pin != second
    and knee.first_rod == (drawn[pin] - drawn[first]).length()
    and knee.second_rod == (drawn[pin] - drawn[second]).length()
}

spec fn Knee.touches(self, pin: Int) -> Bool { pin == @pin or pin == @first or pin == @second }

spec fn are_in_order(knees: [Knee]) -> Bool {
  every later in 0..knees.size {
    every earlier in 0..later { not knees[earlier].touches(knees[later].pin) }
  }
}

// Wherever a knee's two rods can meet, they do.
pub spec fn Assembly.is_fair(self, places: [Vec2<F64>]) -> Bool {
  places.size == @drawn.size and every knee in @knees { knee.is_fairly_placed(places) }
}

spec fn Knee.is_fairly_placed(self, places: [Vec2<F64>]) -> Bool {
  opaque
  knee = places.get(@pin) else return false
  first = places.get(@first) else return false
  second = places.get(@second) else return false
  not can_meet(first, second, @first_rod, @second_rod)
    or (are_apart(first, knee, @first_rod) and are_apart(second, knee, @second_rod))
}

pub fn Assembly.new(leg: Leg) -> Assembly {
  claim identical(result.drawn, leg.pins.map(pin => pin.at.place()))
  claim result.is_clockwise == leg.is_clockwise

  // No joint is forgotten.
  claim accounts_for_joints(leg, result.knees, result.loose_pins)

  var loose_pins = List<Int>()
  for index, pin in leg.pins {
    if not pin.is_anchor and index != crank_pin { loose_pins.push(index) }
  }

  drawn = leg.pins.map(pin => pin.at.place())
  var knees = List<Knee>()
  while next_knee(leg, drawn, loose_pins) is some(knee) {
    invariant every placed in knees {
      every pin in loose_pins { not placed.touches(pin) }
    }

    knees.push(knee)
    loose_pins.retain(pin => pin != knee.pin)
  }

  Assembly { drawn, is_clockwise: leg.is_clockwise, knees, loose_pins }
}

spec fn accounts_for_joints(leg: Leg, knees: [Knee], loose_pins: [Int]) -> Bool {
  every index, pin in leg.pins {
    pin.is_anchor
      or index == crank_pin
      or loose_pins.has(index)
      or any knee in knees { knee.pin == index }
  }
}

fn next_knee(leg: Leg, drawn: [Vec2<F64>], loose_pins: [Int]) -> Knee? {
  claim if result is some(knee) {
    is_cut_from(drawn, knee)
      and loose_pins.has(knee.pin)
      and not loose_pins.has(knee.first)
      and not loose_pins.has(knee.second)
  }

  for pin in loose_pins {
    holders = leg.rods
      .filter(rod => rod.touches(pin))
      .map(rod => if rod.from == pin { rod.to } else { rod.from })
      .filter(other => not loose_pins.has(other))
    [first, second, ..] = holders else continue
    return Knee {
      pin,
      first,
      second,
      first_rod: (drawn[pin] - drawn[first]).length(),
      second_rod: (drawn[pin] - drawn[second]).length(),
      starts_on_left: starts_on_left(drawn[second] - drawn[first], drawn[pin] - drawn[first]),
    }
  }

  none
}

// A knee that's drawn on the line between its holders takes the side that faces the rock, or the
// upper side if the line is level. Holes are whole centimeters, so these comparisons are exact.
fn starts_on_left(line: Vec2<F64>, first_rod: Vec2<F64>) -> Bool {
  lean = line.cross(first_rod)
  if lean != 0.0 { return lean > 0.0 }
  if line.y == 0.0 { line.x > 0.0 } else { line.y < 0.0 }
}

// The part of a half-built leg that the crank already drives.
pub fn driven_part(leg: Leg) -> Leg {
  claim if Assembly(leg).loose_pins.is_empty() { result == leg }

  var part = leg
  for pin in Assembly(leg).loose_pins.reversed() {
    part.remove_pin(pin) catch _ { panic("a pin of the crank is never loose") }
  }

  part
}

// Where each pin should be, once the crank has turned this far from how it's drawn.
pub fn Assembly.propose(self, degrees: F64, crossings: [Crossing]) -> List<Vec2<F64>> {
  claim @is_fair(result)

  angle = (if @is_clockwise { -degrees } else { degrees }).to_radians()
  var places = copy @drawn
  places[crank_pin] = @drawn[crank_pin].rotate(vec2(angle.cos(), angle.sin()))
  @bend_knees(edit places, degrees, crossings)
  places
}

fn Assembly.bend_knees(self, edit places: List<Vec2<F64>>, degrees: F64, crossings: [Crossing]) {
  require places.size == @drawn.size
  claim @is_fair(places)

  for knee in @knees {
    knee.bend(edit places, knee.starts_on_left != has_crossed(knee, crossings, degrees))
  }
}

fn Knee.bend(self, edit places: List<Vec2<F64>>, is_on_left: Bool) {
  require 0 <= @pin < places.size and 0 <= @first < places.size and 0 <= @second < places.size
  require @pin != @first and @pin != @second
  claim places.size == old places.size and @is_fairly_placed(places)
  claim every pin, place in old places { pin == @pin or identical(places[pin], place) }

  places[@pin] = meeting_place(places[@first], places[@second], @first_rod, @second_rod, is_on_left)
}

// How far the knee is from being straight or folded flat, which is negative past that.
pub fn Knee.leeway(self, places: [Vec2<F64>]) -> F64 {
  leeway(@first_rod, @second_rod, @span(places))
}

// The distance between the two pins that hold the knee.
pub fn Knee.span(self, places: [Vec2<F64>]) -> F64 { (places[@second] - places[@first]).length() }
