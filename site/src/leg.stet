// A leg as it's drawn on the board: pins, the rods between them, and the pin that is the hoof.
import json { Json }
import ./geometry { Hole, distance }

// Every leg begins with these two pins, and the rod between them is the crank.
pub const axle = 0
pub const crank_pin = 1

pub const max_pins = 12
pub const longest_crank = 14

// The plate is the part of the ibex's body that pins can be fixed to.
pub const plate_half_width = 14
pub const plate_half_height = 28

// An anchor is fixed to the body, and any other pin goes where its rods take it.
pub data Pin { at: Hole, is_anchor: Bool = false }
pub Pin is Json

// The ends are positions in the leg's list of pins.
pub data Rod { from: Int, to: Int } where 0 <= from < to
pub Rod is Json

pub const crank = Rod { from: axle, to: crank_pin }

pub type Refusal =
  | hole_taken
  | off_the_plate
  | crank_too_long
  | part_of_crank
  | axle_is_fixed
  | out_of_pins
  | already_joined
  | hoof_must_move

pub type Leg {
  pub readonly pins: List<Pin>,
  pub readonly rods: List<Rod>,
  pub readonly hoof: Int?,
  pub readonly is_clockwise: Bool,
}
  claim 2 <= @pins.size <= max_pins
  claim @pins[axle].is_anchor and not @pins[crank_pin].is_anchor
  claim every index, pin in @pins { objection_to(index, pin) is none }
  // allow(slow-guard): There are twelve pins at most.
  claim every i in 0..@pins.size {
    every j in 0..i { @pins[i].at != @pins[j].at }
  }
  claim @rods.has(crank)
  claim every rod in @rods { rod.to < @pins.size }
  // allow(slow-guard): Twelve pins make only 66 different rods, so a repeat comes soon.
  claim every i in 0..@rods.size {
    every j in 0..i { @rods[i] != @rods[j] }
  }
  claim if @hoof is some(hoof) { 0 <= hoof < @pins.size and not @pins[hoof].is_anchor }

pub Leg is Json

// Why a pin may not be where it is, whatever the other pins are doing.
fn objection_to(index: Int, pin: Pin) -> Refusal? {
  Hole { x, y } = pin.at
  if index == axle and (x != 0 or y != 0) { return :axle_is_fixed }
  if index == crank_pin and x * x + y * y > longest_crank * longest_crank { return :crank_too_long }
  if pin.is_anchor and (x.abs() > plate_half_width or y.abs() > plate_half_height) {
    return :off_the_plate
  }

  none
}

// A bare crank.
pub fn Leg.new() -> Leg {
  Leg {
    pins: [Pin { at: Hole { x: 0, y: 0 }, is_anchor: true }, Pin { at: Hole { x: 10, y: 0 } }],
    rods: [crank],
    hoof: none,
    is_clockwise: true,
  }
}

pub fn Rod.touches(self, pin: Int) -> Bool { @from == pin or @to == pin }

pub fn Leg.ends_of(self, rod: Rod) -> (Hole, Hole) { (@pins[rod.from].at, @pins[rod.to].at) }

// A rod is cut to the distance between its pins as they're drawn.
pub fn Leg.length_of(self, rod: Rod) -> Int {
  distance(@pins[rod.from].at.point(), @pins[rod.to].at.point())
}

// Returns the new pin's position in the list.
pub fn Leg.add_pin(edit self, pin: Pin) -> Int {
  claim if fails { identical(self, old self) } else { @pins == old @pins + [pin] }

  if @pins.size == max_pins { fail Refusal.out_of_pins }
  if @pins.any(other => other.at == pin.at) { fail Refusal.hole_taken }
  if objection_to(@pins.size, pin) is some(refusal) { fail refusal }
  @pins.push(pin)
  @pins.size - 1
}

pub fn Leg.move_pin(edit self, index: Int, to: Hole) {
  require 0 <= index < @pins.size
  claim if fails { identical(self, old self) } else { @pins[index].at == to }

  if @pins[index].at == to { return }
  moved = Pin { ..@pins[index], at: to }
  if objection_to(index, moved) is some(refusal) { fail refusal }
  if @pins.any(other => other.at == to) { fail Refusal.hole_taken }
  @pins[index] = moved
}

pub fn Leg.join(edit self, a: Int, b: Int) {
  require 0 <= a < @pins.size and 0 <= b < @pins.size and a != b

  rod = Rod { from: min(a, b), to: max(a, b) }
  if @rods.has(rod) { fail Refusal.already_joined }
  @rods.push(rod)
}

pub fn Leg.remove_rod(edit self, index: Int) {
  require 0 <= index < @rods.size

  if @rods[index] == crank { fail Refusal.part_of_crank }
  _ = @rods.remove(index)
}

// The pin's rods go with it.
pub fn Leg.remove_pin(edit self, index: Int) {
  require 0 <= index < @pins.size

  if index <= crank_pin { fail Refusal.part_of_crank }
  @rods.retain(rod => not rod.touches(index))
  @rods = @rods.map(rod => Rod { from: renumbered(rod.from, index), to: renumbered(rod.to, index) })
  @hoof = if @hoof == index { none } else { @hoof.map(hoof => renumbered(hoof, index)) }
  _ = @pins.remove(index)
}

fn renumbered(pin: Int, removed: Int) -> Int {
  if pin > removed { pin - 1 } else { pin }
}

pub fn Leg.mark_hoof(edit self, index: Int) {
  require 0 <= index < @pins.size

  if @pins[index].is_anchor { fail Refusal.hoof_must_move }
  @hoof = index
}

pub fn Leg.reverse_crank(edit self) { @is_clockwise = not @is_clockwise }
