// A leg as one short line of text, for the pattern book and for links.
//
// The line begins with the crank, as `c` for clockwise or `w` for the other way, and its pin's
// hole. Then come anchors (`a`) and joints (`j`) with their holes, rods (`r`) with their pins, and
// the hoof (`h`). The axle is pin 0 and the crank's pin is pin 1. Here's a leg of four bars:
//
//     c10.0_a0.20_j25.15_r1.3_r2.3_h3
import ./gait { Delay, Gait }
import ./geometry { Hole, nearest_hole }
import ./leg { Leg, Pin, crank, crank_pin }

type Garbled {}

pub fn write_leg(leg: Leg) -> Text {
  var words = List<Text>()
  for index in crank_pin..leg.pins.size {
    Hole { x, y } = leg.pins[index].at
    words.push("{letter_for(leg, index)}{x}.{y}")
  }

  for rod in leg.rods {
    if rod != crank { words.push("r{rod.from}.{rod.to}") }
  }

  if leg.hoof is some(hoof) { words.push("h{hoof}") }
  words.join("_")
}

fn letter_for(leg: Leg, pin: Int) -> Char {
  if pin == crank_pin {
    return if leg.is_clockwise { 'c' } else { 'w' }
  }

  if leg.pins[pin].is_anchor { 'a' } else { 'j' }
}

// The leg is built by the same edits as a player's, so a link can't make one that they couldn't.
pub fn read_leg(text: Str) -> Leg? {
  var leg = Leg()
  for word in text.split('_') {
    apply(edit leg, word) catch _ { return none }
  }

  leg
}

fn apply(edit leg: Leg, word: Str) {
  letter = word.first_bytes(1)
  numbers = word[letter.size..].split('.').list().map(part => part.to_int() else fail Garbled {})
  match (letter, numbers) {
    ("c" | "w", [x, y]) => {
      leg.move_pin(crank_pin, hole_at(x, y))
      if leg.is_clockwise != (letter == "c") { leg.reverse_crank() }
    }
    ("a" | "j", [x, y]) => _ = leg.add_pin(Pin { at: hole_at(x, y), is_anchor: letter == "a" })
    ("r", [a, b]) if has_pin(leg, a) and has_pin(leg, b) and a != b => leg.join(a, b)
    ("h", [pin]) if has_pin(leg, pin) => leg.mark_hoof(pin)
    else => fail Garbled {}
  }
}

fn has_pin(leg: Leg, index: Int) -> Bool { 0 <= index < leg.pins.size }

fn hole_at(x: Int, y: Int) -> Hole {
  hole = nearest_hole(x, y)
  if hole.x != x or hole.y != y { fail Garbled {} }
  hole
}

// For the legs that are written in this program.
pub fn known_leg(text: Str) -> Leg { read_leg(text) else panic("a built-in leg is mistyped") }

pub fn write_gait(gait: Gait) -> Text { gait.delays.map(delay => "{delay}").join(".") }

pub fn read_gait(text: Str) -> Gait? {
  var delays = List<Delay>()
  for part in text.split('.') { delays.push(try Delay.of(try part.to_int())) }
  [a, b, c, d] = delays else return none
  Gait { delays: [a, b, c, d] }
}
