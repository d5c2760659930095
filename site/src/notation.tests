import ./leg { Rod }

test "a line is read as the leg that it describes, and written back the same" {
  leg = known_leg("w0.-9_a0.20_j25.15_r1.3_r2.3_h3")
  expect leg.pins.map(pin => (pin.at.x, pin.at.y, pin.is_anchor))
    == [(0, 0, true), (0, -9, false), (0, 20, true), (25, 15, false)]
  expect leg.rods == [crank, Rod { from: 1, to: 3 }, Rod { from: 2, to: 3 }]
  expect leg.hoof == 3 and not leg.is_clockwise
  expect write_leg(leg) == "w0.-9_a0.20_j25.15_r1.3_r2.3_h3"
}

test "a line that's garbled, or breaks a rule, is no leg" {
  line =
    each("", "é", "c10", "c15.0", "a20.0", "j101.0", "r1.1", "r1.2", "r-1.0", "h0", "h2", "h1_")
  expect read_leg(line) is none
}

type Offset = Int where -14 <= it <= 14

test "any leg comes back from its line" (pins: List<(Offset, Offset, Bool)>, rods: List<(u8, u8)>) {
  var leg = Leg()
  for (x, y, is_anchor) in pins {
    _ = leg.add_pin(Pin { at: Hole { x, y }, is_anchor }) catch _ { continue }
  }

  for (a, b) in rods {
    (from, to) = (Int(a) % leg.pins.size, Int(b) % leg.pins.size)
    (if from == to { leg.mark_hoof(to) } else { leg.join(from, to) }) catch _ { continue }
  }

  expect read_leg(write_leg(leg)) == leg
}
