import ./leg { Pin, crank_pin }

expect rod_price(Hole { x: 0, y: 0 }, Hole { x: 1, y: 0 }) == 1
expect rod_price(Hole { x: 0, y: 0 }, Hole { x: 30, y: 40 }) == 10

// This rod is only a twentieth of a millimeter over a meter.
expect rod_price(Hole { x: 0, y: 0 }, Hole { x: 100, y: 1 }) == 21

test "every rod and pin is on the bill, including the crank and its axle" {
  var leg = Leg()
  expect bill_for(leg) == Bill { rod_prices: [2], for_rods: 2, for_pins: 4, total: 6 }

  foot = leg.add_pin(Pin { at: Hole { x: 41, y: 0 } })
  leg.join(crank_pin, foot)
  expect bill_for(leg) == Bill { rod_prices: [2, 7], for_rods: 9, for_pins: 6, total: 15 }
}
