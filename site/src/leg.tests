fn joint(x: Int, y: Int) -> Pin { Pin { at: Hole { x, y } } }
fn anchor(x: Int, y: Int) -> Pin { Pin { at: Hole { x, y }, is_anchor: true } }

test "an anchor has to be on the plate, and no two pins share a hole" {
  var leg = Leg()
  expect leg.add_pin(anchor(14, -28)) == 2
  expect leg.add_pin(anchor(15, 0)) fails Refusal.off_the_plate
  expect leg.move_pin(2, Hole { x: 0, y: 29 }) fails Refusal.off_the_plate
  expect leg.add_pin(joint(14, -28)) fails Refusal.hole_taken
  expect leg.move_pin(2, Hole { x: 10, y: 0 }) fails Refusal.hole_taken
}

test "the crank can be resized, but not moved or taken apart" {
  var leg = Leg()
  leg.move_pin(crank_pin, Hole { x: 0, y: 14 })
  expect leg.length_of(crank) == 14_000
  expect leg.move_pin(crank_pin, Hole { x: 1, y: 14 }) fails Refusal.crank_too_long
  expect leg.move_pin(axle, Hole { x: 1, y: 0 }) fails Refusal.axle_is_fixed
  expect leg.remove_pin(crank_pin) fails Refusal.part_of_crank
  expect leg.remove_rod(0) fails Refusal.part_of_crank
  expect leg.join(crank_pin, axle) fails Refusal.already_joined
  expect leg.mark_hoof(axle) fails Refusal.hoof_must_move
}

test "the box holds twelve pins" {
  var leg = Leg()
  for x in 0..10 { _ = leg.add_pin(joint(x, 20)) }
  expect leg.add_pin(joint(50, 20)) fails Refusal.out_of_pins
}

test "removing a pin takes its rods, and leaves the others and the hoof where they were" {
  var leg = Leg()
  knee = leg.add_pin(joint(20, 20))
  foot = leg.add_pin(joint(40, 0))
  leg.join(crank_pin, knee)
  leg.join(knee, foot)
  leg.join(foot, crank_pin)
  leg.mark_hoof(foot)

  leg.remove_pin(knee)
  expect leg.rods == [crank, Rod { from: 1, to: 2 }]
  expect leg.hoof == 2 and leg.pins[2] == joint(40, 0)

  leg.remove_pin(2)
  expect leg == Leg()
}
