import ./assembly { driven_part }
import ./notation { known_leg, read_leg }

test "a bare crank carries its pin round a circle, either way" {
  clockwise = Turn(known_leg("c10.0_h1"))
  expect clockwise.jam_angle() is none
  expect clockwise.pose_after(90).pins[1] == Point { x: 0, y: -10_000 }
  expect clockwise.pose_after(360 + 180).pins[1] == Point { x: -10_000, y: 0 }
  expect Turn(known_leg("w10.0_h1")).hoof_loop()[90] == Point { x: 0, y: 10_000 }
}

test "a linkage stops where its rods come into line" {
  // The rods are 10 and 15 cm long, and the anchor is 15 cm above the axle. That just allows a
  // turn.
  expect Turn(known_leg("c10.0_a0.15_j10.15_r1.3_r2.3")).jam_angle() is none

  // These add up to 21.76 cm, whose square is 473.6. The square of the distance between their ends
  // is 356 + 320 sin(angle), which gets to that at 21.6 degrees.
  turn = Turn(known_leg("c10.0_a0.16_j5.0_r1.3_r2.3"))
  expect turn.jam_angle() == 21
  expect turn.angle_after(500) == 21 and turn.pose_after(500) == turn.pose_after(21)
  expect turn.strained_after(20).is_empty()
  expect turn.strained_after(21) == [Rod { from: 1, to: 3 }, Rod { from: 2, to: 3 }]
}

test "a long knee that whips round just before its jam isn't stopped a degree early" {
  // These rods differ by 6.284 cm. Their ends are 6.285 cm apart at 11°, and 6.132 cm at 12°.
  expect Turn(known_leg("w9.0_a9.8_j-24.-38_r1.3_r2.3")).jam_angle() == 11
}

test "rounding doesn't let a leg through a jam" {
  // At 349°, and at 78°, these rods would have to give by less than the 0.03 mm of play.
  expect Turn(known_leg("w0.-5_a-3.-15_j2.17_r1.3_r2.3_h3")).jam_angle() == 348
  expect Turn(known_leg("c7.3_a-11.-7_j33.-9_r1.3_r2.3_h3")).jam_angle() == 77
}

test "a leg doesn't skip a jam that lies between two whole degrees" {
  // These rods can't fold far enough from 115.07° to 115.85°, and from 119.56° to 119.93°.
  expect Turn(known_leg("w10.0_a-10.21_j95.38_r1.3_r2.3")).jam_angle() == 115
  turn = Turn(known_leg("w10.0_a-12.21_j-18.-52_j40.0_r1.3_r2.3_r1.4_r3.4"))
  expect turn.jam_angle() == 119
  expect turn.strained_after(119) == [Rod { from: 1, to: 3 }, Rod { from: 2, to: 3 }]

  // These can't from 198.10° to 198.77°.
  expect Turn(known_leg("w9.0_a-12.-4_j9.-29_r1.3_r2.3")).jam_angle() == 198
}

test "a crank that's braced to the body doesn't move at all" {
  expect Turn(known_leg("c10.0_a0.20_r1.2")).jam_angle() == 0
}

test "a straight bar of three pins turns as one piece" {
  turn = Turn(known_leg("c3.4_j30.40_r0.2_r1.2_h2"))
  expect turn.jam_angle() is none
  expect turn.pose_after(90).pins[2] == Point { x: 40_000, y: -30_000 }
}

test "a knee doesn't snap across when the crank passes over its anchor" {
  // The crank gets to the anchor after 53.1 degrees, and the knee's rods are equally long.
  expect Turn(known_leg("w10.0_a6.8_j40.20_r1.3_r2.3")).jam_angle() == 53
}

test "a pin that has only one rod is loose, and the rest of the leg still turns" {
  leg = known_leg("c10.0_j50.0_a0.20_j25.15_r2.4_r1.4_r3.4_h4")
  expect Assembly(leg).loose_pins == [2]
  expect driven_part(leg) == known_leg("c10.0_a0.20_j25.15_r1.3_r2.3_h3")
}

type Near = Int where -14 <= it <= 14
type Far = Int where -40 <= it <= 40

// Two rods can join two points just if the three lengths make a triangle. This needs no knee to be
// placed, so it shares nothing with the code that it checks.
test "four bars jam just where the triangle inequality says" (
  anchor: (Near, Near),
  knee: (Far, Far),
) {
  leg = read_leg("w9.0_a{anchor.0}.{anchor.1}_j{knee.0}.{knee.1}_r1.3_r2.3") else return
  coupler = F64(knee.0 - 9).hypot(F64(knee.1))
  rocker = F64(knee.0 - anchor.0).hypot(F64(knee.1 - anchor.1))
  turn = Turn(leg)
  reached = turn.jam_angle() else full_turn
  bearing = F64(anchor.1).atan2(F64(anchor.0)).to_degrees()

  for degrees in 0..=min(reached + 1, full_turn) {
    // A degree is tightest at its end, or where the crank comes into line with the anchor.
    moments = [360.0, bearing, bearing + 180.0, bearing + 360.0]
    spans = moments.map(moment => {
      angle = moment.clamp(F64(max(degrees - 1, 0)), F64(degrees)).to_radians()
      (9.0 * angle.cos() - F64(anchor.0)).hypot(9.0 * angle.sin() - F64(anchor.1))
    })

    shortfalls = spans.map(span => max(span - (coupler + rocker), (coupler - rocker).abs() - span))

    // The crank's pin moves 0.16 cm a degree, which can flip the knee as it passes the anchor.
    may_snap = spans[0] < 0.6
    expect if degrees <= reached {
      shortfalls.all(shortfall => shortfall < 0.01)
    } else {
      shortfalls.any(shortfall => shortfall > 0.0) or may_snap
    }
  }
}
