import ./four_bars { Anchor, Crank }
import ./geometry { Point, cm }
import ./notation { known_leg, read_leg }
import ./turn { Turn }

// Whether the hoof goes right round, always this many centimeters from the crank's pin.
fn keeps_pace(turn: Turn, x: Int, y: Int) -> Bool {
  for degrees, hoof in turn.hoof_loop() {
    pin = turn.pose_after(degrees).pins[1]
    if (hoof.x - pin.x - x * cm).abs() > 1 or (hoof.y - pin.y - y * cm).abs() > 1 { return false }
  }

  turn.jam_angle() is none
}

test "three parallel cranks carry each other through their dead points" {
  turn = Turn(known_leg("c10.0_a0.20_j10.20_a-10.10_j0.10_r1.3_r2.3_r1.5_r3.5_r4.5_h3"))
  expect keeps_pace(turn, 0, 20)
}

test "so do cranks that pass right over each other's anchors" {
  turn = Turn(known_leg("w10.0_a0.10_j10.10_a-6.8_j4.8_r1.3_r2.3_r1.5_r3.5_r4.5_h3"))
  expect keeps_pace(turn, 0, 10)
}

test "so do five cranks, when three knees have to cross at once" {
  pins = "c10.0_a0.7_j10.7_a0.16_j10.16_a0.-12_j10.-12_a-9.5_j1.5"
  turn = Turn(known_leg("{pins}_r1.3_r2.3_r1.5_r4.5_r1.7_r6.7_r1.9_r8.9_r3.9_r5.9_r7.9_h7"))
  expect keeps_pace(turn, 0, -12)
}

test "so do cranks whose dead point is all but on a whole degree" {
  // The third crank is in line with the second at 65.00002°.
  turn = Turn(known_leg("c-9.7_a-10.-25_j-19.-18_a-2.10_j-11.17_r2.3_r1.3_r4.5_r3.5_r1.5_h3"))
  expect keeps_pace(turn, -10, -25)
}

fn expect_no_jam(crank: Crank, second: Anchor, third: Anchor) {
  pins = [second, third].map(at => "a{at.x}.{at.y}_j{at.x + crank.x}.{at.y + crank.y}").join("_")

  // The order of a joint's rods decides which two are used to place it.
  for rods in ["r1.3_r2.3_r1.5_r3.5_r4.5", "r2.3_r1.3_r4.5_r3.5_r1.5"] {
    turn = Turn(read_leg("{crank.word()}_{pins}_{rods}_h3") else return)
    expect turn.jam_angle() is none and turn.hoof_loop()[360] == turn.hoof_loop()[0]
  }
}

test "no three parallel cranks ever jam" (crank: Crank, second: Anchor, third: Anchor) {
  expect_no_jam(crank, second, third)
}

test "nor do three in a row, where one passes over an anchor at another's dead point" {
  (second, third) = (each(-4, -2, -1, 1, 2, 3), each(-4, -2, -1, 1, 2, 3))
  expect_no_jam(
    Crank { x: 0, y: 2, is_clockwise: false },
    Anchor { x: second, y: 0 },
    Anchor { x: third, y: 0 },
  )
}

test "nor do four, where one passes over an anchor on a whole degree" {
  pins = "c-6.7_a-1.25_j-7.32_a-8.19_j-14.26_a-14.-13_j-20.-6"
  turn = Turn(known_leg("{pins}_r2.3_r1.3_r4.5_r3.5_r6.7_r1.7_r3.7_h3"))
  expect keeps_pace(turn, -1, 25)
}

// The fourth has no brace, so routes that bend it the wrong way get a long way too.
test "nor do any three that drive a fourth, whichever way its anchor lies" (
  crank: Crank,
  second: Anchor,
  third: Anchor,
) {
  set_time_limit(120s)
  Crank { x, y, .. } = crank
  for (across, up) in [(-y, x), (-x, -y), (y, -x)] {
    anchors = [(second.x, second.y), (third.x, third.y), (second.x + across, second.y + up)]
    pins = anchors.map(at => "a{at.0}.{at.1}_j{at.0 + x}.{at.1 + y}").join("_")
    notation = "{crank.word()}_{pins}_r2.3_r1.3_r4.5_r1.5_r3.5_r6.7_r3.7"
    expect (notation, Turn(read_leg(notation) else continue).jam_angle()) == (notation, none)
  }
}

test "a third crank that isn't quite parallel jams the other two" {
  expect Turn(known_leg("c10.0_a0.20_j10.20_a-10.10_j1.10_r1.3_r2.3_r1.5_r3.5_r4.5")).jam_angle()
    == 0
}

test "a knee that's free to go either way keeps to its side" {
  // As a parallelogram it would be at (-10, 20). This is that place's mirror image in the line from
  // the crank's pin to the anchor.
  turn = Turn(known_leg("c10.0_a0.20_j10.20_r1.3_r2.3_h3"))
  expect turn.jam_angle() is none and turn.hoof_loop()[180] == Point { x: 6000, y: 12_000 }
}

test "a leg that gets through a dead point still stops at its true jam" {
  // The last knee's rods add up to 24.14 cm, whose square is 582.8. The square of the distance
  // between their ends is 500 - 400 sin(angle), which gets to that at 191.95 degrees.
  pins = "w10.0_a0.20_j10.20_a-10.10_j0.10_j10.10"
  turn = Turn(known_leg("{pins}_r1.3_r2.3_r1.5_r3.5_r4.5_r1.6_r2.6"))
  expect turn.jam_angle() == 191 and turn.strained_after(191).all(rod => rod.to == 6)
}

test "nine knees that can each go either way don't hide a jam, or take long to find it" {
  // All are drawn straight, on the way from the crank's pin to the anchor. Those two come closer,
  // and are as far apart again at twice the anchor's bearing of 63.4°.
  var notation = "w10.0_a10.20"
  for knee in 3..12 { notation += "_j10.{knee + 2}_r1.{knee}_r2.{knee}" }
  turn = Turn(known_leg(notation))
  expect (turn.jam_angle(), turn.jam_cause()) == (126, :stretch)

  // Nor do they hide a crank that's braced to the body.
  expect Turn(known_leg("{notation}_r1.2")).jam_cause() == :stretch
}

test "if there are too many knees to try, that's given ahead of a snap or a second turn" {
  // Each of these knees would turn freely by itself.
  (pins, angle) = each(("c0.-10_a10.0_j30.-30", 270), ("c0.-10_a1.-10_j0.-40", 354))
  var notation = "{pins}_r1.3_r2.3_a0.20"
  expect Turn(known_leg(notation)).jam_cause() is some(:snap | :more_turns)
  for knee in 5..12 { notation += "_j0.{knee - 4}_r1.{knee}_r4.{knee}" }
  turn = Turn(known_leg(notation))
  expect (turn.jam_angle(), turn.jam_cause()) == (angle, :too_many_knees)
}

type Step = Int where -3 <= it <= 3

// On a square grid, many of them come into line at once.
test "six parallel cranks either turn, or are too many to work out" (
  anchors: [(Step, Step); 5],
  drivers: [u8; 5],
) {
  set_time_limit(120s)
  var notation = "c0.4"
  for index, (x, y) in anchors {
    (knee, driver) = (2 * index + 3, 2 * (Int(drivers[index]) % (index + 1)) + 1)
    notation += "_a{4 * x}.{8 * y}_j{4 * x}.{8 * y + 4}_r{knee - 1}.{knee}_r{driver}.{knee}"
  }

  cause = Turn(read_leg(notation) else return).jam_cause()
  expect cause is none | some(:too_many_knees)
}

// Where the hoof is at 90°, in millimeters.
fn hoof_at_a_quarter(turn: Turn) -> (Int, Int) {
  Point { x, y } = turn.hoof_loop()[90]
  ((x + 50).floor_div(100), (y + 50).floor_div(100))
}

test "a knee that's drawn straight bends toward the rock, or upward if it's level" {
  (pins, place) = each(("c0.-5_a0.20_j0.10", (49, 113)), ("c5.0_a-14.0_j-4.0", (-44, 28)))
  turns = ["r1.3_r2.3", "r2.3_r1.3"].map(rods => Turn(known_leg("{pins}_{rods}_h3")))
  for turn in turns {
    expect turn.jam_angle() is none and hoof_at_a_quarter(turn) == place
  }

  expect turns[0].hoof_loop() == turns[1].hoof_loop()
}

test "a kite isn't let through just because another knee comes home" {
  pins = "c10.0_a0.10_j30.30_a0.-25_j35.-15"
  turn = Turn(known_leg("{pins}_r1.3_r2.3_r1.5_r4.5_h3"))
  expect (turn.jam_angle(), turn.jam_cause()) == (270, :more_turns)
}

test "a kite whose rods can't follow, once it's past its anchor, is blamed for that" {
  // The kite would stop at 90°. Its rods add up to 18.11 cm, which their ends pass at 219.8°.
  turn = Turn(known_leg("w10.0_a0.10_j9.9_r1.3_r2.3"))
  expect (turn.jam_angle(), turn.jam_cause()) == (219, :stretch)
}
