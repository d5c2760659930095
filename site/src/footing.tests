const shelf = Ledge { y: 100_000, left: 40_000, right: 50_000 }

// The body is at 90 cm, and its one hoof moves between two places that are measured from the body.
fn moved(from: (Int, Int), to: (Int, Int), grip: Int? = none) -> Stance {
  hoof = Hoof { at: Point { x: from.0, y: 90_000 + from.1 }, grip }
  step([shelf], Stance { height: 90_000, hooves: [hoof] }, [Point { x: to.0, y: to.1 }])
}

test "a hoof that comes down onto a ledge grips it, and lifts the body" {
  x = each(40_000, 45_000, 50_000)
  stance = moved((x, 10_200), (x, 9_700))
  expect stance.hooves == [Hoof { at: Point { x, y: 100_000 }, grip: 0 }]
  expect stance.height == 90_300
}

test "a hoof that comes down just beside a ledge misses it" {
  x = each(39_999, 50_001)
  stance = moved((x, 10_200), (x, 9_700))
  expect not stance.has_grip() and stance.height == 90_000 - gravity
}

test "a hoof doesn't grip from below or from the side, even if it ends up exactly on the ledge" {
  from = each((45_000, 9_500), (39_500, 10_000))
  expect moved(from, (45_000, 10_000 + gravity)).hooves
    == [Hoof { at: Point { x: 45_000, y: 100_000 } }]
}

test "a hoof that swings in under a ledge's corner doesn't grip, but one that clears it does" {
  // These two are down to the ledge's level 1 cm short of it, and 1 cm along it.
  (outside, inside) = each((38_000, 42_000), (52_000, 48_000))
  under = moved((outside, 11_000), (inside, 7_000 + gravity))
  expect not under.has_grip() and under.height == 90_000 - gravity
  expect moved((outside, 13_000), (inside, 9_000 + gravity)).has_grip()
}

test "a grip lasts until the hoof lifts or skids off the end" {
  expect moved((49_900, 10_000), (50_000, 9_900), grip: 0).has_grip()
  expect not moved((49_900, 10_000), (50_100, 9_900), grip: 0).has_grip()
  expect not moved((45_000, 10_000), (45_000, 10_500), grip: 0).has_grip()
}

test "of two hooves on a ledge, the one that presses faster takes the weight" {
  hoof = Hoof { at: Point { x: 45_000, y: 100_000 }, grip: 0 }
  reaches = [Point { x: 45_000, y: 9_900 }, Point { x: 45_000, y: 9_600 }]
  stance = step([shelf], Stance { height: 90_000, hooves: [hoof, hoof] }, reaches)
  expect stance.height == 90_400 and stance.hooves.map(it => it.grip) == [none, 0]
}

test "icicles are struck only from below" {
  icy = Ledge { ..shelf, has_icicles: true }
  (low, high) =
    (Hoof { at: Point { x: 45_000, y: 99_900 } }, Hoof { at: Point { x: 45_000, y: 100_100 } })
  expect icicles_struck([icy], low, high) == 0
  expect icicles_struck([icy], high, low) is none
  expect icicles_struck([shelf], low, high) is none
  expect icicles_struck([Ledge { ..icy, left: 46_000 }], low, high) is none
}

test "a fast hoof strikes the icicles that it sweeps through, and not those that it goes round" {
  icy = Ledge { ..shelf, has_icicles: true }
  from = Hoof { at: Point { x: 52_000, y: 99_000 } }
  expect icicles_struck([icy], from, Hoof { at: Point { x: 38_000, y: 101_000 } }) == 0
  expect icicles_struck([icy], from, Hoof { at: Point { x: 48_000, y: 103_000 } }) is none
}
