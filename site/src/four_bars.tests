// A leg of four bars has a formula for its jamming angle. That places no knee and takes no steps,
// so it shares nothing with the code that it checks.
import ./geometry { Hole, board_bottom, board_left, board_right, board_top, nearest_hole }
import ./notation { read_leg }
import ./turn { Cause, Turn }

type Near = Int where -14 <= it <= 14
type Tall = Int where -28 <= it <= 28

pub data Crank { x: Near, y: Near, is_clockwise: Bool } where 0 < x * x + y * y <= 196
pub data Anchor { x: Near, y: Tall } where x != 0 or y != 0

pub fn Crank.word(self) -> Text { "{if @is_clockwise { "c" } else { "w" }}{@x}.{@y}" }

fn length(x: Int, y: Int) -> F64 { F64(x).hypot(F64(y)) }

// README.md lets a rod be off its length by this many centimeters before it counts as stretched.
const give = 1e-8

// The least and the greatest distance that the knee's rods can span.
fn limits_of(crank: Crank, anchor: Anchor, knee: Hole) -> (F64, F64) {
  coupler = length(knee.x - crank.x, knee.y - crank.y)
  rocker = length(knee.x - anchor.x, knee.y - anchor.y)
  ((coupler - rocker).abs() - 2.0 * give, coupler + rocker + 2.0 * give)
}

// How far the rods fall short, with the crank pointing at the anchor and away from it.
fn shortfalls(crank: Crank, anchor: Anchor, knee: Hole) -> (F64, F64) {
  (arm, base) = (length(crank.x, crank.y), length(anchor.x, anchor.y))
  (folded, stretched) = limits_of(crank, anchor, knee)
  (folded - (arm - base).abs(), arm + base - stretched)
}

fn true_jam(crank: Crank, anchor: Anchor, knee: Hole) -> Int? {
  (folded, stretched) = limits_of(crank, anchor, knee)
  (too_near, too_far) = shortfalls(crank, anchor, knee)
  var bearings = List<F64>()
  if too_near > 0.0 { bearings.push(-bearing_at(crank, anchor, folded)) }
  if too_far > 0.0 { bearings.push(bearing_at(crank, anchor, stretched)) }

  drawn = F64(crank.y).atan2(F64(crank.x)) - F64(anchor.y).atan2(F64(anchor.x))
  start = if crank.is_clockwise { -drawn } else { drawn }
  bearings
    .map(bearing => (bearing - start).to_degrees().floor_mod(360.0).floor().to_int_clamped())
    .min()
}

// The angle between the crank and the anchor, when their pins are this far apart.
fn bearing_at(crank: Crank, anchor: Anchor, span: F64) -> F64 {
  (arm, base) = (length(crank.x, crank.y), length(anchor.x, anchor.y))
  cos = (arm * arm + base * base - span * span) / (2.0 * arm * base)
  cos.acos()
}

// The crank passes right over the anchor, and the knee is as far from one as from the other.
fn is_kite(crank: Crank, anchor: Anchor, knee: Hole) -> Bool {
  (length(crank.x, crank.y) - length(anchor.x, anchor.y)).abs() < give
    and limits_of(crank, anchor, knee).0 < 0.0
}

fn expect_true_jam(crank: Crank, anchor: Anchor, knee: Hole) {
  notation = "{crank.word()}_a{anchor.x}.{anchor.y}_j{knee.x}.{knee.y}_r1.3_r2.3"
  turn = Turn(read_leg(notation) else return)
  truth = true_jam(crank, anchor, knee)
  if turn.jam_angle() is some(jam) and jam < (truth else 360) {
    // It may only stop early for a snap, which takes a crank that's passing over the anchor.
    pin = turn.pose_after(jam).pins[1]
    if length(pin.x - anchor.x * 1000, pin.y - anchor.y * 1000) < 600.0 {
      cause: Cause = if is_kite(crank, anchor, knee) { :more_turns } else { :snap }
      expect (notation, turn.jam_cause()) == (notation, cause)
      return
    }
  }

  expect (notation, turn.jam_angle()) == (notation, truth)
  expect (notation, turn.jam_cause()) == (notation, truth.map(_ => Cause.stretch))
}

test "any four bars jam at the last whole degree that the formula allows" (
  crank: Crank,
  anchor: Anchor,
  knee: Hole,
) {
  expect_true_jam(crank, anchor, knee)
}

// About one leg in ten thousand is close enough to its limit to catch a slip, so look for them.
test "so do the four bars that only just jam, and those that only just turn" (
  crank: Crank,
  anchor: Anchor,
) {
  var close_calls = List<Hole>()
  for x in board_left..=board_right {
    for y in board_bottom..=board_top {
      (too_near, too_far) = shortfalls(crank, anchor, Hole { x, y })
      if 1e-7 < max(too_near, too_far).abs() < 0.002 { close_calls.push(Hole { x, y }) }
    }
  }

  for knee in close_calls[..min(close_calls.size, 6)] { expect_true_jam(crank, anchor, knee) }
}

test "a degree counts as reached if the rods are short by less than their give" {
  // With no give, this would jam at 175.999999°. At 176° its rods are 0.000000004 mm short.
  crank = Crank { x: 0, y: 1, is_clockwise: true }
  (anchor, knee) = (Anchor { x: 1, y: -27 }, Hole { x: -13, y: 20 })
  expect true_jam(crank, anchor, knee) == 176
  expect_true_jam(crank, anchor, knee)
}

// Few random legs do this. A knee on the line from the axle through the middle makes a kite.
test "four bars whose crank passes over the anchor, or close by it, are told the true cause" (
  crank: Crank,
) {
  set_time_limit(120s)
  Crank { x, y, .. } = crank
  for (across, up) in [(-y, x), (y, x), (y, -x), (x + 1, y - 1), (x - 1, y + 1)] {
    if across.abs() > 14 or (across, up) == (0, 0) { continue }
    for reach in [-2, 1, 2] {
      for aside in [0, 1] {
        knee = nearest_hole(reach * (x + across) + aside, reach * (y + up))
        expect_true_jam(crank, Anchor { x: across, y: up }, knee)
      }
    }
  }
}
