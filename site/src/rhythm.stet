// When each hoof is ready to bear weight, for the timing chart. Each list has a Bool per degree.
import ./gait { Gait, Limb }
import ./geometry { full_turn }
import ./turn { Turn }

// A hoof is ready while it's moving down, between `left` and `right`. One that jams never is.
pub fn downstroke(turn: Turn, left: Int, right: Int) -> List<Bool> {
  if turn.leg.hoof is none or turn.jam_angle() is not none { return List.filled(full_turn, false) }
  hoof_loop = turn.hoof_loop()
  List.filled_by(full_turn, degree => {
    (from, to) = (hoof_loop[degree], hoof_loop[degree + 1])
    to.y < from.y and left <= to.x <= right
  })
}

pub fn delayed(stroke: [Bool], gait: Gait, limb: Limb) -> List<Bool> {
  List.filled_by(
    full_turn,
    degree => stroke[(degree - gait.delays[Int(limb)]).floor_mod(full_turn)],
  )
}

// The degrees at which none of the four is ready.
pub fn lulls(stroke: [Bool], gait: Gait) -> List<Bool> {
  strokes = Limb.all.map(limb => delayed(stroke, gait, limb))
  List.filled_by(full_turn, degree => not strokes.any(limb => limb[degree]))
}

// Where each run of trues starts, and where it has ended.
pub fn runs(flags: [Bool]) -> List<(Int, Int)> {
  var found = List<(Int, Int)>()
  for index, flag in flags {
    if not flag { continue }
    if index > 0 and flags[index - 1] {
      found[found.size - 1].1 += 1
    } else {
      found.push((index, index + 1))
    }
  }

  found
}

expect runs([true, true, false, true]) == [(0, 2), (3, 4)]
