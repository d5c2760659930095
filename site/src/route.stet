// Follows a leg through each degree of the crank. A knee's rods can fall short of each other for
// less than a degree, so it isn't enough to look at the whole ones.
import vectors { Vec2 }
import ./assembly { Assembly }

// Two rods that are this many centimeters short are each off by more than pose.stet allows.
const shortfall = 4e-8

// What's proposed for a whole degree. If the leg can't get there, it's the moment that stops it.
pub data Move { degrees: Int, proposal: List<Vec2<F64>> }

pub fn start(assembly: Assembly) -> Move { Move { degrees: 0, proposal: assembly.propose(0.0) } }

pub fn move_after(assembly: Assembly, last: Move) -> Move {
  claim assembly.is_fair(result.proposal)

  from = F64(last.degrees)
  (middle, end) = (assembly.propose(from + 0.5), assembly.propose(from + 1.0))
  for knee in assembly.knees {
    if not may_run_out(knee.leeway(last.proposal), knee.leeway(middle), knee.leeway(end)) { continue }
    tightest = assembly.propose(lowest_point(from, degrees => knee.leeway(assembly.propose(degrees))))
    if knee.leeway(tightest) < -shortfall {
      return Move { degrees: last.degrees + 1, proposal: tightest }
    }
  }

  Move { degrees: last.degrees + 1, proposal: end }
}

// A curve that bends upward can dip below three evenly spaced samples by no more than their sag. This
// allows twice that. A straight bar has no leeway at any time, and doesn't count.
fn may_run_out(first: F64, middle: F64, last: F64) -> Bool {
  if max(max(first.abs(), middle.abs()), last.abs()) < 1e-11 { return false }
  sag = max(first + last - 2.0 * middle, 0.0)
  min(min(first, middle), last) <= 2.0 * sag + shortfall
}

// Where a curve with one dip is lowest, in the degree that begins at `from`.
fn lowest_point(from: F64, curve: fn(F64) -> F64) -> F64 {
  var low = from, high = from + 1.0
  while high - low > 1e-9 {
    third = (high - low) / 3.0
    if curve(low + third) < curve(high - third) { high -= third } else { low += third }
  }

  (low + high) / 2.0
}
