// Finds the moment that a failed climb came closest to going on, for the replay to stop at.
import ./climb { Climb, foothold }
import ./footing { Ledge }
import ./gait { Limb }
import ./geometry { Point, distance, full_turn }
import ./ledges { is_topped, summit_number }

part fault, specs/miss, specs/fault, proofs/miss

pub data Miss {
  limb: Limb,
  ledge: Int,
  tick: Size,

  // Where the hoof was, and the nearest part of the ledge.
  hoof: Point,
  target: Point,
}

pub fn Miss.gap(self) -> Int { distance(@hoof, @target) }

// A climb that's won has no miss, and nor has one that jams.
pub fn miss_in(climb: Climb) -> Miss? {
  claim if climb.ending is :summit | :jammed(_) {
    result is none
  } else if climb.ibex.turn.leg.hoof is not none and is_topped(climb.ledges) {
    result is not none
  }

  claim if result is some(miss) { miss.is_from(climb) and miss.explains(climb) }
  claim if result is some(miss) and climb.ending is :fell | :stalled {
    if miss.fault(climb) returns fault {
      miss.is_closest(climb, fault == :rising)
        and (fault == :rising or miss.is_truly_told(climb, fault))
    }
  }

  match climb.ending {
    :summit | :jammed(_) => none
    :struck(limb, ledge) => measure(climb, limb, ledge, climb.last_tick())
    :fell | :stalled => nearest_miss(climb) else try nearest_miss(climb, may_be_rising: true)
  }
}

// Only the summit or a higher foothold counts as a step up, and only in the last turn since the
// last step. A hoof that's rising can't grip, so it doesn't count however close it comes, unless
// the ibex fell with all four on their way up.
fn nearest_miss(climb: Climb, may_be_rising: Bool = false) -> Miss? {
  claim is_best_so_far(result, climb, may_be_rising, (0, 0, 0))

  var nearest: Miss? = none
  summit = summit_number(climb.ledges)
  first_tick = max(climb.effort.best_tick, climb.last_tick() - full_turn) + 1

  // Of two misses that are as close, the later one says more about the fall.
  for tick in reverse first_tick..climb.stances.size {
    // At each level of the search, nothing that it has passed came closer than what it has.
    invariant is_best_so_far(nearest, climb, may_be_rising, (tick, 0, 0))

    for limb_index, hoof in climb.stances[tick].hooves {
      invariant is_best_so_far(nearest, climb, may_be_rising, (tick, limb_index, 0))

      limb = Limb.all[limb_index]
      is_rising = hoof.at.y > climb.stances[tick - 1].hooves[limb_index].at.y
      if is_rising and not may_be_rising { continue }
      for index, ledge in climb.ledges {
        invariant is_best_so_far(nearest, climb, may_be_rising, (tick, limb_index, index))

        is_higher = foothold(limb, ledge.y) > climb.effort.best_foothold
        if not is_higher and index != summit { continue }
        miss = measure(climb, limb, index, tick)
        if nearest is some(other) and other.gap() <= miss.gap() { continue }
        nearest = miss
      }
    }
  }

  nearest
}

fn measure(climb: Climb, limb: Limb, ledge: Int, tick: Size) -> Miss {
  claim result.is_from(climb) and (result.limb, result.ledge, result.tick) == (limb, ledge, tick)
  claim result.gap() == gap_at(climb, tick, Int(limb), ledge)

  Ledge { y, left, right, .. } = climb.ledges[ledge]
  hoof = climb.stances[tick].hooves[Int(limb)].at
  target = Point { x: hoof.x.clamp(left, right), y }
  Miss { limb, ledge, tick, hoof, target }
}

// The hoof's loop, where the body was holding it at the moment of the miss.
pub fn Miss.placed_loop(self, climb: Climb) -> List<Point> {
  claim if @is_from(climb) { result.has(@hoof) }

  axle_height = climb.stances[@tick].height + @limb.axle_height
  points = climb.ibex.turn.hoof_loop().map(point => point.raised(axle_height))
  spec angle = climb.ibex.turn.angle_after(climb.ibex.gait.driven(@limb, @tick))
  prove if @is_from(climb) { points[angle] == @hoof }
  points
}
