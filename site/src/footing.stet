// How hooves meet ledges, for one degree of the crank.
//
// The body moves only up and down. It drops until some hoof is stopped by a ledge, so a hoof that
// presses down on one hauls the body up. A hoof may skid along its ledge, and off the end.
import ./geometry { Point, cm }

part proofs/footing

// A hoof that rises swings clear of a ledge, unless icicles hang there.
pub data Ledge { y: Int, left: Int, right: Int, has_icicles: Bool = false } where left <= right

// `grip` is the position, in the cliff's list, of the ledge that the hoof is standing on.
pub data Hoof { at: Point, grip: Int? = none }

// `height` is that of the hind axle, and `fall_speed` is how far it dropped in the last degree.
pub data Stance { height: Int, fall_speed: Size = 0, hooves: List<Hoof> }

// This is close to real gravity, for a crank that turns once in two seconds.
const gravity = 30

// At this height the ibex is sitting on the ground.
pub const seated_height = 34 * cm

fn Ledge.spans(self, x: Int) -> Bool { @left <= x <= @right }

// Whether a line that gets to the ledge's level does so between its ends.
pub fn Ledge.is_crossed(self, from: Point, to: Point) -> Bool {
  require from.y < @y <= to.y or from.y > @y >= to.y
  claim result == meets(self, from, to.x, to.y)

  (part, whole) = ((@y - from.y).abs(), (to.y - from.y).abs())
  (@left - from.x) * whole <= (to.x - from.x) * part <= (@right - from.x) * whole
}

pub fn Stance.has_grip(self) -> Bool {
  claim result == any hoof in @hooves { hoof.grip is not none }

  @hooves.any(hoof => hoof.grip is not none)
}

// A hoof that grips is exactly on its ledge. It had that grip already, or has come from above.
spec fn grips_fairly(ledges: [Ledge], before: Hoof, after: Hoof) -> Bool {
  index = after.grip else return true
  0 <= index < ledges.size
    and after.at.y == ledges[index].y
    and ledges[index].left <= after.at.x <= ledges[index].right
    and (before.grip == index or before.at.y > after.at.y)
}

// A hoof goes straight from one tick's place to the next. That line meets the ledge, unless both of
// the ledge's ends are on one side of it.
spec fn meets(ledge: Ledge, from: Point, x: Int, y: Int) -> Bool {
  left = (x - from.x) * (ledge.y - from.y) - (y - from.y) * (ledge.left - from.x)
  right = (x - from.x) * (ledge.y - from.y) - (y - from.y) * (ledge.right - from.x)
  left <= 0 <= right or right <= 0 <= left
}

// To get to this place under the ledge, the hoof would have to come down through it.
spec fn sinks(hoof: Hoof, x: Int, y: Int, index: Int, ledge: Ledge) -> Bool {
  opaque
  y < ledge.y
    and ledge.left <= x <= ledge.right
    and (hoof.grip == index or (hoof.at.y > ledge.y and meets(ledge, hoof.at, x, y)))
}

// A hoof that comes down onto a ledge grips it, and doesn't sink through.
spec fn is_caught(ledges: [Ledge], before: Hoof, after: Hoof) -> Bool {
  every index, ledge in ledges {
    was_above = before.at.y > ledge.y or before.grip == index
    is_on_it = after.at.y == ledge.y and ledge.left <= after.at.x <= ledge.right
    not sinks(before, after.at.x, after.at.y, index, ledge)
      and if was_above and is_on_it { after.grip is not none }
  }
}

// The ibex can't climb on air, or hang there. With no grip, it drops until it's sitting.
spec fn is_held_or_falling(before: Stance, after: Stance) -> Bool {
  after.has_grip() or after.height < before.height or after.height == seated_height
}

// The body never sinks into the ground. Above that, it's only held up by a hoof that would
// otherwise come down through a ledge.
spec fn drops_until_stopped(ledges: [Ledge], before: Stance, after: Stance) -> Bool {
  unheld = max(before.height - before.fall_speed - gravity, seated_height)
  after.height >= unheld
    and every lower in unheld..after.height { is_stopped_above(ledges, before, after, lower) }
}

spec fn is_stopped_above(ledges: [Ledge], before: Stance, after: Stance, lower: Int) -> Bool {
  any limb_index, hoof in after.hooves {
    any index, ledge in ledges {
      sinks(before.hooves[limb_index], hoof.at.x, hoof.at.y - after.height + lower, index, ledge)
    }
  }
}

// These are the rules for one tick.
pub spec fn follows(ledges: [Ledge], before: Stance, after: Stance) -> Bool {
  after.hooves.size == before.hooves.size
    and is_held_or_falling(before, after)
    and drops_until_stopped(ledges, before, after)
    and every limb_index, hoof in after.hooves {
      grips_fairly(ledges, before.hooves[limb_index], hoof)
        and is_caught(ledges, before.hooves[limb_index], hoof)
    }
}

// `reaches` has each hoof's new place, measured from the hind axle.
pub fn step(ledges: [Ledge], before: Stance, reaches: [Point]) -> Stance {
  require reaches.size == before.hooves.size
  claim result.hooves.size == reaches.size
  claim follows(ledges, before, result)

  // A ledge moves the whole body, and never pulls a hoof away from where its rods put it.
  claim every limb_index, hoof in result.hooves {
    hoof.at.x == reaches[limb_index].x and hoof.at.y == reaches[limb_index].y + result.height
  }

  unheld = max(before.height - before.fall_speed - gravity, seated_height)

  // Lifting the body for one hoof changes the others' paths, so they're all looked at again.
  var height = unheld
  while lifted(ledges, before.hooves, reaches, height) is some(higher) {
    invariant height == unheld or is_standing(ledges, before.hooves, reaches, height)

    height = higher
  }

  hooves = List.filled_by(
    reaches.size,
    limb_index => before.hooves[limb_index].moved_to(reaches[limb_index].raised(height), ledges),
  )
  after = Stance { height, fall_speed: max(before.height - height, 0), hooves }
  prove every lower in unheld..height { is_stopped_above(ledges, before, after, lower) } by {
    blocked_is_stopped(ledges, before, reaches, after, lower)
  }

  after
}

// If some hoof would sink through a ledge at this height, this is the height that stands it on top.
fn lifted(ledges: [Ledge], hooves: [Hoof], reaches: [Point], height: Int) -> Int? {
  require reaches.size == hooves.size
  claim if result is some(higher) {
    higher > height
      and is_standing(ledges, hooves, reaches, higher)
      and every lower in height..higher { is_blocked(ledges, hooves, reaches, lower) }
  } else {
    not is_blocked(ledges, hooves, reaches, height)
  }

  for limb_index, reach in reaches {
    for index, ledge in ledges {
      if hooves[limb_index].would_sink(reach.raised(height), index, ledge) {
        return ledge.y - reach.y
      }
    }
  }

  none
}

fn Hoof.would_sink(self, to: Point, index: Int, ledge: Ledge) -> Bool {
  claim result == sinks(self, to.x, to.y, index, ledge)

  if to.y >= ledge.y or not @is_over(to.x, index, ledge) { return false }
  @grip == index or ledge.is_crossed(@at, to)
}

fn Hoof.moved_to(self, at: Point, ledges: [Ledge]) -> Hoof {
  claim result.at == at and grips_fairly(ledges, self, result)
  claim (result.grip is not none) == @lands_at(at, ledges)

  for index, ledge in ledges {
    if ledge.y == at.y and @is_over(at.x, index, ledge) { return Hoof { at, grip: index } }
  }

  Hoof { at }
}

fn Hoof.is_over(self, x: Int, index: Int, ledge: Ledge) -> Bool {
  ledge.spans(x) and (@at.y > ledge.y or @grip == index)
}

pub spec fn rises_into_icicles(ledge: Ledge, from: Point, to: Point) -> Bool {
  ledge.has_icicles and from.y < ledge.y <= to.y and meets(ledge, from, to.x, to.y)
}

// The ledge whose icicles a hoof has just come up into, if there is one.
pub fn icicles_struck(ledges: [Ledge], before: Hoof, after: Hoof) -> Int? {
  claim if result is some(index) {
    0 <= index < ledges.size and rises_into_icicles(ledges[index], before.at, after.at)
  } else {
    every ledge in ledges { not rises_into_icicles(ledge, before.at, after.at) }
  }

  ledges.find_where(
    ledge => ledge.has_icicles
      and before.at.y < ledge.y <= after.at.y
      and ledge.is_crossed(before.at, after.at)
  )
}
