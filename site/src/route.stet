// Looks for a way for a leg to get through its turn, a degree at a time.
//
// A knee whose rods come exactly into line can go on bending either way, so there the route forks.
// The knee keeps to its side, unless that ends in a jam.
import vectors { Vec2 }
import ./assembly { Assembly, Crossing, Knee, has_crossed }
import ./geometry { Point, full_turn, nearest_point }
import ./leg { Leg }
import ./pose { misfits_in }

// Two rods that are this many centimeters short are each off by more than pose.stet allows. Within
// it, they count as being in line.
const hair = 2.1e-8

// Two pins that are this close count as being in one spot.
const spot = 1e-4

// Each knee that forks doubles the routes. So that no leg can freeze the page, forks are given up
// once the leg has been placed this many times. A turn with no fork takes 720.
const most_placings = 30_000

// Each of these narrows a search by a third, so together they find a billionth of a degree.
const narrowings = 52

// A way to get to a whole degree.
pub data Route {
  degrees: Size,
  crossings: List<Crossing>,

  // Where the pins are there. If they can't get that far, it's the moment that stops them.
  proposal: List<Vec2<F64>>,
  is_cut_short: Bool = false,

  // At a fork, this many knees already have their sides chosen for the coming degree.
  settled_knees: Int = 0,
}

pub type Search {
  leg: Leg,
  pending: List<Route>,

  // Each degree that's been got to, with the pins' places and which knees had crossed by then. At
  // the very moment of a crossing, neither of those settles the other.
  visited: Set<(Int, List<Point>, List<Bool>)> = Set(),
  placings: Int = 0,

  // The pins of the knees that have had a choice of sides, and whether a choice was left untried.
  forked: Set<Int> = Set(),
  has_given_up: Bool = false,
}

pub fn Search.new(leg: Leg, assembly: Assembly) -> Search {
  Search { leg, pending: [Route { degrees: 0, crossings: [], proposal: assembly.drawn }] }
}

// The next route to try, which is a degree longer than one that was accepted.
pub fn Search.next(edit self, assembly: Assembly) -> Route? {
  claim if result is some(route) { route.degrees >= 1 and assembly.is_fair(route.proposal) }

  while @pending.pop() is some(last) {
    if last.settled_knees == 0 or @placings <= most_placings { return @follow(assembly, last) }
    @has_given_up = true
  }

  none
}

pub fn Search.accept(edit self, assembly: Assembly, take route: Route) {
  // With no fork waiting, no other route can come this way.
  if not @pending.is_empty() {
    sides = assembly.knees.map(knee => has_crossed(knee, route.crossings, F64(route.degrees)))
    if not @visited.add((route.degrees, route.proposal.map(nearest_point), sides)) { return }
  }

  @pending.push(route)
}

// Whether a route that wasn't tried might have got past a refused proposal. None could if some rod
// fails there between two pins whose places owe nothing to a fork.
pub fn Search.may_have_missed_a_way(self, assembly: Assembly, refused: [Vec2<F64>]) -> Bool {
  if not @has_given_up { return false }

  var in_doubt = Set<Int>()
  for knee in assembly.knees {
    // Rods that can't meet fail on either side.
    has_choice = @forked.has(knee.pin) and knee.leeway(refused) >= -hair
    if has_choice or in_doubt.has(knee.first) or in_doubt.has(knee.second) {
      in_doubt.add(knee.pin)
    }
  }

  misfits_in(@leg, refused).all(rod => in_doubt.has(rod.from) or in_doubt.has(rod.to))
}

// Goes on for one degree, and notes the forks on the way.
fn Search.follow(edit self, assembly: Assembly, route: Route) -> Route {
  claim result.degrees == route.degrees + 1 and assembly.is_fair(result.proposal)

  from = F64(route.degrees)
  middle = assembly.propose(from + 0.5, route.crossings)
  end = proposal_at(@leg, assembly, from + 1.0, route.crossings)
  next = Route { degrees: route.degrees + 1, crossings: route.crossings, proposal: end }
  @placings += 2
  for index in route.settled_knees..assembly.knees.size {
    knee = assembly.knees[index]
    if not may_run_out(knee.leeway(route.proposal), knee.leeway(middle), knee.leeway(end)) {
      continue
    }

    moment = lowest_point(from, degrees => knee.leeway(assembly.propose(degrees, route.crossings)))
    @placings += 2 * narrowings
    tightest = assembly.propose(moment, route.crossings)
    if knee.leeway(tightest) < -hair {
      return Route { ..next, proposal: tightest, is_cut_short: true }
    }

    if knee.leeway(tightest) <= hair or knee.span(tightest) <= spot {
      crossings = route.crossings + [Crossing { pin: knee.pin, degrees: moment }]
      @pending.push(Route { ..route, crossings, settled_knees: index + 1 })
      @forked.add(knee.pin)
    }
  }

  next
}

// A knee can't be placed while its holders are in one spot, or placed well within a whisker of its
// dead point. The leg is then put where it was an instant before, which is too short to show.
fn proposal_at(
  leg: Leg,
  assembly: Assembly,
  degrees: F64,
  crossings: [Crossing],
) -> List<Vec2<F64>> {
  claim assembly.is_fair(result)

  // With no crossings, a whole turn puts every knee back, however the floats have drifted.
  if degrees == F64(full_turn) and crossings.is_empty() { return assembly.drawn }

  proposal = assembly.propose(degrees, crossings)
  is_doubtful = assembly.knees.any(knee => {
    is_in_line = knee.leeway(proposal).abs() <= hair
    knee.span(proposal) <= spot or (is_in_line and not misfits_in(leg, proposal).is_empty())
  })

  if is_doubtful { assembly.propose(degrees - 0.001, crossings) } else { proposal }
}

pub fn is_as_drawn(assembly: Assembly, proposal: [Vec2<F64>]) -> Bool {
  claim if result {
    every knee in assembly.knees { is_at(proposal[knee.pin], assembly.drawn[knee.pin]) }
  }

  assembly.knees.all(knee => (proposal[knee.pin] - assembly.drawn[knee.pin]).length() <= 1e-4)
}

pub spec fn is_at(place: Vec2<F64>, drawn: Vec2<F64>) -> Bool {
  (place.x - drawn.x).abs() <= 2e-4 and (place.y - drawn.y).abs() <= 2e-4
}

// A curve that bends upward can dip below three evenly spaced samples by no more than their sag.
// This allows twice that. A straight bar has no leeway at any time, and doesn't count.
fn may_run_out(first: F64, middle: F64, last: F64) -> Bool {
  if max(max(first.abs(), middle.abs()), last.abs()) <= hair { return false }
  sag = max(first + last - 2.0 * middle, 0.0)
  min(min(first, middle), last) <= 2.0 * sag + hair
}

// Where a curve with one dip is lowest, in the degree that begins at `from`.
fn lowest_point(from: F64, curve: fn(F64) -> F64) -> F64 {
  var low = from, high = from + 1.0
  for _ in 0..narrowings {
    third = (high - low) / 3.0
    if curve(low + third) < curve(high - third) { high -= third } else { low += third }
  }

  (low + high) / 2.0
}
