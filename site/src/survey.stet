// The Scout's map: the changes that it tries, their marks so far, and the best of them.
import ./cliffs { Cliff }
import ./design { Design }
import ./gait { Delay, Limb, notch }
import ./geometry { full_turn }
import ./trial { Change, Mark, Trial, mark_for }

// A map of holes goes this many centimeters each way from its pin.
pub const reach = 5
pub const holes_across = 2 * reach + 1

pub type Subject = pin(Int) | delay(Limb)

pub type Survey {
  pub readonly design: Design,
  pub readonly cliff: Cliff,

  // This is the change that leaves the design as it is.
  pub readonly present: Change,

  // Holes are in rows from the top left, and delays are in order.
  pub readonly changes: List<Change>,
  pub readonly marks: Map<Change, Mark>,
}
  // A map never has a mark that was worked out for another design, cliff or place.
  claim every change, mark in @marks { mark == mark_for(@design, @cliff, change) }
  claim @changes.has(@present) and every change in @changes { is_around(@present, change) }

spec fn is_around(present: Change, change: Change) -> Bool {
  match (present, change) {
    (:move(pin, from_x, from_y), :move(moved, x, y)) =>
      moved == pin and (x - from_x).abs() <= 5 and (y - from_y).abs() <= 5
    (:delay(limb, now), :delay(delayed, degrees)) =>
      delayed == limb and (degrees % 5 == 0 or degrees == now)
    else => false
  }
}

pub fn Survey.new(design: Design, cliff: Cliff, subject: Subject) -> Survey {
  present: Change = match subject {
    :pin(pin) => :move(pin, design.leg.pins[pin].at.x, design.leg.pins[pin].at.y)
    :delay(limb) => :delay(limb, design.gait.delays[Int(limb)])
  }

  Survey { design, cliff, present, changes: changes_around(present), marks: Map() }
}

fn changes_around(present: Change) -> List<Change> {
  claim every change: Change { result.has(change) == is_around(present, change) }

  var changes = List<Change>()
  match present {
    :move(pin, x, y) => for row in 0..holes_across {
      invariant every change: Change {
        changes.has(change)
          == (is_around(present, change)
            and change is :move(_, _, its_y)
            and its_y > y + reach - row)
      }

      spec rows_above = changes
      for column in 0..holes_across {
        invariant every change: Change {
          changes.has(change)
            == (rows_above.has(change)
              or (change is :move(its_pin, its_x, its_y)
                and its_pin == pin
                and its_y == y + reach - row
                and x - reach <= its_x < x - reach + column))
        }

        changes.push(:move(pin, x - reach + column, y + reach - row))
      }
    }
    :delay(limb, now) => for degrees in 0..full_turn {
      invariant every change: Change {
        changes.has(change)
          == (is_around(present, change) and change is :delay(_, its) and its < degrees)
      }

      if degrees % notch == 0 or degrees == now { changes.push(:delay(limb, degrees)) }
    }
  }

  changes
}

pub fn Survey.is_for(self, other: Survey) -> Bool {
  @design == other.design and @cliff == other.cliff and @present == other.present
}

pub fn Survey.present_position(self) -> Int {
  @changes.find(@present) else panic("a map always has its present mark")
}

// The map fills in outward from the present place.
pub fn Survey.next_change(self) -> Change? {
  @changes.filter(change => not @marks.has(change)).min_by(change => remoteness(@present, change))
}

pub fn Survey.add(edit self, trial: Trial) {
  require trial.design == @design and trial.cliff == @cliff

  @marks[trial.change] = trial.mark
}

spec fn beats(a: Mark, b: Mark) -> Bool {
  :tried(first, _, _) = a else return false
  :tried(second, _, _) = b else return true
  match (first, second) {
    (:summit(medals, ticks), :summit(other_medals, other_ticks)) =>
      medals > other_medals or (medals == other_medals and ticks < other_ticks)
    (:ledge(highest, _), :ledge(other_highest, _)) => highest > other_highest
    (:summit(_, _), _) | (:ledge(_, _), :jam(_)) => true
    else => false
  }
}

spec fn wins_tie(present: Change, a: Change, b: Change) -> Bool {
  match (present, a, b) {
    (:move(_, x, y), :move(_, a_x, a_y), :move(_, b_x, b_y)) => {
      to_a = (a_x - x) * (a_x - x) + (a_y - y) * (a_y - y)
      to_b = (b_x - x) * (b_x - x) + (b_y - y) * (b_y - y)
      to_a < to_b or (to_a == to_b and (a_y > b_y or (a_y == b_y and a_x > b_x)))
    }
    (:delay(_, now), :delay(_, first), :delay(_, second)) => {
      to_a = min((first - now).floor_mod(360), (now - first).floor_mod(360))
      to_b = min((second - now).floor_mod(360), (now - second).floor_mod(360))
      to_a < to_b or (to_a == to_b and first < second)
    }
    else => false
  }
}

spec fn Survey.is_ahead(self, a: Change, b: Change) -> Bool {
  beats(@marks[a], @marks[b]) or (not beats(@marks[b], @marks[a]) and wins_tie(@present, a, b))
}

// There's no best until the map is full.
pub fn Survey.best(self) -> Change? {
  claim (result is not none) == every change in @changes { @marks.has(change) }
  claim if result is some(best) {
    (best == @present or @changes.has(best))
      and every change in @changes { not @is_ahead(change, best) }
  }

  // The player is only sent away from the present mark for one that really does better.
  claim if result is some(best) and best != @present { beats(@marks[best], @marks[@present]) }

  var best = @present
  for change in @changes {
    (theirs, ours) = (rank(try @marks.get(change)), rank(try @marks.get(best)))
    if (theirs, remoteness(@present, change)) < (ours, remoteness(@present, best)) { best = change }
  }

  best
}

// The lowest is the best.
fn rank(mark: Mark) -> (Int, Int, Int) {
  match mark {
    :tried(:summit(medals, ticks), _, _) => (0, -medals, ticks)
    :tried(:ledge(highest, _), _, _) => (1, -highest, 0)
    :tried(:jam(_), _, _) => (2, 0, 0)
    :barred(_) => (3, 0, 0)
  }
}

// Of equal marks, the lowest is taken.
fn remoteness(present: Change, change: Change) -> (Int, Int, Int) {
  match (present, change) {
    (:move(_, from_x, from_y), :move(_, x, y)) =>
      ((x - from_x) * (x - from_x) + (y - from_y) * (y - from_y), -y, -x)
    (:delay(_, from), :delay(_, to)) =>
      (min((to - from).abs(), full_turn - (to - from).abs()), to, 0)
    else => panic("a map has holes or delays, and never both")
  }
}
