// The Scout's map: the changes that it tries, their marks so far, and the best of them.
import ./cliffs { Cliff }
import ./gait { Delay, Limb, notch }
import ./geometry { full_turn }
import ./notebook { Design }
import ./trial { Change, Mark, Trial }

// A map of holes goes this many centimeters each way from its pin.
pub const reach = 5
pub const holes_across = 2 * reach + 1

pub type Subject = pin(Int) | delay(Limb)

pub type Survey {
  pub readonly design: Design,
  pub readonly cliff: Cliff,

  // This is the change that leaves the design as it is.
  pub readonly present: Change,

  // Holes are in rows from the top left, and delays are in order.
  pub readonly changes: List<Change>,
  pub readonly marks: Map<Change, Mark>,
}

pub fn Survey.new(design: Design, cliff: Cliff, subject: Subject) -> Survey {
  present: Change = match subject {
    :pin(pin) => :move(pin, design.leg.pins[pin].at.x, design.leg.pins[pin].at.y)
    :delay(limb) => :delay(limb, design.gait.delays[Int(limb)])
  }

  Survey { design, cliff, present, changes: changes_around(present), marks: Map() }
}

fn changes_around(present: Change) -> List<Change> {
  var changes = List<Change>()
  match present {
    :move(pin, x, y) => for up in reverse -reach..reach + 1 {
      for across in -reach..=reach { changes.push(:move(pin, x + across, y + up)) }
    }
    :delay(limb, now) => for degrees in 0..full_turn {
      if degrees % notch == 0 or degrees == now { changes.push(:delay(limb, degrees)) }
    }
  }

  changes
}

pub fn Survey.is_for(self, other: Survey) -> Bool {
  @design == other.design and @cliff == other.cliff and @present == other.present
}

pub fn Survey.present_position(self) -> Int {
  @changes.find(@present) else panic("a map always has its present mark")
}

// The map fills in outward from the present place.
pub fn Survey.next_change(self) -> Change? {
  @changes.filter(change => not @marks.has(change)).min_by(change => remoteness(@present, change))
}

pub fn Survey.add(edit self, trial: Trial) {
  require trial.design == @design and trial.cliff == @cliff

  @marks[trial.change] = trial.mark
}

// There's no best until the map is full.
pub fn Survey.best(self) -> Change? {
  var best = @present
  for change in @changes {
    (theirs, ours) = (rank(try @marks.get(change)), rank(try @marks.get(best)))
    if (theirs, remoteness(@present, change)) < (ours, remoteness(@present, best)) { best = change }
  }

  best
}

// The lowest is the best.
fn rank(mark: Mark) -> (Int, Int, Int) {
  match mark {
    :tried(:summit(medals, ticks), _, _) => (0, -medals, ticks)
    :tried(:ledge(highest, _), _, _) => (1, -highest, 0)
    :tried(:jam(_), _, _) => (2, 0, 0)
    :barred(_) => (3, 0, 0)
  }
}

// Of equal marks, the lowest is taken.
fn remoteness(present: Change, change: Change) -> (Int, Int, Int) {
  match (present, change) {
    (:move(_, from_x, from_y), :move(_, x, y)) =>
      ((x - from_x) * (x - from_x) + (y - from_y) * (y - from_y), -y, -x)
    (:delay(_, from), :delay(_, to)) =>
      (min((to - from).abs(), full_turn - (to - from).abs()), to, 0)
    else => panic("a map has holes or delays, and never both")
  }
}
