// A cliff's designs, in the order that Undo and Redo go through them.
import json { Json }
import ./design { Design }

const most_undos = 1000

// This many steps of Undo outlast the page.
const kept_undos = 50

data Step {
  design: Design,

  // Which of the cliff's edits made this design. It's 0 for one that none of them made.
  edit_number: Int = 0,

  // A design from a link lies over the player's own until they change it, and is never saved.
  is_borrowed: Bool = false,
}

Step is Json

pub type History {
  steps: List<Step>,
  now: Int = 0,

  // How many edits have been made on the cliff, by any tab that this history has heard from.
  edits: Int = 0,
}
  claim 0 <= @now < @steps.size and not @steps[0].is_borrowed

pub History is Json { is_saved = true }

pub fn History.new(design: Design) -> History { History { steps: [Step { design }] } }

pub fn History.shown(self) -> read Design { @steps[@now].design }

// The player's own design, which may be under a borrowed one.
pub fn History.own(self) -> read Design {
  var index = @now
  while @steps[index].is_borrowed { index -= 1 }
  @steps[index].design
}

pub fn History.can_undo(self) -> Bool { @now > 0 }
pub fn History.can_redo(self) -> Bool { @now < @steps.size - 1 }

pub fn History.undo(edit self) {
  claim if old @can_undo() { @shown() == (old @steps)[old @now - 1].design }

  if @can_undo() { @now -= 1 }
}

pub fn History.redo(edit self) {
  if @can_redo() { @now += 1 }
}

pub fn History.record(edit self, design: Design) {
  // One Undo takes an edit back, even over a friend's design, or with no room for more steps.
  claim @shown() == design and not @steps[@now].is_borrowed
  claim @can_undo() and @steps[@now - 1].design == old @shown()

  @edits += 1
  @steps.truncate(@now + 1)
  @step_to(Step { design, edit_number: @edits })
}

// Unlike an edit, this leaves what can be redone.
pub fn History.borrow(edit self, design: Design) { @step_to(Step { design, is_borrowed: true }) }

fn History.step_to(edit self, step: Step) {
  @steps.insert(@now + 1, step)
  if @now < most_undos {
    @now += 1
  } else {
    _ = @steps.remove(if @steps[1].is_borrowed { 1 } else { 0 })
  }
}

// Takes in what other tabs have done, as steps on top of this one's, so that no tab's work is lost.
// `theirs` is the last history that any tab saved, and `latest` is the design that's saved.
pub fn History.catch_up(edit self, theirs: History, latest: Design) {
  if theirs.edits <= @edits and latest == @own() { return }
  current = copy @steps[@now]
  @steps.truncate(@now + 1)

  // The first new edit comes with the design that it was made from.
  taken = theirs.steps[..=theirs.now]
  if taken.find_where(step => step.edit_number > @edits) is some(first_new) {
    for step in taken[max(first_new - 1, 0)..] {
      if step.design != @own() { @step_to(step) }
    }
  }

  if latest != @own() {
    @step_to(taken.last_where(step => step.design == latest) else Step { design: latest })
  }

  if current.is_borrowed and not @steps[@now].is_borrowed { @step_to(current) }
  @steps.extend(theirs.steps[theirs.now + 1..])
  @edits = max(@edits, theirs.edits)
}

// The part that's saved.
pub fn History.kept(self) -> History {
  // None of the last 50 steps is lost, and nor is any that can be redone.
  claim every index in max(@now - 50, 0)..@steps.size {
    @steps[index].is_borrowed or result.steps.has(@steps[index])
  }

  // A friend's design is never kept.
  claim every step in result.steps { not step.is_borrowed and @steps.has(step) }

  var past = List<Step>()
  for index in reverse 0..@now + 1 {
    if past.size <= kept_undos and not @steps[index].is_borrowed { past.insert(0, @steps[index]) }
  }

  future = @steps[@now + 1..].filter(step => not step.is_borrowed)
  History { steps: past + future, now: past.size - 1, edits: @edits }
}
