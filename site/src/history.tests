import json
import ./gait { Gait }

// Designs are told apart by a number, which is hidden in their delays.
fn numbered(number: Int) -> Design {
  Design { ..Design(), gait: Gait { delays: [number / 360, number % 360, 0, 0] } }
}

fn number_of(design: Design) -> Int { design.gait.delays[0] * 360 + design.gait.delays[1] }

// Friends' designs are numbered from here.
const friends = 100_000

// What the board shows now, and then after each press of Undo.
fn undos(take history: History) -> List<Int> {
  var numbers: List<Int> = [number_of(history.shown())]
  while history.can_undo() {
    history.undo()
    numbers.push(number_of(history.shown()))
  }

  numbers
}

fn redos(take history: History) -> List<Int> {
  var numbers = List<Int>()
  while history.can_redo() {
    history.redo()
    numbers.push(number_of(history.shown()))
  }

  numbers
}

fn reloaded(history: History) -> History {
  json.try_decode<History>(json.encode(history.kept())) else panic("it can't be read back")
}

test "a thousand steps can be undone, and fifty of the player's own after a reload" {
  var history = History(numbered(0))
  for number in 1..=1200 {
    history.borrow(numbered(friends))
    history.record(numbered(number))
  }

  expect undos(history).size == 1001
  expect undos(reloaded(history)) == List.filled_by(51, back => 1200 - back)
}

test "a link leaves what could be redone" {
  var history = History(numbered(0))
  history.record(numbered(1))
  history.undo()
  history.borrow(numbered(friends))
  expect undos(history) == [friends, 0] and redos(history) == [1]
}

type Tab = Int where 0 <= it < 3
type Deed = change | undo | redo | open_a_link | reload | open_anew | look
type Deeds = List<(Tab, Deed)> where it.size <= 40

// A tab only catches up when it's used, as if it had another cliff open until then.
fn expect_no_loss(deeds: [(Tab, Deed)]) {
  var saved = History(numbered(0))
  var tabs = List.filled(3, saved), last_used = List.filled(3, 0)
  for time, (tab, deed) in deeds {
    edit history = tabs[tab]
    before = undos(history)
    history.catch_up(saved, saved.own())
    expect history.own() == saved.own()
      and undos(history).reversed()[..before.size] == before.reversed()[..]
    for number in undos(saved) + redos(saved) {
      if number > last_used[tab] { expect (undos(history) + redos(history)).has(number) }
    }

    // Hearing the same news twice changes nothing.
    var again = copy history
    again.catch_up(saved, saved.own())
    expect again == history

    match deed {
      :change => history.record(numbered(time + 1))
      :undo => history.undo()
      :redo => history.redo()
      :open_a_link => history.borrow(numbered(friends))
      :open_anew => history = copy saved
      :look => {}
      :reload => {
        after = reloaded(history)
        expect undos(after) == undos(history).filter(number => number < friends)
        expect redos(after) == redos(history).filter(number => number < friends)
        history = after
      }
    }

    if deed is :change | :undo | :redo { saved = reloaded(history) }
    last_used[tab] = time + 1
  }
}

test "whatever three tabs do by turns, none loses a step of its own or an edit of another's" (
  deeds: Deeds,
) {
  expect_no_loss(deeds)
}

test "nor does one lose an edit that only came back to the others by Undo" {
  expect_no_loss([(2, :change), (1, :undo), (2, :undo), (1, :redo), (1, :change), (0, :change)])
}
