// Two windows that save at the same moment.
import test_tabs { BrowserTab, css, open_tab }
import ../cliffs { cliffs }
import ../links { lambdas_link, link_in, winners_link, zigzaggers_link }
import ../steps {
  bring_back, choose_cliff, climb_at_once, has_gait, has_pin_at, load_pattern, text_of,
}

with test_tabs

// Each is in a browser of its own, so that it only hears of the other's saves from `at_once`.
fn open_windows() -> (BrowserTab, BrowserTab) {
  (open_tab("/", browser: "first"), open_tab("/", browser: "last"))
}

fn saved_in(tab: BrowserTab) -> Map<Text, Text?> {
  Map.of(tab.stored_keys(:local), key => (copy key, tab.stored(:local, key)))
}

// Neither window hears of the other's saves until the steps are over. Then, as in a real browser,
// each key holds what was last written to it.
fn at_once(first: BrowserTab, last: BrowserTab, steps: fn()) {
  before = saved_in(first)
  steps()
  var written = Map<Text, Text?>()
  for tab in [first, last] {
    for key in before.keys() + tab.stored_keys(:local) {
      text = tab.stored(:local, key)
      if text != (before.get(key) else none) { written[key] = text }
    }
  }

  for tab in [first, last] {
    for key in written.keys().sorted() {
      if tab.stored(:local, key) != written[key] { tab.store(:local, key, written[key]) }
    }
  }
}

// The first window has the winner on Kid's Steps, and both have heard of that.
fn open_with_winner() -> (BrowserTab, BrowserTab) {
  (first, second) = open_windows()
  at_once(first, second, () => {
    for x in 7..11 { first.press_in("Crank pin at {x}, 0", "right") }
  })

  (first, second)
}

fn at_once_either_way(a: BrowserTab, b: BrowserTab, steps: fn()) {
  if each(true, false) { at_once(a, b, steps) } else { at_once(b, a, steps) }
}

fn expect_best(tab: BrowserTab, result: Str, link: Str) {
  expect tab.texts(css("#medals button .result")).has(result)
  bring_back(tab, result)
  expect link_in(tab) == link
}

test "wins on two cliffs at once both keep their medals and their designs" {
  set_time_limit(120s)
  (first, second) = open_with_winner()
  at_once(second, first, () => second.visit(zigzaggers_link))
  at_once_either_way(first, second, () => {
    for tab in [first, second] { climb_at_once(tab) }
  })

  is_reloaded = each(false, true)
  for tab in [first, second] {
    if is_reloaded { tab.reload() }
    choose_cliff(tab, "Kid’s Steps")
    expect tab.count(css("#medals .won")) == 2
    expect_best(tab, "Best 4.7 s, 40 cogs", winners_link)
    choose_cliff(tab, "The Zigzag")
    expect tab.count(css("#medals .won")) == 3
    expect_best(tab, "Best 5.8 s, 32 cogs", zigzaggers_link)
  }
}

test "of two wins on one cliff at once, one is the fastest and the other the cheapest" {
  set_time_limit(120s)
  (first, second) = open_with_winner()
  at_once(second, first, () => second.visit(lambdas_link))
  at_once_either_way(first, second, () => {
    for tab in [first, second] { climb_at_once(tab) }
  })

  is_reloaded = each(false, true)
  for tab in [first, second] {
    if is_reloaded { tab.reload() }
    expect_best(tab, "Fastest 4.7 s, 40 cogs", winners_link)
    expect_best(tab, "Cheapest 5.8 s, 37 cogs", lambdas_link)
  }
}

test "a win and another window's edit at once both outlast a reload" {
  set_time_limit(120s)
  (first, second) = open_with_winner()
  at_once(second, first, () => choose_cliff(second, "Giant’s Stair"))
  at_once_either_way(first, second, () => {
    climb_at_once(first)
    second.press_in("Hoof at 46, 6", "right")
  })

  for tab in [first, second] {
    tab.reload()
    choose_cliff(tab, "Kid’s Steps")
    expect tab.count(css("#medals .won")) == 2
    expect text_of(tab, "#medals .result") == "Best 4.7 s, 40 cogs"
    choose_cliff(tab, "Giant’s Stair")
    expect has_pin_at(tab, 47, 6)
  }
}

// These are all the ways in which a window saves. A win is by a link's design, so that it also
// saves the one that its cliff had carried over.
type Deed =
  | win(cliff: Int, link: Text, result: Text)
  | change(cliff: Int, pattern: Text, hoof: (Int, Int))
  | take_back(cliff: Int)
  | look_at(cliff: Int)

const deeds: List<Deed> = [
  :win(0, winners_link, "4.7 s, 40 cogs"),
  :win(0, lambdas_link, "5.8 s, 37 cogs"),
  :win(5, zigzaggers_link, "5.8 s, 32 cogs"),
  :change(0, "The rocker", (44, -20)),
  :change(5, "Jansen’s strandbeest", (63, -34)),
  :take_back(1),
  :look_at(2),
]

fn prepare(tab: BrowserTab, deed: Deed) {
  match deed {
    :win(_, link, _) => tab.visit(link)
    :change(cliff, _, _) => choose_cliff(tab, cliffs[cliff].name)
    :take_back(cliff) => {
      choose_cliff(tab, cliffs[cliff].name)
      for gait in ["Trot", "Bound"] { tab.click(gait) }
    }
    :look_at(_) => {}
  }
}

fn carry_out(tab: BrowserTab, deed: Deed) {
  match deed {
    :win(_, _, _) => climb_at_once(tab)
    :change(_, pattern, _) => load_pattern(tab, pattern)
    :take_back(_) => tab.click("Undo")
    :look_at(cliff) => choose_cliff(tab, cliffs[cliff].name)
  }
}

fn expect_kept(tab: BrowserTab, deed: Deed) {
  match deed {
    :win(cliff, link, result) => {
      choose_cliff(tab, cliffs[cliff].name)
      offered = tab.texts(css("#medals button .result")).filter(text => text.ends_with(result))
      expect offered.size == 1 and tab.count(css("#medals .won")) > 0
      before = link_in(tab)
      expect_best(tab, offered[0], link)
      if before != link { tab.click("Undo") }
    }
    :change(cliff, _, (x, y)) => {
      choose_cliff(tab, cliffs[cliff].name)
      expect has_pin_at(tab, x, y)
    }
    :take_back(cliff) => {
      choose_cliff(tab, cliffs[cliff].name)
      expect has_gait(tab, "Trot") and not tab.is_disabled("Redo")
    }
    :look_at(_) => {}
  }
}

test "whatever two windows save at once, neither undoes the other's work" {
  set_time_limit(120s)
  (early, late) = (deeds[each(0..deeds.size)], deeds[each(0..deeds.size)])
  if early == late { return }
  (first, last) = open_windows()
  at_once(first, last, () => prepare(first, early))
  at_once(first, last, () => prepare(last, late))
  at_once(first, last, () => {
    carry_out(first, early)
    carry_out(last, late)
  })

  // A reload takes a link's design off the board, and a new tab has only what was saved.
  last.reload()
  for tab in [open_tab("/", browser: "first"), last] {
    for deed in [early, late] { expect_kept(tab, deed) }
  }
}

test "if two windows change one cliff at once, the change that's replaced is an Undo away" {
  (first, last) = open_windows()
  at_once(first, last, () => {
    load_pattern(first, "The rocker")
    load_pattern(last, "Jansen’s strandbeest")
  })

  if each(false, true) { first.reload() }
  expect has_pin_at(first, 63, -34) and has_pin_at(last, 63, -34)
  first.click("Undo")
  expect has_pin_at(first, 44, -20)
}
