// Tabs that take turns, so that each hears of the other's save before it makes its own.
import test_tabs { css, wait }
import ../links { friends_link, lambdas_link, link_in, winners_link }
import ../steps {
  bring_back, choose_cliff, click_if_enabled, climb_at_once, has_gait, has_pin_at, load_pattern,
  offered_bests, open_game, text_of,
}
import ./reloads { Break, come_back }

with test_tabs

test "an edit in a second tab doesn't wipe out a leg from the first" {
  (first, second) = (open_game(), open_game())
  second.hide()
  load_pattern(first, "The rocker")
  second.show()
  second.click("Trot")
  first.reload()
  expect has_pin_at(first, 44, -20) and has_gait(first, "Trot")
}

test "an edit in a second tab doesn't wipe out a medal from the first" {
  (first, second) = (open_game(), open_game())
  load_pattern(first, "Chebyshev’s lambda")
  climb_at_once(first)
  second.click("Trot")
  first.reload()
  expect text_of(first, "#medals .won") == "Get a hoof on top"
}

test "two tabs that both win each see the other's best, and can bring it back" {
  set_time_limit(120s)
  first = open_game(winners_link)
  second = open_game(lambdas_link)
  for tab in [first, second] { tab.click("Climb") }
  wait(7s)
  for tab in [first, second] {
    expect offered_bests(tab) == "Fastest 4.7 s, 40 cogs | Cheapest 5.8 s, 37 cogs"
  }

  bring_back(second, "Fastest 4.7 s, 40 cogs")
  expect link_in(second) == winners_link
  second.click("Undo")
  expect has_pin_at(second, 40, 20)
}

test "a tab can undo what another saved over its leg, whichever cliff it had open" {
  first = open_game()
  load_pattern(first, "The rocker")
  choose_cliff(first, each("Kid’s Steps", "North Face"))
  second = open_game(friends_link)
  second.click("Trot")
  choose_cliff(first, "Kid’s Steps")
  expect has_pin_at(first, 5, 5)
  first.click("Undo")
  expect has_pin_at(first, 44, -20) and has_pin_at(second, 44, -20)
}

test "a rod in hand is dropped if another tab changes that leg, and only then" {
  (first, second) = (open_game(), open_game())
  first.press("r")
  first.press_in("Hoof at 46, 6", "enter")
  for (cliff, rods) in [("North Face", 1), ("Kid’s Steps", 0)] {
    choose_cliff(second, cliff)
    load_pattern(second, "A bare crank")
    expect first.count(css(".new-rod")) == rods
  }
}

test "the steps that another tab took over your leg come back in order, and then your leg" {
  set_time_limit(120s)
  var first = open_game()
  load_pattern(first, "The rocker")
  choose_cliff(first, each("Kid’s Steps", "North Face"))
  second = open_game(friends_link)
  for gait in ["Trot", "Bound"] { second.click(gait) }
  second.close()
  choose_cliff(first, "Kid’s Steps")
  first.click("Walk")

  first = come_back(first, each(Break.reload, Break.close))
  for gait in ["Bound", "Trot"] {
    expect not first.is_disabled("Undo")
    first.click("Undo")
    expect has_pin_at(first, 5, 5) and has_gait(first, gait)
  }

  first.click("Undo")
  expect has_pin_at(first, 44, -20)
}

test "another tab can't take your leg out of your history by undoing it and starting afresh" {
  set_time_limit(120s)
  (maker, second) = (open_game(), open_game())
  load_pattern(maker, "The rocker")

  // It makes no difference whether the tab made the leg itself, or which cliff it has open.
  first = if each(true, false) { maker } else { open_game() }
  choose_cliff(first, each("Kid’s Steps", "North Face"))
  second.click("Undo")
  second.click("Trot")
  first.reload()
  choose_cliff(first, "Kid’s Steps")
  while not has_pin_at(first, 44, -20) and not first.is_disabled("Undo") { first.click("Undo") }
  expect has_pin_at(first, 44, -20)
}

test "a tab that only looks on doesn't cost another its Redo" {
  (first, _) = (open_game(), open_game())
  load_pattern(first, "The rocker")
  first.click("Undo")
  again = come_back(first, each(Break.reload, Break.close))
  click_if_enabled(again, "Redo")
  expect has_pin_at(again, 44, -20)
}

test "a tab stays on its own cliff, but a reload opens the one that any tab opened last" {
  (first, second) = (open_game(), open_game())
  choose_cliff(first, "Long Reach")
  choose_cliff(second, "The Needle")
  expect text_of(first, "#report h2") == "Long Reach"
  first.reload()
  expect text_of(first, "#report h2") == "The Needle"
}
