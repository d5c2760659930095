// Pressing a best result in the Medals panel.
import test_tabs { css, wait }
import ./links { link_in, link_to, rocker, starting_leg, trot, winners_best, winners_link }
import ./steps {
  bring_back, button_for, climb_at_once, drag_and_climb, has_gait, has_pin_at, load_pattern,
  offered_bests, open_game, open_phone, scout_pin, text_of, wait_for_marks,
}

with test_tabs

test "only a real summit gives a best, and pressing one that's on the board changes nothing" {
  set_time_limit(120s)
  tab = open_game()
  climb_at_once(tab)
  scout_pin(tab, "Crank pin at 7, 0")
  wait_for_marks(tab)
  expect tab.count(css("#marks .summit")) == 66 and tab.count(css("#medals .result")) == 0

  tab.click("Move")
  drag_and_climb(tab, (7, 0), (11, 0))
  expect text_of(tab, "#medals .result") == winners_best
  before = tab.screen()
  bring_back(tab, winners_best)
  expect tab.screen() == before
  tab.click("Undo")
  expect has_pin_at(tab, 7, 0) and tab.is_disabled("Undo")
}

test "a best brings back its leg and its timing as one step, and starts no climb" {
  set_time_limit(120s)
  tab = open_game()
  drag_and_climb(tab, (7, 0), (11, 0))
  load_pattern(tab, "The rocker")
  tab.click("Trot")
  bring_back(tab, winners_best)
  expect tab.is_visible("That ibex is back on the board.")
  wait(1s)
  expect link_in(tab) == winners_link and tab.count(css("#progress")) == 0

  if each(false, true) { tab.reload() }
  tab.click("Undo")
  expect link_in(tab) == link_to(rocker, timing: trot)
  tab.click("Redo")
  climb_at_once(tab)
  expect text_of(tab, "#report h2") == "Summit in 4.7 s!"
}

test "a better climb takes the best's place, and a worse one doesn't" {
  set_time_limit(120s)
  tab = open_game()
  drag_and_climb(tab, (7, 0), (5, -5))
  expect offered_bests(tab) == "Best 6.5 s, 42 cogs"
  drag_and_climb(tab, (5, -5), (11, 0))
  drag_and_climb(tab, (11, 0), (5, -5))
  expect offered_bests(tab) == winners_best
  bring_back(tab, winners_best)
  expect link_in(tab) == winners_link
}

test "better goes by the exact time, and an exact tie keeps the earlier design" {
  set_time_limit(120s)
  tab = open_game()
  drag_and_climb(tab, (7, 0), (9, 0))
  expect offered_bests(tab) == "Best 5.7 s, 39 cogs"
  drag_and_climb(tab, (9, 0), (10, 0))
  load_pattern(tab, "The rocker")
  bring_back(tab, "Best 5.7 s, 39 cogs")
  expect link_in(tab) == link_to(starting_leg(crank: (10, 0)))

  drag_and_climb(tab, (10, 0), (12, 0))
  drag_and_climb(tab, (12, 0), (13, 1))
  expect text_of(tab, "#report h2") == "Summit in 4.7 s!" and text_of(tab, "#cost") == "39 cogs"
  bring_back(tab, "Best 4.7 s, 39 cogs")
  expect link_in(tab) == link_to(starting_leg(crank: (12, 0)))
}

test "when the fastest isn't the cheapest, each brings back a design that does as it says" {
  set_time_limit(120s)
  tab = open_game()
  drag_and_climb(tab, (7, 0), (11, 0))
  load_pattern(tab, "Chebyshev’s lambda")
  climb_at_once(tab)
  for (title, time, cost) in [("Fastest", "4.7 s", "40 cogs"), ("Cheapest", "5.8 s", "37 cogs")] {
    bring_back(tab, "{title} {time}, {cost}")
    climb_at_once(tab)
    expect text_of(tab, "#report h2") == "Summit in {time}!" and text_of(tab, "#cost") == cost
  }
}

test "a best is pressed by a key, and keeps the focus" {
  tab = open_game(winners_link)
  climb_at_once(tab)
  load_pattern(tab, "The rocker")
  tab.press_in(button_for(winners_best), each("enter", "space"))
  expect has_pin_at(tab, 11, 0) and tab.is_focused(button_for(winners_best))
}

test "a best is large enough for a finger, on a phone that it fits" {
  set_time_limit(120s)
  tab = open_phone(360, 800)
  drag_and_climb(tab, (7, 0), (11, 0))
  tab.tap("Trot")
  expect tab.bounding_box(button_for(winners_best)).height >= 44.0
  expect not tab.overflows_horizontally(css("html, #medals"))
  tab.tap(button_for(winners_best))
  expect has_gait(tab, "Walk")
}

test "the help says how to bring a best back" {
  tab = open_game()
  tab.click("How to play")
  expect tab.has_text(css("dialog"), "Bring back your best. Press a result in the Medals panel")
}
