import test_tabs { becomes_true, css, wait }
import ./steps {
  choose_cliff, click_at, climb_at_once, drag, has_pin_at, load_pattern, open_game, text_of,
}

with test_tabs

test "medals come only from the summit, and outlast a worse climb and a reload" {
  tab = open_game()
  climb_at_once(tab)
  expect tab.count(css(".won")) == 0

  drag(tab, (7, 0), (11, 0))
  climb_at_once(tab)
  expect text_of(tab, "#report p")
    == "You beat Gerald by 0.8 s. At 40 cogs, the leg is 8 over budget."

  load_pattern(tab, "Chebyshev’s lambda")
  climb_at_once(tab)
  expect text_of(tab, "#report p")
    == "Gerald beat you by 0.3 s. At 37 cogs, the leg is 5 over budget."

  tab.reload()
  expect text_of(tab, "#medals .won") == "Get a hoof on top | Beat Gerald’s 5.5 s"
  expect text_of(tab, "#medals .result") == "Fastest 4.7 s, 40 cogs | Cheapest 5.8 s, 37 cogs"
  expect tab.count(css(".pips .won")) == 2 and has_pin_at(tab, 40, 20)
}

test "the score pays for an idle anchor, even if it's erased on the way up" {
  tab = open_game()
  load_pattern(tab, "Chebyshev’s lambda")
  tab.click("Anchor")
  click_at(tab, -10, -20)
  climb_at_once(tab)
  expect text_of(tab, "#cost") == "39 cogs"
    and text_of(tab, "#medals .result") == "Best 5.8 s, 39 cogs"

  tab.click(css(".go"))
  tab.click("Erase")
  click_at(tab, -10, -20)
  wait(10s)
  expect text_of(tab, "#cost") == "37 cogs"
    and text_of(tab, "#medals .result") == "Best 5.8 s, 39 cogs"
}

test "leaving in the middle of a climb wins nothing on either cliff" {
  tab = open_game()
  load_pattern(tab, "Chebyshev’s lambda")
  tab.click("Climb")
  choose_cliff(tab, "North Face")
  wait(10s)
  expect tab.count(css(".won")) == 0 and tab.count(css(".shelf")) == 12
}

type Hurry = leave | change_gait | climb_again | reload

test "a summit counts even if the player doesn't wait for the ibex to hop onto it" {
  set_time_limit(120s)
  tab = open_game()
  load_pattern(tab, "Chebyshev’s lambda")
  tab.click("Climb")
  expect becomes_true(10s, () => text_of(tab, "#progress").starts_with("Summit"))
  match each(Hurry.leave, Hurry.change_gait, Hurry.climb_again, Hurry.reload) {
    :leave => choose_cliff(tab, "North Face")
    :change_gait => tab.click("Trot")
    :climb_again => tab.click("Climb again")
    :reload => tab.reload()
  }

  expect tab.count(css(".pips .won")) == 1
}
