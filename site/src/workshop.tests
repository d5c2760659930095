import test_tabs { BrowserTab, css, open_tab }
import ./steps { choose_cliff, click_if_enabled, has_pin_at, load_pattern, open_game, text_of }

with test_tabs

test "Undo brings back your own leg from under a friend's, even after a look at another cliff" {
  tab = open_game()
  load_pattern(tab, "The rocker")
  tab.visit("/?cliff=1&leg=c5.5_h1&timing=0.0.0.0")
  tab.click("Trot")
  choose_cliff(tab, "Giant’s Stair")
  choose_cliff(tab, "Kid’s Steps")
  expect not tab.is_disabled("Undo")
  for _ in 0..2 { tab.click("Undo") }
  tab.reload()
  expect has_pin_at(tab, 44, -20)
}

fn delays(tab: BrowserTab) -> Text { text_of(tab, ".limb .number") }

test "whatever is done on another cliff, each step goes as it does for a player who never leaves" {
  set_time_limit(120s)
  link = "/?cliff=1&leg=c5.5_h1&timing=5.10.15.20"
  (wanderer, stayer) = (open_game(link), open_tab(link, browser: "another"))
  buttons = ["Undo", "Redo", "Trot", "Bound", "Undo"]
  for first in buttons {
    for second in buttons {
      for button in [first, second] {
        choose_cliff(wanderer, "Giant’s Stair")
        click_if_enabled(wanderer, second)
        choose_cliff(wanderer, "Kid’s Steps")
        click_if_enabled(wanderer, button)
        click_if_enabled(stayer, button)
        expect delays(wanderer) == delays(stayer)
      }
    }
  }
}

test "an edit in a second tab doesn't wipe out a leg from the first" {
  (first, second) = (open_game(), open_game())
  second.hide()
  load_pattern(first, "The rocker")
  second.show()
  second.click("Trot")
  first.reload()
  expect has_pin_at(first, 44, -20) and first.attribute("Trot", "aria-pressed") == "true"
}

test "a tab can undo what another saved over its leg, whichever cliff it had open" {
  first = open_game()
  load_pattern(first, "The rocker")
  choose_cliff(first, each("Kid’s Steps", "North Face"))
  second = open_game("/?cliff=1&leg=c5.5_h1&timing=0.0.0.0")
  second.click("Trot")
  choose_cliff(first, "Kid’s Steps")
  expect has_pin_at(first, 5, 5)
  first.click("Undo")
  expect has_pin_at(first, 44, -20) and has_pin_at(second, 44, -20)
}

test "a friend's leg stays on the board while another tab changes your own" {
  (first, second) = (open_game(), open_game("/?cliff=1&leg=c5.5_h1&timing=0.0.0.0"))
  load_pattern(first, "The rocker")
  expect has_pin_at(second, 5, 5)
  second.click("Undo")
  expect has_pin_at(first, 44, -20) and has_pin_at(second, 44, -20)
}

test "a rod in hand is dropped if another tab changes that leg, and only then" {
  (first, second) = (open_game(), open_game())
  first.press("r")
  first.press_in("Hoof at 46, 6", "enter")
  for (cliff, rods) in [("North Face", 1), ("Kid’s Steps", 0)] {
    choose_cliff(second, cliff)
    load_pattern(second, "A bare crank")
    expect first.count(css(".new-rod")) == rods
  }
}

const friends_link = "/?cliff=1&leg=c5.5_h1&timing=0.0.0.0"

fn is_at(tab: BrowserTab, gait: Str) -> Bool { tab.attribute(gait, "aria-pressed") == "true" }

test "after a reload, Undo brings back your own leg from under a friend's that you changed" {
  tab = open_game()
  load_pattern(tab, "The rocker")
  tab.visit(friends_link)
  tab.click("Trot")
  tab.reload()
  expect has_pin_at(tab, 5, 5) and is_at(tab, "Trot") and not tab.is_disabled("Undo")
  tab.click("Undo")
  expect has_pin_at(tab, 44, -20) and is_at(tab, "Walk")
  tab.reload()
  expect has_pin_at(tab, 44, -20) and is_at(tab, "Walk")
}

test "Redo outlasts a reload on another cliff" {
  tab = open_game()
  load_pattern(tab, "The rocker")
  load_pattern(tab, "Jansen’s strandbeest")
  tab.click("Undo")
  choose_cliff(tab, "North Face")
  tab.reload()
  choose_cliff(tab, "Kid’s Steps")
  expect has_pin_at(tab, 44, -20) and not tab.is_disabled("Redo")
  tab.click("Redo")
  expect has_pin_at(tab, 63, -34)
}
