import test_tabs { BrowserTab, open_tab }
import ./steps { choose_cliff, click_if_enabled, has_pin_at, load_pattern, open_game, text_of }

with test_tabs

test "Undo brings back your own leg from under a friend's, even after a look at another cliff" {
  tab = open_game()
  load_pattern(tab, "The rocker")
  tab.visit("/?cliff=1&leg=c5.5_h1&timing=0.0.0.0")
  tab.click("Trot")
  choose_cliff(tab, "Giant’s Stair")
  choose_cliff(tab, "Kid’s Steps")
  expect not tab.is_disabled("Undo")
  for _ in 0..2 { tab.click("Undo") }
  tab.reload()
  expect has_pin_at(tab, 44, -20)
}

fn delays(tab: BrowserTab) -> Text { text_of(tab, ".limb .number") }

test "whatever is done on another cliff, each step goes as it does for a player who never leaves" {
  set_time_limit(120s)
  link = "/?cliff=1&leg=c5.5_h1&timing=5.10.15.20"
  (wanderer, stayer) = (open_game(link), open_tab(link, browser: "another"))
  buttons = ["Undo", "Redo", "Trot", "Bound", "Undo"]
  for first in buttons {
    for second in buttons {
      for button in [first, second] {
        choose_cliff(wanderer, "Giant’s Stair")
        click_if_enabled(wanderer, second)
        choose_cliff(wanderer, "Kid’s Steps")
        click_if_enabled(wanderer, button)
        click_if_enabled(stayer, button)
        expect delays(wanderer) == delays(stayer)
      }
    }
  }
}

test "an edit in a second tab doesn't wipe out a leg from the first" {
  (first, second) = (open_game(), open_game())
  second.hide()
  load_pattern(first, "The rocker")
  second.show()
  second.click("Trot")
  first.reload()
  expect has_pin_at(first, 44, -20) and first.attribute("Trot", "aria-pressed") == "true"
}
