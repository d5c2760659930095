import test_tabs
import ./steps { choose_cliff, has_pin_at, load_pattern, open_game }

with test_tabs

test "Undo brings back your own leg from under a friend's, even after a look at another cliff" {
  tab = open_game()
  load_pattern(tab, "The rocker")
  tab.visit("/?cliff=1&leg=c5.5_h1&timing=0.0.0.0")
  tab.click("Trot")
  choose_cliff(tab, "Giant’s Stair")
  choose_cliff(tab, "Kid’s Steps")
  expect not tab.is_disabled("Undo")
  for _ in 0..2 { tab.click("Undo") }
  tab.reload()
  expect has_pin_at(tab, 44, -20)
}
