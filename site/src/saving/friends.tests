// A friend's design lies over the player's own, and isn't saved until it's changed.
import test_tabs { css }
import ../links { friends_link, link_in, link_to, starting_leg, zigzaggers_link }
import ../steps {
  bring_back, choose_cliff, click_if_enabled, climb_at_once, has_gait, has_pin_at, load_pattern,
  open_game, text_of,
}

with test_tabs

test "opening a link doesn't cost you your own leg" {
  tab = open_game()
  load_pattern(tab, "The rocker")
  tab.visit(friends_link)
  expect has_pin_at(tab, 5, 5)
  if each(true, false) { tab.click("Undo") } else { tab.reload() }
  expect has_pin_at(tab, 44, -20)
}

test "nor does going back and forth between the two" {
  tab = open_game()
  load_pattern(tab, "The rocker")
  tab.visit(friends_link)
  tab.click("Undo")
  tab.click("Redo")
  expect has_pin_at(tab, 5, 5)
  tab.reload()
  expect has_pin_at(tab, 44, -20)
}

const winning_link = link_to("c11.3_a9.3_j25.31_r1.3_r2.3_h3", cliff: 2, timing: "280.200.30.145")

test "nor does winning with the friend's, on a cliff that yours was carried over to" {
  tab = open_game()
  load_pattern(tab, "The rocker")
  tab.visit(winning_link)
  climb_at_once(tab)
  tab.reload()
  expect tab.count(css("#medals .won")) == 3 and has_pin_at(tab, 44, -20)
}

type Look = undo | redo | climb | leave_and_return

test "nor does anything else that leaves the friend's leg as it came" {
  set_time_limit(120s)
  looks = [Look.all[each(0..Look.all.size)], Look.all[each(0..Look.all.size)]]
  tab = open_game()
  load_pattern(tab, "The rocker")
  tab.visit(winning_link)
  for look in looks {
    match look {
      :undo => click_if_enabled(tab, "Undo")
      :redo => click_if_enabled(tab, "Redo")
      :climb => climb_at_once(tab)
      :leave_and_return => for name in ["North Face", "Giant’s Stair"] { choose_cliff(tab, name) }
    }
  }

  tab.reload()
  expect has_pin_at(tab, 44, -20)
}

test "Undo brings back your own leg from under a friend's, even after a look at another cliff" {
  tab = open_game()
  load_pattern(tab, "The rocker")
  tab.visit(friends_link)
  tab.click("Trot")
  choose_cliff(tab, "Giant’s Stair")
  choose_cliff(tab, "Kid’s Steps")
  expect not tab.is_disabled("Undo")
  for _ in 0..2 { tab.click("Undo") }
  tab.reload()
  expect has_pin_at(tab, 44, -20)
}

test "after a reload, Undo brings back your own leg from under a friend's that you changed" {
  tab = open_game()
  load_pattern(tab, "The rocker")
  tab.visit(friends_link)
  tab.click("Trot")
  tab.reload()
  expect has_pin_at(tab, 5, 5) and has_gait(tab, "Trot") and not tab.is_disabled("Undo")
  tab.click("Undo")
  expect has_pin_at(tab, 44, -20) and has_gait(tab, "Walk")
  tab.reload()
  expect has_pin_at(tab, 44, -20) and has_gait(tab, "Walk")
}

test "a friend's leg that was never changed isn't among the steps that are kept" {
  tab = open_game()
  tab.visit(friends_link)
  load_pattern(tab, "The rocker")
  tab.reload()
  tab.click("Undo")
  expect has_pin_at(tab, 46, 6) and tab.is_disabled("Undo")
  tab.click("Redo")
  expect has_pin_at(tab, 44, -20) and tab.is_disabled("Redo")
}

test "a friend's leg stays on the board while another tab changes your own" {
  (first, second) = (open_game(), open_game(friends_link))
  load_pattern(first, "The rocker")
  expect has_pin_at(second, 5, 5)
  second.click("Undo")
  expect has_pin_at(first, 44, -20) and has_pin_at(second, 44, -20)
}

test "a friend's design is kept with the best that it set, and is yours once it's brought back" {
  set_time_limit(120s)
  best = "Best 5.8 s, 32 cogs"
  tab = open_game(zigzaggers_link)
  climb_at_once(tab)

  // It's still on the board, so a press now changes nothing.
  if each(false, true) { bring_back(tab, best) }
  tab.reload()
  expect text_of(tab, "#report h2") == "The Zigzag"
    and link_in(tab) == link_to(starting_leg(), cliff: 6)
  bring_back(tab, best)
  expect link_in(tab) == zigzaggers_link
  tab.reload()
  expect link_in(tab) == zigzaggers_link
}
