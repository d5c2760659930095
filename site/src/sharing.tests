import test_tabs { css, open_tab }
import ./links { friends_link, link_to }
import ./steps {
  choose_cliff, click_if_enabled, climb_at_once, has_gait, has_pin_at, load_pattern, open_game,
  text_of,
}

with test_tabs

test "a link gives a friend the same cliff, leg and timing" {
  tab = open_game()
  choose_cliff(tab, "The Needle")
  load_pattern(tab, "The rocker")
  tab.click("Trot")
  tab.click("Copy a link")
  copied = tab.copied() else ""
  expect copied.starts_with("http")

  friend = open_tab("/?{copied.cut('?').1 else ""}", browser: "friend")
  expect text_of(friend, "#report h2") == "The Needle" and has_pin_at(friend, 44, -20)
  expect has_gait(friend, "Trot")
}

test "opening a link doesn't cost you your own leg" {
  tab = open_game()
  load_pattern(tab, "The rocker")
  tab.visit(friends_link)
  expect has_pin_at(tab, 5, 5)
  if each(true, false) { tab.click("Undo") } else { tab.reload() }
  expect has_pin_at(tab, 44, -20)
}

const winning_link = link_to("c11.3_a9.3_j25.31_r1.3_r2.3_h3", cliff: 2, timing: "280.200.30.145")

test "nor does going back and forth between the two" {
  tab = open_game()
  load_pattern(tab, "The rocker")
  tab.visit(friends_link)
  tab.click("Undo")
  tab.click("Redo")
  expect has_pin_at(tab, 5, 5)
  tab.reload()
  expect has_pin_at(tab, 44, -20)
}

test "nor does winning with the friend's, on a cliff that yours was carried over to" {
  tab = open_game()
  load_pattern(tab, "The rocker")
  tab.visit(winning_link)
  climb_at_once(tab)
  tab.reload()
  expect tab.count(css("#medals .won")) == 3 and has_pin_at(tab, 44, -20)
}

type Look = undo | redo | climb | leave_and_return

test "nor does anything else that leaves the friend's leg as it came" {
  set_time_limit(120s)
  looks = [Look.all[each(0..Look.all.size)], Look.all[each(0..Look.all.size)]]
  tab = open_game()
  load_pattern(tab, "The rocker")
  tab.visit(winning_link)
  for look in looks {
    match look {
      :undo => click_if_enabled(tab, "Undo")
      :redo => click_if_enabled(tab, "Redo")
      :climb => climb_at_once(tab)
      :leave_and_return => for name in ["North Face", "Giant’s Stair"] { choose_cliff(tab, name) }
    }
  }

  tab.reload()
  expect has_pin_at(tab, 44, -20)
}

test "a damaged link says so, and changes nothing" {
  tab = open_game(
    each(
      "/?cliff=8&leg=c5.5&timing=0.0.0.0",
      "/?cliff=1&leg=c5.5_r1&timing=0.0.0.0",
      "/?cliff=1&leg=c5.5&timing=0.0.0.360",
      "/?cliff=1&leg=c5.5",
    )
  )
  expect tab.is_visible("The ibex in that link is damaged.") and has_pin_at(tab, 46, 6)
}
