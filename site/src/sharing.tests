import test_tabs { open_tab }
import ./steps { choose_cliff, has_gait, has_pin_at, load_pattern, open_game, text_of }

with test_tabs

test "a link gives a friend the same cliff, leg and timing" {
  tab = open_game()
  choose_cliff(tab, "The Needle")
  load_pattern(tab, "The rocker")
  tab.click("Trot")
  tab.click("Copy a link")
  copied = tab.copied() else ""
  expect copied.starts_with("http")

  friend = open_tab("/?{copied.cut('?').1 else ""}", browser: "friend")
  expect text_of(friend, "#report h2") == "The Needle" and has_pin_at(friend, 44, -20)
  expect has_gait(friend, "Trot")
}

test "a damaged link says so, and changes nothing" {
  tab = open_game(
    each(
      "/?cliff=8&leg=c5.5&timing=0.0.0.0",
      "/?cliff=1&leg=c5.5_r1&timing=0.0.0.0",
      "/?cliff=1&leg=c5.5&timing=0.0.0.360",
      "/?cliff=1&leg=c5.5",
    )
  )
  expect tab.is_visible("The ibex in that link is damaged.") and has_pin_at(tab, 46, 6)
}
