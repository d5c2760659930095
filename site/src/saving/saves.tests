// What the page does when there's no room for a save, or when one is damaged.
import test_tabs { css }
import ../links { friends_link, link_in, winners_best, winners_link }
import ../steps {
  bring_back, choose_cliff, climb_at_once, drag_and_climb, has_gait, has_pin_at, load_pattern,
  open_game, text_of,
}

with test_tabs

const warning = "Your changes couldn't be saved on this device."

test "the page says so while there's no room for a win, and saves it once there is" {
  tab = open_game()
  load_pattern(tab, "Chebyshev’s lambda")
  tab.set_storage_full(true)
  climb_at_once(tab)
  tab.click("Trot")
  expect tab.count(css(".toasts [data-kind]"), showing: warning) == 1

  tab.set_storage_full(false)
  choose_cliff(tab, "North Face")
  expect not tab.is_visible(warning)
  tab.close()

  another = open_game()
  choose_cliff(another, "Kid’s Steps")
  expect text_of(another, "#medals .result") == "Best 5.8 s, 37 cogs"
  expect has_gait(another, "Trot")
}

test "the page says so if the design is safe, but there's no room for its steps" {
  tab = open_game()
  load_pattern(tab, "The rocker")
  tab.visit(friends_link)
  is_full = each(true, false)
  tab.set_storage_full(is_full)
  tab.click("Undo")
  expect tab.is_visible("This browser couldn’t save your steps to undo.") == is_full
}

test "with no room to save anything, the leg can still be changed and changed back" {
  tab = open_game()
  load_pattern(tab, "The rocker")
  tab.set_storage_full(true)
  load_pattern(tab, "Chebyshev’s lambda")
  tab.click("Trot")
  expect has_pin_at(tab, 40, 20) and has_gait(tab, "Trot")
  for _ in 0..2 { tab.click("Undo") }
  expect has_pin_at(tab, 44, -20)
}

test "with no room to save it, a best can still be brought back in its own tab" {
  tab = open_game()
  tab.set_storage_full(true)
  drag_and_climb(tab, (7, 0), (11, 0))
  load_pattern(tab, "The rocker")
  bring_back(tab, winners_best)
  expect link_in(tab) == winners_link
}

test "a design that there was no room for doesn't undo another tab's later one" {
  (first, second) = (open_game(), open_game())
  first.set_storage_full(true)
  load_pattern(first, "Jansen’s strandbeest")
  first.set_storage_full(false)
  load_pattern(second, "The rocker")
  choose_cliff(first, "North Face")
  choose_cliff(first, "Kid’s Steps")
  expect has_pin_at(first, 44, -20) and has_pin_at(second, 44, -20)
}

test "a damaged entry costs none of the others" {
  tab = open_game()
  load_pattern(tab, "Chebyshev’s lambda")
  climb_at_once(tab)
  tab.store(:local, "ledger/opened", each("[", `{"won":[]}`, `{"opened":99}`))
  tab.reload()
  choose_cliff(tab, "Kid’s Steps")
  expect has_pin_at(tab, 40, 20) and text_of(tab, "#medals .result") == "Best 5.8 s, 37 cogs"
}

test "damaged steps don't cost the design" {
  tab = open_game()
  load_pattern(tab, "The rocker")
  damaged = each("[", `{"steps":[]}`)
  tab.store(:local, "history/0", damaged)
  tab.store(:session, "history/0", damaged)
  tab.reload()
  expect has_pin_at(tab, 44, -20) and tab.is_disabled("Undo")
}
