// What the page saves, and what it does when there's no room or a save is damaged.
import test_tabs { css }
import ../links {
  friends_link, lambdas_link, link_in, link_to, rocker, trot, winners_best, winners_link,
}
import ../steps {
  bring_back, choose_cliff, climb_at_once, drag_and_climb, has_gait, has_pin_at, load_pattern,
  offered_bests, open_game, text_of,
}
import ./samples {
  lambdas_score, open_saved, saved_lambda, saved_rocker, saved_starter, saved_steps, saved_trotter,
  saved_win, saved_winner, winners_score,
}

with test_tabs

fn drawn(cliff: Int, design: Str) -> Text { "\{\"drawn\":[{cliff},{design},null]\}" }

fn won(design: Str, score: Str) -> Text { "\{\"won\":[0,{saved_win(design, score)}]\}" }

// Players have saves like this one, so it has to go on opening even if the page writes another.
const two_wins: List<(Text, Text)> = [
  ("history/0", saved_steps([saved_starter, saved_winner, saved_lambda], 2)),
  ("history/1", saved_steps([saved_lambda, saved_rocker, saved_trotter], 1)),
  ("ledger/drawn/0", drawn(0, saved_lambda)),
  ("ledger/drawn/1", drawn(1, saved_rocker)),
  ("ledger/opened", `{"opened":1}`),
  ("ledger/won/0/1048/37", won(saved_lambda, lambdas_score)),
  ("ledger/won/0/843/40", won(saved_winner, winners_score)),
]

test "two wins, and then an Undo on the next cliff, are saved as just these texts" {
  set_time_limit(120s)
  tab = open_game()
  drag_and_climb(tab, (7, 0), (11, 0))
  load_pattern(tab, "Chebyshev’s lambda")
  climb_at_once(tab)
  tab.click("Next cliff")
  load_pattern(tab, "The rocker")
  for button in ["Trot", "Undo"] { tab.click(button) }
  expect tab.stored_keys(:local).sorted() == two_wins.map(((key, _)) => copy key)
  for (key, text) in two_wins { expect tab.stored(:local, key) == text }
}

test "that save opens on its cliff, with its medals, its bests and each cliff's steps" {
  tab = open_saved(two_wins)
  expect link_in(tab) == link_to(rocker, cliff: 2) and text_of(tab, "#report h2") == "Giant’s Stair"
  tab.click("Redo")
  expect link_in(tab) == link_to(rocker, cliff: 2, timing: trot)

  choose_cliff(tab, "Kid’s Steps")
  expect tab.count(css("#medals .won")) == 2
  expect offered_bests(tab) == "Fastest 4.7 s, 40 cogs | Cheapest 5.8 s, 37 cogs"
  expect link_in(tab) == lambdas_link
  tab.click("Undo")
  expect link_in(tab) == winners_link
}

const warning = "Your changes couldn't be saved on this device."

test "the page says so while there's no room for a win, and saves it once there is" {
  tab = open_game()
  load_pattern(tab, "Chebyshev’s lambda")
  tab.set_storage_full(true)
  climb_at_once(tab)
  tab.click("Trot")
  expect tab.count(css(".toasts [data-kind]"), showing: warning) == 1

  tab.set_storage_full(false)
  choose_cliff(tab, "North Face")
  expect not tab.is_visible(warning)
  tab.close()

  another = open_game()
  choose_cliff(another, "Kid’s Steps")
  expect text_of(another, "#medals .result") == "Best 5.8 s, 37 cogs"
  expect has_gait(another, "Trot")
}

test "the page says so if the design is safe, but there's no room for its steps" {
  tab = open_game()
  load_pattern(tab, "The rocker")
  tab.visit(friends_link)
  is_full = each(true, false)
  tab.set_storage_full(is_full)
  tab.click("Undo")
  expect tab.is_visible("This browser couldn’t save your steps to undo.") == is_full
}

test "with no room to save anything, the leg can still be changed and changed back" {
  tab = open_game()
  load_pattern(tab, "The rocker")
  tab.set_storage_full(true)
  load_pattern(tab, "Chebyshev’s lambda")
  tab.click("Trot")
  expect has_pin_at(tab, 40, 20) and has_gait(tab, "Trot")
  for _ in 0..2 { tab.click("Undo") }
  expect has_pin_at(tab, 44, -20)
}

test "with no room to save it, a best can still be brought back in its own tab" {
  tab = open_game()
  tab.set_storage_full(true)
  drag_and_climb(tab, (7, 0), (11, 0))
  load_pattern(tab, "The rocker")
  bring_back(tab, winners_best)
  expect link_in(tab) == winners_link
}

test "a design that there was no room for doesn't undo another tab's later one" {
  (first, second) = (open_game(), open_game())
  first.set_storage_full(true)
  load_pattern(first, "Jansen’s strandbeest")
  first.set_storage_full(false)
  load_pattern(second, "The rocker")
  choose_cliff(first, "North Face")
  choose_cliff(first, "Kid’s Steps")
  expect has_pin_at(first, 44, -20) and has_pin_at(second, 44, -20)
}

test "a damaged entry costs none of the others" {
  tab = open_game()
  load_pattern(tab, "Chebyshev’s lambda")
  climb_at_once(tab)
  tab.store(:local, "ledger/opened", each("[", `{"won":[]}`, `{"opened":99}`))
  tab.reload()
  choose_cliff(tab, "Kid’s Steps")
  expect has_pin_at(tab, 40, 20) and text_of(tab, "#medals .result") == "Best 5.8 s, 37 cogs"
}

test "damaged steps don't cost the design" {
  tab = open_game()
  load_pattern(tab, "The rocker")
  damaged = each("[", `{"steps":[]}`)
  tab.store(:local, "history/0", damaged)
  tab.store(:session, "history/0", damaged)
  tab.reload()
  expect has_pin_at(tab, 44, -20) and tab.is_disabled("Undo")
}

test "a damaged design with no steps gives a fresh start" {
  tab = open_saved([("ledger/drawn/0", each("[", drawn(0, "\{\}")))])
  expect has_pin_at(tab, 46, 6) and tab.is_disabled("Undo")
}
