// What older versions of the page saved, or save now from a tab that's still open.
import test_tabs { BrowserTab, css }
import ../links { lambdas_link, link_in, winners_best, winners_link }
import ../steps {
  bring_back, button_for, climb_at_once, drag_and_climb, has_pin_at, load_pattern, offered_bests,
  open_game, text_of,
}
import ./samples {
  lambdas_score, open_saved, saved_lambda, saved_rocker, saved_starter, saved_steps, saved_win,
  saved_winner, winners_score,
}

with test_tabs

// Its design and its record are for Kid's Steps.
fn old_notebook(design: Str, record: Str?) -> Text {
  records = if record is some(score) { "[0,{score}]" } else { "" }
  "\{\"open_cliff\":0,\"designs\":[[0,{design}]],\"records\":[{records}]\}"
}

// The first version saved nothing but a notebook.
const lambdas_notebook = old_notebook(saved_lambda, lambdas_score)
const winners_notebook = old_notebook(saved_winner, winners_score)

fn open_notebook(notebook: Str) -> BrowserTab { open_saved([("notebook", notebook)]) }

test "a notebook from before steps were kept still opens, with its medals" {
  tab = open_notebook(lambdas_notebook)
  expect has_pin_at(tab, 40, 20) and tab.is_disabled("Undo")
  expect text_of(tab, "#medals small") == "Best 5.8 s, 37 cogs"
}

test "a design that an old page saves, with no steps, is one more step" {
  tab = open_game()
  load_pattern(tab, "The rocker")
  tab.store(:local, "notebook", lambdas_notebook, is_heard: each(true, false))
  tab.reload()
  expect has_pin_at(tab, 40, 20)
  tab.click("Undo")
  expect has_pin_at(tab, 44, -20)
}

test "a best from before designs were kept can't be pressed until a climb equals it" {
  set_time_limit(120s)
  tab = open_notebook(winners_notebook)
  expect tab.count(css("#medals .won")) == 2
  expect text_of(tab, "#medals .result") == winners_best and offered_bests(tab) == ""
  drag_and_climb(tab, (11, 0), (5, -5))
  expect text_of(tab, "#medals .result") == winners_best and offered_bests(tab) == ""

  drag_and_climb(tab, (5, -5), (11, 0))
  expect text_of(tab, "#medals .result") == winners_best
  load_pattern(tab, "The rocker")
  bring_back(tab, winners_best)
  expect link_in(tab) == winners_link
}

test "an old best that two climbs made stays as text until both halves have a design" {
  tab = open_notebook(winners_notebook.replace(`"cost":40`, `"cost":37`))
  climb_at_once(tab)
  expect text_of(tab, "#medals h2 .result") == "Best 4.7 s, 37 cogs"
    and offered_bests(tab) == "Fastest 4.7 s, 40 cogs"
  load_pattern(tab, "Chebyshev’s lambda")
  climb_at_once(tab)
  expect text_of(tab, "#medals .result") == "Fastest 4.7 s, 40 cogs | Cheapest 5.8 s, 37 cogs"
}

test "a best's design outlasts an old page's save, but isn't offered for that page's record" {
  tab = open_game()
  drag_and_climb(tab, (7, 0), (11, 0))
  tab.store(:local, "notebook", winners_notebook)
  tab.reload()
  expect offered_bests(tab) == winners_best
  tab.store(:local, "notebook", winners_notebook.replace(`843,"cost":40`, `820,"cost":39`))
  expect text_of(tab, "#medals .result") == "Best 4.6 s, 39 cogs" and offered_bests(tab) == ""
}

test "damaged bests don't cost the medals" {
  tab = open_notebook(winners_notebook)
  tab.store(:local, "bests", each("[", `{"bests":[[0,{}]]}`))
  tab.reload()
  expect tab.count(css("#medals .won")) == 2 and offered_bests(tab) == ""
  climb_at_once(tab)
  expect offered_bests(tab) == winners_best
}

test "an older page's notebook that's damaged gives a fresh start" {
  tab = open_game()
  tab.store(:local, "notebook", each("[", `{"open_cliff":99}`))
  tab.reload()
  expect has_pin_at(tab, 46, 6)
}

// A later version also kept steps and the bests' designs. This is after a win with the crank's pin
// at (11, 0), and then a change to the rocker.
const rockers_notebook = old_notebook(saved_rocker, winners_score)

const winners_win = saved_win(saved_winner, winners_score)

fn open_with_bests(notebook: Str, cheapest: Str = winners_win) -> BrowserTab {
  open_saved([
    ("notebook", notebook),
    ("bests", `{"bests":[[0,{"fastest":` + winners_win + `,"cheapest":` + cheapest + `}]]}`),
    ("history/0", saved_steps([saved_starter, saved_winner, saved_rocker], 2)),
  ])
}

test "an older page's medals, best, design and steps are all there" {
  tab = open_with_bests(rockers_notebook)
  expect tab.count(css("#medals .won")) == 2 and has_pin_at(tab, 44, -20)
  tab.click("Undo")
  if each(false, true) { tab.reload() }
  expect has_pin_at(tab, 11, 0)
  tab.click("Undo")
  expect has_pin_at(tab, 7, 0) and has_pin_at(tab, 46, 6) and tab.is_disabled("Undo")
  bring_back(tab, winners_best)
  expect has_pin_at(tab, 11, 0) and tab.count(css("#medals .won")) == 2
}

test "a win that an older page kept the design of, but lost the medals for, has them again" {
  tab = open_with_bests(old_notebook(saved_rocker, none))
  expect tab.count(css("#medals .won")) == 2 and tab.is_visible(button_for(winners_best))
}

test "an older page's fastest and cheapest each bring back their own design" {
  tab = open_with_bests(rockers_notebook, cheapest: saved_win(saved_lambda, lambdas_score))
  bring_back(tab, "Fastest 4.7 s, 40 cogs")
  expect link_in(tab) == winners_link
  bring_back(tab, "Cheapest 5.8 s, 37 cogs")
  expect link_in(tab) == lambdas_link
}

test "an older page's save only replaces a design if it has changed that cliff's" {
  tab = open_with_bests(rockers_notebook)
  load_pattern(tab, "Chebyshev’s lambda")
  tab.store(:local, "notebook", rockers_notebook.replace(`"open_cliff":0`, `"open_cliff":3`))
  expect has_pin_at(tab, 40, 20)
  tab.store(:local, "notebook", winners_notebook)
  expect has_pin_at(tab, 11, 0)
  tab.click("Undo")
  tab.reload()
  expect has_pin_at(tab, 40, 20)
}
