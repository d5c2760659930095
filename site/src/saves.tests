import test_tabs { BrowserTab, css, open_blank_tab }
import ./links { zigzaggers_link }
import ./steps {
  choose_cliff, climb_at_once, has_gait, has_pin_at, load_pattern, open_game, text_of,
}

with test_tabs

// This is what the page saved before there were entries, after a win with the crank's pin at
// (11, 0) and then a change to the rocker.
const walk = `"gait":{"delays":[90,270,0,180]}`

const winner = `{"leg":{"pins":[`
  + `{"at":{"x":0,"y":0},"is_anchor":true},{"at":{"x":11,"y":0},"is_anchor":false},`
  + `{"at":{"x":2,"y":22},"is_anchor":true},{"at":{"x":28,"y":28},"is_anchor":false},`
  + `{"at":{"x":46,"y":6},"is_anchor":false}],"rods":[{"from":0,"to":1},{"from":1,"to":3},`
  + `{"from":2,"to":3},{"from":1,"to":4},{"from":3,"to":4}],"hoof":4,"is_clockwise":true},`
  + "{walk}\}"

const rocker = `{"leg":{"pins":[`
  + `{"at":{"x":0,"y":0},"is_anchor":true},{"at":{"x":7,"y":0},"is_anchor":false},`
  + `{"at":{"x":6,"y":-24},"is_anchor":true},{"at":{"x":44,"y":-20},"is_anchor":false}],`
  + `"rods":[{"from":0,"to":1},{"from":1,"to":3},{"from":2,"to":3}],"hoof":3,"is_clockwise":true},`
  + "{walk}\}"

const record = `[0,{"ticks":843,"cost":40}]`
const old_notebook = `{"open_cliff":0,"designs":[[0,` + rocker + `]],"records":[` + record + `]}`

const win = `{"design":` + winner + `,"score":{"ticks":843,"cost":40}}`
const old_bests = `{"bests":[[0,{"fastest":` + win + `,"cheapest":` + win + `}]]}`

fn step(number: Int, design: Str) -> Text {
  "\{\"design\":{design},\"edit_number\":{number},\"is_borrowed\":false\}"
}

const old_steps = [step(0, winner.replace(`"x":11`, `"x":7`)), step(1, winner), step(2, rocker)]
const old_history = `{"steps":[` + old_steps.join(",") + `],"now":2,"edits":2}`

fn open_old_game(notebook: Str) -> BrowserTab {
  tab = open_blank_tab()
  tab.store(:local, "notebook", notebook)
  tab.store(:local, "bests", old_bests)
  tab.store(:local, "history/0", old_history)
  tab.visit("/")
  tab
}

const best = "Best 4.7 s, 40 cogs Bring back this design"

test "an older page's medals, best, design and steps are all there" {
  tab = open_old_game(old_notebook)
  expect tab.count(css("#medals .won")) == 2 and has_pin_at(tab, 44, -20)
  tab.click("Undo")
  if each(false, true) { tab.reload() }
  expect has_pin_at(tab, 11, 0)
  tab.click("Undo")
  expect has_pin_at(tab, 7, 0) and has_pin_at(tab, 46, 6) and tab.is_disabled("Undo")
  tab.click(best)
  expect has_pin_at(tab, 11, 0) and tab.count(css("#medals .won")) == 2
}

test "a win that an older page kept the design of, but lost the medals for, has them again" {
  tab = open_old_game(old_notebook.replace(record, ""))
  expect tab.count(css("#medals .won")) == 2 and tab.is_visible(best)
}

test "an older page's save only replaces a design if it has changed that cliff's" {
  tab = open_old_game(old_notebook)
  load_pattern(tab, "Chebyshev’s lambda")
  tab.store(:local, "notebook", old_notebook.replace(`"open_cliff":0`, `"open_cliff":3`))
  expect has_pin_at(tab, 40, 20)
  tab.store(:local, "notebook", old_notebook.replace(rocker, winner))
  expect has_pin_at(tab, 11, 0)
  tab.click("Undo")
  tab.reload()
  expect has_pin_at(tab, 40, 20)
}

test "a cliff that's won keeps the design that it had carried over" {
  tab = open_game(zigzaggers_link)
  climb_at_once(tab)
  choose_cliff(tab, "Kid’s Steps")
  load_pattern(tab, "The rocker")
  tab.close()

  another = open_game()
  choose_cliff(another, "The Zigzag")
  expect has_pin_at(another, 46, 6)
}

const warning = "Your changes couldn't be saved on this device."

test "the page says so while there's no room for a win, and saves it once there is" {
  tab = open_game()
  load_pattern(tab, "Chebyshev’s lambda")
  tab.set_storage_full(true)
  climb_at_once(tab)
  tab.click("Trot")
  expect tab.count(css(".toasts [data-kind]"), showing: warning) == 1

  tab.set_storage_full(false)
  choose_cliff(tab, "North Face")
  expect not tab.is_visible(warning)
  tab.close()

  another = open_game()
  choose_cliff(another, "Kid’s Steps")
  expect text_of(another, "#medals .result") == "Best 5.8 s, 37 cogs"
  expect has_gait(another, "Trot")
}

test "a design that there was no room for doesn't undo another tab's later one" {
  (first, second) = (open_game(), open_game())
  first.set_storage_full(true)
  load_pattern(first, "Jansen’s strandbeest")
  first.set_storage_full(false)
  load_pattern(second, "The rocker")
  choose_cliff(first, "North Face")
  choose_cliff(first, "Kid’s Steps")
  expect has_pin_at(first, 44, -20) and has_pin_at(second, 44, -20)
}

test "a damaged entry costs none of the others" {
  tab = open_game()
  load_pattern(tab, "Chebyshev’s lambda")
  climb_at_once(tab)
  tab.store(:local, "ledger/opened", each("[", `{"won":[]}`, `{"opened":99}`))
  tab.reload()
  choose_cliff(tab, "Kid’s Steps")
  expect has_pin_at(tab, 40, 20) and text_of(tab, "#medals .result") == "Best 5.8 s, 37 cogs"
}
