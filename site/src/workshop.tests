import test_tabs { BrowserTab, css, open_blank_tab, open_tab }
import ./links { friends_link, link_to }
import ./steps {
  choose_cliff, click_if_enabled, has_gait, has_pin_at, load_pattern, open_game, text_of,
}

with test_tabs

test "Undo brings back your own leg from under a friend's, even after a look at another cliff" {
  tab = open_game()
  load_pattern(tab, "The rocker")
  tab.visit(friends_link)
  tab.click("Trot")
  choose_cliff(tab, "Giant’s Stair")
  choose_cliff(tab, "Kid’s Steps")
  expect not tab.is_disabled("Undo")
  for _ in 0..2 { tab.click("Undo") }
  tab.reload()
  expect has_pin_at(tab, 44, -20)
}

fn delays(tab: BrowserTab) -> Text { text_of(tab, ".limb .number") }

test "whatever is done on another cliff, each step goes as it does for a player who never leaves" {
  set_time_limit(120s)
  link = link_to("c5.5_h1", timing: "5.10.15.20")
  (wanderer, stayer) = (open_game(link), open_tab(link, browser: "another"))
  buttons = ["Undo", "Redo", "Trot", "Bound", "Undo"]
  for first in buttons {
    for second in buttons {
      for button in [first, second] {
        choose_cliff(wanderer, "Giant’s Stair")
        click_if_enabled(wanderer, second)
        choose_cliff(wanderer, "Kid’s Steps")
        click_if_enabled(wanderer, button)
        click_if_enabled(stayer, button)
        expect delays(wanderer) == delays(stayer)
      }
    }
  }
}

test "an edit in a second tab doesn't wipe out a leg from the first" {
  (first, second) = (open_game(), open_game())
  second.hide()
  load_pattern(first, "The rocker")
  second.show()
  second.click("Trot")
  first.reload()
  expect has_pin_at(first, 44, -20) and has_gait(first, "Trot")
}

test "a tab can undo what another saved over its leg, whichever cliff it had open" {
  first = open_game()
  load_pattern(first, "The rocker")
  choose_cliff(first, each("Kid’s Steps", "North Face"))
  second = open_game(friends_link)
  second.click("Trot")
  choose_cliff(first, "Kid’s Steps")
  expect has_pin_at(first, 5, 5)
  first.click("Undo")
  expect has_pin_at(first, 44, -20) and has_pin_at(second, 44, -20)
}

test "a friend's leg stays on the board while another tab changes your own" {
  (first, second) = (open_game(), open_game(friends_link))
  load_pattern(first, "The rocker")
  expect has_pin_at(second, 5, 5)
  second.click("Undo")
  expect has_pin_at(first, 44, -20) and has_pin_at(second, 44, -20)
}

test "a rod in hand is dropped if another tab changes that leg, and only then" {
  (first, second) = (open_game(), open_game())
  first.press("r")
  first.press_in("Hoof at 46, 6", "enter")
  for (cliff, rods) in [("North Face", 1), ("Kid’s Steps", 0)] {
    choose_cliff(second, cliff)
    load_pattern(second, "A bare crank")
    expect first.count(css(".new-rod")) == rods
  }
}

test "after a reload, Undo brings back your own leg from under a friend's that you changed" {
  tab = open_game()
  load_pattern(tab, "The rocker")
  tab.visit(friends_link)
  tab.click("Trot")
  tab.reload()
  expect has_pin_at(tab, 5, 5) and has_gait(tab, "Trot") and not tab.is_disabled("Undo")
  tab.click("Undo")
  expect has_pin_at(tab, 44, -20) and has_gait(tab, "Walk")
  tab.reload()
  expect has_pin_at(tab, 44, -20) and has_gait(tab, "Walk")
}

test "Redo outlasts a reload on another cliff" {
  tab = open_game()
  load_pattern(tab, "The rocker")
  load_pattern(tab, "Jansen’s strandbeest")
  tab.click("Undo")
  choose_cliff(tab, "North Face")
  tab.reload()
  choose_cliff(tab, "Kid’s Steps")
  expect has_pin_at(tab, 44, -20) and not tab.is_disabled("Redo")
  tab.click("Redo")
  expect has_pin_at(tab, 63, -34)
}

type Break = reload | close | open_a_link

fn come_back(tab: BrowserTab, way: Break) -> BrowserTab {
  match way {
    :reload => tab.reload()
    :close => {
      tab.close()
      return open_game()
    }
    :open_a_link => {
      tab.visit(friends_link)
      tab.reload()
    }
  }

  tab
}

fn state(tab: BrowserTab) -> (Text, Bool, Bool) {
  (delays(tab), tab.is_disabled("Undo"), tab.is_disabled("Redo"))
}

test "however a player leaves and comes back, each step goes as it does for one who stays" {
  set_time_limit(120s)
  way = each(Break.reload, Break.close, Break.open_a_link)
  var wanderer = open_game()
  stayer = open_tab("/", browser: "another")

  // This has each pair of an edit, an Undo and a Redo, and gets to both ends of the history.
  for button in "Trot Bound Undo Undo Redo Redo Pronk Undo Walk Redo Undo Undo Undo".split(' ') {
    click_if_enabled(wanderer, button)
    click_if_enabled(stayer, button)
    wanderer = come_back(wanderer, way)
    expect state(wanderer) == state(stayer)
  }
}

// Each of these is one step, and moves the hoof a centimeter further out.
fn nudge_hoof(tab: BrowserTab, from: Int, to: Int) {
  for x in from..to { tab.press_in("Hoof at {x}, 6", "right") }
}

test "fifty steps of Undo come back, and so does every step of Redo" {
  set_time_limit(120s)
  way = each(Break.reload, Break.close)
  var tab = open_game()
  nudge_hoof(tab, 46, 100)
  for _ in 0..54 { tab.click("Undo") }
  tab = come_back(tab, way)
  for x in 47..=100 {
    tab.click("Redo")
    expect has_pin_at(tab, x, 6)
  }

  tab = come_back(tab, way)
  for x in reverse 50..100 {
    tab.click("Undo")
    expect has_pin_at(tab, x, 6)
  }
}

test "the steps that another tab took over your leg come back in order, and then your leg" {
  set_time_limit(120s)
  var first = open_game()
  load_pattern(first, "The rocker")
  choose_cliff(first, each("Kid’s Steps", "North Face"))
  second = open_game(friends_link)
  for gait in ["Trot", "Bound"] { second.click(gait) }
  second.close()
  choose_cliff(first, "Kid’s Steps")
  first.click("Walk")

  first = come_back(first, each(Break.reload, Break.close))
  for gait in ["Bound", "Trot"] {
    expect not first.is_disabled("Undo")
    first.click("Undo")
    expect has_pin_at(first, 5, 5) and has_gait(first, gait)
  }

  first.click("Undo")
  expect has_pin_at(first, 44, -20)
}

test "another tab can't take your leg out of your history by undoing it and starting afresh" {
  set_time_limit(120s)
  (maker, second) = (open_game(), open_game())
  load_pattern(maker, "The rocker")

  // It makes no difference whether the tab made the leg itself, or which cliff it has open.
  first = if each(true, false) { maker } else { open_game() }
  choose_cliff(first, each("Kid’s Steps", "North Face"))
  second.click("Undo")
  second.click("Trot")
  first.reload()
  choose_cliff(first, "Kid’s Steps")
  while not has_pin_at(first, 44, -20) and not first.is_disabled("Undo") { first.click("Undo") }
  expect has_pin_at(first, 44, -20)
}

test "a cliff that was only looked at still starts with the newest leg from the one before" {
  tab = open_game()
  for cliff in ["Giant’s Stair", "Kid’s Steps"] { choose_cliff(tab, cliff) }
  load_pattern(tab, "The rocker")
  tab.reload()
  choose_cliff(tab, "Giant’s Stair")
  expect has_pin_at(tab, 44, -20) and tab.is_disabled("Undo")
}

test "a tab that only looks on doesn't cost another its Redo" {
  (first, _) = (open_game(), open_game())
  load_pattern(first, "The rocker")
  first.click("Undo")
  again = come_back(first, each(Break.reload, Break.close))
  click_if_enabled(again, "Redo")
  expect has_pin_at(again, 44, -20)
}

test "a friend's leg that was never changed isn't among the steps that are kept" {
  tab = open_game()
  tab.visit(friends_link)
  load_pattern(tab, "The rocker")
  tab.reload()
  tab.click("Undo")
  expect has_pin_at(tab, 46, 6) and tab.is_disabled("Undo")
  tab.click("Redo")
  expect has_pin_at(tab, 44, -20) and tab.is_disabled("Redo")
}

// The page wrote this before it kept any steps.
const old_notebook = `{"open_cliff":0,"designs":[[0,{"leg":{"pins":[`
  + `{"at":{"x":0,"y":0},"is_anchor":true},{"at":{"x":0,"y":-10},"is_anchor":false},`
  + `{"at":{"x":0,"y":20},"is_anchor":true},{"at":{"x":20,"y":5},"is_anchor":false},`
  + `{"at":{"x":40,"y":20},"is_anchor":false}],"rods":[{"from":0,"to":1},{"from":1,"to":3},`
  + `{"from":2,"to":3},{"from":1,"to":4},{"from":3,"to":4}],"hoof":4,"is_clockwise":true},`
  + `"gait":{"delays":[90,270,0,180]}}]],"records":[[0,{"ticks":1048,"cost":37}]]}`

test "a notebook from before steps were kept still opens, with its medals" {
  tab = open_blank_tab()
  tab.store(:local, "notebook", old_notebook)
  tab.visit("/")
  expect has_pin_at(tab, 40, 20) and tab.is_disabled("Undo")
  expect text_of(tab, "#medals small") == "Best 5.8 s, 37 cogs"
}

test "a design that an old page saves, with no steps, is one more step" {
  tab = open_game()
  load_pattern(tab, "The rocker")
  tab.store(:local, "notebook", old_notebook, is_heard: each(true, false))
  tab.reload()
  expect has_pin_at(tab, 40, 20)
  tab.click("Undo")
  expect has_pin_at(tab, 44, -20)
}

test "damaged steps don't cost the design" {
  tab = open_game()
  load_pattern(tab, "The rocker")
  damaged = each("[", `{"steps":[]}`)
  tab.store(:local, "history/0", damaged)
  tab.store(:session, "history/0", damaged)
  tab.reload()
  expect has_pin_at(tab, 44, -20) and tab.is_disabled("Undo")
}

test "with no room to save anything, the leg can still be changed and changed back" {
  tab = open_game()
  load_pattern(tab, "The rocker")
  tab.set_storage_full(true)
  load_pattern(tab, "Chebyshev’s lambda")
  tab.click("Trot")
  expect has_pin_at(tab, 40, 20) and has_gait(tab, "Trot")
  for _ in 0..2 { tab.click("Undo") }
  expect has_pin_at(tab, 44, -20)
}

test "the page says so if the design is safe, but there's no room for its steps" {
  tab = open_game()
  load_pattern(tab, "The rocker")
  tab.visit(friends_link)
  is_full = each(true, false)
  tab.set_storage_full(is_full)
  tab.click("Undo")
  expect tab.is_visible("This browser couldn’t save your steps to undo.") == is_full
}
