// What a player finds on coming back from another cliff, a reload or a closed tab.
import test_tabs { BrowserTab, css, open_tab }
import ../links { friends_link, link_in, link_to, winners_best, winners_link, zigzaggers_link }
import ../steps {
  bring_back, choose_cliff, click_if_enabled, climb_at_once, drag_and_climb, has_pin_at,
  load_pattern, offered_bests, open_game, text_of,
}

with test_tabs

fn delays(tab: BrowserTab) -> Text { text_of(tab, ".limb .number") }

test "whatever is done on another cliff, each step goes as it does for a player who never leaves" {
  set_time_limit(120s)
  link = link_to("c5.5_h1", timing: "5.10.15.20")
  (wanderer, stayer) = (open_game(link), open_tab(link, browser: "another"))
  buttons = ["Undo", "Redo", "Trot", "Bound", "Undo"]
  for first in buttons {
    for second in buttons {
      for button in [first, second] {
        choose_cliff(wanderer, "Giant’s Stair")
        click_if_enabled(wanderer, second)
        choose_cliff(wanderer, "Kid’s Steps")
        click_if_enabled(wanderer, button)
        click_if_enabled(stayer, button)
        expect delays(wanderer) == delays(stayer)
      }
    }
  }
}

test "Redo outlasts a reload on another cliff" {
  tab = open_game()
  load_pattern(tab, "The rocker")
  load_pattern(tab, "Jansen’s strandbeest")
  tab.click("Undo")
  choose_cliff(tab, "North Face")
  tab.reload()
  choose_cliff(tab, "Kid’s Steps")
  expect has_pin_at(tab, 44, -20) and not tab.is_disabled("Redo")
  tab.click("Redo")
  expect has_pin_at(tab, 63, -34)
}

pub type Break = reload | close | open_a_link

pub fn come_back(tab: BrowserTab, way: Break) -> BrowserTab {
  match way {
    :reload => tab.reload()
    :close => {
      tab.close()
      return open_game()
    }
    :open_a_link => {
      tab.visit(friends_link)
      tab.reload()
    }
  }

  tab
}

fn state(tab: BrowserTab) -> (Text, Bool, Bool) {
  (delays(tab), tab.is_disabled("Undo"), tab.is_disabled("Redo"))
}

test "however a player leaves and comes back, each step goes as it does for one who stays" {
  set_time_limit(120s)
  way = each(Break.reload, Break.close, Break.open_a_link)
  var wanderer = open_game()
  stayer = open_tab("/", browser: "another")

  // This has each pair of an edit, an Undo and a Redo, and gets to both ends of the history.
  for button in "Trot Bound Undo Undo Redo Redo Pronk Undo Walk Redo Undo Undo Undo".split(' ') {
    click_if_enabled(wanderer, button)
    click_if_enabled(stayer, button)
    wanderer = come_back(wanderer, way)
    expect state(wanderer) == state(stayer)
  }
}

// Each of these is one step, and moves the hoof a centimeter further out.
fn nudge_hoof(tab: BrowserTab, from: Int, to: Int) {
  for x in from..to { tab.press_in("Hoof at {x}, 6", "right") }
}

test "fifty steps of Undo come back, and so does every step of Redo" {
  set_time_limit(120s)
  way = each(Break.reload, Break.close)
  var tab = open_game()
  nudge_hoof(tab, 46, 100)
  for _ in 0..54 { tab.click("Undo") }
  tab = come_back(tab, way)
  for x in 47..=100 {
    tab.click("Redo")
    expect has_pin_at(tab, x, 6)
  }

  tab = come_back(tab, way)
  for x in reverse 50..100 {
    tab.click("Undo")
    expect has_pin_at(tab, x, 6)
  }
}

test "a cliff that was only looked at still starts with the newest leg from the one before" {
  tab = open_game()
  for cliff in ["Giant’s Stair", "Kid’s Steps"] { choose_cliff(tab, cliff) }
  load_pattern(tab, "The rocker")
  tab.reload()
  choose_cliff(tab, "Giant’s Stair")
  expect has_pin_at(tab, 44, -20) and tab.is_disabled("Undo")
}

test "a leg goes on to the next cliff, and after that each cliff keeps its own" {
  tab = open_game()
  load_pattern(tab, "Chebyshev’s lambda")
  climb_at_once(tab)
  tab.click("Next cliff")
  expect text_of(tab, "#report h2") == "Giant’s Stair" and has_pin_at(tab, 40, 20)
  expect tab.is_disabled("Undo") and tab.count(css("#medals .won")) == 0

  load_pattern(tab, "The rocker")
  choose_cliff(tab, "Kid’s Steps")
  expect has_pin_at(tab, 40, 20)
  choose_cliff(tab, "Giant’s Stair")
  tab.reload()
  expect has_pin_at(tab, 44, -20)
}

test "a cliff that's won keeps the design that it had carried over" {
  tab = open_game(zigzaggers_link)
  climb_at_once(tab)
  choose_cliff(tab, "Kid’s Steps")
  load_pattern(tab, "The rocker")
  tab.close()

  another = open_game()
  choose_cliff(another, "The Zigzag")
  expect has_pin_at(another, 46, 6)
}

test "a best outlasts the steps of Undo, a reload and its tab, and belongs to its cliff" {
  set_time_limit(120s)
  tab = open_game()
  drag_and_climb(tab, (7, 0), (11, 0))
  load_pattern(tab, "The rocker")
  for _ in 0..60 { tab.click("Reverse the crank") }
  tab.reload()
  bring_back(tab, winners_best)
  expect link_in(tab) == winners_link
  tab.close()

  another = open_game()
  expect offered_bests(another) == winners_best
  choose_cliff(another, "Giant’s Stair")
  expect another.count(css("#medals .result")) == 0
}
