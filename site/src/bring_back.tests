// Pressing a best result in the Medals panel.
import test_tabs { BrowserTab, css, open_blank_tab, wait }
import ./links {
  lambdas_link, link_in, link_to, rocker, starting_leg, winners_link, zigzaggers_link,
}
import ./steps {
  choose_cliff, climb_at_once, drag, has_gait, has_pin_at, load_pattern, open_game, open_phone,
  scout_pin, text_of, wait_for_marks,
}

with test_tabs

fn climb_at(tab: BrowserTab, from: (Int, Int), to: (Int, Int)) {
  drag(tab, from, to)
  climb_at_once(tab)
}

fn buttons(tab: BrowserTab) -> Text { text_of(tab, "#medals button .result") }

fn button_for(result: Str) -> Text { "{result} Bring back this design" }

fn bring_back(tab: BrowserTab, result: Str) { tab.click(button_for(result)) }

const first_best = "Best 4.7 s, 40 cogs"

test "only a real summit gives a best, and pressing one that's on the board changes nothing" {
  set_time_limit(120s)
  tab = open_game()
  climb_at_once(tab)
  scout_pin(tab, "Crank pin at 7, 0")
  wait_for_marks(tab)
  expect tab.count(css("#marks .summit")) == 66 and tab.count(css("#medals .result")) == 0

  tab.click("Move")
  climb_at(tab, (7, 0), (11, 0))
  expect text_of(tab, "#medals .result") == first_best
  before = tab.screen()
  bring_back(tab, first_best)
  expect tab.screen() == before
  tab.click("Undo")
  expect has_pin_at(tab, 7, 0) and tab.is_disabled("Undo")
}

test "a best brings back its leg and its timing as one step, and starts no climb" {
  set_time_limit(120s)
  tab = open_game()
  climb_at(tab, (7, 0), (11, 0))
  load_pattern(tab, "The rocker")
  tab.click("Trot")
  bring_back(tab, first_best)
  expect tab.is_visible("That ibex is back on the board.")
  wait(1s)
  expect link_in(tab) == winners_link and tab.count(css("#progress")) == 0

  if each(false, true) { tab.reload() }
  tab.click("Undo")
  expect link_in(tab) == link_to(rocker, timing: "180.0.0.180")
  tab.click("Redo")
  climb_at_once(tab)
  expect text_of(tab, "#report h2") == "Summit in 4.7 s!"
}

test "a better climb takes the best's place, and a worse one doesn't" {
  set_time_limit(120s)
  tab = open_game()
  climb_at(tab, (7, 0), (5, -5))
  expect buttons(tab) == "Best 6.5 s, 42 cogs"
  climb_at(tab, (5, -5), (11, 0))
  climb_at(tab, (11, 0), (5, -5))
  expect buttons(tab) == first_best
  bring_back(tab, first_best)
  expect link_in(tab) == winners_link
}

test "better goes by the exact time, and an exact tie keeps the earlier design" {
  set_time_limit(120s)
  tab = open_game()
  climb_at(tab, (7, 0), (9, 0))
  expect buttons(tab) == "Best 5.7 s, 39 cogs"
  climb_at(tab, (9, 0), (10, 0))
  load_pattern(tab, "The rocker")
  bring_back(tab, "Best 5.7 s, 39 cogs")
  expect link_in(tab) == link_to(starting_leg(crank: (10, 0)))

  climb_at(tab, (10, 0), (12, 0))
  climb_at(tab, (12, 0), (13, 1))
  expect text_of(tab, "#report h2") == "Summit in 4.7 s!" and text_of(tab, "#cost") == "39 cogs"
  bring_back(tab, "Best 4.7 s, 39 cogs")
  expect link_in(tab) == link_to(starting_leg(crank: (12, 0)))
}

test "when the fastest isn't the cheapest, each brings back a design that does as it says" {
  set_time_limit(120s)
  tab = open_game()
  climb_at(tab, (7, 0), (11, 0))
  load_pattern(tab, "Chebyshev’s lambda")
  climb_at_once(tab)
  for (title, time, cost) in [("Fastest", "4.7 s", "40 cogs"), ("Cheapest", "5.8 s", "37 cogs")] {
    bring_back(tab, "{title} {time}, {cost}")
    climb_at_once(tab)
    expect text_of(tab, "#report h2") == "Summit in {time}!" and text_of(tab, "#cost") == cost
  }
}

test "a best outlasts the steps of Undo, a reload and its tab, and belongs to its cliff" {
  set_time_limit(120s)
  tab = open_game()
  climb_at(tab, (7, 0), (11, 0))
  load_pattern(tab, "The rocker")
  for _ in 0..60 { tab.click("Reverse the crank") }
  tab.reload()
  bring_back(tab, first_best)
  expect link_in(tab) == winners_link
  tab.close()

  another = open_game()
  expect buttons(another) == first_best
  choose_cliff(another, "Giant’s Stair")
  expect another.count(css("#medals .result")) == 0
}

test "two tabs that climb at once each see the other's best" {
  set_time_limit(120s)
  first = open_game(winners_link)
  second = open_game(lambdas_link)
  for tab in [first, second] { tab.click("Climb") }
  wait(7s)
  for tab in [first, second] {
    expect buttons(tab) == "Fastest 4.7 s, 40 cogs | Cheapest 5.8 s, 37 cogs"
  }

  bring_back(second, "Fastest 4.7 s, 40 cogs")
  expect link_in(second) == winners_link
  second.click("Undo")
  expect has_pin_at(second, 40, 20)
}

test "a friend's design is kept with the best that it set, and is yours once it's brought back" {
  set_time_limit(120s)
  best = "Best 5.8 s, 32 cogs"
  tab = open_game(zigzaggers_link)
  climb_at_once(tab)

  // It's still on the board, so a press now changes nothing.
  if each(false, true) { bring_back(tab, best) }
  tab.reload()
  expect text_of(tab, "#report h2") == "The Zigzag"
    and link_in(tab) == link_to(starting_leg(), cliff: 6)
  bring_back(tab, best)
  expect link_in(tab) == zigzaggers_link
  tab.reload()
  expect link_in(tab) == zigzaggers_link
}

// The page wrote this after a climb at (11, 0), before it kept any best's design.
const old_notebook = `{"open_cliff":0,"designs":[[0,{"leg":{"pins":[`
  + `{"at":{"x":0,"y":0},"is_anchor":true},{"at":{"x":11,"y":0},"is_anchor":false},`
  + `{"at":{"x":2,"y":22},"is_anchor":true},{"at":{"x":28,"y":28},"is_anchor":false},`
  + `{"at":{"x":46,"y":6},"is_anchor":false}],"rods":[{"from":0,"to":1},{"from":1,"to":3},`
  + `{"from":2,"to":3},{"from":1,"to":4},{"from":3,"to":4}],"hoof":4,"is_clockwise":true},`
  + `"gait":{"delays":[90,270,0,180]}}]],"records":[[0,{"ticks":843,"cost":40}]]}`

fn open_with(notebook: Str) -> BrowserTab {
  tab = open_blank_tab()
  tab.store(:local, "notebook", notebook)
  tab.visit("/")
  tab
}

test "a best from before designs were kept can't be pressed until a climb equals it" {
  set_time_limit(120s)
  tab = open_with(old_notebook)
  expect tab.count(css("#medals .won")) == 2
  expect text_of(tab, "#medals .result") == first_best and buttons(tab) == ""
  climb_at(tab, (11, 0), (5, -5))
  expect text_of(tab, "#medals .result") == first_best and buttons(tab) == ""

  climb_at(tab, (5, -5), (11, 0))
  expect text_of(tab, "#medals .result") == first_best
  load_pattern(tab, "The rocker")
  bring_back(tab, first_best)
  expect link_in(tab) == winners_link
}

test "an old best that two climbs made stays as text until both halves have a design" {
  tab = open_with(old_notebook.replace(`"cost":40`, `"cost":37`))
  climb_at_once(tab)
  expect text_of(tab, "#medals h2 .result") == "Best 4.7 s, 37 cogs"
    and buttons(tab) == "Fastest 4.7 s, 40 cogs"
  load_pattern(tab, "Chebyshev’s lambda")
  climb_at_once(tab)
  expect text_of(tab, "#medals .result") == "Fastest 4.7 s, 40 cogs | Cheapest 5.8 s, 37 cogs"
}

test "a best's design outlasts an old page's save, but isn't offered for that page's record" {
  tab = open_game()
  climb_at(tab, (7, 0), (11, 0))
  tab.store(:local, "notebook", old_notebook)
  tab.reload()
  expect buttons(tab) == first_best
  tab.store(:local, "notebook", old_notebook.replace(`843,"cost":40`, `820,"cost":39`))
  expect text_of(tab, "#medals .result") == "Best 4.6 s, 39 cogs" and buttons(tab) == ""
}

test "damaged bests don't cost the medals" {
  tab = open_with(old_notebook)
  tab.store(:local, "bests", each("[", `{"bests":[[0,{}]]}`))
  tab.reload()
  expect tab.count(css("#medals .won")) == 2 and buttons(tab) == ""
  climb_at_once(tab)
  expect buttons(tab) == first_best
}

test "with no room to save it, a best can still be brought back in its own tab" {
  tab = open_game()
  tab.set_storage_full(true)
  climb_at(tab, (7, 0), (11, 0))
  load_pattern(tab, "The rocker")
  bring_back(tab, first_best)
  expect link_in(tab) == winners_link
}

test "a best is pressed by a key, and keeps the focus" {
  tab = open_game(winners_link)
  climb_at_once(tab)
  load_pattern(tab, "The rocker")
  tab.press_in(button_for(first_best), each("enter", "space"))
  expect has_pin_at(tab, 11, 0) and tab.is_focused(button_for(first_best))
}

test "a best is large enough for a finger, on a phone that it fits" {
  set_time_limit(120s)
  tab = open_phone(360, 800)
  climb_at(tab, (7, 0), (11, 0))
  tab.tap("Trot")
  expect tab.bounding_box(button_for(first_best)).height >= 44.0
  expect not tab.overflows_horizontally(css("html, #medals"))
  tab.tap(button_for(first_best))
  expect has_gait(tab, "Walk")
}

test "the help says how to bring a best back" {
  tab = open_game()
  tab.click("How to play")
  expect tab.has_text(css("dialog"), "Bring back your best. Press a result in the Medals panel")
}
