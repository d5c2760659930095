import test_tabs { BrowserTab, css, open_tab, wait }
import ./links { link_to }
import ./steps {
  choose_cliff, click_at, climb_at_once, hold, load_pattern, mark_at, open_game, point, scout_pin,
  text_of, wait_for_marks,
}

with test_tabs

fn is_open(tab: BrowserTab) -> Bool { tab.count(css("#scout")) == 1 }

test "the map of the first leg's crank fills in, and only then names the best" {
  set_time_limit(120s)
  tab = open_game()
  tab.click("Scout")
  click_at(tab, 8, 1)
  wait(500ms)
  expect text_of(tab, "#scout h2") == "Crank pin at (7, 0)"
    and tab.count(css("#marks .mark")) == 121
  expect tab.count(css("#marks .summit")) > 0 and tab.count(css("#marks .untried")) > 0
  expect text_of(tab, "#conclusion") == "Scouting…" and tab.count(css("#marks .best")) == 0

  wait_for_marks(tab)
  expect tab.name_of(css("#marks .present")) == "(7, 0): ledge 5, 39 cogs"
  expect text_of(tab, "#marks .present") == "5" and tab.count(css("#marks .jam")) == 2
  summits = tab.texts(css("#marks .summit"))
  expect summits.size == 66 and summits.count(sign => sign == "2") == 18
  expect tab.name_of(mark_at("(12, -5)")).starts_with("(12, -5): jams at 238°, ")
  best = "(12, -4): summit in 4.6 s, 2 medals, 41 cogs"
  expect tab.name_of(css("#marks .best")) == "{best}, the best"
  expect text_of(tab, "#conclusion") == "Best is {best}."
  expect tab.is_disabled("Undo") and tab.count(css(".won")) == 0

  // The map lies as the board does.
  (middle, corner) = (tab.bounding_box(mark_at("(7, 0)")), tab.bounding_box(mark_at("(12, -5)")))
  expect corner.x > middle.x + 4.0 * middle.width and corner.y > middle.y + 4.0 * middle.height
}

test "icicles have a sign, and the ground has a mark of its own" {
  set_time_limit(120s)
  leg = "w0.5_a7.-6_j7.-1_j45.-13_r1.3_r2.3_r1.4_r3.4_h4"
  tab = open_game(link_to(leg, cliff: 5))
  scout_pin(tab, "Hoof at 45, -13")
  wait_for_marks(tab)
  expect text_of(tab, "#marks .icy:has(svg)") == "4 | 4 | 4 | 4"
  expect tab.name_of(mark_at("(48, -14)")).starts_with("(48, -14): ledge 4, then icicles, ")

  choose_cliff(tab, "The Needle")
  load_pattern(tab, "Chebyshev’s lambda")
  scout_pin(tab, "Hoof at 40, 20")
  wait_for_marks(tab)
  expect tab.texts(css("#marks .ground")) == List.filled(121, Text("0"))
  expect tab.name_of(css("#marks .best")) == "(40, 20): the ground, 37 cogs, the best"
  expect text_of(tab, "#conclusion") == "Nothing here does better."
}

test "the axle and an unfinished leg get no map, and the page says why" {
  unfinished = "To be scouted, the leg needs a hoof and no loose pins."
  (leg, pin, reason) = each(
    ("c10.0_h1", "Axle at 0, 0", "The axle doesn’t move, so it can’t be scouted."),
    ("c10.0_j30.0_r1.2_h2", "Hoof at 30, 0", unfinished),
    ("c10.0", "Crank pin at 10, 0", unfinished),
  )
  tab = open_game(link_to(leg))
  scout_pin(tab, pin)
  expect tab.is_visible(reason) and not is_open(tab)
}

test "the map closes, and doesn't come back by itself" {
  (there, back) = each(("Close the map", "Scout"), ("Move", "Scout"), ("Undo", "Redo"))
  tab = open_game()
  load_pattern(tab, "The rocker")
  scout_pin(tab, "Crank pin at 7, 0")
  tab.click("Scout")
  expect is_open(tab)
  tab.click(there)
  expect not is_open(tab)
  tab.click(back)
  expect not is_open(tab)
}

test "it also closes on Escape, on another cliff, and once the leg can't climb" {
  tab = open_game(link_to("c10.0"))
  tab.press("h")
  tab.press_in("Crank pin at 10, 0", "enter")
  for way in 0..3 {
    scout_pin(tab, "Hoof at 10, 0")
    expect is_open(tab)
    match way {
      0 => tab.press("escape")
      1 => for name in ["Long Reach", "Kid’s Steps"] { choose_cliff(tab, name) }
      else => for button in ["Undo", "Redo"] { tab.click(button) }
    }

    expect not is_open(tab)
  }
}

test "another tab's change starts the map afresh, with none of the old marks" {
  set_time_limit(120s)
  (tab, other) = (open_game(), open_game())
  scout_pin(tab, "Crank pin at 7, 0")
  wait(each(100ms, 2s))
  load_pattern(other, "Chebyshev’s lambda")
  expect text_of(tab, "#scout h2") == "Crank pin at (0, -10)"
  expect tab.count(css("#marks .untried")) == 121 and text_of(tab, "#conclusion") == "Scouting…"
  wait_for_marks(tab)
  expect tab.name_of(css("#marks .present")) == "(0, -10): summit in 5.8 s, 1 medal, 37 cogs"
}

test "a map of delays follows a pin that's still being dragged, and goes back with it" {
  set_time_limit(120s)
  tab = open_game()
  tab.click("Scout the near fore delay")
  wait(100ms)
  expect tab.name_of(css("#marks .present")) == "90°: ledge 5, 39 cogs"
  hold(tab, (7, 0), (11, 0))
  wait(100ms)
  expect tab.name_of(css("#marks .present")) == "90°: summit in 4.7 s, 2 medals, 40 cogs"
  point(tab, 7, 0)
  tab.pointer_up()
  wait(100ms)
  expect tab.name_of(css("#marks .present")) == "90°: ledge 5, 39 cogs"
}

test "a leg that can't climb gets no map of its delays either" {
  tab = open_game(link_to("c10.0_j30.0_r1.2_h2"))
  tab.click("Scout the far hind delay")
  expect tab.is_visible("To be scouted, the leg needs a hoof and no loose pins.")
    and not is_open(tab)
}

// What a climb on the page came to, in the words of a mark.
fn real_climb(tab: BrowserTab) -> Text {
  climb_at_once(tab)
  cost = text_of(tab, "#cost")
  if text_of(tab, "#report h2").strip_prefix("Summit in ") is some(time) {
    medals = tab.count(css("#medals .won")).with_noun("medal")
    return "summit in {time.replace("!", "")}, {medals}, {cost}"
  }

  tab.type("Moment of the climb", tab.attribute("Moment of the climb", "max") else "")
  grip = text_of(tab, "#progress").replace("Highest grip: ", "").cut_text(" of ").0
  "{grip}, {cost}"
}

test "a mark is what comes of choosing it and pressing Climb" {
  set_time_limit(120s)
  (opener, place) = each(
    ("Crank pin at 7, 0", "(6, 0)"),
    ("Crank pin at 7, 0", "(8, 1)"),
    ("Anchor at 2, 22", "(2, 21)"),
    ("Joint at 28, 28", "(29, 28)"),
    ("Scout the far hind delay", "170°"),
  )
  tab = open_game()
  scout_pin(tab, opener)
  wait(150ms)
  foretold = tab.name_of(mark_at(place))
  tab.click(mark_at(place))
  tab.press("escape")
  expect foretold == "{place}: {real_climb(tab)}"
}

test "a map that's open leaves the replay where it was" {
  (scouting, plain) = (open_game(), open_tab("/", browser: "another"))
  for tab in [scouting, plain] {
    climb_at_once(tab)
    tab.type("Moment of the climb", "300")
  }

  scouting.click("Scout the near fore delay")
  wait(200ms)
  expect scouting.count(css("#marks .ledge")) > 0
  expect text_of(scouting, "#stage") == text_of(plain, "#stage")
}
