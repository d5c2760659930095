import test_tabs { css, wait }
import ./links { five_rods, link_to }
import ./steps { climb_at_once, drag, drag_and_climb, load_pattern, open_game, text_of }

with test_tabs

test "the ibex is seen to climb, with its hooves on the ledges that are drawn" {
  tab = open_game()
  load_pattern(tab, "Chebyshev’s lambda")
  tab.click("Climb")
  expect text_of(tab, "#progress") == "Ground · 0.0 s"

  var gripped = Set<Text>()
  while text_of(tab, "#report h2") == "Kid’s Steps" {
    wait(100ms)
    if tab.count(css(".grip")) == 1 { gripped.add(tab.attribute(css(".grip"), "cy") else "") }
  }

  expect gripped == Set.of(["-66", "-100", "-133", "-165", "-202"].map(y => Text(y)))
  expect text_of(tab, "#report h2").starts_with("Summit in ")
}

test "the first cliff's hint is good advice, and README.md's first climb goes as it says" {
  tab = open_game()
  climb_at_once(tab)
  expect text_of(tab, "#report h2") == "It lost its footing"
  expect text_of(tab, "#report p").starts_with("The near hind hoof was 0.6 cm too low for ledge 4.")

  if each(true, false) {
    drag(tab, (7, 0), (11, 0))
  } else {
    for x in 7..11 { tab.press_in("Crank pin at {x}, 0", "right") }
  }

  expect text_of(tab, ".go") == "Climb again"
  climb_at_once(tab)
  expect text_of(tab, "#report h2") == "Summit in 4.7 s!"
  expect text_of(tab, "#report p")
    == "You beat Gerald by 0.8 s. At 40 cogs, the leg is 8 over budget."
  expect tab.count(css("#medals .won")) == 2
}

test "the report points to the Scout after a fall or a jam, and not after a summit" {
  (pins, headline, has_failed) = each(
    ("c7.0_a2.22_j28.28_j46.6", "It lost its footing", true),
    ("c12.0_a2.22_j12.14_j46.6", "It jammed at 14°", true),
    ("c11.0_a2.22_j28.28_j46.6", "Summit in 4.7 s!", false),
  )
  tab = open_game(link_to(five_rods(pins)))
  climb_at_once(tab)
  expect text_of(tab, "#report h2") == headline
  expect tab.has_text(css("#report"), "The Scout can try") == has_failed
}

test "an unfinished leg can't climb" {
  tab = open_game()
  load_pattern(tab, "A bare crank")
  expect tab.is_disabled("Climb")
  expect tab.is_visible("To climb, the leg needs a hoof and no loose pins.")
}

test "changing the design calls off a climb" {
  tab = open_game()
  tab.click("Climb")
  wait(1s)
  expect tab.count(css("#progress")) == 1
  tab.click("Trot")
  wait(10s)
  expect tab.count(css("#progress")) == 0 and text_of(tab, "#report h2") == "Kid’s Steps"
}

test "the margin agrees with the two times that are shown" {
  leg = "c10.-2_a4.21_j26.28_j47.8_r1.3_r2.3_r1.4_r3.4_h4"
  tab = open_game(link_to(leg, timing: "45.160.265.100"))
  climb_at_once(tab)
  expect text_of(tab, "#report h2") == "Summit in 7.3 s!" and tab.is_visible("Beat Gerald’s 5.5 s")
  expect text_of(tab, "#report p").starts_with("Gerald beat you by 1.8 s. ")
}

test "a climb that shows Gerald's time but is slower loses by a whisker" {
  tab = open_game()
  drag_and_climb(tab, (7, 0), (7, 6))
  expect text_of(tab, "#report h2") == "Summit in 5.5 s!"
  expect text_of(tab, "#report p")
    == "Gerald beat you by a whisker. At 39 cogs, the leg is 7 over budget."
  expect text_of(tab, "#medals .won") == "Get a hoof on top"
}

test "the last cliff gives all three medals, and has no next one" {
  tab = open_game(
    link_to(five_rods("w2.-3_a-1.12_j-2.5_j61.-5"), cliff: 7, timing: "280.45.100.140")
  )
  climb_at_once(tab)
  expect text_of(tab, "#report h2") == "Summit in 11.1 s!"
  expect text_of(tab, "#report p")
    == "You beat Gerald by 1.9 s. At 40 cogs, the leg is within budget."
  expect tab.count(css("#medals .won")) == 3 and text_of(tab, "#climber") == "Show-off."
  expect text_of(tab, "#stage button") == "Climb again"
}
