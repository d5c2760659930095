import test_tabs { css }
import ./steps { climb_at_once, load_pattern, open_game, text_of }

test "Gerald is on top first when the ibex is slower than he is" with test_tabs {
  tab = open_game()
  expect text_of(tab, "#climber") == "Race you, goat."
  load_pattern(tab, "Chebyshev’s lambda")
  climb_at_once(tab)
  expect text_of(tab, "#report h2") == "Summit in 5.8 s!"
    and text_of(tab, "#climber") == "Ha! First!"

  // The cliff is 230 cm tall, and he hangs from it by his hands.
  expect (tab.attribute(css("#climber"), "transform") else "").starts_with("translate(120 -146")
}
