import test_tabs
import ./steps { load_pattern, open_game, text_of }

test "the receipt lists every rod and pin, and adds them up" with test_tabs {
  // These rods are 10, 25, 25, 50 and 25 cm long.
  tab = open_game()
  load_pattern(tab, "Chebyshev’s lambda")
  expect text_of(tab, "#receipt small") == "2 + 5 + 5 + 10 + 5 | 5 × 2"
  expect text_of(tab, "#receipt dd") == "27 | 10" and text_of(tab, "#cost") == "37 cogs"

  load_pattern(tab, "A bare crank")
  expect text_of(tab, "#receipt dd") == "2 | 4" and text_of(tab, "#cost") == "6 cogs"
}
