import test_tabs { css }
import ./steps { load_pattern, open_game }

with test_tabs

test "the ibex has four copies of the leg that's on the board" {
  tab = open_game()
  expect tab.count(css("#ibex .rod")) == 4 * 5 and tab.count(css("#ibex .hoof")) == 4
  load_pattern(tab, "Jansen’s strandbeest")
  expect tab.count(css("#ibex .rod")) == 4 * 11
}

test "each ledge is drawn where the rules have it" {
  tab = open_game()
  expect tab.count(css(".shelf")) == 6
  expect tab.attribute(css(".shelf[transform='translate(29 -66)'] .tread"), "width") == "23"
}
