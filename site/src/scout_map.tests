import test_tabs { BrowserTab, css, open_tab }
import ./steps { climb_at_once, mark_at, open_game, scout_pin, text_of, wait_for_marks }

with test_tabs

fn scouted_loop(tab: BrowserTab) -> Text? { tab.attribute(css("#board #scouted-loop"), "d") }

fn all_but_the_map(tab: BrowserTab) -> (Text, List<Text?>) {
  saved = tab.stored_keys(:local).map(key => tab.stored(:local, key))
  (text_of(tab, "#stage, #medals, #receipt, .limb, #diagnosis"), saved)
}

test "pointing at a mark gives its words and its loop, and changes nothing" {
  set_time_limit(120s)
  tab = open_game("/?cliff=2&leg=c11.3_a9.3_j25.31_r1.3_r2.3_h3&timing=90.270.0.180")
  climb_at_once(tab)
  before = all_but_the_map(tab)
  scout_pin(tab, "Crank pin at 11, 3")
  wait_for_marks(tab)
  expect tab.count(css("#marks .jam")) == 50 and tab.count(css("#marks .barred")) == 37

  tab.hover(mark_at("(14, 0)"))
  expect text_of(tab, "#reading") == "(14, 0): ledge 3, 25 cogs"
  moved =
    open_tab("/?cliff=2&leg=c14.0_a9.3_j25.31_r1.3_r2.3_h3&timing=0.0.0.0", browser: "another")
  expect scouted_loop(tab) == moved.attribute(css("#board .loop"), "d")
  moved.close()

  tab.hover(mark_at("(9, 3)"))
  expect text_of(tab, "#reading") == "(9, 3): barred, since another pin has it"
  tab.hover(mark_at("(14, 1)"))
  expect text_of(tab, "#reading") == "(14, 1): barred, since it’s past this pin’s limits"
  expect tab.count(css("#scouted-loop")) == 0

  tab.press("escape")
  expect all_but_the_map(tab) == before
}

test "the arrows go from mark to mark as far as the edges, and Escape goes back to the pin" {
  set_time_limit(120s)
  tab = open_game("/?cliff=1&leg=c10.0_j98.0_r0.2_r1.2_h2&timing=0.0.0.0")
  scout_pin(tab, "Hoof at 98, 0")
  expect tab.is_focused(mark_at("(98, 0)")) and tab.count(css("#marks [tabindex='0']")) == 1
  for key in ["left", "down"] { tab.press(key) }
  expect tab.is_focused(mark_at("(97, -1)"))
    and text_of(tab, "#reading") == "(97, -1): not tried yet"
  wait_for_marks(tab)
  expect text_of(tab, "#reading").ends_with(", 46 cogs")
  expect (scouted_loop(tab) else "").starts_with("M 97 1 L")

  for _ in 0..8 {
    for key in ["right", "up"] { tab.press(key) }
  }

  expect text_of(tab, "#reading") == "(103, 5): barred, since it’s off the board"
  tab.press("escape")
  expect tab.is_focused("Hoof at 98, 0") and tab.count(css("#scouted-loop, .bounds")) == 0
}
