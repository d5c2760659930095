import test_tabs { BrowserTab, css, open_tab, wait }
import ./links { link_to, pronk, zigzagger }
import ./steps {
  climb_at_once, has_pin_at, mark_at, open_game, open_phone, scout_pin, text_of, wait_for_marks,
}

with test_tabs

fn scouted_loop(tab: BrowserTab) -> Text? { tab.attribute(css("#board #scouted-loop"), "d") }

fn all_but_the_map(tab: BrowserTab) -> (Text, List<Text?>) {
  saved = tab.stored_keys(:local).map(key => tab.stored(:local, key))
  (text_of(tab, "#stage, #medals, #receipt, .limb, #diagnosis"), saved)
}

test "pointing at a mark gives its words and its loop, and changes nothing" {
  set_time_limit(120s)
  tab = open_game(link_to("c11.3_a9.3_j25.31_r1.3_r2.3_h3", cliff: 2))
  climb_at_once(tab)
  before = all_but_the_map(tab)
  scout_pin(tab, "Crank pin at 11, 3")
  wait_for_marks(tab)
  expect tab.count(css("#marks .jam")) == 50 and tab.count(css("#marks .barred")) == 37

  tab.hover(mark_at("(14, 0)"))
  expect text_of(tab, "#reading") == "(14, 0): ledge 3, 25 cogs"
  moved =
    open_tab(link_to("c14.0_a9.3_j25.31_r1.3_r2.3_h3", cliff: 2, timing: pronk), browser: "another")
  expect scouted_loop(tab) == moved.attribute(css("#board .loop"), "d")
  moved.close()

  tab.hover(mark_at("(9, 3)"))
  expect text_of(tab, "#reading") == "(9, 3): barred, since another pin has it"
  tab.hover(mark_at("(14, 1)"))
  expect text_of(tab, "#reading") == "(14, 1): barred, since it’s past this pin’s limits"
  expect tab.count(css("#scouted-loop")) == 0

  tab.press("escape")
  expect all_but_the_map(tab) == before
}

test "the arrows go from mark to mark as far as the edges, and Escape goes back to the pin" {
  set_time_limit(120s)
  tab = open_game(link_to("c10.0_j98.0_r0.2_r1.2_h2", timing: pronk))
  scout_pin(tab, "Hoof at 98, 0")
  expect tab.is_focused(mark_at("(98, 0)")) and tab.count(css("#marks [tabindex='0']")) == 1
  for key in ["left", "down"] { tab.press(key) }
  expect tab.is_focused(mark_at("(97, -1)"))
    and text_of(tab, "#reading") == "(97, -1): not tried yet"
  wait_for_marks(tab)
  expect text_of(tab, "#reading").ends_with(", 46 cogs")
  expect (scouted_loop(tab) else "").starts_with("M 97 1 L")

  for _ in 0..8 {
    for key in ["right", "up"] { tab.press(key) }
  }

  expect text_of(tab, "#reading") == "(103, 5): barred, since it’s off the board"
  tab.press("escape")
  expect tab.is_focused("Hoof at 98, 0") and tab.count(css("#scouted-loop, .bounds")) == 0
}

test "choosing the best is one step to undo, and only a climb wins its medals" {
  set_time_limit(180s)
  tab = open_game()
  scout_pin(tab, "Crank pin at 7, 0")
  wait_for_marks(tab)
  first_map = text_of(tab, "#scout")
  tab.double_click(css("#marks .best"))
  expect has_pin_at(tab, 12, -4)
  wait_for_marks(tab)
  expect text_of(tab, "#scout h2") == "Crank pin at (12, -4)"
    and tab.count(css("#marks .barred")) == 50
  expect text_of(tab, "#conclusion") == "Nothing here does better." and tab.count(css(".won")) == 0

  climb_at_once(tab)
  expect text_of(tab, "#report h2") == "Summit in 4.6 s!" and tab.count(css("#medals .won")) == 2
  expect text_of(tab, "#conclusion") == "Nothing here does better."
  tab.click("Undo")
  wait_for_marks(tab)
  expect has_pin_at(tab, 7, 0) and tab.is_disabled("Undo") and text_of(tab, "#scout") == first_map
}

test "Enter chooses a mark and saves it, but a barred one or the present one changes nothing" {
  tab = open_game(link_to("c11.3_a9.3_j25.31_r1.3_r2.3_h3", cliff: 2))
  scout_pin(tab, "Crank pin at 11, 3")
  wait(400ms)
  before = all_but_the_map(tab)
  for place in ["(14, 1)", "(9, 3)", "(11, 3)"] { tab.press_in(mark_at(place), "enter") }
  expect has_pin_at(tab, 11, 3) and all_but_the_map(tab) == before

  tab.press_in(mark_at("(14, 0)"), "enter")
  expect tab.is_focused(mark_at("(14, 0)"))
  tab.reload()
  expect has_pin_at(tab, 14, 0)
}

test "on a phone, one tap shows a mark beside its loop, and a second chooses it" {
  set_time_limit(120s)
  tab = open_phone(360, 800)
  tab.tap("Scout")
  tab.tap("Hoof at 46, 6")
  wait_for_marks(tab)
  expect not tab.overflows_horizontally(css("html, #scout"))

  for place in ["(41, 1)", "(48, 7)"] {
    tab.tap(mark_at(place))
    expect text_of(tab, "#reading").starts_with(place) and tab.is_disabled("Undo")
  }

  expect tab.bounding_box(css("#scouted-loop")).y >= 0.0
  marks = tab.bounding_box(css("#marks"))
  expect marks.y + marks.height <= 800.0 and marks.width / 11.0 >= 24.0
  tab.tap(mark_at("(48, 7)"))
  expect has_pin_at(tab, 48, 7)
}

test "a limb's delay is scouted from the Timing panel" {
  set_time_limit(120s)
  tab = open_game(link_to(zigzagger, cliff: 6, timing: "350.195.130.0"))
  tab.press_in("Scout the far hind delay", "enter")
  wait_for_marks(tab)
  expect text_of(tab, "#scout h2") == "Far hind, 0° late" and tab.is_focused(mark_at("0°"))
  expect tab.texts(css("#marks .summit span")) == List.filled(20, Text("3"))
  expect tab.texts(css("#marks .ledge span")) == List.filled(52, Text("4"))
  expect text_of(tab, "#conclusion") == "Best is 320°: summit in 5.8 s, 3 medals, 32 cogs."

  for key in ["down", "left"] { tab.press(key) }
  expect text_of(tab, "#reading") == "40°: ledge 4, 32 cogs"
    and tab.count(css("#scouted-loop")) == 0
  tab.click(css("#marks .best"))
  expect text_of(tab, ".limb .number") == "350° late | 195° late | 130° late | 320° late"
  tab.click("Close the map")
  expect tab.is_focused("Scout the far hind delay")
}

test "the mark of a delay between the notches goes once another is chosen" {
  tab = open_game(link_to("c10.0_h1", timing: "358.0.0.0"))
  tab.click("Scout the near fore delay")
  expect tab.count(css("#marks .mark")) == 73 and text_of(tab, "#marks .present") == "358°"
  for key in ["left", "enter"] { tab.press(key) }
  expect tab.count(css("#marks .mark")) == 72 and tab.is_focused(mark_at("355°"))

  // The map can still be got into after the mark that had the focus has gone.
  for key in ["ctrl+z", "right", "ctrl+shift+z"] { tab.press(key) }
  expect tab.count(css("#marks .mark")) == 72 and tab.count(css("#marks [tabindex='0']")) == 1
}

// The numbers of the ledges that are shaded for this height.
fn ledges_at(tab: BrowserTab, height: Int) -> List<Text> {
  tab.texts(css("#marks .ledge[style*='--height: {height};'] span"))
}

test "each ledge on the map is shaded by its height on that cliff" {
  set_time_limit(120s)
  tab = open_game()
  scout_pin(tab, "Crank pin at 7, 0")
  wait_for_marks(tab)
  for (ledge, height) in [("1", 0), ("3", 40), ("5", 80)] {
    marks = tab.texts(css("#marks .ledge span")).filter(number => number == ledge)
    expect not marks.is_empty() and ledges_at(tab, height) == marks
  }

  expect text_of(tab, ".legend .ledge:not(:has(svg))") == "1 | 6"

  // The Zigzag has nine ledges, where Kid's Steps has six.
  tab.visit(link_to(zigzagger, cliff: 6, timing: "350.195.130.0"))
  tab.click("Scout the far hind delay")
  wait_for_marks(tab)
  expect ledges_at(tab, 37) == List.filled(52, Text("4"))
  expect text_of(tab, ".legend .ledge:not(:has(svg))") == "1 | 9"
}
