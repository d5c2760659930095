import test_tabs { css }
import ./steps { has_pin_at, hold, open_game, point, text_of }

with test_tabs

test "the arrows nudge a pin, as far as its limits" {
  tab = open_game()
  tab.press_in("Hoof at 46, 6", "up")
  tab.press("shift+left")
  expect has_pin_at(tab, 41, 7)

  tab.focus("Crank pin at 7, 0")
  for _ in 0..3 { tab.press("shift+right") }
  expect has_pin_at(tab, 14, 0)
}

test "a joint can be added and made the hoof with only the keyboard" {
  tab = open_game()
  tab.press("r")
  tab.press_in("Hoof at 46, 6", "enter")
  for key in ["shift+right", "shift+right", "enter", "enter"] { tab.press(key) }
  tab.press_in("Joint at 28, 28", "enter")
  tab.press("h")
  tab.press_in("Joint at 56, 6", "enter")
  expect tab.is_focused("Hoof at 56, 6") and text_of(tab, "#diagnosis strong") == "It turns freely."

  tab.press("ctrl+z")
  expect tab.is_focused("Joint at 56, 6")
  tab.press("c")
  expect tab.is_visible("Skip to the end")
}

test "Escape puts back a pin that's being dragged" {
  tab = open_game()
  hold(tab, (46, 6), (60, 6))
  tab.press("escape")
  point(tab, 70, 6)
  tab.pointer_up()
  expect has_pin_at(tab, 46, 6) and tab.is_disabled("Undo")
}

test "the instructions open and close" {
  tab = open_game()
  tab.click("How to play")
  expect tab.has_text(css("dialog"), "Start a climb")
    and tab.has_text(css("dialog"), "Send the Scout.")
  tab.click("Back to the bench")
  expect tab.count(css("dialog")) == 0
}
