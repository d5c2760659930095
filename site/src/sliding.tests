// A finger on a delay's slider.
import test_tabs { BrowserTab, css }
import ./steps { climb_at_once, drag, has_pin_at, open_phone, scrolled, text_of, wait_for_marks }

with test_tabs

const slider = "Near fore delay"

fn open_with_winner() -> BrowserTab {
  tab = open_phone(390, 800)
  drag(tab, (7, 0), (11, 0))
  tab
}

// The thumb is 11.2 pixels wide, and its middle keeps half of that from each end.
fn place_of(tab: BrowserTab, degrees: Int) -> F64 {
  5.6 + (tab.bounding_box(slider).width - 11.2) * F64(degrees) / 355.0
}

fn touch(tab: BrowserTab, degrees: Int) { tab.finger_down(slider, place_of(tab, degrees), 10.0) }

fn slide(tab: BrowserTab, degrees: Int, up: F64 = 0.0) {
  tab.finger_move(slider, place_of(tab, degrees), 10.0 - up)
}

fn expect_shown(tab: BrowserTab, degrees: Int) {
  expect text_of(tab, ".near_fore .number") == "{degrees}° late"
  expect tab.value(slider) == "{degrees}"
}

test "a swipe up the page from a slider scrolls, and changes no delay" {
  set_time_limit(120s)
  tab = open_with_winner()
  touch(tab, 290)
  before = scrolled(tab)
  slide(tab, 290, up: 150.0)
  expect_shown(tab, 90)
  tab.finger_up()
  expect scrolled(tab) > before + 50.0
  expect_shown(tab, 90)
  tab.click("Undo")
  expect has_pin_at(tab, 7, 0)
}

test "an interrupted drag puts the delay back at once, and a finished one sets it" {
  set_time_limit(120s)
  tab = open_with_winner()
  touch(tab, 90)
  slide(tab, 270)
  expect_shown(tab, 270)
  tab.cancel_touch()
  expect_shown(tab, 90)

  tab.click("Scout the near fore delay")
  wait_for_marks(tab)
  expect text_of(tab, "#reading").starts_with("90°: summit")
  tab.click("Close the map")
  climb_at_once(tab)
  expect text_of(tab, "#report h2") == "Summit in 4.7 s!"
  tab.click("Undo")
  expect has_pin_at(tab, 7, 0)

  tab.click("Redo")
  touch(tab, 90)
  slide(tab, 270)
  tab.finger_up()
  expect_shown(tab, 270)
  tab.reload()
  expect_shown(tab, 270)
  climb_at_once(tab)
  tab.press_in("Moment of the climb", "end")
  expect text_of(tab, "#progress").starts_with("Highest grip: ledge 3 of")
}
