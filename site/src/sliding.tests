// A finger on a delay's slider.
import test_tabs { BrowserTab, becomes_true, css, wait }
import ./links { link_in, link_to, starting_leg }
import ./steps {
  climb_at_once, drag, has_pin_at, hold, open_phone, scroll_to_middle, scrolled, text_of,
  wait_for_marks,
}

with test_tabs

const slider = "Near fore delay"

fn open_with_winner() -> BrowserTab {
  tab = open_phone(390, 800)
  drag(tab, (7, 0), (11, 0))
  tab
}

// The thumb is 11.2 pixels wide, and its middle keeps half of that from each end.
fn place_of(tab: BrowserTab, degrees: Int) -> F64 {
  5.6 + (tab.bounding_box(slider).width - 11.2) * F64(degrees) / 355.0
}

fn touch(tab: BrowserTab, degrees: Int) { tab.finger_down(slider, place_of(tab, degrees), 10.0) }

fn slide(tab: BrowserTab, degrees: Int, up: F64 = 0.0) {
  tab.finger_move(slider, place_of(tab, degrees), 10.0 - up)
}

fn expect_shown(tab: BrowserTab, degrees: Int) {
  expect text_of(tab, ".near_fore .number") == "{degrees}° late"
  expect tab.value(slider) == "{degrees}"
}

test "a swipe up the page from a slider scrolls, and changes no delay" {
  set_time_limit(120s)
  tab = open_with_winner()
  touch(tab, 290)
  before = scrolled(tab)
  slide(tab, 290, up: 150.0)
  expect_shown(tab, 90)
  tab.finger_up()
  expect scrolled(tab) > before + 50.0
  expect_shown(tab, 90)
  tab.click("Undo")
  expect has_pin_at(tab, 7, 0)
}

test "an interrupted drag puts the delay back at once, and a finished one sets it" {
  set_time_limit(120s)
  tab = open_with_winner()
  touch(tab, 90)
  slide(tab, 270)
  expect_shown(tab, 270)
  tab.cancel_touch()
  expect_shown(tab, 90)

  tab.click("Scout the near fore delay")
  wait_for_marks(tab)
  expect text_of(tab, "#reading").starts_with("90°: summit")
  tab.click("Close the map")
  climb_at_once(tab)
  expect text_of(tab, "#report h2") == "Summit in 4.7 s!"
  tab.click("Undo")
  expect has_pin_at(tab, 7, 0)

  tab.click("Redo")
  touch(tab, 90)
  slide(tab, 270)
  tab.finger_up()
  expect_shown(tab, 270)
  tab.reload()
  expect_shown(tab, 270)
  climb_at_once(tab)
  tab.press_in("Moment of the climb", "end")
  expect text_of(tab, "#progress").starts_with("Highest grip: ledge 3 of")
}

// Each way that a finger may go: the delays that it moves to, how far above the slider it is at
// each, and whether that scrolls the page.
const ways: List<(List<(Int, F64)>, Bool)> = [
  ([], false),
  ([(200, 0.0)], false),
  ([(200, 0.0), (90, 0.0)], false),
  ([(200, 0.0), (200, 120.0)], false),
  ([(190, 200.0)], true),
  ([(190, -200.0)], true),
  ([(190, 200.0), (20, 0.0)], true),
]

test "whatever a finger does on a slider, the delay on show is the one that's saved" {
  set_time_limit(120s)
  start = each(90, 290)
  is_interrupted = each(false, true)
  tab = open_phone(390, 600)
  for (moves, scrolls) in ways {
    scroll_to_middle(tab, slider, 600)
    touch(tab, start)
    before = scrolled(tab)
    for (degrees, up) in moves { slide(tab, degrees, up: up) }
    if is_interrupted { tab.cancel_touch() } else { tab.finger_up() }
    expect (scrolled(tab) != before) == scrolls

    delay = if is_interrupted or scrolls { 90 } else { moves.last()?.0 else start }
    expect_shown(tab, delay)

    // Escape drops any change that's still being made, as Climb does.
    tab.press("escape")
    expect link_in(tab) == link_to(starting_leg(), timing: "{delay}.270.0.180")
    if delay != 90 { tab.click("Undo") }
    expect_shown(tab, 90)
    expect tab.is_disabled("Undo")
  }
}

test "a scroll from a slider lets a climb go on, and a tap that changes the delay calls it off" {
  set_time_limit(120s)
  tab = open_with_winner()
  tab.click("Climb")
  touch(tab, 290)
  slide(tab, 290, up: 150.0)
  tab.finger_up()
  wait(200ms)
  expect tab.count(css("#progress")) == 1

  touch(tab, 290)
  tab.finger_up()
  expect tab.count(css("#progress")) == 0
}

test "a swipe on the diagonal, which both scrolls and slides, changes no delay" {
  tab = open_phone(390, 600)
  scroll_to_middle(tab, slider, 600)
  tab.finger_down(slider, 100.0, 10.0)
  tab.finger_move(slider, 200.0, -90.0)
  expect_shown(tab, 90)
  tab.finger_up()
  expect_shown(tab, 90)
  expect tab.is_disabled("Undo")
}

test "a climb that starts in the middle of a drag puts the delay back, and goes on" {
  set_time_limit(120s)
  tab = open_with_winner()
  touch(tab, 90)
  slide(tab, 270)
  expect_shown(tab, 270)
  tab.press("c")
  expect_shown(tab, 90)
  tab.finger_up()
  expect_shown(tab, 90)
  expect becomes_true(10s, () => text_of(tab, "#report h2") == "Summit in 4.7 s!")
  expect_shown(tab, 90)
}

test "a touch that leaves the delay as it was is over, so a drag of a pin then calls off a climb" {
  set_time_limit(120s)
  tab = open_with_winner()
  tab.click("Climb")
  touch(tab, 90)
  tab.finger_up()
  expect tab.count(css("#progress")) == 1
  tab.hover(css("#board"))
  hold(tab, (46, 6), (60, 6))
  expect tab.count(css("#progress")) == 0
}
