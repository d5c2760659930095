// A finger on the board.
import test_tabs { BrowserTab, css, open_tab, wait }
import ./links { link_in }
import ./steps { click_at, has_pin_at, open_game, open_phone, scroll_to_middle, scrolled, text_of }
import ./tools { Tool }

with test_tabs

const board = css("#board")

// The finger goes this far up the screen, from a point of the screen, whatever is there.
fn swipe(tab: BrowserTab, x: F64, y: F64, up: F64) {
  top = scrolled(tab)
  tab.finger_down(css("body"), x, top + y)
  tab.finger_move(css("body"), x, top + y - up)
  tab.finger_up()
}

fn is_in_sight(tab: BrowserTab, target: Str, screen_height: Int) -> Bool {
  box = tab.bounding_box(target)
  0.0 <= box.y and box.y + box.height <= F64(screen_height)
}

test "on a small phone held sideways, swipes get past the board both ways, and a pin still drags" {
  set_time_limit(120s)
  (width, height) = each((667, 375), (640, 360), (568, 320))
  tab = open_phone(width, height)
  scroll_to_middle(tab, board, height)
  before = scrolled(tab)
  tab.finger_down(board, 46.0, -6.0)
  tab.finger_move(board, 46.0, -16.0)
  tab.finger_up()
  expect has_pin_at(tab, 46, 16) and scrolled(tab) == before
  tab.press("ctrl+z")

  (x, y) = (F64(width) * 0.8, F64(height) / 2.0)
  for (goal, up) in [("Climb", 140.0), (css("#medals h2"), 140.0), (css("h1"), -140.0)] {
    while not is_in_sight(tab, goal, height) {
      from = scrolled(tab)
      swipe(tab, x, y + up / 2.0, up)
      expect scrolled(tab) != from
    }
  }

  expect has_pin_at(tab, 46, 6) and tab.is_disabled("Undo")
}

// These are on the bare sheet, the body, a rod, the axle and a pin that can move.
const places = [(80, 0), (-10, -20), (37, 17), (0, 0), (28, 28)]

fn touch(tab: BrowserTab, place: (Int, Int)) { tab.finger_down(board, F64(place.0), F64(-place.1)) }

test "with any tool, a swipe on the board scrolls and does nothing else, unless it has hold of a pin" {
  set_time_limit(120s)
  tool = Tool.all[each(0..Tool.all.size)]
  tab = open_phone(568, 320)
  tab.click(tool.label)
  for place in places {
    for up in [12, -18] {
      scroll_to_middle(tab, board, 320)
      before = scrolled(tab)
      touch(tab, place)
      tab.finger_move(board, F64(place.0), F64(-place.1 - up))
      tab.finger_up()

      has_hold = (place == (28, 28) and tool is :move | :rod) or (place == (0, 0) and tool == :rod)
      expect (scrolled(tab) == before) == has_hold
      if has_hold { tab.press("ctrl+z") }
      expect tab.count(css(".toasts [data-kind], #scout, .new-rod")) == 0
      expect tab.is_disabled("Undo")
    }
  }
}

test "a rod that's in hand is laid where the finger lands, and the page stays still" {
  tab = open_phone(568, 320)
  tab.click("Rod")
  scroll_to_middle(tab, board, 320)
  before = scrolled(tab)
  touch(tab, (46, 6))
  tab.finger_up()
  touch(tab, (80, 0))
  tab.finger_move(board, 80.0, -20.0)
  tab.finger_up()
  expect has_pin_at(tab, 80, 0) and scrolled(tab) == before
}

test "the board fits a sideways phone, and a swipe beside it scrolls even with a rod in hand" {
  set_time_limit(120s)
  (width, height) = each((667, 375), (568, 320))
  tab = open_phone(width, height)
  tab.click("Rod")
  tab.press_in("Hoof at 46, 6", "enter")
  scroll_to_middle(tab, board, height)
  expect tab.bounding_box(board).height <= F64(height)
  for (x, up) in [(70.0, 60.0), (F64(width) - 70.0, -60.0)] {
    before = scrolled(tab)
    swipe(tab, x, 150.0, up)
    expect scrolled(tab) != before
  }

  expect tab.is_disabled("Undo")
}

fn outcome(tab: BrowserTab) -> (Text, Text, Int, Text) {
  (warnings, map) = (text_of(tab, ".toasts [data-kind=warning]"), text_of(tab, "#scout h2"))
  (warnings, map, tab.count(css(".new-rod")), link_in(tab))
}

test "with any tool, a tap on the board does what a click does" {
  set_time_limit(120s)
  tool = Tool.all[each(0..Tool.all.size)]
  (tapped, clicked) = (open_tab("/", browser: "phone"), open_game())
  tapped.set_frame_rate(10)
  tapped.click("Stop the crank")
  for tab in [tapped, clicked] { tab.click(tool.label) }
  for place in places {
    touch(tapped, place)
    tapped.finger_up()
    click_at(clicked, place.0, place.1)
    expect outcome(tapped) == outcome(clicked)

    // Toasts would cover the next place.
    wait(6s)
  }
}
