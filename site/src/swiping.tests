// A finger on the board.
import test_tabs { BrowserTab, css }
import ./steps { has_pin_at, open_phone, scroll_to_middle, scrolled }

with test_tabs

const board = css("#board")

// The finger goes this far up the screen, from a point of the screen, whatever is there.
fn swipe(tab: BrowserTab, x: F64, y: F64, up: F64) {
  top = scrolled(tab)
  tab.finger_down(css("body"), x, top + y)
  tab.finger_move(css("body"), x, top + y - up)
  tab.finger_up()
}

fn is_in_sight(tab: BrowserTab, target: Str, screen_height: Int) -> Bool {
  box = tab.bounding_box(target)
  0.0 <= box.y and box.y + box.height <= F64(screen_height)
}

test "on a small phone held sideways, swipes get past the board both ways, and a pin still drags" {
  set_time_limit(120s)
  (width, height) = each((667, 375), (640, 360), (568, 320))
  tab = open_phone(width, height)
  scroll_to_middle(tab, board, height)
  before = scrolled(tab)
  tab.finger_down(board, 46.0, -6.0)
  tab.finger_move(board, 46.0, -16.0)
  tab.finger_up()
  expect has_pin_at(tab, 46, 16) and scrolled(tab) == before
  tab.press("ctrl+z")

  (x, y) = (F64(width) * 0.8, F64(height) / 2.0)
  for (goal, up) in [("Climb", 140.0), (css("#medals h2"), 140.0), (css("h1"), -140.0)] {
    while not is_in_sight(tab, goal, height) {
      from = scrolled(tab)
      swipe(tab, x, y + up / 2.0, up)
      expect scrolled(tab) != from
    }
  }

  expect has_pin_at(tab, 46, 6) and tab.is_disabled("Undo")
}
