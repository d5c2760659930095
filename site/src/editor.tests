import test_tabs { css, wait }
import ./steps { click_at, drag, has_pin_at, hold, load_pattern, open_game, point, text_of }

with test_tabs

test "a leg is built from a bare crank, with advice at each step" {
  tab = open_game()
  load_pattern(tab, "A bare crank")
  tab.click("Rod")
  drag(tab, (10, 0), (40, 20))
  expect text_of(tab, "#diagnosis strong") == "1 pin is loose."

  tab.click("Anchor")
  click_at(tab, 0, 20)
  tab.click("Rod")
  click_at(tab, 0, 20)
  click_at(tab, 41, 21)
  expect text_of(tab, "#diagnosis strong") == "There’s no hoof yet."

  tab.click("Hoof")
  click_at(tab, 10, 0)
  expect text_of(tab, "#diagnosis") == "It turns freely. The loop is 20 cm tall and 20 cm wide."
  expect tab.count(css(".drawn .rod")) == 3
}

test "a drag shows the rods' lengths, and is one step to undo" {
  tab = open_game()
  hold(tab, (47, 7), (60, 20))
  point(tab, 38, -39)
  expect text_of(tab, ".length") == "50.0 | 68.6"
  tab.pointer_up()
  expect has_pin_at(tab, 37, -40)

  tab.click("Undo")
  expect has_pin_at(tab, 46, 6) and tab.is_disabled("Undo")
  tab.click("Redo")
  expect has_pin_at(tab, 37, -40)
}

test "a click beside a pin doesn't move it, and leaves nothing to undo" {
  tab = open_game()
  click_at(tab, 48, 8)
  expect has_pin_at(tab, 46, 6) and tab.is_disabled("Undo")
}

test "the crank and the anchors slide along their limits" {
  tab = open_game()
  drag(tab, (7, 0), (60, 0))
  drag(tab, (2, 22), (-25, 20))
  expect has_pin_at(tab, 14, 0) and has_pin_at(tab, -14, 20)
}

test "a second finger is ignored, and a touch that's interrupted puts its pin back" {
  tab = open_game()
  tab.finger_down(css("#board"), 46.0, -6.0)
  tab.finger_move(css("#board"), 60.0, -6.0)
  tab.finger_down(css("#board"), 28.0, -28.0, finger: 2)
  tab.finger_move(css("#board"), 30.0, -40.0, finger: 2)
  expect has_pin_at(tab, 60, 6) and has_pin_at(tab, 28, 28)
  tab.cancel_touch()
  expect has_pin_at(tab, 46, 6) and tab.is_disabled("Undo")
}

test "erasing a rod leaves its pins, and erasing a pin takes its rods" {
  tab = open_game()
  tab.click("Erase")
  click_at(tab, 37, 17)
  expect tab.count(css(".drawn .rod")) == 4 and tab.count(css(".handle.loose")) == 1
  click_at(tab, 28, 28)
  expect tab.count(css(".drawn .rod")) == 2 and not has_pin_at(tab, 28, 28)
}

test "an edit that isn't allowed says why, and changes nothing" {
  mistakes = [
    ("Move", (0, 0), (5, 5), "The axle doesn’t move."),
    ("Rod", (70, 0), (80, 0), "A rod has to start at a pin."),
    ("Rod", (46, 6), (28, 28), "Those pins are joined already."),
    ("Anchor", (70, 0), (70, 0), "An anchor has to be on the body."),
    ("Hoof", (2, 22), (2, 22), "That pin is fixed to the body, so it can’t be the hoof."),
    ("Erase", (7, 0), (7, 0), "The crank has to stay."),
  ]
  tab = open_game()
  for (button, from, to, reason) in mistakes {
    tab.click(button)
    drag(tab, from, to)
    expect tab.is_visible(reason) and tab.is_disabled("Undo")
    wait(6s)
  }
}

test "undoing the pin that a rod starts from drops that rod" {
  tab = open_game()
  tab.click("Rod")
  drag(tab, (46, 6), (70, 0))
  click_at(tab, 70, 0)
  expect tab.count(css(".new-rod")) == 1
  tab.click("Undo")
  expect tab.count(css(".new-rod")) == 0 and tab.count(css(".drawn .rod")) == 5
}

test "a leg that jams stops at its angle, however far the crank is pushed" {
  tab = open_game()
  load_pattern(tab, "The rocker")
  drag(tab, (7, 0), (10, 0))
  drag(tab, (6, -24), (0, 16))
  drag(tab, (44, -20), (5, 0))
  expect text_of(tab, "#diagnosis strong") == "It jams at 21°."

  tab.type("Crank angle", "20")
  expect tab.count(css(".moving .strained")) == 0 and tab.count(css(".drawn .strained")) == 2
  tab.type("Crank angle", "200")
  expect text_of(tab, "#crank-angle") == "21°" and tab.count(css(".moving .strained")) == 2
  expect tab.count(css(".drawn .strained")) == 2
  expect tab.attribute(css(".moving .crank"), "d") == "M 0 0 L 9.336 3.584"
}

test "the crank can be reversed" {
  tab = open_game()
  tab.click("Reverse the crank")
  tab.type("Crank angle", "90")
  expect tab.attribute(css(".moving .crank"), "d") == "M 0 0 L 0 -7"
}

test "a finger can take hold of a pin from further off than a mouse can" {
  tab = open_game()
  drag(tab, (54, 6), (64, 6))
  expect has_pin_at(tab, 46, 6)
  tab.finger_down(css("#board"), 54.0, -6.0)
  tab.finger_move(css("#board"), 64.0, -6.0)
  tab.finger_up()
  expect has_pin_at(tab, 56, 6)
}
