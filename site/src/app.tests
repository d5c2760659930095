import test_tabs { css, open_tab, wait }
import ./links { link_to, pronk }
import ./steps { drag, has_pin_at, open_game }

with test_tabs

test "the board opens on a leg that turns, with the loop that its hoof traces" {
  tab = open_tab("/")
  expect tab.count(css(".drawn .rod")) == 5
  expect tab.texts(css("#diagnosis")) == ["It turns freely. The loop is 28 cm tall and 18 cm wide."]
  outline = tab.attribute(css("#board .loop"), "d") else ""
  expect outline.starts_with("M 46 -6 L") and outline.ends_with("L 46 -6")
}

test "the crank spins until it's turned by hand" {
  tab = open_tab("/")
  wait(500ms)
  expect tab.texts(css("#crank-angle")) != ["0°"]
  tab.type("Crank angle", "90")
  wait(500ms)
  expect tab.texts(css("#crank-angle")) == ["90°"]
  expect tab.attribute(css(".moving .crank"), "d") == "M 0 0 L 0 7"
}

test "the page fits a phone, a tablet and a laptop" {
  tab = open_game()
  for width in [360, 800, 1100, 1280] {
    tab.resize(width, 800)
    expect not tab.overflows_horizontally(css("html, .toolbar"))
    expect not tab.bounding_box(css("#board")).overlaps(tab.bounding_box(css("#stage")))

    // The board's shape changes with the window, and a pin still goes where it's dragged.
    drag(tab, (46, 6), (90, -50))
    expect has_pin_at(tab, 90, -50)
    tab.click("Undo")
  }
}

test "the open cliff's tab is in sight on a phone" {
  set_time_limit(120s)
  tab = open_game(link_to("c10.0_h1", cliff: 7, timing: pronk))
  for width in [320, 390, 700] {
    tab.resize(width, 800)
    (row, open) =
      (tab.bounding_box(css("[role=tablist]")), tab.bounding_box(css("[aria-selected=true]")))
    expect 0.0 <= open.x and open.x + open.width <= F64(width)
    expect row.y <= open.y and open.y + open.height <= row.y + row.height
  }
}

test "nothing that's pressed at random breaks the page" {
  set_time_limit(120s)
  open_game().run_random_steps(60)
}
