import test_tabs { css, open_tab, wait }

with test_tabs

test "the board opens on a leg that turns, with the loop that its hoof traces" {
  tab = open_tab("/")
  expect tab.count(css(".drawn .rod")) == 5
  expect tab.texts(css("#diagnosis")) == ["It turns freely. The loop is 28 cm tall and 18 cm wide."]
  outline = tab.attribute(css("#board .loop"), "d") else ""
  expect outline.starts_with("M 46 -6 L") and outline.ends_with("L 46 -6")
}

test "the crank spins until it's turned by hand" {
  tab = open_tab("/")
  wait(500ms)
  expect tab.texts(css("#crank-angle")) != ["0°"]
  tab.type("Crank angle", "90")
  wait(500ms)
  expect tab.texts(css("#crank-angle")) == ["90°"]
  expect tab.attribute(css(".moving .crank"), "d") == "M 0 0 L 0 7"
}
