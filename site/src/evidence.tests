import test_tabs { BrowserTab, becomes_true, css, wait }
import ./links { link_to, pronk }
import ./steps { click_at, climb_at_once, drag, load_pattern, open_game, text_of }

with test_tabs

// This hoof circles 10 cm from its axle. The hind axle sits 34 cm up, and the corner of ledge 1 is
// at (32, 27), which is 32.76 cm from there. No other corner is as close to either axle.
fn climb_on_bare_cranks() -> BrowserTab {
  tab = open_game()
  load_pattern(tab, "A bare crank")
  tab.click("Hoof")
  click_at(tab, 10, 0)
  climb_at_once(tab)
  tab
}

test "the replay draws the hoof's loop against the ledge that it missed" {
  tab = climb_on_bare_cranks()
  expect tab.has_text(css("#report"), "hind hoof came down 22.8 cm short of ledge 1. Push")
  expect text_of(tab, "#gap-label") == "22.8 cm"
  expect ["x", "y", "width"].map(name => tab.attribute(css("#missed-ledge"), name) else "")
    == ["32", "-27", "18"]
  expect tab.attribute(css("#loops"), "transform") == "translate(0 -34)"
  expect tab.attribute(css("#loops .loop"), "d") == tab.attribute(css("#board .loop"), "d")

  // Once places are rounded, the hoof is nearest at 13°.
  expect tab.attribute(css("#gap"), "d") == "M 9.744 -31.75 L 32 -27"
  expect (tab.attribute(css("#trail"), "d") else "").ends_with("L 9.744 -31.75")
}

test "the miss stays up while the leg is changed, with the new loop beside the old" {
  tab = climb_on_bare_cranks()
  old_loop = tab.attribute(css("#loops .loop"), "d")
  expect tab.count(css("#new-loop")) == 0
  tab.click("Move")
  drag(tab, (10, 0), (14, 0))
  expect tab.attribute(css("#loops .loop"), "d") == old_loop
  expect tab.attribute(css("#new-loop"), "d") == tab.attribute(css("#board .loop"), "d")
}

test "a fall is replayed without being asked for, and can be played again or scrubbed" {
  tab = open_game()
  tab.click("Climb")
  wait(3s)
  expect tab.count(css("#missed-ledge")) == 0
  expect becomes_true(10s, () => tab.count(css("#gap")) == 1)
  at_the_miss = text_of(tab, "#progress")
  expect at_the_miss.starts_with("Highest grip: ledge 5 of 6")
  expect tab.attribute(css(".grip"), "cy") == "-165" and tab.has_text(css("#report"), "ledge 4.")

  tab.click("Replay")
  expect tab.count(css("#gap")) == 0 and tab.count(css("#missed-ledge")) == 1
  wait(5s)
  expect text_of(tab, "#progress") == at_the_miss

  tab.type("Moment of the climb", "0")
  expect text_of(tab, "#progress") == "Ground · 0.0 s"
}

test "a leg that jams stops the ibex at the angle that the board gives, and misses no ledge" {
  tab = open_game()
  load_pattern(tab, "The rocker")
  drag(tab, (7, 0), (10, 0))
  drag(tab, (6, -24), (0, 16))
  drag(tab, (44, -20), (5, 0))
  tab.click("Climb")
  wait(3s)
  expect text_of(tab, "#report h2") == "It jammed at 21°" and tab.count(css("#missed-ledge")) == 0
  expect tab.attribute(css("#ibex .near_hind .crank"), "d") == "M 0 0 L 9.336 3.584"
  expect tab.count(css("#ibex .strained")) == 2
}

test "a fore hoof's loop is drawn at the fore axle" {
  // That's 84 cm up, and the corner of ledge 2 is at (25, 73), which is 27.3 cm away.
  tab = open_game(link_to("c10.0_h1", cliff: 2, timing: pronk))
  climb_at_once(tab)
  expect tab.has_text(css("#report"), "The near fore hoof came down 17.3 cm short of ledge 2.")
  expect tab.attribute(css("#loops"), "transform") == "translate(0 -84)"
  expect tab.attribute(css("#missed-ledge"), "y") == "-73"
}

test "an ibex that pulls all four hooves off the ground gets a replay too" {
  tab = open_game(link_to("c-5.10_a2.16_j79.-55_r1.3_r2.3_h3", timing: pronk))
  climb_at_once(tab)

  // The fore hooves set off from about (80, 51), and the corner of ledge 2 is at (52, 66).
  expect text_of(tab, "#report p")
    == "The near fore hoof was still rising, 31.6 cm from ledge 2. "
      + "All four hooves were on their way up. Stagger their timing."
  expect tab.attribute(css("#gap"), "d") == "M 79.687 -50.723 L 52 -66"
  expect tab.is_visible("Replay")
}

test "a far hoof is blamed if it came closest" {
  leg = "c10.0_a2.22_j28.28_j48.6_r1.3_r2.3_r1.4_r3.4_h4"
  tab = open_game(link_to(leg, cliff: 2))
  climb_at_once(tab)
  expect tab.has_text(css("#report"), "The far fore hoof was 0.9 cm too low for ledge 3.")
  expect text_of(tab, "#gap-label") == "0.9 cm"
}
