import test_tabs { BrowserTab, css }
import ./links { link_to }
import ./steps { choose_cliff, has_gait, load_pattern, open_game, text_of }

with test_tabs

fn chart(tab: BrowserTab, selector: Str) -> Text? { tab.attribute(css("{selector} path"), "d") }

test "a gait sets all four delays, and a slider sets one" {
  tab = open_game()
  tab.click("Trot")
  expect text_of(tab, ".limb .number") == "180° late | 0° late | 0° late | 180° late"
  tab.type("Far fore delay", "45")
  expect text_of(tab, ".limb .number") == "180° late | 45° late | 0° late | 180° late"
  expect tab.attribute("Trot", "aria-pressed") == "false"
  tab.click("Undo")
  expect has_gait(tab, "Trot")
}

test "the charts show each hoof's downstroke, and when there's none" {
  // Chebyshev's hoof rises only from 124° to 236°.
  tab = open_game()
  load_pattern(tab, "Chebyshev’s lambda")
  expect chart(tab, ".limb.near_hind") == "M 0 0.5 H 124 M 236 0.5 H 360"
  expect chart(tab, ".limb.near_fore") == "M 0 0.5 H 214 M 326 0.5 H 360"
  expect text_of(tab, "#lulls") == "Some hoof is always coming down in the ledges’ lane."

  tab.click("Pronk")
  expect chart(tab, "#lulls") == "M 124 0.5 H 236"
  expect text_of(tab, "#lulls").starts_with("For 112° of each turn")
}

test "a downstroke outside the ledges' lane doesn't count" {
  // This hoof never gets past 49 cm, and the lane runs from 60 to 84.
  tab = open_game()
  load_pattern(tab, "Chebyshev’s lambda")
  choose_cliff(tab, "Long Reach")
  expect tab.count(css("#board .lane[x='60'][width='24']")) == 1
  expect tab.count(css("#board .sample[x='61'][width='18']")) == 1
  expect chart(tab, "#lulls") == "M 0 0.5 H 360"
}

test "a leg that jams is said to, though its hoof does come down in the lane" {
  tab = open_game(link_to("c10.0_a0.10_j30.30_r1.3_r2.3_h3"))
  expect text_of(tab, "#diagnosis strong") == "It jams at 270°."
  expect text_of(tab, "#lulls") == "The leg can’t finish its turn."
}

test "the panel says that the leg can't finish its turn just when the board says that it jams" {
  leg = each(
    "w10.0_a10.20_j10.10_r1.3_r2.3_h3",
    "c9.8_a10.7_j-7.-12_r1.3_r2.3_h3",
    "w10.0_a10.20_j10.10_r1.3_r2.3",
    "c10.0_h1",
    "c10.0",
  )
  tab = open_game(link_to(leg))
  jams = text_of(tab, "#diagnosis strong").starts_with("It jams")
  for gait in ["Trot", "Pronk"] {
    tab.click(gait)
    expect (text_of(tab, "#lulls") == "The leg can’t finish its turn.") == jams
  }
}
