import test_tabs { wait }
import ./steps { open_game, text_of }

test "sound starts off, and a whole climb plays with it on" with test_tabs {
  tab = open_game()
  expect tab.attribute("Sound", "aria-pressed") == "false"
  tab.click("Sound")
  tab.click("Climb")
  wait(7s)
  expect text_of(tab, "#report h2") == "It lost its footing"
}
