// What the page says of a miss.
import test_tabs { BrowserTab }
import ./links { lambda, link_to, starting_leg }
import ./steps { climb_at_once, open_game, text_of }

with test_tabs

fn climb_with(cliff: Int, leg: Str) -> BrowserTab {
  tab = open_game(link_to(leg, cliff: cliff))
  climb_at_once(tab)
  tab
}

fn report(cliff: Int, leg: Str) -> Text { text_of(climb_with(cliff, leg), "#report p") }

test "a hoof that comes down just beside a ledge is told which side it passed" {
  set_time_limit(120s)
  expect report(6, starting_leg(hoof: (50, 6)))
    == "The far hind hoof came down 0.2 cm beyond ledge 1. Bring the downstroke closer in."
  expect report(5, starting_leg(hoof: (49, 7)))
    == "The far hind hoof came down 0.2 cm short of ledge 1. Push the downstroke further out."
  expect report(4, lambda(hoof: (48, 20)))
    == "The far fore hoof came down under 1 mm short of ledge 3. Push the downstroke further out."
  expect report(4, lambda(hoof: (48, 19)))
    == "The far fore hoof came down 0.1 cm short of ledge 3. Push the downstroke further out."
}

test "a hoof that never gets above the ledge is too low" {
  expect report(1, starting_leg())
    == "The near hind hoof was 0.6 cm too low for ledge 4. "
      + "Its loop clears the ledge, but at the wrong moment. Make it taller, or change the timing."
  expect report(2, starting_leg())
    == "The near fore hoof was 6.3 cm too low for ledge 3. Make the loop taller."
}

test "a fore hoof's near miss of the summit is shown, though a hind hoof has had the last ledge" {
  tab = climb_with(4, lambda(hoof: (50, 28)))
  expect text_of(tab, "#report p")
    == "The far fore hoof came down 0.8 cm short of the summit. Push the downstroke further out."
  expect text_of(tab, "#report h2") == "It lost its footing"
  expect text_of(tab, "#progress").ends_with("· 7.2 s")
  tab.press_in("Moment of the climb", "end")
  expect text_of(tab, "#progress").ends_with("· 7.9 s")
}
