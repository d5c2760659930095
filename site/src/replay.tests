// What the page says of a miss.
import test_tabs { BrowserTab }
import ./links { lambda, link_to, starting_leg }
import ./steps {
  choose_cliff, climb_at_once, drag, drag_and_climb, load_pattern, open_game, text_of,
}

with test_tabs

fn climb_with(cliff: Int, leg: Str) -> BrowserTab {
  tab = open_game(link_to(leg, cliff: cliff))
  climb_at_once(tab)
  tab
}

fn report(cliff: Int, leg: Str) -> Text { text_of(climb_with(cliff, leg), "#report p") }

test "a hoof that comes down just beside a ledge is told which side it passed" {
  set_time_limit(120s)
  expect report(6, starting_leg(hoof: (50, 6)))
    == "The far hind hoof came down 0.2 cm beyond ledge 1. Bring the downstroke closer in."
  expect report(5, starting_leg(hoof: (49, 7)))
    == "The far hind hoof came down 0.2 cm short of ledge 1. Push the downstroke further out."
  expect report(4, lambda(hoof: (48, 20)))
    == "The far fore hoof came down under 1 mm short of ledge 3. Push the downstroke further out."
  expect report(4, lambda(hoof: (48, 19)))
    == "The far fore hoof came down 0.1 cm short of ledge 3. Push the downstroke further out."
}

test "a hoof that never gets above the ledge is too low" {
  expect report(1, starting_leg())
    == "The near hind hoof was 0.6 cm too low for ledge 4. "
      + "Its loop clears the ledge, but at the wrong moment. Make it taller, or change the timing."
  expect report(2, starting_leg())
    == "The near fore hoof was 6.3 cm too low for ledge 3. Make the loop taller."
}

test "a fore hoof's near miss of the summit is shown, though a hind hoof has had the last ledge" {
  tab = climb_with(4, lambda(hoof: (50, 28)))
  expect text_of(tab, "#report p")
    == "The far fore hoof came down 0.8 cm short of the summit. Push the downstroke further out."
  expect text_of(tab, "#report h2") == "It lost its footing"
  expect text_of(tab, "#progress").ends_with("· 7.2 s")
  tab.press_in("Moment of the climb", "end")
  expect text_of(tab, "#progress").ends_with("· 7.9 s")
}

fn climb_with_lambda(cliff: Str, hoof: (Int, Int)) -> BrowserTab {
  tab = open_game()
  choose_cliff(tab, cliff)
  load_pattern(tab, "Chebyshev’s lambda")
  drag_and_climb(tab, (40, 20), hoof)
  tab
}

test "a hoof that stays above a ledge is told to reach lower, until the leg is changed" {
  tab = climb_with_lambda("North Face", (39, 28))
  account = "The far hind hoof got no closer than 8.8 cm above ledge 1."
  expect text_of(tab, "#report p") == "{account} Make the loop reach lower."
  tab.click("Trot")
  expect text_of(tab, "#report p") == "{account} Make the loop reach lower."
  drag(tab, (39, 28), (43, 28))
  expect text_of(tab, "#report p") == "{account} The dashed loop is your new one."
}

test "a hoof that stays above a ledge that its loop crosses is told to try other timing" {
  expect text_of(climb_with_lambda("The Needle", (51, 15)), "#report p")
    == "The near hind hoof got no closer than 1.0 cm above ledge 4. "
      + "Its loop crosses the ledge, but at the wrong moment. Try other timing."
}
