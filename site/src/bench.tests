import test_tabs
import ./steps { climb_at_once, open_game, text_of }

with test_tabs

const kite = "c10.0_a0.10_j30.30_r1.3_r2.3_h3"
const kite_with_a_second_knee = "c10.0_a0.10_j30.30_a0.-25_j35.-15_r1.3_r2.3_r1.5_r4.5_h3"
const snapper = "c9.8_a10.7_j-7.-12_r1.3_r2.3_h3"

const six_cranks = "c0.4_a-8.-8_j-8.-4_a0.-12_j0.-8_a-4.0_j-4.4_a-8.0_j-8.4_a4.-8_j4.-4"
  + "_r1.3_r2.3_r4.5_r3.5_r6.7_r1.7_r8.9_r7.9_r10.11_r5.11_h3"

fn link_to(leg: Str) -> Text { "/?cliff=1&leg={leg}&timing=0.0.0.0" }

test "a leg that stops though no rod need stretch is told why, on the board and after a climb" {
  (leg, angle, reason) = each(
    (kite, 270, "It needs more than one turn to come home, if it ever does."),
    (kite_with_a_second_knee, 270, "It needs more than one turn to come home, if it ever does."),
    (snapper, 6, "A rod would snap across."),
    (six_cranks, 270, "Too many knees come into line for the game to work it out."),
  )
  tab = open_game(link_to(leg))
  expect text_of(tab, "#diagnosis") == "It jams at {angle}°. {reason}"
  climb_at_once(tab)
  expect text_of(tab, "#report h2") == "It jammed at {angle}°"
  expect text_of(tab, "#report p").starts_with(reason)
}

test "rods that really can't follow are still blamed" {
  tab = open_game(link_to("w10.0_a10.20_j10.10_r1.3_r2.3_h3"))
  expect text_of(tab, "#diagnosis") == "It jams at 126°. The red rods can go no further."
  climb_at_once(tab)
  expect text_of(tab, "#report p")
    == "Rods never stretch. Try a shorter crank, or move the pin where the red rods meet."
}
