import test_tabs { BrowserTab, css }
import ./links { link_to, pronk }
import ./steps { climb_at_once, open_game, text_of }

with test_tabs

const kite = "c10.0_a0.10_j30.30_r1.3_r2.3_h3"
const kite_with_a_second_knee = "c10.0_a0.10_j30.30_a0.-25_j35.-15_r1.3_r2.3_r1.5_r4.5_h3"
const snapper = "c9.8_a10.7_j-7.-12_r1.3_r2.3_h3"

const six_cranks = "c0.4_a-8.-8_j-8.-4_a0.-12_j0.-8_a-4.0_j-4.4_a-8.0_j-8.4_a4.-8_j4.-4"
  + "_r1.3_r2.3_r4.5_r3.5_r6.7_r1.7_r8.9_r7.9_r10.11_r5.11_h3"

fn open_with(leg: Str) -> BrowserTab { open_game(link_to(leg, timing: pronk)) }

const more_turns = "It needs more than one turn to come home, if it ever does."
const snap = "A rod would snap across."
const too_many_knees = "Too many knees come into line for the game to work it out."

test "the board says why a leg stops, though no rod need stretch" {
  (leg, angle, reason) = each(
    (kite, 270, more_turns),
    (kite_with_a_second_knee, 270, more_turns),
    (snapper, 6, snap),
    (six_cranks, 270, too_many_knees),
  )
  expect text_of(open_with(leg), "#diagnosis") == "It jams at {angle}°. {reason}"
}

// With its hoof on the crank, an ibex stays seated, and can't fall before it gets to the jam.
test "so does the report of its climb, with advice, and Gerald has some too" {
  fewer_in_line = "Move a pin, so that fewer rods come into line."
  (leg, angle, reason, advice) = each(
    (kite.replace("h3", "h1"), 270, more_turns, fewer_in_line),
    (Text(snapper), 6, snap, "Keep the two pins that hold a knee from passing so close."),
    (six_cranks.replace("h3", "h1"), 270, too_many_knees, fewer_in_line),
  )
  tab = open_with(leg)
  climb_at_once(tab)
  expect text_of(tab, "#report h2") == "It jammed at {angle}°"
  expect text_of(tab, "#report p") == "{reason} {advice}"
  expect text_of(tab, "#climber") == "Needs oil?"
}

test "rods that really can't follow are still blamed" {
  tab = open_with("w10.0_a10.20_j10.10_r1.3_r2.3_h3")
  expect text_of(tab, "#diagnosis") == "It jams at 126°. The red rods can go no further."
  climb_at_once(tab)
  expect text_of(tab, "#report p")
    == "Rods never stretch. Try a shorter crank, or move the pin where the red rods meet."
}

fn is_red(tab: BrowserTab, line: Str) -> Bool {
  tab.count(css(".drawn .strained[d='{line}']")) == 1
}

test "the rods that jam are red on the drawn leg, wherever the crank is" {
  tab = open_with("c12.0_a2.22_j12.14_j46.6_r1.3_r2.3_r1.4_r3.4_h4")
  expect text_of(tab, "#diagnosis") == "It jams at 14°. The red rods can go no further."
  for angle in ["0", "13", "14", "200"] {
    tab.type("Crank angle", angle)
    expect tab.count(css(".drawn .strained")) == 2
    expect is_red(tab, "M 12 0 L 12 -14") and is_red(tab, "M 2 -22 L 12 -14")
  }

  tab.click("Undo")
  expect tab.count(css(".strained")) == 0
}

test "so are those of every other kind of jam" {
  tab = open_with(each(kite, snapper, six_cranks))
  tab.type("Crank angle", "359")
  at_the_jam = tab.count(css(".moving .strained"))
  tab.type("Crank angle", "0")
  expect at_the_jam > 0 and tab.count(css(".drawn .strained")) == at_the_jam
}

test "the rods that jam are thick and striped too, and the crank and the others aren't" {
  tab = open_with("c12.0_a2.22_j12.14_j46.6_r1.3_r2.3_r1.4_r3.4_h4")
  for sign in ["thick", "stripes"] {
    expect tab.count(css(".drawn .{sign}")) == 2
    for line in ["M 12 0 L 12 -14", "M 2 -22 L 12 -14"] {
      expect tab.count(css(".drawn .{sign}[d='{line}']")) == 1
    }
  }

  tab.click("Undo")
  expect tab.count(css(".thick, .stripes")) == 0
}

test "a loose pin doesn't turn the wrong rods red" {
  tab = open_with("c12.0_j60.0_a2.22_j12.14_r1.2_r1.4_r3.4_h4")
  expect tab.count(css(".drawn .strained")) == 2
  expect is_red(tab, "M 12 0 L 12 -14") and is_red(tab, "M 2 -22 L 12 -14")
}

test "a long reason doesn't move the board under a drag" {
  set_time_limit(120s)
  tab = open_with(each(kite, six_cranks))
  for width in [360, 390, 580, 600, 640, 1100, 1180, 1240, 1280] {
    tab.resize(width, 800)
    jammed = tab.bounding_box(css(".bench footer")).height
    tab.click("Undo")
    expect (width, tab.bounding_box(css(".bench footer")).height) == (width, jammed)
    tab.click("Redo")
  }
}
