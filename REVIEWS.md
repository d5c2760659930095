# Reviews

## 2027-01-08, at 4c9d081

Legs are written as in a link. "The winner" is the starting leg with its crank's pin at (11, 0), at
a walk, which climbs Kid's Steps in 4.7 s for 40 cogs.

### What was tried

- The built page in Chromium, by mouse, keys and emulated touch: most of the ticket's cases, a gray
  picture of a jam, double clicks, odd and damaged links, full storage, coming back by the Back
  button, and the Scout on legs of twelve pins, whose maps took under 3 s.
- About 1,400 random steps in two tabs that took turns, with links, reloads and closed tabs. Each of
  the 75 bests that were pressed climbed as its button said, and one Undo took back any change.
- Two windows saving at once, which found bug 1.
- Over 200,000 generated legs, outside the page. Laying a leg's rods in another order, or adding
  pins and braces that can't hinder it, mustn't change how it moves, and a leg that turns one way
  must turn the other. Eight legs differed, each by one degree of its jam, as in bug 3.

### Bugs

**1. A win is lost, with no warning, if another window saves at about the same moment.**

- Input: start with nothing saved, and two windows side by side. In one, put the winner on Kid's
  Steps and press Climb. While it climbs, nudge the hoof with the arrow keys in the other, on Giant's
  Stair, about ten times a second.
- Right answer: Kid's Steps has two medals and "Best 4.7 s, 40 cogs". README.md says that the browser
  keeps medals and bests, and that every tab sees them. The other window never touched that cliff.
- What it did: in 5 runs of 20, the report said "Summit in 4.7 s! You beat Gerald by 0.8 s", beside
  no medals and no best. A reload didn't bring them back.
- Another way to see it: climb the winner in one window and the ticket's case 6 in the other, and
  press Skip to the end in both. One of the two wins was lost in 12 runs of 12 when the presses came
  together, in 5 of 6 when they were 20 ms apart, and in none of 6 at 60 ms. The test "two tabs that
  climb at once each see the other's best" doesn't show this.

**2. After a touch on a delay's slider is interrupted, the page shows one timing and climbs another.**

- Input: on a phone, with the winner on the board, drag the near fore delay from 90° to 270°, and
  have the touch canceled, as when a call comes in. Here that was DevTools' `touchCancel`. Wait,
  press Scout beside that delay, and then press Climb.
- Right answer: the delay either goes back to 90° at once, as an interrupted pin does, or stays at
  270° as an edit. README.md says that a Scout's mark is what you'd get by pressing Climb.
- What it did: the panel went on showing 270°, and the Scout's present mark said "270°: ledge 3".
  Climb put the delay back to 90°, and reached the summit in 4.7 s. A reload also drops such a delay.

**3. A leg with a straight bar can be shown jamming at a degree that it can't reach.** It's rare, and
the error is tiny.

- Input: `c3.6_a-3.3_j6.6_j-3.-6_r1.3_r2.3_r0.4_r1.4_h3`. Its last pin only lengthens the crank
  backward, in a straight line.
- Right answer: 219°, which README.md calls "the last whole degree that the leg can reach". The true
  jam is at 219.9992°, and at 220° the knee's rods miss by 0.0006 mm, thousands of times the give
  that README.md allows. Without that pin, as `c3.6_a-3.3_j6.6_r1.3_r2.3_h3`, the page says 219°.
- What it did: "It jams at 220°."

### For the owner to decide

- **Scrolling on a phone can change the timing.** A swipe up the page that starts on a delay's slider
  also sets that delay, from 90° to 290° in one try, and saves it. The four sliders lie across the
  way to the Medals panel. Undo takes it back, if the player notices.
- **A saved best is trusted,** as README.md says. With the winner's saved pin changed by hand to
  (7, 0), "Best 4.7 s, 40 cogs" brought back a leg that falls. Players would meet this after any
  change to a cliff or to the climbing rules.
- **An old best can turn into one that no design does.** With an old "Best 4.7 s, 40 cogs" that has
  no design, a climb by Chebyshev's lambda changes that text to "Best 4.7 s, 37 cogs", above a button
  for "Cheapest 5.8 s, 37 cogs".
- **At the crank's limit, an arrow key moves its pin another way.** Up takes it from (14, 0) to
  (13, 0), and Right takes it from (13, 5) to (13, 4).
- **A reload opens the cliff that any tab opened last,** and not the one that this tab had.
