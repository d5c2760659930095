# Reviews

## 2027-01-08, at 4c9d081

Legs are written as in a link. "The winner" is the starting leg with its crank's pin at (11, 0), at
a walk, which climbs Kid's Steps in 4.7 s for 40 cogs.

### What was tried

- The built page in Chromium, by mouse, keys and emulated touch: most of the ticket's cases, a gray
  picture of a jam, double clicks, odd and damaged links, full storage, coming back by the Back
  button, and the Scout on legs of twelve pins, whose maps took under 3 s.
- About 1,400 random steps in two tabs that took turns, with links, reloads and closed tabs. Each of
  the 75 bests that were pressed climbed as its button said, and one Undo took back any change.
- Two windows saving at once, which found bug 1.
- Over 200,000 generated legs, outside the page. Laying a leg's rods in another order, or adding
  pins and braces that can't hinder it, mustn't change how it moves, and a leg that turns one way
  must turn the other. Eight legs differed, each by one degree of its jam, as in bug 3.

### Bugs

**1. A win is lost, with no warning, if another window saves at about the same moment.**

- Input: start with nothing saved, and two windows side by side. In one, put the winner on Kid's
  Steps and press Climb. While it climbs, nudge the hoof with the arrow keys in the other, on Giant's
  Stair, about ten times a second.
- Right answer: Kid's Steps has two medals and "Best 4.7 s, 40 cogs". README.md says that the browser
  keeps medals and bests, and that every tab sees them. The other window never touched that cliff.
- What it did: in 5 runs of 20, the report said "Summit in 4.7 s! You beat Gerald by 0.8 s", beside
  no medals and no best. A reload didn't bring them back.
- Another way to see it: climb the winner in one window and the ticket's case 6 in the other, and
  press Skip to the end in both. One of the two wins was lost in 12 runs of 12 when the presses came
  together, in 5 of 6 when they were 20 ms apart, and in none of 6 at 60 ms. The test "two tabs that
  climb at once each see the other's best" doesn't show this.

**2. After a touch on a delay's slider is interrupted, the page shows one timing and climbs another.**

- Input: on a phone, with the winner on the board, drag the near fore delay from 90° to 270°, and
  have the touch canceled, as when a call comes in. Here that was DevTools' `touchCancel`. Wait,
  press Scout beside that delay, and then press Climb.
- Right answer: the delay either goes back to 90° at once, as an interrupted pin does, or stays at
  270° as an edit. README.md says that a Scout's mark is what you'd get by pressing Climb.
- What it did: the panel went on showing 270°, and the Scout's present mark said "270°: ledge 3".
  Climb put the delay back to 90°, and reached the summit in 4.7 s. A reload also drops such a delay.

**3. A leg with a straight bar can be shown jamming at a degree that it can't reach.** It's rare, and
the error is tiny.

- Input: `c3.6_a-3.3_j6.6_j-3.-6_r1.3_r2.3_r0.4_r1.4_h3`. Its last pin only lengthens the crank
  backward, in a straight line.
- Right answer: 219°, which README.md calls "the last whole degree that the leg can reach". The true
  jam is at 219.9992°, and at 220° the knee's rods miss by 0.0006 mm, thousands of times the give
  that README.md allows. Without that pin, as `c3.6_a-3.3_j6.6_r1.3_r2.3_h3`, the page says 219°.
- What it did: "It jams at 220°."

### For the owner to decide

- **Scrolling on a phone can change the timing.** A swipe up the page that starts on a delay's slider
  also sets that delay, from 90° to 290° in one try, and saves it. The four sliders lie across the
  way to the Medals panel. Undo takes it back, if the player notices.
- **A saved best is trusted,** as README.md says. With the winner's saved pin changed by hand to
  (7, 0), "Best 4.7 s, 40 cogs" brought back a leg that falls. Players would meet this after any
  change to a cliff or to the climbing rules.
- **An old best can turn into one that no design does.** With an old "Best 4.7 s, 40 cogs" that has
  no design, a climb by Chebyshev's lambda changes that text to "Best 4.7 s, 37 cogs", above a button
  for "Cheapest 5.8 s, 37 cogs".
- **At the crank's limit, an arrow key moves its pin another way.** Up takes it from (14, 0) to
  (13, 0), and Right takes it from (13, 5) to (13, 4).
- **A reload opens the cliff that any tab opened last,** and not the one that this tab had.

## 2027-01-08, a second review, at d9bdd75

The code is the same as above, so bugs 1 to 3 are still open, and the numbers go on from there. This
review looked at climbs, the words of the replay, small screens and interrupted edits.

### What was tried

- About 10,000 of the built page's Scout marks, from 96 maps over all seven cliffs, against a separate
  model of the leg and the climb. Outcomes, times, medals and costs all agreed, apart from 18 marks
  whose legs are at a dead point, which that model can't follow.
- The misses of over 25,000 failed climbs in that model, against the way that each hoof really went.
  That led to bugs 4 and 5, whose inputs were then played on the page.
- About 19,600 random presses, keys and touches, with tools, cliffs and Undo changed in mid-drag, and
  two fingers at once. Nothing panicked. At each check the cost was right, and a reload or a copied
  link gave the same design.
- Twelve screen sizes, from 320 to 2,560 pixels wide, which found bug 6.
- Keys in the help and the pattern book, storage that's blocked, a worker that can't be loaded, a
  second window watching quick edits, and a leg of 66 rods. All of those held up.

### Bugs

**4. A hoof that comes down just beside a ledge can be called too low or too high, with the wrong
advice.**

- Input: with nothing saved, open The Zigzag, drag the hoof from (46, 6) to (50, 6), and climb.
- Right answer: the far hind hoof came down just beyond ledge 1, so "Bring the downstroke closer in."
  That stroke starts 16 cm above the ledge and ends 14 cm below it, as the replay's own loop shows.
  With the hoof at (49, 6), the loop is no taller, and the ibex grips that ledge.
- What it did: "The far hind hoof was 0.2 cm too low for ledge 1. Make the loop taller."
- The opposite: on Frozen Falls, drag the starting leg's hoof to (49, 7). The hoof comes down just
  short of ledge 1, and goes on to 12 cm below it. The page says that it "got no closer than 0.2 cm
  above ledge 1. Make the loop reach lower."
- A player who follows The Needle's hint can meet both. Chebyshev's lambda is told to reach lower with
  its hoof at (48, 20), and to be taller at (48, 19). Each comes down a hair short of ledge 3, on a
  stroke that runs over 20 cm past it both ways.
- In the model, this was about 2% of 12,700 failed climbs by a pattern with only its hoof moved.

**5. A fore hoof that just misses the summit can be passed over, and a far worse miss replayed.** It's
rare, and was seen only after a hind hoof had gripped the last ledge.

- Input: on The Needle, load Chebyshev's lambda, drag its hoof to (50, 28), and climb at a walk.
- Right answer: the far fore hoof came down 0.8 cm short of the summit. Scrubbing to 7.2 s shows it
  at (48.2, 365.9), and the summit begins at (49, 366). The help says that the replay "stops at the
  nearest miss". This one is in the last turn and after the best foothold, and a grip there would
  have won, so it has to count as README.md's "step up".
- What it did: it replayed another hoof, and said "The near hind hoof was 31.4 cm too low for the
  summit. Make the loop taller."
- README.md calls the nearest miss proved, so that claim permits this answer.

**6. On a small phone held sideways, the board stops the page from scrolling to Climb.** This was seen
with emulated touch at 667 by 375 and 640 by 360, and not on a real phone. At 844 by 390 there's room
to scroll beside the board.

- Input: open the game at 667 by 375, and swipe up toward the Climb button.
- Right answer: the page scrolls to the cliff and the panels, as it does with the phone upright.
- What it did: the board is as wide as the screen and 566 pixels tall, and a swipe on it never
  scrolls. So each swipe left less of the page to take hold of, and none got past the board. With the
  board filling the screen, no swipe moved the page at all, even 2 pixels from either edge. A hard
  fling from above the board might clear it. Otherwise the player has to turn the phone.

### For the owner to decide

- **A held arrow key uses up the 50 steps that outlast a reload.** Each repeat of the key is a step.
  Load the rocker and then Jansen's strandbeest, and hold Right on the near hind delay from 0° to
  275°, which is about two seconds at a usual repeat rate. After a reload, Undo can't get back to the
  rocker. Dragging the slider as far is one step.
