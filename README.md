# The Clockwork Ibex

This is a game for anyone who enjoys walking machines. You pin rods into a leg whose hoof traces
just the right loop to climb a cliff. The game copies your leg four times, and races the ibex
against Gerald, who isn't much of a climber. There are seven cliffs, and each has a medal for the
summit, one for beating Gerald and one for a cheap leg.

The game is a web page of HTML and SVG, written in Stet. To start it, run this command in the
project's folder, and open http://127.0.0.1:8080. It needs Node 22.15 or later.

    stet run --watch

Stet's pages are experimental, and this one has been tried only in Chromium.

## A first climb

With nothing saved, the game opens on Kid's Steps, with a leg that's nearly good enough.

1. Press **Climb**. The ibex gets most of the way up and falls, and the page says "It lost its
   footing" and "The near hind hoof was 0.6 cm too low for ledge 4."
2. A longer crank makes a taller loop. On the blue board, drag the pin that's labeled "crank" 4 cm
   to the right, from (7, 0) to (11, 0). You can also Tab to it, and press the Right arrow four
   times.
3. Press **Climb again**. The page says "Summit in 4.7 s!" and "You beat Gerald by 0.8 s. At 40
   cogs, the leg is 8 over budget." You've won two of the three medals.

From there you can build your own leg, from a bare crank or another pattern in the pattern book, and
set the four delays so that one hoof takes hold before another lets go. The question mark at the top
of the page explains the rest, and lists the keys.

## What's proved, and what's only tested

The proofs cover the game's calculations, for every leg, timing and cliff. They're about the rods'
lengths, the hooves' grips, the miss that's replayed, the cost, the medals, the Scout's marks, and
how saved wins add up. Each rule below that's proved is marked **Proved**. The others are only
tested, and so are these things:

- What the page draws and says, that each button acts on the design and the cliff on show, and that
  a win goes to its own cliff as soon as the summit is shown.
- What's written to the browser's storage and read back, through reloads, links and other tabs.
- That a jam's angle is the true one, and that a leg which can turn isn't stopped. The tests use a
  formula for four bars, a slow model for larger legs, and up to six parallel cranks.
- That working out a turn or a climb comes to an end without a crash, and that every medal can be
  won.

Touch is tested by emulation, and not on a real phone. The jamming rods' stripes and the ledges'
shades were only checked in pictures, and nobody has listened to the sounds.

## The rules

The rules in bold must always hold. Legs are written as in a link, which `notation.stet` explains.

### The leg

**Rods never stretch.**

- **Proved:** at each whole degree of the crank, every rod is as long as it was drawn, to within
  about 0.03 mm. This is checked on every call, after the game works out where the joints should go
  and before it moves them there.
- **Proved:** a turn starts as the leg is drawn, the anchors never move, and the crank turns by the
  right angle in the right direction.
- **Proved,** and also checked on every call: if no pin is loose, a finished turn ends where it
  began.
- **Proved:** a leg always has its crank, its anchors are on the body, and no two pins share a hole.
- Each joint needs rods to two pins that are already held. Joints that only hold each other up are
  loose, even where a real linkage of that shape would work.
- A knee keeps bending the way that it's drawn. If its two rods are drawn in line, straight or
  folded flat, it starts on the side of that line that faces the rock, or on the upper side if the
  line is level. But wherever its rods are exactly in line, it goes on to bend the other way if that
  gets the crank further, as parallel cranks do.

**The cost is exactly the whole-number sum of rods and pins.** A pin costs 2 cogs, and a rod costs 1
for each 5 cm or part of that. The crank and its axle count, and the three copies of the leg are
free. Dragging a pin cuts its rods anew, and changes the cost to match.

- **Proved:** the bill is that sum, and a win costs the bill of the leg that climbed.

### Jams

**A linkage that can't finish its turn stops at the jamming angle.** That's the last whole degree
that the leg can reach, if each rod may give by a ten-millionth of a millimeter. A knee's two rods
are measured between the degrees too, but a spare rod isn't.

- **Proved:** the crank stops early only if the next position that the game worked out would stretch
  a rod or snap one across. Just those rods are marked, and driving the crank further moves nothing.
- **Proved:** in that position, the two rods that place a joint do meet if they can, unless their
  other ends are in one spot.
- The marked rods are red, thicker and striped with white on the drawn leg, at every angle of the
  crank. On the moving copy and on the ibex, they change at the jam.
- The Timing panel says that such a leg can't finish its turn, and counts no degrees.

The board and the climb's report say why a leg jams, and give the last of these reasons that
applies. The last three stop a leg that a real linkage would get through.

1. The red rods can go no further, as with `w10.0_a10.20_j10.10_r1.3_r2.3_h3` at 126°. **Proved:**
   this is the reason only if each of them would stretch.
2. A rod would snap across, by swinging more than 60° in one degree of the crank, as with
   `c9.8_a10.7_j-7.-12_r1.3_r2.3_h3` at 6°. **Proved:** this is the reason only if no rod would
   stretch.
3. The leg needs more than one turn to come home, since the only way on ends the turn in another
   shape. It stops where it would without that way, which is 270° for
   `c10.0_a0.10_j30.30_r1.3_r2.3_h3`. The game doesn't follow it into a second turn, so the page
   adds "if it ever does".
4. Too many knees come into line, and the search for a way on gives up after about 40 turns' work.
   But if some rod fails between two pins that those knees' choices don't move, the rods are blamed.
   These six parallel cranks stop at 270°:
   `c0.4_a-8.-8_j-8.-4_a0.-12_j0.-8_a-4.0_j-4.4_a-8.0_j-8.4_a4.-8_j4.-4_r1.3_r2.3_r4.5_r3.5_r6.7_r1.7_r8.9_r7.9_r10.11_r5.11_h3`.

### The climb

**A hoof grips only when it comes down onto a ledge.** A climb goes in ticks, each one degree of the
crank, and a hoof moves in a straight line for each tick. The body moves only up and down.

- **Proved:** the four hooves are the marked pin of your leg, each on its own axle. A timing offset
  is a delay, so all four start as they're drawn.
- **Proved:** a hoof with a grip is exactly on its ledge, and a tick before was higher up or had
  that same grip. It may skid along the ledge, and loses its grip at the end.
- **Proved:** a hoof that comes down onto a ledge doesn't sink through it, and grips if it ends the
  tick there. That leaves out one that has skidded off by then, which gets no lift.
- **Proved:** the body is held up only by a hoof that would otherwise sink through a ledge. With no
  grip, it drops, but never below sitting on the ground. A climb never ends in a fall while a hoof
  grips.
- **Proved:** the only way to win is to grip the summit. A climb ends as soon as that happens, a leg
  jams, or a hoof comes up through a ledge that has icicles. It always lasts at least one tick.
- The ibex falls once it has dropped 12 cm with no grip, and runs down after two turns with no
  higher foothold.
- A rising hoof swings clear of a ledge with no icicles. Icicles count at their ledge, and not from
  their drawn tips. Rods don't collide with anything.
- The ledge that's named over the cliff is the highest grip so far.

### The replay

**When the ibex falls, the replay draws the hoof's loop against the ledge that it missed.** The
replay stays there while you work.

- **Proved:** an ibex that falls, runs down or hits icicles always has a miss to show. The miss has
  the hoof where it really was, on its loop, and the nearest point of the ledge.
- **Proved:** after icicles, that's the ledge that was hit. Otherwise it's a step up from the ibex's
  best foothold, and no hoof came nearer to a step up in the last turn since that foothold. The
  summit is a step up for every hoof. A rising hoof counts only if there's no other.
- **Proved:** after a fall or a run-down, a hoof whose downstroke passes the ledge's level is short
  of it or beyond it, on the side that it passed or the end that it skidded off. Any other hoof that
  wasn't rising really is below, above, short of or beyond the ledge, whichever is named.
- A downstroke is the way that the hoof really went, with the body moving too, until it next rose or
  the climb ended. The distance that's shown is the nearest that it came.
- A hind hoof can miss a ledge that's lower than the highest grip. Which foothold was the best is
  only tested, and so is the advice for a miss.

### Medals and bests

**Only a real climb wins a medal.**

- **Proved:** only a climb to the summit has a score, which earns just the medals whose goals it
  meets.
- **Proved:** the step that records a win is only given a real climb's, and only while a climb is
  played, so never the Scout's.
- Times are compared exactly, and not by the tenths shown. But the margin over Gerald is the
  difference between the two times shown, or "a whisker" if they're the same.
- **Proved:** adding a score to a cliff's record keeps exactly the better time and the better cost.
- **Proved:** a win replaces its cliff's fastest or cheapest just when it's better, and leaves the
  other cliffs' alone. Of two that are equally fast the cheaper is better, and of two that are
  equally cheap the faster. One that ties in both replaces nothing.

**A design that's brought back climbs in exactly the time, and costs exactly the cogs, that were
pressed.** A saved win isn't climbed again to check it, so a change to a cliff or to how the ibex
climbs could break this for the wins that players already have.

- Pressing a best in the Medals panel puts its leg and timing on the board, and starts no climb. If
  they're there already, even from a link, nothing changes.
- A button always gives one real climb's time and cost. If the best time and the best cost come from
  different climbs, there are two buttons, Fastest and Cheapest, in place of Best.
- **Proved:** a win holds the design that climbed, which gets the same time and cost on that cliff
  again.
- **Proved:** of a cliff's wins, only the fastest and the cheapest are offered. After a climb equals
  or beats the best time or the best cost, one of them does so too.
- A best from before designs were kept is plain text, until climbs have equaled or beaten both its
  time and its cost. A climb that does so for only one of them gets its own button beneath.

### The Scout

Pick a pin with the Scout tool, and a map shows the 11 by 11 holes around it. Press Scout beside a
limb in the Timing panel, and it shows every 5° of that delay, and the present one. The axle can't
be scouted, nor can a leg with a loose pin or no hoof. Picking the axle leaves an open map as it is.

**A Scout's mark is what you'd get by making that one change and pressing Climb.** It's the first of
these that applies:

| Mark | Meaning |
|-|-|
| Stripes | The hole is barred, since it's off the board, taken or past this pin's limits |
| A star and a number | The summit, with the medals that the climb would earn, won already or not |
| A cross | The leg can't finish its turn, even if the ibex would fall first |
| A number | The highest ledge that any hoof grips, or 0 for the ground. A snowflake means that icicles ended the climb |

- **Proved:** just those holes are barred, and any other mark gives the outcome and the cost of the
  game's own climb, with only that pin or delay changed.
- **Proved,** and checked as each mark comes in: a map has only marks for its own design and cliff.
  That it leaves out no place and has each where it belongs is only tested.
- **Proved:** a best is named just when the map is full, and it's the present mark unless another
  really does better. Summits come first, by more medals and then by exact time, then ledges from
  the highest down, the ground, and jams. Of equal holes it's the nearest, then the higher, then the
  one nearer the rock. Of equal delays it's the smallest change either way round the dial, then the
  smaller number.
- The present mark has a ring, and the best has a frame. A higher ledge has a lighter blue, on a
  scale from that cliff's first ledge to its last below the summit.
- A click or Enter makes a mark's change, even before the mark is in, and a double click makes it
  only once. A barred mark or the present one changes nothing.
- The map closes on Escape, with its close button, on a change of cliff or tool, when the number of
  pins changes, or when the leg can no longer start a climb. After any other change to the design,
  even one that's still being dragged, it starts afresh. It stays open through a climb.

**Looking at the map changes nothing.** Point at a mark, or go to it with the arrow keys, to read
its place, cost and outcome. A hole's loop is then dashed on the board.

### Undo, saving and links

The browser keeps your medals and your bests, and each cliff's own design and steps of Undo. Every
tab sees them. If there's no room, the page says so, and tries again at its next save. What older
versions of the page saved still counts, but those that had one notebook for all the cliffs don't
see today's saves.

**One Undo gives back what was on the board before.**

- **Proved:** Undo after an edit shows the design from before it, even if that was a friend's.
- Bringing back a best, choosing a Scout's mark and setting a delay are one step each. A change from
  another tab is a step too.

**A reload never costs a design from the last 50 steps on a cliff.** Nor does a closed tab.

- **Proved:** the steps that are picked for saving include those 50 and all that can be redone, and
  never a friend's unchanged design. Their order is only tested, and so is which is on the board.
- If two tabs' steps differ, each keeps its own through a reload. A new tab starts from those of the
  tab that last changed the cliff.
- The link button copies a design for a friend. A design from a link doesn't clear what you could
  redo, and is saved in place of yours only once you change it. If it sets a best, it's kept with
  that best, and becomes yours when you bring it back.

**A reported win is never lost,** even if two windows save at the same moment.

- **Proved:** a win's key in the browser's storage is shared only by a win on that cliff with the
  same time and cost. If two windows make such a tie at once, one of their designs is kept.
- **Proved:** whatever else was saved, and in whatever order, a cliff's record is at least as fast
  and as cheap as each of its saved wins, and it keeps a design that's as fast and one that's as
  cheap. Nor does it do worse than the records and bests that an older version saved.
- **Proved:** as the saves are added up, only an edit of a cliff replaces that cliff's design.
- Edits on two cliffs at once are both kept. If two windows edit one cliff at once, the later edit
  stays, and the other is one Undo away in its own window.

### On a phone

**Climb uses the timing that's on show.** Starting a climb in the middle of a drag puts the delay
back.

- A tap or a finished drag on a delay's slider sets it. A touch that becomes a scroll, or is
  interrupted, puts the delay back at once, leaves nothing to undo, and lets a climb go on.
- A swipe on the board scrolls the page and changes nothing, unless it drags a pin or lays a rod.
  Those never scroll. So a finger's other work on the board is done as it lifts, and not as it
  lands.
- A finger can't point, so its first tap on a Scout's mark looks, and its second chooses.
- On a small phone held sideways, the board shrinks to the screen's height, and any swipe beside it
  scrolls.
- Where the cliffs' tabs don't fit in one row, they wrap, so the open one is always in sight.

## Known limits

These are all unfixed.

- A straight bar can make a jam show one degree late. The leg
  `c3.6_a-3.3_j6.6_j-3.-6_r1.3_r2.3_r0.4_r1.4_h3`, whose last pin only lengthens the crank backward,
  is said to jam at 220°. Its true jam is at 219.9992°, and without that pin the page says 219°.
- Each repeat of a held arrow key is a step of Undo, and can use up the 50 that are kept.
- A reload opens the cliff that any tab opened last, which may not be the one that this tab had.
- At the crank's limit, an arrow key can move its pin another way. Up takes it from (14, 0) to
  (13, 0).
- An old best's text can mix two climbs. If "Best 4.7 s, 40 cogs" has no design, a slower win for 37
  cogs changes it to "Best 4.7 s, 37 cogs", which no design has done.
- A plain parallelogram folds over for half of its turn, as `c10.0_a0.20_j10.20_r1.3_r2.3_h3` does
  from 90° to 270°.
- On a small phone held sideways, the cliff's picture is small.

## The code

These commands check the game and build it.

    stet test       # runs the tests, which need Chromium
    stet prove      # proves the claims
    stet release    # writes the site to site/dist

The code is all in site/src, with each file's tests and styles beside it.

- **The rules** have no vars or views. Read `leg`, `pose`, `turn`, `footing`, `climb`, `miss` and
  `fault` in that order. `triangle`, `assembly` and `route` propose the poses. `design`, `gait`,
  `dial`, `cost`, `ledges`, `cliffs`, `medals`, `bests` and `history` go with them, and the Scout's
  are `trial` and `survey`. `clock`, `verdict` and `scout_words` put results into words.
- **The claims** are in the functions and types that they're about. specs/ has the definitions that
  a miss's claims use, and proofs/ has what only the prover needs. Spec functions and slow models
  repeat the code's work on purpose, so that one slip can't change both.
- **Saving** is in saving/. Only `saves` touches the browser's storage. `ledger` is today's format
  and what it adds up to, and `older_saves` reads the formats from before it.
- **The state** is in `session` (the open cliff and its steps, kept up with other tabs), `workshop`
  (the design on the board), `editor` (the tool in hand), `playback`, `camera` and `scout`. That
  works out its marks in a worker, or on the page itself if the worker can't be loaded, which has
  only been tried by hand.
- **The views** begin at `app`. `bench` is the workbench, `board` hears the pointer, `stage` is the
  cliff, `trophies` has the medals, and `scout_map` is the Scout's map.
- **The tests** share `steps` for the page, `links` for legs and links, and `ladders` for simple
  cliffs. Those of saving are all in saving/, where `samples` has the saved texts that must go on
  opening. Touch is tested in `swiping` and `sliding`.

The page uses Stet's look, icons, tabs, menus, dialog, toasts, tooltips and shortcuts. It leaves
extra/undo, because its history can't be saved. It leaves extra/zoomable, because a drag on the
board moves a pin and the cliff's camera moves by itself. It leaves extra/data_table, because the
bill is two lines with nothing to sort, and extra/panes, because the columns restack on a narrow
screen. The Scout's map isn't a dialog or a floating panel, which would block or cover the board and
the cliff. It leaves extra/data_table/grid, since its marks are places and not rows of records, and
widgets/list_keys, which moves along only one axis.
