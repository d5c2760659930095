# The Clockwork Ibex

Pin rods into a leg whose hoof traces just the right loop to climb a cliff. The game copies your
leg four times, and races the ibex against Gerald, who isn't much of a climber. There are seven
cliffs, each with a medal for the summit, one for beating Gerald and one for a cheap leg.

It's a web page of HTML and SVG, written in Stet. Stet's pages are experimental, and this one has
been tried only in Chromium.

    stet run --watch    # serves it at http://127.0.0.1:8080, with Node 22.15 or later
    stet test           # needs Chromium
    stet prove
    stet release        # writes the site to site/dist

## How to play

1. Press **Climb**, and watch the first leg fail. The replay draws the hoof's loop against the ledge
   that it missed, and stays there while you work.
2. Drag the pins on the blueprint to reshape the loop. Or add rods and anchors and mark a hoof,
   starting from a bare crank or from Chebyshev's or Jansen's linkage in the pattern book.
3. Set each leg's delay, so that one hoof takes hold before another lets go.
4. If you can't tell what to change, send the Scout.
5. Once you've won, tinker as you like. Press your best in the Medals panel to bring its design back.

The browser keeps your medals, your bests and a design for each cliff, and the link button copies a
design for a friend. The question mark lists the keys.

Each cliff has its own steps to undo. The last 50 of them, and all that can be redone, outlast a
reload or a closed tab. A change from another tab is one of those steps. If two tabs' steps differ,
each keeps its own through a reload, and a new tab starts from those of the tab that last changed
the cliff.

Windows may save at the same moment. Every win is kept, and so is an edit on each cliff. If two edit
one cliff at once, the later edit stays, and the other is one Undo away in its own window. What an
older version of the page saved still counts, but that version doesn't see this one's saves.

A design from a link is saved in place of yours only once you change it, or bring it back as a best.
Until then it isn't among the steps that are kept, and it doesn't clear what you could redo.

### On a phone

A swipe on the board scrolls the page and changes nothing, unless it drags a pin or lays a rod. Those
never scroll. So a finger's other work on the board is done as it lifts, and not as it lands. On a
small phone held sideways, the board shrinks to the screen's height, and any swipe beside it scrolls.

A tap or a finished drag on a delay's slider sets it, as one step of Undo. A touch that becomes a
scroll, or is interrupted, puts the delay back at once, leaves nothing to undo, and lets a climb go
on. Starting a climb in the middle of a drag puts it back too, so the climb has the timing on show.

### Bringing back your best

Each cliff keeps the design of its best climb, through edits, reloads and closed tabs, and every tab
sees it. Pressing the result puts that leg and timing on the board, as one step of Undo, and starts
no climb. If they're on the board already, nothing changes.

- A button always gives one real climb's time and cost. The best time and the best cost can come
  from different climbs, and then there are two buttons, **Fastest** and **Cheapest**, in place of
  **Best**.
- Times are compared exactly, and not by the tenths shown. Of two climbs that are equally fast, the
  cheaper is better, and of two that are equally cheap, the faster. One that ties in both replaces
  nothing.
- A friend's design that sets a best is kept with it, and replaces your own only when you bring it
  back. While it's still on the board from its link, pressing the best changes nothing.
- A best from before designs were kept is plain text, until climbs have equaled or beaten both its
  time and its cost. A climb that does so for only one of them gets its own button beneath.

### The Scout

Pick a pin with the **Scout** tool (S), and a map shows the 11 by 11 holes around it. Press **Scout**
beside a limb in the Timing panel, and it shows every 5° of that delay, and the present one. Each
mark tells how a climb of this cliff would go with only that change. It's the first of these that
applies:

| Mark | Meaning |
|-|-|
| Stripes | Barred: the hole is off the board, another pin has it, or it's past this pin's limits |
| A star and a number | The summit, with the medals that the climb would earn, won already or not |
| A cross | The leg can't finish its turn, even if the ibex would fall first |
| A number | The highest ledge that any hoof grips, or 0 for the ground. A snowflake means that icicles ended the climb |

A higher ledge has a lighter blue, on a scale from that cliff's first ledge to its last below the
summit.

The present mark has a ring. Once the map is full, the best has a frame. Summits come first, by more
medals and then by exact time, then ledges from the highest down, the ground, and jams. Of equal
holes it's the nearest, then the higher, then the one nearer the rock. Of equal delays it's the
smallest change either way round the dial, then the smaller number.

- Point at a mark, or go to it with the arrow keys, to read its place, cost and outcome. A hole's
  loop is dashed on the board. Looking changes nothing, and only a real climb wins a medal.
- Click it or press Enter to make that change, as one step of Undo. A finger can't point, so its
  first tap on a mark looks, and its second chooses. A double click chooses only once. A barred mark
  or the present one changes nothing, and a place can be chosen before its mark is in.
- The map closes on Escape, with its close button, on a change of cliff or tool, when the number of
  pins changes, or when the leg can no longer start a climb. After any other change to the design,
  even one that's still being dragged, it starts afresh. It stays open through a climb.
- The axle can't be scouted, nor a leg with a loose pin or no hoof. Picking the axle leaves an open
  map as it is.

## The rules, and how they're kept

The proofs are about the game's calculations. Under every rule below, these are only tested:

- **The page:** what it draws and says, that each button acts on the design and the cliff on show,
  and that a win goes to its own cliff as soon as the summit is shown.
- **Saving:** reloads, links and other tabs, even two that save at once. If the browser has no room,
  the page says so, and tries again at its next save.
- **Finishing:** that working out a turn or a climb always comes to an end, without a crash.

**Rods never stretch.**

- Proved: at each whole degree of the crank, every rod is as long as it was drawn, to within about
  0.03 mm. The game first works out where the joints should go, and this is checked on every call,
  before it moves them there.
- Proved: a turn starts as the leg is drawn, the anchors never move, and the crank turns by the right
  angle in the right direction.
- Proved, and also checked on every call: if no pin is loose, a finished turn ends where it began.

**A linkage that can't finish its turn stops at the jamming angle.** The angle that's shown is the
last whole degree that the leg can reach, if each rod may give by a ten-millionth of a millimeter.
The next section has three cases where the game stops a leg that a real linkage would get through.

- Proved: the crank stops early only if the next position that the game worked out would stretch a
  rod or snap one across. Just those rods are marked, and driving the crank further moves nothing.
- Proved: in that position, the two rods that place a joint do meet if they can, unless their other
  ends are in one spot.
- Proved: "The red rods can go no further" is the reason only if each of them would stretch there,
  and a snap is the reason only if no rod would.
- Only tested: that the game worked out the right position. So it isn't proved that the angle is the
  true one, or that a leg which can turn is never stopped. The tests compare it with a formula for
  four bars and a slow model for larger legs, and try up to six parallel cranks.
- Only tested: the other two reasons for a jam, and which is given if several apply.

**A hoof grips only when it comes down onto a ledge.** A climb goes in ticks, each one degree of the
crank, and a hoof moves in a straight line for each tick.

- Proved: the four hooves are the marked pin of your leg, each on its own axle with its own delay.
- Proved: a hoof with a grip is exactly on its ledge, and a tick before was higher up or had that
  same grip.
- Proved: a hoof that comes down onto a ledge doesn't sink through it, and grips if it ends the tick
  there. That leaves out a hoof that has passed the ledge's end by then.
- Proved: the body is held up only by a hoof that would otherwise sink through a ledge. With no grip,
  it drops, but never below sitting on the ground. A climb never ends in a fall while a hoof grips.
- Proved: the only way to win is to grip the summit. A climb ends as soon as that happens, a leg
  jams, or a hoof comes up through a ledge that has icicles. It always lasts at least one tick.
- Only tested: how long a drop counts as a fall, and when an ibex that gets no higher runs down.

**When it falls, the replay draws the hoof's loop against the ledge that it missed.**

- Proved: an ibex that falls, runs down or hits icicles always has a miss to show. The miss has the
  hoof where it really was, on its loop, and the nearest point of the ledge.
- Proved: after icicles, that's the ledge that was hit. Otherwise it's a step up from the ibex's best
  foothold, and no hoof came nearer to a step up in the last turn since that foothold. The summit is a
  step up for every hoof. A rising hoof counts only if there's no other.
- Proved: after a fall or a run-down, a hoof whose downstroke passes the ledge's level is short of it
  or beyond it, on the side that it passed. Any other hoof that wasn't rising really is below, above,
  short of or beyond the ledge, whichever is named.
- Only tested: which foothold was the best, and the advice that's given for a miss.

**The cost is exactly the whole-number sum of rods and pins.** A pin costs 2 cogs, and a rod costs 1
for each 5 cm or part of that. The crank and its axle count, and the three copies of the leg are free.

- Proved: the bill is that sum, and a win costs the bill of the leg that climbed.
- Proved: a leg always has its crank, its anchors are on the body, and no two pins share a hole.

**Only a real climb wins a medal.**

- Proved: only a climb to the summit has a score, which earns just the medals whose goals it meets.
- Proved: adding a score to a cliff's record keeps exactly the better time and the better cost.
- Proved: the step that records a win is only given a real climb's, and only while a climb is played,
  so never the Scout's.
- Only tested: what that step then saves, and that every medal can be won.

**A reported win is never lost.**

- Proved: a win's key in the browser's storage is shared only by a win on that cliff with the same
  time and cost. If two windows make such a tie at once, one of their designs is kept.
- Proved: whatever else was saved, and in whatever order, a cliff's record is at least as fast and as
  cheap as each of its saved wins, and it keeps a design that's as fast and one that's as cheap.
  Nor does it do worse than the records and bests that an older version saved.
- Proved: as the saves are added up, only an edit of a cliff replaces that cliff's design.
- Only tested: that each new best is saved and read back, and that designs and steps of Undo from an
  older version come back.

**Climb uses the timing that's on show.** This is only tested, with emulated touch.

**A design that's brought back climbs in exactly the time, and costs exactly the cogs, that were
pressed.** A saved win isn't climbed again to check it, so a change to a cliff or to how the ibex
climbs could break this for the wins that players already have.

- Proved: a win holds the design that climbed, which gets the same time and cost on that cliff again.
- Proved: a win replaces a cliff's fastest or cheapest just when it's better, and leaves the other
  cliffs' alone.
- Proved: only that cliff's own wins are offered. After a climb equals or beats the best time or the
  best cost, one of them does so too.

**One Undo gives back what was on the board before.**

- Proved: Undo after an edit shows the design from before it, even if that was a friend's.
- Only tested: that bringing back a best, or choosing a Scout's mark, is a single edit.

**A reload never costs a design from the last 50 steps on a cliff.**

- Proved: the steps that are picked for saving include those 50 and all that can be redone. They
  never include a friend's unchanged design.
- Only tested: their order, and which of them is on the board after a reload.

**A Scout's mark is what you'd get by making that one change and pressing Climb.**

- Proved: a hole is barred just when it's off the board, taken or past the pin's limits.
- Proved: any other mark gives the outcome and the cost of the game's own climb, with just that pin
  or delay changed.
- Proved, and checked as each mark comes in: a map has only marks for its own design and cliff.
- Proved: a best is named just when the map is full. No mark on the map comes before it in the order
  given above, and it's the present mark unless another really does better.
- Only tested: that a map leaves out no hole or delay and has each in the right place, the reason
  that's given for a barred hole, and the dashed loop.

**Looking at the Scout's map changes nothing.** That it wins no medal is proved, as above. That it
leaves the design, Undo and the replay alone is only tested.

How the jamming rods' stripes and the ledges' shades look was only checked in pictures. Nobody has
listened to the sounds.

## Where the brief was silent

- The body moves only up and down. A hoof may skid along its ledge, and loses its grip at the end.
- A hoof that lands and skids off within one tick gets no lift.
- A rising hoof swings clear of a ledge, unless it has icicles. Those count at their ledge, and not
  from their drawn tips. Rods don't collide with anything.
- The ibex falls once it has dropped 12 cm with no grip, or made two turns with no higher foothold.
- A timing offset is a delay, so all four legs start as they're drawn.
- The crank moves in whole degrees, and the jamming angle is the last one that it reaches. A knee's
  two rods are measured between the degrees too, but a spare rod isn't.
- A knee keeps bending the way that it's drawn. If its two rods are drawn in line, straight or
  folded flat, it starts on the side of that line that faces the rock, or on the upper side if the
  line is level. But wherever its rods are exactly in line, it goes on to bend the other way if that
  gets the crank further, as parallel cranks do.
- Three things count as a jam though no rod would have to stretch. The board and the climb's report
  say which, and give the last if several apply. The legs here are written as in a link.
  - **A rod would snap across,** by swinging more than 60° in one degree of the crank.
    `c9.8_a10.7_j-7.-12_r1.3_r2.3_h3` stops at 6°.
  - **The leg needs more than one turn to come home,** since the only way on ends the turn in
    another shape. It stops where it would without that way, which is 270° for the kite
    `c10.0_a0.10_j30.30_r1.3_r2.3_h3`. The game doesn't follow it into a second turn, where it might
    truly jam, so the page adds "if it ever does".
  - **Too many knees come into line for the game to work it out,** and the search for a way on gives
    up after about 40 turns' work. These six parallel cranks stop at 270°:
    `c0.4_a-8.-8_j-8.-4_a0.-12_j0.-8_a-4.0_j-4.4_a-8.0_j-8.4_a4.-8_j4.-4_r1.3_r2.3_r4.5_r3.5_r6.7_r1.7_r8.9_r7.9_r10.11_r5.11_h3`.
    But if some rod fails between two pins that those knees' choices don't move, the rods are blamed.
- Any other jam is told "The red rods can go no further", as `w10.0_a10.20_j10.10_r1.3_r2.3_h3` is
  at 126°.
- Whatever the kind of jam, the rods that stop the leg are red on the drawn leg, at every angle of
  the crank. They're also thicker, with white stripes, so they can be told without color. On the
  moving copy and on the ibex, they change at the jam.
- For a leg that jams, the Timing panel says that it can't finish its turn, and counts no degrees.
- A hoof whose downstroke passes a ledge's level came down short of it or beyond it, on the side that
  it passed, or at the end that it skidded off. Only another can be "too low" or "above". A
  downstroke is the way that the hoof really went, with the body moving too, until it next rose or
  the climb ended. The distance that's shown is the nearest that it came.
- The ledge that's named over the cliff is the highest grip so far. A miss can be of a lower ledge,
  by a hind hoof.
- The margin over Gerald is the difference between the two times that are shown, or "a whisker" if
  they're the same. Who won, and the medal, go by the exact time.
- Where the cliffs' tabs don't fit in one row, they wrap, so the open one is always in sight.
- Each joint needs rods to two pins that are already held. Joints that only hold each other up are
  reported as loose, even where a real linkage of that shape would work.
- The cost is a sum of prices, and not a count. Dragging a pin cuts its rods anew, and changes the
  cost to match.

## Known limits

None of these has been fixed.

- A straight bar can make a jam show one degree late. The leg
  `c3.6_a-3.3_j6.6_j-3.-6_r1.3_r2.3_r0.4_r1.4_h3`, whose last pin only lengthens the crank backward,
  is said to jam at 220°. Its true jam is at 219.9992°, and without that pin the page says 219°.
- Each repeat of a held arrow key is a step of Undo, and can use up the 50 that are kept.
- A reload opens the cliff that any tab opened last, which may not be the one that this tab had.
- At the crank's limit, an arrow key can move its pin another way. Up takes it from (14, 0) to
  (13, 0).
- An old best's text can mix two climbs. If "Best 4.7 s, 40 cogs" has no design, a slower win for 37
  cogs changes it to "Best 4.7 s, 37 cogs", which no design has done.
- A plain parallelogram folds over for half of its turn, as `c10.0_a0.20_j10.20_r1.3_r2.3_h3` does
  from 90° to 270°.
- On a small phone held sideways, the cliff's picture is small.

## The code

It's all in site/src, with each file's tests and styles beside it.

- **The rules** have no vars or views. Read `leg`, `pose`, `turn`, `footing`, `climb` and `miss` in
  that order. `triangle`, `assembly` and `route` propose the poses, and `dial`, `cost`, `gait`,
  `cliffs`, `medals`, `bests`, `notebook`, `ledger` and `history` go with them. The Scout's are
  `trial` and `survey`.
- **The state** is in `workshop` (the design), `saves` (what the browser keeps), `editor` (the tool in
  hand), `playback`, `camera` and `scout`. That works out its marks in a worker, or on the page itself
  if the worker can't be loaded, which has only been tried by hand.
- **The views** begin at `app`. `bench` is the workbench, `stage` is the cliff, and `scout_map` is the
  Scout's map.

The page uses Stet's look, icons, tabs, menus, dialog, toasts, tooltips and shortcuts. It leaves
extra/undo, because its history can't be saved. It leaves extra/zoomable, because a drag on the
board moves a pin and the cliff's camera moves by itself. It leaves extra/data_table, because the
bill is two lines with nothing to sort, and extra/panes, because the columns restack on a narrow
screen. The Scout's map isn't a dialog or a floating panel, which would block or cover the board and
the cliff. It leaves extra/data_table/grid, since its marks are places and not rows of records, and
widgets/list_keys, which moves along only one axis.
