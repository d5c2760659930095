# The Clockwork Ibex

Pin rods into a leg whose hoof traces just the right loop to climb a cliff. The game copies your
leg four times, and races the ibex against Gerald, who isn't much of a climber. There are seven
cliffs, each with a medal for the summit, one for beating Gerald and one for a cheap leg.

It's a web page of HTML and SVG, written in Stet. Stet's pages are experimental, and this one has
been tried only in Chromium.

    stet run --watch    # serves it at http://127.0.0.1:8080, with Node 22.15 or later
    stet test           # needs Chromium
    stet prove
    stet release        # writes the site to site/dist

## How to play

1. Press **Climb**, and watch the first leg fail. The replay draws the hoof's loop against the ledge
   that it missed, and stays there while you work.
2. Drag the pins on the blueprint to reshape the loop. Or add rods and anchors and mark a hoof,
   starting from a bare crank or from Chebyshev's or Jansen's linkage in the pattern book.
3. Set each leg's delay, so that one hoof takes hold before another lets go.
4. If you can't tell what to change, send the Scout.
5. Once you've won, tinker as you like. Press your best in the Medals panel to bring its design back.

The browser keeps your medals, your bests and a design for each cliff, and the link button copies a
design for a friend. The question mark lists the keys.

Each cliff has its own steps to undo. The last 50 of them, and all that can be redone, outlast a
reload or a closed tab. A change from another tab is one of those steps. If two tabs' steps differ,
each keeps its own through a reload, and a new tab starts from those of the tab that last changed
the cliff.

A design from a link is saved in place of yours only once you change it, or bring it back as a best.
Until then it isn't among the steps that are kept, and it doesn't clear what you could redo.

### Bringing back your best

Each cliff keeps the design of its best climb, through edits, reloads and closed tabs, and every tab
sees it. Pressing the result puts that leg and timing on the board, as one step of Undo, and starts
no climb. If they're on the board already, nothing changes.

- A button always gives one real climb's time and cost. The best time and the best cost can come
  from different climbs, and then there are two buttons, **Fastest** and **Cheapest**, in place of
  **Best**.
- Times are compared exactly, and not by the tenths shown. Of two climbs that are equally fast, the
  cheaper is better, and of two that are equally cheap, the faster. One that ties in both replaces
  nothing.
- A friend's design that sets a best is kept with it, and replaces your own only when you bring it
  back. While it's still on the board from its link, pressing the best changes nothing.
- A best from before designs were kept is plain text, until climbs have equaled or beaten both its
  time and its cost. A climb that does so for only one of them gets its own button beneath.

### The Scout

Pick a pin with the **Scout** tool (S), and a map shows the 11 by 11 holes around it. Press **Scout**
beside a limb in the Timing panel, and it shows every 5° of that delay, and the present one. Each
mark tells how a climb of this cliff would go with only that change. It's the first of these that
applies:

| Mark | Meaning |
|-|-|
| Stripes | Barred: the hole is off the board, another pin has it, or it's past this pin's limits |
| A star and a number | The summit, with the medals that the climb would earn, won already or not |
| A cross | The leg can't finish its turn, even if the ibex would fall first |
| A number | The highest ledge that any hoof grips, or 0 for the ground. A snowflake means that icicles ended the climb |

A higher ledge has a lighter blue, on a scale from that cliff's first ledge to its last below the
summit.

The present mark has a ring. Once the map is full, the best has a frame. Summits come first, by more
medals and then by exact time, then ledges from the highest down, the ground, and jams. Of equal
holes it's the nearest, then the higher, then the one nearer the rock. Of equal delays it's the
smallest change either way round the dial, then the smaller number.

- Point at a mark, or go to it with the arrow keys, to read its place, cost and outcome. A hole's
  loop is dashed on the board. Looking changes nothing, and only a real climb wins a medal.
- Click it or press Enter to make that change, as one step of Undo. A finger can't point, so its
  first tap on a mark looks, and its second chooses. A double click chooses only once. A barred mark
  or the present one changes nothing, and a place can be chosen before its mark is in.
- The map closes on Escape, with its close button, on a change of cliff or tool, when the number of
  pins changes, or when the leg can no longer start a climb. After any other change to the design,
  even one that's still being dragged, it starts afresh. It stays open through a climb.
- The axle can't be scouted, nor a leg with a loose pin or no hoof. Picking the axle leaves an open
  map as it is.

## The rules, and how they're kept

**Rods never stretch.** It's proved that in every pose of a turn, each rod's ends are as far apart
as they were drawn, to within about 0.03 mm of rounding. That holds because the rule is checked on
every call: floating-point code proposes the joints' places, and a proved check accepts or refuses
them. It's also proved that a turn starts as the leg is drawn, that the anchors never move, and that
the crank's pin has turned by that pose's degree, in its direction, to the nearest 0.01 mm. If no pin
is loose, it's proved that a finished turn ends with every pin where it began, which is also checked
on every call.

**A linkage that can't finish its turn stops at the jamming angle.** The angle that's shown is the
last whole degree that the leg can reach, so it's less than 1° short of the true jam. In judging
that, each rod may give by a ten-millionth of a millimeter. The next section has three cases where
the game stops a leg that a real linkage would get through.

- It's proved that the crank stops early only if what was proposed next would stretch a rod or snap
  one across, that just those rods are named, and that driving it further doesn't move the leg.
- It's proved that the red rods are only blamed if each of them would stretch in that proposal, and
  that a snap is only given as the reason if no rod would. The other two reasons, and which one wins
  if several apply, are only tested.
- It's proved that in that proposal, the two rods that place each knee do meet if they can. That
  leaves out a knee whose holders are in one spot.
- The rest of proposing is only tested: the crank's angle in it, which rods place a knee, which way
  the knee bends, and looking between whole degrees. So it's tested, and not proved, that the angle
  is the true one. The tests use a formula for any four bars, aimed at those that only just jam; a
  slow model for legs of up to eight knees, and for braced ones; up to five parallel cranks, which
  must never jam; and six, which may only be too many to work out.

**A hoof grips only when it comes down onto a ledge.** These are proved for each tick of each climb:

- The four hooves are the marked pin of the player's leg, each on its own axle and late by its own
  delay.
- A hoof with a grip is exactly on its ledge, and a tick before was higher up or had that same grip.
- A hoof goes in a straight line for each tick. If that comes down onto a ledge, the hoof doesn't
  sink through, and grips if it ends there. That leaves out one that's off the ledge's end by then.
- The body is only held up by a hoof that would otherwise come down through a ledge. With no grip,
  it drops until it's sitting on the ground, and no further.
- The climb ends as soon as a hoof grips the summit, which is the only way to win, or else as soon
  as any limb gets to the jamming angle or a hoof comes up through a ledge that has icicles. A leg
  that jams at 0° still gets one tick. It never ends in a fall while a hoof has a grip.

**When it falls, the replay draws the hoof's loop against the ledge that it missed.** It's proved
that on each cliff, an ibex with hooves that falls, runs down or hits icicles always has a miss. The
miss has its hoof where that really was, which is on the leg's loop, and the nearest point of its
ledge. That ledge is the one that was hit, or else a step up from the best foothold that the climb
noted. Unless it hit icicles, the miss is also proved to be the closest: in the last turn since that
foothold, no hoof came nearer to a step up. A rising hoof only counts if there's no other to count.
Which foothold is noted as the best, the words for the miss, and that the page draws the loop there,
are only tested.

**The cost is exactly the whole-number sum of rods and pins.** This is proved. A pin costs 2 cogs,
and a rod costs 1 for each 5 cm or part of that. The crank and its axle count, and the three copies
of the leg are free. It's proved that only a climb to the summit has a score, that its cost is the
bill of the leg that climbed, and that the page adds no other score. That the Climb button sends up
the design on the board, and that the score goes to that cliff as soon as the summit is shown, are
only tested.

It's also proved that a leg always has its crank, with its anchors on the body and no two pins in
one hole; that adding a score keeps exactly the better time and the better cost; and that a score
earns just the medals whose goals it meets.

**A reload never costs a design from the last 50 steps on a cliff.** It's proved that the part of a
history that's picked for saving has each of those steps and each that can be redone, apart from a
friend's unchanged design, which it never has. Their order, writing them and reading them back, and
taking in another tab's steps are only tested. If the browser has no room for them, the page says so.

**A design that's brought back climbs in exactly the time, and costs exactly the cogs, that were
pressed.**

- It's proved that a win holds the design that climbed, which gets the same time and cost on that
  cliff again, and that the page adds no win but a climb's.
- It's proved that a win is kept whole, that it replaces the fastest or the cheapest just when it's
  better, and that it leaves the other cliffs' alone.
- It's proved that what's offered is one of that cliff's kept wins, and that after a climb equals or
  beats a record, some offer does so too.
- That a win goes to the cliff that it climbed, saving it and reading it back, the button's words,
  and that pressing it puts that design on the board are only tested. A saved win isn't climbed
  again to check it, so a change to a cliff or to how the ibex climbs would have to deal with those.

**One Undo gives back what was on the board before.** It's proved of a cliff's history that an edit
goes right after the design that was shown, even a friend's, and that Undo shows the step before.
That bringing back a best is one such edit is only tested.

**A Scout's mark is what you'd get by making that one change and pressing Climb.**

- It's proved that a trial changes just that pin or delay, and that a hole is barred just when it's
  off the board, taken or past the pin's limits. Which of those is given as the reason is only tested.
- It's proved that any other mark comes from the game's own climb of the changed design, with that
  climb's medals, time, jam, highest grip and icicles, and the changed leg's cost.
- It's proved that a map holds only marks for its own design and cliff, which is also checked as each
  mark comes in, and that it covers just the holes or delays around its present mark.
- It's proved that a best is named just when the map is full, that no mark comes before it in the
  order given above, and that it's the present mark unless another really does better.
- That the map on show is for the design and the cliff on the page, with its present mark in the
  right place, is only tested. So are the dashed loop, the words, choosing and closing.

**Looking changes nothing.** The compiler checks that only the playing of a climb can record a score.
That the design, Undo and the replay are left alone is only tested.

The rest is only tested: how far a drop has to be to count as a fall, when a climb runs down, that
every medal can be won, saving, links, and what the page draws and says. The proofs are about calls
that return, so it's only tested that a turn or a climb comes to an end without a panic. Tests read which
rods are striped and how high each ledge is shaded, but how those look was only checked in pictures.
Nobody has listened to the sounds.

## Where the brief was silent

- The body moves only up and down. A hoof may skid along its ledge, and loses its grip at the end.
- A hoof that lands and skids off within one tick gets no lift.
- A rising hoof swings clear of a ledge, unless it has icicles. Those count at their ledge, and not
  from their drawn tips. Rods don't collide with anything.
- The ibex falls once it has dropped 12 cm with no grip, or made two turns with no higher foothold.
- A timing offset is a delay, so all four legs start as they're drawn.
- The crank moves in whole degrees, and the jamming angle is the last one that it reaches. A knee's
  two rods are measured between the degrees too, but a spare rod isn't.
- A knee keeps bending the way that it's drawn. If its two rods are drawn in line, straight or
  folded flat, it starts on the side of that line that faces the rock, or on the upper side if the
  line is level. But wherever its rods are exactly in line, it goes on to bend the other way if that
  gets the crank further, as parallel cranks do.
- Three things count as a jam though no rod would have to stretch. The board and the climb's report
  say which, and give the last if several apply. The legs here are written as in a link.
  - **A rod would snap across,** by swinging more than 60° in one degree of the crank.
    `c9.8_a10.7_j-7.-12_r1.3_r2.3_h3` stops at 6°.
  - **The leg needs more than one turn to come home,** since the only way on ends the turn in
    another shape. It stops where it would without that way, which is 270° for the kite
    `c10.0_a0.10_j30.30_r1.3_r2.3_h3`. The game doesn't follow it into a second turn, where it might
    truly jam, so the page adds "if it ever does".
  - **Too many knees come into line for the game to work it out,** and the search for a way on gives
    up after about 40 turns' work. These six parallel cranks stop at 270°:
    `c0.4_a-8.-8_j-8.-4_a0.-12_j0.-8_a-4.0_j-4.4_a-8.0_j-8.4_a4.-8_j4.-4_r1.3_r2.3_r4.5_r3.5_r6.7_r1.7_r8.9_r7.9_r10.11_r5.11_h3`.
    But if some rod fails between two pins that those knees' choices don't move, the rods are blamed.
- Any other jam is told "The red rods can go no further", as `w10.0_a10.20_j10.10_r1.3_r2.3_h3` is
  at 126°.
- Whatever the kind of jam, the rods that stop the leg are red on the drawn leg, at every angle of
  the crank. They're also thicker, with white stripes, so they can be told without color. On the
  moving copy and on the ibex, they change at the jam.
- The ledge that's named over the cliff is the highest grip so far. A miss can be of a lower ledge,
  by a hind hoof.
- Where the cliffs' tabs don't fit in one row, they wrap, so the open one is always in sight.
- Each joint needs rods to two pins that are already held. Joints that only hold each other up are
  reported as loose, even where a real linkage of that shape would work.
- The cost is a sum of prices, and not a count. Dragging a pin cuts its rods anew, and changes the
  cost to match.

## The code

It's all in site/src, with each file's tests and styles beside it.

- **The rules** have no vars or views. Read `leg`, `pose`, `turn`, `footing`, `climb` and `miss` in
  that order. `triangle`, `assembly` and `route` propose the poses, and `dial`, `cost`, `gait`,
  `cliffs`, `medals`, `bests`, `notebook` and `history` go with them. The Scout's are `trial` and
  `survey`.
- **The state** is in `workshop` (the design), `editor` (the tool in hand), `playback`, `camera` and
  `scout`. That works out its marks in a worker, or on the page itself if the worker can't be loaded,
  which has only been tried by hand.
- **The views** begin at `app`. `bench` is the workbench, `stage` is the cliff, and `scout_map` is the
  Scout's map.

The page uses Stet's look, icons, tabs, menus, dialog, toasts, tooltips and shortcuts. It leaves
extra/undo, because its history can't be saved. It leaves extra/zoomable, because a drag on the
board moves a pin and the cliff's camera moves by itself. It leaves extra/data_table, because the
bill is two lines with nothing to sort, and extra/panes, because the columns restack on a narrow
screen. The Scout's map isn't a dialog or a floating panel, which would block or cover the board and
the cliff. It leaves extra/data_table/grid, since its marks are places and not rows of records, and
widgets/list_keys, which moves along only one axis.
