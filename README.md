# The Clockwork Ibex

Pin rods into a leg whose hoof traces just the right loop to climb a cliff. The game copies your
leg four times, and races the ibex against Gerald, who isn't much of a climber. There are seven
cliffs, each with a medal for the summit, one for beating Gerald and one for a cheap leg.

It's a web page of HTML and SVG, written in Stet. Stet's pages are experimental, and this one has
been tried only in Chromium.

    stet run --watch    # serves it at http://127.0.0.1:8080, with Node 22.15 or later
    stet test           # needs Chromium
    stet prove
    stet release        # writes the site to site/dist

## How to play

1. Press **Climb**, and watch the first leg fail. The replay draws the hoof's loop against the ledge
   that it missed, and stays there while you work.
2. Drag the pins on the blueprint to reshape the loop. Or add rods and anchors and mark a hoof,
   starting from a bare crank or from Chebyshev's or Jansen's linkage in the pattern book.
3. Set each leg's delay, so that one hoof takes hold before another lets go.

The browser keeps your medals and a design for each cliff, and the link button copies a design for
a friend. The question mark lists the keys.

## The rules, and how they're kept

**Rods never stretch.** It's proved that in every pose of a turn, each rod's ends are as far apart
as they were drawn, to within about 0.03 mm of rounding. That holds because the rule is checked on
every call: floating-point code proposes a pose, and a proved check in whole numbers accepts it or
stops the crank. That the proposals turn the crank by the right angle is only tested.

**A linkage that can't finish its turn stops at the jamming angle.** It's proved that the crank
stops early only when that check refuses the next degree, and that driving it further doesn't move
the leg. That this is the true jamming angle is only tested, by hand and against the triangle
inequality on generated four-bar legs. So is the fact that one leg's jam ends the climb.

**A hoof grips only when it comes down onto a ledge.** It's proved for every climb that a hoof with
a grip is exactly on its ledge, and a moment before was higher up or had that same grip. For each
step, it's also proved that a hoof that comes down onto a ledge does grip and never sinks through,
and that above its seat on the ground, the body never rises without a grip. A climb is proved to be
won only with a hoof on the summit. Giving each step the right places for the four hooves is only
tested.

**The cost is exactly the whole-number sum of rods and pins.** This is proved. A pin costs 2 cogs,
and a rod costs 1 for each 5 cm or part of that. The crank and its axle count, and the three copies
of the leg are free.

It's also proved that a leg always has its crank, with its anchors on the body and no two pins in
one hole, and that adding a score never worsens a best time or cost.

The rest is only tested: when a climb counts as a fall, icicles, which miss the replay shows, the
medals and that they can all be won, saving, links, and what the page draws and says. Nobody has
listened to the sounds.

## Where the brief was silent

- "The sum of rods and pins" could mean a plain count. Here they have prices, so length matters.
- The body moves only up and down. A hoof may skid along its ledge, and loses its grip at the end.
- A rising hoof swings clear of a ledge, unless it has icicles. Rods don't collide with anything.
- The ibex falls once it has dropped 12 cm with no grip, or made two turns with no higher foothold.
- A timing offset is a delay, so all four legs start as they're drawn.
- The crank moves in whole degrees, and the jamming angle is the last one that it reaches.
- A knee keeps bending the way that it's drawn. If it would have to snap across, swinging a rod by
  more than 60° in one degree of the crank, that counts as a jam.
- Each joint needs rods to two pins that are already held. Joints that only hold each other up are
  reported as loose, even where a real linkage of that shape would work.
- Dragging a pin cuts its rods anew, and changes the cost to match.

## The code

It's all in site/src, with each file's tests and styles beside it.

- **The rules** have no vars or views. Read `leg`, `assembly`, `turn`, `footing`, `climb` and `miss`
  in that order. `cost`, `gait`, `cliffs`, `medals` and `notebook` go with them.
- **The state** is in `workshop` (the design), `editor` (the tool in hand), `playback` and `camera`.
- **The views** begin at `app`. `bench` is the workbench, and `stage` is the cliff.

The page uses Stet's look, icons, tabs, menus, dialog, toasts, tooltips, shortcuts and extra/undo.
It leaves extra/zoomable, because a drag on the board moves a pin and the cliff's camera moves by
itself. It leaves extra/data_table, because the bill is two lines with nothing to sort, and
extra/panes, because the columns restack on a narrow screen.
