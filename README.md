# The Last Leaves of Autumn

This is a game for anyone who finds tidying restful. You have a fenced yard under five trees, a
hundred thousand leaves to gather, and a blower, a rake and a bag to do it with. It runs in a
browser, and is written in Stet.

Every leaf is simulated. The air peels the top leaves off the ground and hands them downwind, piles
shelter what's behind them, and fences collect drifts. Under it all, the grass has gone pale where
leaves lay longest, and five giant leaf shapes are waiting to be uncovered. Mind the hedgehog.

## How to run it

You need Stet and node 22.15 or later. Run this from the top of the project:

    stet run

Then open http://127.0.0.1:8080 in a browser that has WebGPU, such as a recent Chrome. Browsers only
offer WebGPU to a page that's served from your own computer or over HTTPS. Without it, the page says
"This page needs WebGPU."

Here is a first minute of play, in a window that's wider than it's tall. If the gardener starts work
without you, the first key that you press below takes over.

1. Press **3** for the bag. Hold the mouse's button down on the thick leaves in the middle of the
   yard, and let go once the bag has arrived. The count at the top right begins to climb slowly.
2. Press **2** for the rake. Start three or four bags' widths to the left of the bag, drag to it,
   and hold the button down until the rake has caught up. Thousands of leaves go in, and the full
   bag is tossed out to the lane.
3. Press **1** for the blower. Point well to the right of the bag, and then move toward it, so that
   the gardener faces it. Hold the button down, and more leaves fly in.
4. Press **4** to sit back and watch the gardener finish the job.

## How to play

Bag every leaf, and the autumn ends. You can then start another. There's no way to lose.

Distances here are in *cells*. The ground is a grid of 176 cells by 96, and each cell holds one
stack of leaves. The open bag is 12 cells across. A *pen* is a part of the lawn that boards close
in.

### The main rules

The gardener follows the pointer or the arrow keys. To *press*, hold down the mouse's button, a
finger or Space. Choose what a press does with the buttons, or with the keys 1 to 6.

1. **Blower.** Hold to blow, and sweep from side to side. Wet leaves hang on until the air dries
   them.
2. **Rake.** Drag to push leaves along, wet or dry. A big load is slow.
3. **Bag.** Press to carry the bag, and let go to put it down. It has to be fed, since it's slow to
   take the leaves that it was put down on. Each full bag goes out to the lane.
4. **Watch.** The gardener takes up any boards, and then does the whole yard alone, in eight to ten
   minutes and with no jumping. That also begins if a visitor does nothing for the first few
   seconds.
5. **Boards.** Drag along a straight line, and let go to stand a board on it. Tap a board to take it
   up. You have four, for funnels, windbreaks and pens, and the button shows how many are spare.
   **To shut a corner, overlap the ends of the boards.** Ends that fall short leave a gap, even when
   their outlines touch.
6. **Jump.** Press, and the gardener leaps to that spot and sends the leaves there flying.

A leaf only lifts when it's on top of its stack and the wind beats its dampness. Wet leaves mat
together, and each night's dew glues the bottom layers down again.

Stone walls, trunks, the shed and standing boards are all solid walls to the air, the leaves, the
tools and the hedgehog. A fence stops leaves too, but lets air through. The gardener steps over a
wall, a fence or a board.

About once a minute a gust comes through with a whirlwind in it. It's a setback and not a deadline:
whatever isn't bagged by then may be scattered again.

### The finer rules

**Presses.** A press ends only when whatever began it is let go, and a finger that lands meanwhile
is ignored. While Space is held, the mouse and the arrows both steer. Space is a press in the yard
for everyone but someone who has moved to a button with Tab. For them it presses that button, until
they use a number key or an arrow, or move or press the pointer.

**The blower by a wall.** From on top of a wall, it blows the side that's faced, and when facing
along the wall, the nearer side. Close up to a wall or to the yard's outer fence, the nozzle is held
short, and by a wall the air spreads along the near side. From behind the shed, the air comes round
the nearest corner, though it may stir nothing if the pointer is off the lawn there.

**The blower in a tight spot.** A scrap of lawn that's caught between boards doesn't count as the
side that's faced, unless the pointer is in it. There, or wherever the jet would be too cramped to
lift a dry leaf, as it is right up against the outer fence, the gardener *sidesteps*. That means
moving up to 8 cells while blowing, and then going back. A piece of lawn that's cut off and has
under 24 cells, such as 4 by 4, is too tight for the blower. With the pointer in one, it may blow
the lawn nearby, or do nothing.

**What the bag takes.** It reaches 6 cells from its middle for a lying leaf, and 8.5 for one that's
flying low, but takes nothing from behind a wall or a fence. Leaves that are raked, blown or thrown
into its reach, or that fall or slump there, go in at once. So do those that a new board pushes
aside. Leaves that were already lying there, and haven't moved since, go in at 100 a second in all,
which is quick enough for a few strays. That includes any that a board only hid from the bag.

**Where the bag lands.** If it's let go on a wall or a fence, it slides to the nearest lawn, and is
drawn squashed against that wall or fence, on the side that it takes from.

**Marking out a board.** A board is up to 30 cells long. While you drag, an outline shows its line,
and whether it would be refused. A drag does nothing if it's ended by another choice or cancelled,
as it is by Escape. One of under 4 cells is a tap, which takes up the nearest board within 3 cells
of where it began. Each autumn begins with no boards up.

**Where a board stands.** It stands only on the lawn, and meets whatever else is on its line with no
gap, though a fence there still lets air through. Where two boards cross or overlap, the place is
solid until both are taken up. Leaves that lie or fly low where one goes up are pushed to the
nearest lawn beside it, along its length if need be.

**The air in a pen.** A pen has no roof, so air that's blown into one escapes upward, and dies down
as it does on the open lawn. Five seconds after the blower, a jump or a gust last stirred the air,
taking up a board lets in no more than the day's breeze. A sidestep never takes the blower's air
into a pen from the ground outside it. A whirlwind that's boarded in dies away, and so does one that
has a board put on its eye.

**In mid-air.** A jump goes over anything, and always lands, half a second after it began. One press
is one jump, however long it's held. Until the landing, another press to jump does nothing, and no
tool works. A tool that's held down starts on landing, but a board's drag or tap that's let go in
mid-air puts nothing up and takes nothing up.

**Landing.** A landing makes a puff of air, and the leaves that lie within 6 cells burst up and
outward on it, and flutter down all around. Within a second, at least a fifth of them have taken
off, or 250 if that's fewer, and usually nearly all. The hedgehog curls up if it's within 9 cells.
The gardener crouches on the spot for a quarter of a second, but can already work or jump again.

**When fewer leaves burst.** The puff is a wind like any other, so the rules on dampness and on
walls outrank that fifth. It's strong enough for sodden leaves, and it gets through a fence, and
round a corner within the 6 cells. But leaves that are behind a wall stay where they are. So do any
in a pen of 2 cells by 2, where no air can move, and very wet ones may in a tight corner, where it
can't get up to speed.

**Refusals.** A board is refused if none is spare, if none of it is on the lawn, if it would stand
on the hedgehog or the middle of the bag, or if leaves under it have nowhere to go. A jump is
refused if its spot isn't on the lawn, or is within 6 cells of the middle of the bag or of the
hedgehog. Either way, nothing changes, and a notice says why. One refusal shows at a time: a new one
replaces the last, and goes three seconds later. The pointer goes through every notice to the yard,
and a screen reader announces each one.

**Leaving.** An autumn isn't saved, so the browser asks before the page is reloaded, closed or left.
It asks from your first press in the yard that autumn until every leaf is bagged. Someone who has
only watched is never asked, and a phone may not ask at all.

## What is proved, and what is only tested

    stet prove                # proves the claims
    stet test                 # runs the tests, which take about 20 minutes
    slow/whole_autumn.sh      # watches the page through to its ending

The tests of the page need Chromium. In this section and in the code, a *step* is a sixtieth of a
second, by which the yard moves on. The air and the walls are kept in *patches* of 2 cells by 2. A
leaf is *low* if it's lying, or flying lower than the walls.

### Proved

A *claim* is a rule that's written in the code, and that Stet proves for every input. Most of these
are claims on the types in [leaves.stet](site/src/rules/leaves.stet),
[air.stet](site/src/rules/air.stet) and [yard.stet](site/src/rules/yard.stet). The last of those are
about a whole step of the yard, so they also cover a tool or a kind of weather that's added later.

- **Each tree's 20,000 leaves are all on its branches, in the yard or in a bag.** Every single leaf
  is in exactly one place, and none gets out of a bag or back onto its tree. None lies in a wall, a
  fence or a board. The counts that the page is given are the true ones, and it's told of the ending
  just when no leaf is left on a tree or in the yard.
- **A leaf lifts only when it's uppermost and the wind beats its dampness.** Nothing else takes a
  leaf from the ground into the air, not even a jump. The wind is the yard's own, in the leaf's
  patch, in cells a second. The dampness runs from 0 to a sodden 60, and is what the leaf began that
  step with. No step dries a leaf by more than 2. Raking and bagging take leaves from the top too,
  but need no wind.
- **A standing board is a wall, and the yard's own walls and fences never change.** The walls that
  the air and the leaves meet are always the yard's own, and the lawn under each standing board. A
  board is on an unbroken row of patches from one of its ends to the other. So each rule here about
  walls holds for boards too. There are never more than four.
- **No air blows through a solid wall.** The flow through every side of a wall is always zero. A
  walled-in space whose air is perfectly still stays so, unless the gardener is in it or on top of a
  wall. That goes by where the gardener stood before any sidestep. But a pen that's built in play
  traps a trace of the breeze, so it's hardly ever perfectly still.
- **No low leaf crosses a wall or a fence.** It never gets out of a part of the lawn that they close
  in, or into one, even where two only touch at a corner. That holds for the rake, the wind, the
  hedgehog, a slumping pile and a board that's going up. Each slide, and each move of a low flight,
  goes no farther than a neighboring patch, and keeps to the lawn. Only a leaf that's falling from a
  tree goes over. The hedgehog can't walk out of such a place either.
- **Putting a board up or taking it up never loses, lifts, bags, wets or dries a leaf.** No lying
  leaf moves but those under the new board, and no low one is left in it. It never stands on the
  middle of the bag or of the hedgehog. A board that's refused changes nothing. That's all about the
  moment of the change, and not what the air does next.
- **No leaf is bagged unless it's within reach of the bag on the ground, with nothing but lawn
  between them.** That goes by where the leaf was as the step began. The reach is 6 cells for a
  lying leaf, which counts as being in the middle of its cell, and 8.5 for one that's flying low.
- **A bag that has been put down comes to rest with its middle on the lawn.** Nothing moves it from
  there until it's picked up.
- **A jump that has begun lands on its spot, which is lawn, 30 steps later.** Until then the blower
  doesn't blow, the rake isn't dragged, the bag isn't carried, and no board is put up or taken up. A
  jump never moves a board or the bag, and the rules above hold through the leap and the burst. A
  gardener who's working alone starts no jump.
- **A refused jump changes nothing in the yard, and nor does one that's asked for in mid-air.** From
  the ground, a jump is refused just when "Refusals" above says so.

The rules on low leaves and on boards rely on two things that are checked on every call: that a
lifted leaf starts its flight low and over its own stack, and that each leaf under a board that
wasn't refused has somewhere to go. If either failed, the page would panic.

The claims about closed-in spaces hold for any layout. This yard's inner walls close nothing in by
themselves, but boards can. Air and leaves go round the ends of any that don't.

### Only tested

- **The yard.** Tests check where the walls and fences stand, and which of them are solid. They
  check how much it takes to lift a leaf, given matting, shelter, dew and drying, and that the
  blower and the gusts do stir the air, which does lift and carry leaves. They also check how the
  air turns corners, how leaves fly and piles slump, and what the gusts and the hedgehog do.
- **The blower.** Tests check that it blows hard enough to lift dry leaves once the gardener has
  reached a pointer on the lawn, however the boards stand, and which side of a wall that air comes
  out on. Where to sidestep is a rule of thumb, which was only tried on boards that were drawn at
  random.
- **Walls that close nothing in.** Tests check that the blower can't be poked through such a wall,
  that the whirlwind has to go round it, and that neither a landing's puff nor a leaf that's pushed
  from under a board crosses it.
- **The rake.** Tests check what it moves, along a fence too. It's proved only that it isn't dragged
  from one press to the next, given that the page numbers them.
- **The bag.** Tests check that it does take all that it can reach, how fast, and which leaves count
  as having moved. They check that it can be carried over anything, and that the lawn which it
  slides to is the nearest. It's proved that the patches which it finds between itself and a leaf
  join the two and are all lawn, but only tested that they're those on the straight line.
- **Boards.** Tests check what a drag or a tap does, when a board is refused and why, and that its
  patches are those on the straight line. They check that the leaves under it go to the lawn beside
  it, that a leaf which comes down on it gets off, and what a windbreak or a funnel is worth.
- **Pens.** Tests check that a pen which is built in play stays calm, and that stirred air dies down
  in one, with or without a gap, so that opening it lifts no leaf. They check that a boarded-in
  whirlwind dies away, and no other does. It's proved only that its eye is never in a walled-in
  space.
- **Jumps.** Tests check how many leaves a landing throws up, where they come down, that those far
  off aren't stirred, and that the hedgehog curls up. On the page, they check that one press is one
  jump, and which reason a refusal gives. Holding a refused one down is tested to stir nothing.
- **The pale grass.** Tests check where it's pale. It's proved only that one cell's mark grows while
  it's covered, up to a limit, and never while it's bare. That the giant leaves stand out above that
  limit is tested.
- **Watch.** Tests check that the gardener, left alone, takes up the boards and bags every leaf, and
  gets a last one from round any corner.
- **The picture and the figures.** The tests open the page on a GPU, and look for leaves on the
  ground, in the air, on a tree and in the bag. They look for the gardener, the rake, the bags, the
  buildings, a lantern, a shadow, a pale shape, the hedgehog and the edges of the crowns. They also
  look for a nozzle that stops short of a wall, a blower that shows however close that is, a
  gardener who has sidestepped onto a board, a board under a tree, its outline, a bag against a
  wall, and the gardener in mid-air and crouching.
- **The controls.** Tests check the keyboard, that holding Space does just what the mouse's button
  does, and when it presses a button instead. They check that the buttons, the hint and the trees'
  bars keep off the lawn, at the usual text size. The extra line of hint for someone who's using the
  keyboard may overlap it. One test plays the first minute that's given above.
- **Notices.** Tests check that one refusal shows at a time, and that no notice takes the pointer.
  Each is a new element in a live region, but no real screen reader was tried.
- **The ending.** Tests check it, and the start of the next autumn, by the button or for someone
  who's only watching. They skip to the last leaf, and only the slow script watches a whole autumn.
- **Leaving.** Tests check when the browser asks before the page is reloaded or left. A test's tab
  always agrees to go, so closing it, and that the autumn goes on for someone who stays, were only
  tried once, in Chromium.

### Neither

Some of the picture has only been looked at: night and mist, boards by night, the streaks of wind,
the rings around the last leaves, and the meadow.

The page has only been run on a GPU that's drawn in software, so its frame rate on a real one isn't
known. Stepping the yard and listing its leaves takes about 3 ms of JavaScript a frame. A jump into
a pile of every leaf throws up some 11,000, which adds roughly 10 ms until they're down. Finding a
sidestep in a crook beside a pen can add about as much, for as long as the blower is held there.

## Where things are in the code

It's all in site/src.

| Where | What's there |
|-|-|
| rules/ | This is the world, and it draws nothing. Start with yard.stet, which takes one step of it. |
| picture/ | This draws the world, and changes nothing in it. Start with picture.stet. There are no images, since a shader cuts out each shape. |
| app.stet, readouts.stet | These lay out the page, with its buttons and figures. The figures come from report.stet. |
| controls.stet | This holds the press, and decides who gets each key and each move of the pointer. viewport.stet finds the place in the yard that's under the pointer. |
| session.stet | This runs the frames, each of which steps the yard and draws it. |
| years.stet, notices.stet, device.stet | These begin and end each autumn, show the notices, and find the GPU. |
| page_tests/ | These tests open the page, and there's a file for each subject. |

The other tests are beside the code that they check, so those of rules/jump.stet are in
rules/jump.tests. Pens have no module, but their tests are together in rules/pens.tests.

In the claims, a *room* is always a space that's walled in, which air can't leave. A *pen* there is
any part of the lawn that a leaf can't leave, so fences can close one in too.

The page uses Stet's look, icons, shortcuts, tooltips and toasts, though its styles hide a toast's
buttons. It leaves out widgets/dialog for the ending, since a modal one would shut the player out of
the yard that they've just tidied. It leaves out extra/zoomable and extra/gestures, since a drag
here works a tool, and the whole yard always fits the window.
