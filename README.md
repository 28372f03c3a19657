# The Last Leaves of Autumn

A fenced yard under five trees, with a hundred thousand leaves to gather. It's drawn in the browser
by WebGPU. Every leaf is simulated, and lies in a stack of its cell. Air peels off the top ones and
hands them downwind, piles shelter what's behind them, and fences collect drifts. Wet leaves mat
together, and each night's dew glues the bottom layers down again. About once a minute a gust comes
through with a whirlwind in it. Under it all, the grass has gone pale where leaves lay longest, and
five giant leaf shapes are waiting to be uncovered. Mind the hedgehog.

The gardener follows the pointer, or the arrow keys, and holding Space is the same as a press. Only
someone who has moved to a button with Tab presses that button with Space, until they use a number
key or an arrow, or move or press the pointer. While Space is held, the mouse and the arrows both
steer. A press ends only when whatever began it is let go, and a finger that lands meanwhile is
ignored. Choose with the buttons, or the keys 1 to 6:

- **Blower.** Hold to blow, and sweep from side to side. Wet leaves hang on until the air dries them.
  From on top of a wall or a trunk, it blows the side that's faced, and along a wall, the nearer
  side. Close up to one, the nozzle is held short and the air spreads along the near side. It's held
  short at the yard's outer fence too. From behind the shed, the air comes round the nearest corner,
  though it may stir nothing if the pointer is off the lawn there.

  A scrap of lawn that's caught between boards isn't the side that's faced, unless the pointer is in
  it. There, or wherever the jet would be too cramped to lift a dry leaf, as it is right up against
  the outer fence, the gardener moves up to 8 cells while blowing, and then goes back. That never
  takes the air from the ground outside a pen into it. **The limit:** a piece of lawn that's cut off
  and has under 24 cells, such as 4 by 4, is too tight for the blower. With the pointer in one, it
  may blow the lawn nearby, or do nothing.
- **Rake.** Drag to push leaves along, wet or dry. A big load is slow.
- **Bag.** Press to carry it, and let go to put it down. It has to be fed: leaves that are raked or
  blown into its reach, or fall or slump there, go in at once. Those that were already lying there,
  and haven't moved since, go in at 100 a second in all, which is quick enough for a few strays. It
  takes nothing from behind a wall, a fence, a board, a trunk or the shed. If it's let go on one of
  those, it slides to the nearest lawn, and is drawn squashed against it on the side that it takes
  from. Each full one goes out to the lane.
- **Watch.** The gardener takes up any boards, and then does the whole yard alone, in eight to ten
  minutes. That also begins if a visitor does nothing for the first few seconds.
- **Boards.** There are four, for funnels, windbreaks and pens, and each autumn begins with none up.
  Drag to mark a straight line of up to 30 cells, and let go to stand a board on it. An outline
  shows the line, and whether it would be refused. A drag does nothing if it's ended by another
  choice or cancelled, as it is by Escape. One of under 4 cells is a tap, which takes up the nearest
  board within 3 cells of where it began. The button shows how many are spare.
- **Jump.** Press, and the gardener leaps to that spot, over anything between, and lands half a second
  later. One press is one jump, however long it's held, and a press in mid-air does nothing. A jump
  that has begun always lands, and no tool works until it has. It's refused if the spot isn't on the
  lawn, or is within 6 cells of the middle of the bag or of the hedgehog. The page then says why, and
  nothing changes. On Watch, the gardener starts no jump.

A standing board is a solid wall to the air, the leaves, the tools and the hedgehog, though the
gardener steps over it. A whirlwind that's boarded in dies away, and so does one that has a board
put on its eye. A board stands only on the lawn, and meets whatever else is on its line with no gap.
A fence there still lets air through. Where two boards cross or overlap, the place is solid until
both are taken up. Leaves that lie or fly low where one goes up are pushed to the nearest lawn beside
it, along its length if need be. To the bag, those have moved, but leaves that a board only hid from
it haven't. A board is refused if none is spare, if none of it is on the lawn, if it would stand on
the hedgehog or the middle of the bag, or if leaves under it have nowhere to go. The page then says
why, and nothing changes.

A pen has no roof, so air that's blown into one escapes upward, and dies down as it does on the open
lawn. Five seconds after the blower, a jump or a gust last stirred the air, taking up a board lets in
no more than the day's breeze.

A landing makes a puff of air, and the leaves that lie within 6 cells burst up and outward on it, and
flutter down all around. Within a second, at least a fifth of them have taken off, or 250 if that's
fewer, and usually nearly all. Any that fly into the bag's reach go in. The hedgehog curls up if it's
within 9 cells. The gardener crouches on the spot for a quarter of a second, but can already work or
jump again. A tool that's held down in mid-air starts on landing, and a board's drag or tap that's
let go there puts nothing up and takes nothing up.

The puff is a wind like any other: it has to beat a leaf's dampness, and doesn't go through a wall
or a board. **Those two rules outrank the fifth.** It's strong enough for sodden leaves, and it gets
through a fence, and round a corner within the 6 cells. But leaves that are behind a wall stay where
they are. So do any in a pen of 2 cells by 2, where no air can move, and very wet ones may in a tight
corner, where it can't get up to speed.

One refusal shows at a time. A new one replaces the last, and goes three seconds later. The pointer
goes through every notice to the yard, and a screen reader announces each one.

There's no way to lose. A gust is a setback and not a deadline: whatever isn't bagged by then may be
scattered again. Once every leaf is bagged, you can start another autumn.

An autumn isn't saved, so the browser asks before the page is reloaded, closed or left. It asks from
the player's first press in the yard that autumn, by pointer or by Space, until every leaf is bagged.
Someone who has only watched is never asked. A phone may not ask at all.

    stet run                  # serves it at http://127.0.0.1:8080
    stet prove                # proves the claims
    stet test                 # runs the tests, which take about 20 minutes
    slow/whole_autumn.sh      # watches the page through to its ending

## The rules that it keeps

These are proved. Most are claims on the types in [leaves.stet](site/src/rules/leaves.stet),
[air.stet](site/src/rules/air.stet) and [yard.stet](site/src/rules/yard.stet). The last of those are
about a whole step of the yard, so they also cover a tool or a kind of weather that's added later.
A *step* is a sixtieth of a second. The air and the walls are kept in *patches*, of 2 cells by 2.

- **Each tree's 20,000 leaves are all on its branches, in the yard or in a bag.** Every single leaf
  is in exactly one place, and none gets out of a bag or back onto its tree. None lies in a wall, a
  fence or a board. The counts that the page is given are the true ones, and it's told of the ending
  just when no leaf is left on a tree or in the yard.
- **A leaf lifts only when it's uppermost and the wind beats its dampness.** Nothing else takes a
  leaf from the ground into the air, not even a jump. The wind is the yard's own, in the leaf's
  patch, in cells a second. The dampness runs from 0 to a sodden 60, and is what the leaf began that
  step with. No step dries a leaf by more than 2. Raking and bagging take leaves from the top too,
  but need no wind.
- **A standing board is a wall, and the yard's own walls and fences never change.** The walls that
  the air and the leaves meet are always the yard's own, and the lawn under each standing board. A
  board is on an unbroken row of patches from one of its ends to the other. So each rule here about
  walls holds for boards too. There are never more than four.
- **No air blows through a solid wall.** The flow through every side of a wall is always zero. A
  walled-in space whose air is perfectly still stays so, unless the gardener is in it or on top of a
  wall. That goes by where the gardener stood before any step to make room for the blower. But a pen
  that's built in play traps a trace of the breeze, so it's hardly ever perfectly still. That such a
  pen stays calm, and that stirred air dies down, are only tested.
- **No low leaf crosses a wall or a fence.** A leaf that's lying or flying lower than the walls
  never gets out of a part of the lawn that they close in, or into one, even where two only touch
  at a corner. That holds for the rake, the wind, the hedgehog, a slumping pile and a board that's
  going up. Each slide, and each move of a low flight, goes no farther than a neighboring patch, and
  keeps to the lawn. Only a leaf that's falling from a tree goes over. The hedgehog can't walk out of
  such a place either.
- **Putting a board up or taking it up never loses, lifts, bags, wets or dries a leaf.** No lying
  leaf moves but those under the new board, and no low one is left in it. It never stands on the
  middle of the bag or of the hedgehog. A board that's refused changes nothing. That's all about the
  moment of the change, and not what the air does next.
- **No leaf is bagged unless it's within reach of the bag on the ground, with nothing but lawn
  between them.** That goes by where the leaf was as the step began. The bag reaches 6 cells from its
  middle for a lying leaf, which counts as being in the middle of its cell, and 8.5 for one that's
  flying low.
- **A bag that has been put down comes to rest with its middle on the lawn.** Nothing moves it from
  there until it's picked up.
- **A jump never loses a leaf or makes one, and never moves a board or the bag.** The rules above
  hold through the leap and the burst.
- **A refused jump changes nothing in the yard, and nor does one that's asked for in mid-air.** From
  the ground, it's refused just if the spot isn't on the lawn, or is within 6 cells of the middle of
  the bag or of the hedgehog.
- **A jump that has begun lands on its spot, which is lawn, half a second (30 steps) later.** Until
  then the blower doesn't blow, the rake isn't dragged, the bag isn't carried, and no board is put up
  or taken up. A gardener who's working alone starts no jump.

The rules on low leaves and on boards rely on two things that are checked on every call: that a
lifted leaf starts its flight low and over its own stack, and that each leaf under a board that
wasn't refused has somewhere to go. If either failed, the page would panic.

The claims about closed-in spaces hold for any plan. This yard's inner walls close nothing in by
themselves, but boards can. Air and leaves go round the ends of any that don't.

These are only tested:

- What a drag or a tap does, when a board is refused and why, and that its patches are those on the
  straight line. That the leaves under it go to the lawn beside it, and never across a wall or a
  board which doesn't close a space in.
- That stirred air dies down in a pen, with or without a gap, so that opening one lifts no leaf.
- That a boarded-in whirlwind dies away, and no other does. It's proved only that its eye is never
  in a walled-in space.
- That a leaf which comes down on a board gets off it, and what a windbreak or a funnel is worth.
- How many leaves a landing throws up, where they come down, and that those far off aren't stirred.
  That its puff doesn't cross a wall which closes nothing in, and that the hedgehog curls up.
- That one press on the page is one jump, that holding a refused one down stirs nothing, and which
  reason the page gives.
- How fast the bag takes leaves, and which of them count as having moved.
- That the blower blows hard enough to lift dry leaves once the gardener has reached a pointer on the
  lawn, however the boards stand, and which side of a wall that air comes out on. Where the gardener
  steps to goes by a rule of thumb, which was only tried on boards that were drawn at random.
- That the blower can't be poked through a wall which doesn't close a space in. The whirlwind goes
  by the same line of sight, and has to go round such a wall.
- What the rake moves, along a fence too. It's proved only that it isn't dragged from one press to
  the next, given that the page numbers them.
- That the bag does take all that it can reach, and that the patches which it finds between itself
  and a leaf are those on the straight line. It's proved that they join the two, and are all lawn.
- That the lawn which the bag slides to is the nearest, and that it can be carried over anything.
- That the blower and the gusts do stir the yard's air, and that it does lift and carry leaves.
- Where the walls and fences stand, and which of them are solid.
- How much it takes to lift a leaf: matting, shelter behind piles and fences, dew and drying.
- How the air turns corners, how leaves fly and piles slump, the gusts, and the hedgehog.
- Where the grass is pale. It's proved only that one cell's mark grows while it's covered, up to a
  limit, and never while it's bare. That the giant leaves stand out above that limit is tested.
- That the gardener, left alone, takes up the boards and bags every leaf, and gets a last one from
  round any corner.
- The picture, and how the page shows its figures. The tests open the page on a GPU, and look for
  leaves on the ground, in the air, on a tree and in the bag, for the gardener, the rake, the bags,
  the buildings, a lantern, a shadow, a pale shape, the hedgehog, a nozzle that stops short of a
  wall, a blower that shows however close that is, a gardener who has stepped onto a board, a board
  under a tree, its outline, a bag against a wall, the edges of the crowns, and the gardener in
  mid-air and crouching.
- That holding Space does just what the mouse's button does, and when it presses a button instead.
- That one refusal shows at a time, and that no notice takes the pointer. Each is a new element in a
  live region, but no real screen reader was tried.
- The keyboard, and that the buttons, the hint and the trees' bars keep off the lawn, at the usual
  text size. The extra line of hint for someone who's using the keyboard may overlap it.
- The ending and the start of the next autumn, by the button or for someone who's only watching.
  Those tests skip to the last leaf, and only the slow script watches the page for a whole autumn.
- When the browser asks before the page is reloaded or left. A test's tab always agrees to go, so
  closing it, and that the autumn goes on for someone who stays, were only tried once, in Chromium.

Some of the picture has only been looked at: night and mist, boards by night, the streaks of wind,
the rings around the last leaves, and the meadow. It has only been run on a GPU that's drawn in
software, so its frame rate on a real one isn't known. Stepping the yard and listing its leaves
takes about 3 ms of JavaScript a frame. A jump into a pile of every leaf throws up some 11,000,
which adds roughly 10 ms until they're down. Finding where to stand in a crook beside a pen can add
about as much, for as long as the blower is held there.

## The code

It's all in site/src.

- rules/ is the world, and draws nothing. Start with yard.stet, which takes one step of it.
- picture/ draws it, and changes nothing in it. Start with picture.stet. There are no images: each
  shape is cut out by a shader.
- session.stet runs the two, and app.stet and readouts.stet are the controls and figures.

The page uses Stet's look, icons, shortcuts, tooltips and toasts, though its styles hide a toast's
buttons. It leaves out widgets/dialog for the ending, since a modal one would shut the player out of
the yard that they've just tidied. It leaves out extra/zoomable and extra/gestures, since a drag here
works a tool, and the whole yard always fits the window.
