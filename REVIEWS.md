# Reviews

## 2027-01-09, at 5fdaacf (after the jump)

Places are in cells east and south of the yard's north-west corner. Each case starts from a fresh
page, and each bug was seen there in Chromium. Counts of leaves and speeds of wind come from taking
the same steps on the rules.

### Bugs, worst first

**1. A pen that has been blown in explodes when a board is taken up.**

- **Input.** Stand four boards in a diamond, with corners at (88, 34), (102, 48), (88, 62) and
  (74, 48). Choose Blower, point at (88, 44), and let the gardener walk in. Blow for 2 seconds, and
  let go. Choose Boards, wait 15 seconds for everything to settle, and tap (95, 55). No gust is due
  for another 25 seconds.
- **Right answer.** The board comes up and the leaves stay where they lie, as they do if the blowing
  is left out. The air is calm and no tool is at work. README.md offers boards for pens, and says
  that taking one up never lifts a leaf.
- **What it did.** A gale burst from the pen, emptied it, and stripped the lawn outside for some 30
  cells. Nearly 600 leaves were blown into the bag, and the sweetgum's pale shape was uncovered. About
  8,500 leaves took off, against none without the blowing. The wind reached 180 cells a second, where
  the blower's jet is 105.
- A quarter of a second's blowing is enough to put 2,300 leaves in the air. After 20 seconds' blowing,
  the gale was still going 10 seconds later. It still happens after a wait of five minutes, and in a
  square pen. It doesn't after jumping in the pen, or closing it during a gust.

**2. Space often doesn't work the tool, and can hand the yard back to the gardener.**

- **Input.** (a) Click Jump, point at (100, 40), and press Space. (b) Point there, press 2, and hold
  Space. (c) With the keyboard alone, press 3, hold Space, and then hold the right arrow. (d) Click
  Watch, press 1, point at (100, 50), and hold Space for half a second.
- **Right answer.** A jump, the rake, the bag and the blower. README.md says that the gardener follows
  the pointer or the arrow keys, and that "holding Space is the same as a press". The ticket says
  that a press "by pointer or Space" makes a jump.
- **What it did.** In (a), (b) and (c), Space was ignored, and a reload afterward wasn't asked about.
  In (d) it chose Watch again, and the gardener went back to working alone. It does work straight
  after a click in the yard, an arrow key, or the key 5 or 6.

### For the owner to decide

- **Refusals cover the lawn and take the presses meant for it.** On a phone of 360 by 740, one
  "A jump has to land on the lawn" lies across the lawn for 3 seconds, and a tap there doesn't reach
  the yard. Each refused press adds another, so six quick taps hide half the lawn. With a mouse, one
  that's under the pointer stays, and was still there after 10 seconds. Should there be just one at a
  time, that lets presses through?
- **A jump can burst less than the ticket's fifth.** README.md says so, and puts the rules on walls
  and dampness first. Is that what you want?
  - It happens in ordinary play beside a stone wall, in 5 of 1,400 presses at random spots. A jump to
    (72.9, 62.01), as the autumn begins, threw up 15 of the 138 leaves within 6 cells.
  - A jump to (64, 59) threw up none of 186 that lay just behind the long wall.
  - In a pen of 2 cells by 2, none of 32 dry leaves took off. In one of 4 by 2, none of 64 did at a
    dampness of 45, out of a sodden 60. Pens of 4 by 4 or 2 by 6, and five tight spots in the yard's
    own corners, were fine even when sodden.
- **The proof that a walled-in space stays still hardly ever applies in play.** It needs air with no
  flow and no pressure at all. Eight pens, closed from 1 to 50 seconds into an autumn, never got to
  that in the next two minutes. No harm was seen: their wind stayed under a cell a second through the
  gusts. README.md now says what's proved.

### Tried, with nothing found

- Fourteen autumns of 400 random moves with every tool, including about 1,000 jumps and 400 boards,
  on and off the lawn. None panicked, and Watch then bagged all 100,000 leaves in each.
- Watch alone in years 1 to 8, which took 8:11 to 8:42 and found all five shapes. A last leaf on each
  of the 782 cells that touch a wall, a fence, a trunk or the shed.
- The rest of those 1,400 presses, half by day and half in the night's dew. Each one that wasn't
  refused burst enough leaves.
- Pictures of a jump by night, under a tree, and on a phone that's on its side.

No real phone or GPU was tried.
