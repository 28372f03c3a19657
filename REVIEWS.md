# Reviews

Bugs 1 to 4 below have been fixed, and so have the refusals that covered the lawn. The owner has
decided that the rest stays as it is.

## 2027-01-09, at 5fdaacf (after the jump)

Places are in cells east and south of the yard's north-west corner. Each case starts from a fresh
page, and each bug was seen there in Chromium. Counts of leaves and speeds of wind come from taking
the same steps on the rules.

### Bugs, worst first

**1. A pen that has been blown in explodes when a board is taken up.**

- **Input.** Stand four boards in a diamond, with corners at (88, 34), (102, 48), (88, 62) and
  (74, 48). Choose Blower, point at (88, 44), and let the gardener walk in. Blow for 2 seconds, and
  let go. Choose Boards, wait 15 seconds for everything to settle, and tap (95, 55). No gust is due
  for another 25 seconds.
- **Right answer.** The board comes up and the leaves stay where they lie, as they do if the blowing
  is left out. The air is calm and no tool is at work. README.md offers boards for pens, and says
  that taking one up never lifts a leaf.
- **What it did.** A gale burst from the pen, emptied it, and stripped the lawn outside for some 30
  cells. Nearly 600 leaves were blown into the bag, and the sweetgum's pale shape was uncovered. About
  8,500 leaves took off, against none without the blowing. The wind reached 180 cells a second, where
  the blower's jet is 105.
- A quarter of a second's blowing is enough to put 2,300 leaves in the air. After 20 seconds' blowing,
  the gale was still going 10 seconds later. It still happens after a wait of five minutes, and in a
  square pen. It doesn't after jumping in the pen, or closing it during a gust.

**2. Space often doesn't work the tool, and can hand the yard back to the gardener.**

- **Input.** (a) Click Jump, point at (100, 40), and press Space. (b) Point there, press 2, and hold
  Space. (c) With the keyboard alone, press 3, hold Space, and then hold the right arrow. (d) Click
  Watch, press 1, point at (100, 50), and hold Space for half a second.
- **Right answer.** A jump, the rake, the bag and the blower. README.md says that the gardener follows
  the pointer or the arrow keys, and that "holding Space is the same as a press". The ticket says
  that a press "by pointer or Space" makes a jump.
- **What it did.** In (a), (b) and (c), Space was ignored, and a reload afterward wasn't asked about.
  In (d) it chose Watch again, and the gardener went back to working alone. It does work straight
  after a click in the yard, an arrow key, or the key 5 or 6.

### For the owner to decide

- **Refusals cover the lawn and take the presses meant for it.** On a phone of 360 by 740, one
  "A jump has to land on the lawn" lies across the lawn for 3 seconds, and a tap there doesn't reach
  the yard. Each refused press adds another, so six quick taps hide half the lawn. With a mouse, one
  that's under the pointer stays, and was still there after 10 seconds. Should there be just one at a
  time, that lets presses through?
- **A jump can burst less than the ticket's fifth.** README.md says so, and puts the rules on walls
  and dampness first. Is that what you want?
  - It happens in ordinary play beside a stone wall, in 5 of 1,400 presses at random spots. A jump to
    (72.9, 62.01), as the autumn begins, threw up 15 of the 138 leaves within 6 cells.
  - A jump to (64, 59) threw up none of 186 that lay just behind the long wall.
  - In a pen of 2 cells by 2, none of 32 dry leaves took off. In one of 4 by 2, none of 64 did at a
    dampness of 45, out of a sodden 60. Pens of 4 by 4 or 2 by 6, and five tight spots in the yard's
    own corners, were fine even when sodden.
- **The proof that a walled-in space stays still hardly ever applies in play.** It needs air with no
  flow and no pressure at all. Eight pens, closed from 1 to 50 seconds into an autumn, never got to
  that in the next two minutes. No harm was seen: their wind stayed under a cell a second through the
  gusts. README.md now says what's proved.

### Tried, with nothing found

- Fourteen autumns of 400 random moves with every tool, including about 1,000 jumps and 400 boards,
  on and off the lawn. None panicked, and Watch then bagged all 100,000 leaves in each.
- Watch alone in years 1 to 8, which took 8:11 to 8:42 and found all five shapes. A last leaf on each
  of the 782 cells that touch a wall, a fence, a trunk or the shed.
- The rest of those 1,400 presses, half by day and half in the night's dew. Each one that wasn't
  refused burst enough leaves.
- Pictures of a jump by night, under a tree, and on a phone that's on its side.

No real phone or GPU was tried.

## 2027-01-09, at 9759f08 (a second look, at the same code)

This looked where the review above didn't: boards that meet, the keys and the pointer used together,
long sessions, and the browser itself. Places and counts are as they are there, and each bug was
seen on a fresh page in Chromium. The two bugs above are still open.

### Bugs, worst first

**3. The gardener ignores the pointer while Space is held, so a board that's being drawn takes one up.**

- **Input.** Choose Boards, and drag a board from (88, 40) to (88, 56). (a) Point at (90, 48), hold
  Space, move the mouse to (112, 48), and let Space go. (b) Then press 2, point at (20, 52), hold
  Space, and move the mouse to (62, 52).
- **Right answer.** In (a), a second board stands against the first, and two are spare. In (b), the
  rake clears a path. Both happen if the mouse's button is held in place of Space. README.md says
  that the gardener follows the pointer, and that "holding Space is the same as a press".
- **What it did.** In (a), no board went up, **the first one was taken up**, and four were spare. In
  (b), the gardener and the rake stood still, and nothing was raked.
- This isn't bug 2, since here Space is heard, and the arrow keys do steer.

**4. The blower goes dead where two boards meet at a narrow angle.**

- **Input.** Stand a V of two boards, from (83, 51) to (105, 33) and from (83, 51) to (105, 45).
  Choose Blower, point at (89, 75), and let the gardener stop. Point at (90, 38), which is open lawn.
  The gardener stops on a board, facing north. Hold for 3 seconds.
- **Right answer.** It blows. README.md says that from on top of a wall it blows the side that's
  faced, and that it "always moves air once the gardener has reached a pointer on the lawn". The
  ticket on the blower (42b40b7) made that a must, "wherever the gardener has come from".
- **What it did.** Nothing stirred, no blower was drawn, and the wind was no faster than with the
  button up. It stayed dead with the pointer moved on to (90, 35). At (90, 30) it blows, and some
  6,500 leaves take off.
- It also leads to bug 1, with no pen built. Choose Boards, wait 10 seconds, and tap (101, 35). About
  280 leaves take off, against none without the blowing.
- Of some 130,000 random stances close to boards, it was dead or too weak to lift a leaf in 3 with
  one board, 125 with two and 740 with up to four. With no board, it was in none.

### For the owner to decide

- **A corner can look shut and be open.** Stand boards from (71, 35) to (87, 46.5), from (90.5, 46.5)
  to (99, 29), and from there back to (71, 35). At the south corner their dark outlines touch, but
  the rules have a gap of 2 cells. One stroke of the rake took about 600 of the pen's 2,000 leaves
  through it. With the second board begun at (89, 46.5), it took none. Should boards that are drawn
  touching hold?
- **A player with only a keyboard can't see where a jump will land,** or where a board's tap will
  fall. The arrows move a point up to 11 cells from the gardener, and nothing marks it.
- **On a phone, the ending covers some of what was uncovered.** At 360 by 640 it lies over about a
  quarter of the lawn, with most of the maple's pale shape. Only starting the next autumn removes it.

### Tried, with nothing found

- Watch alone in years 9 to 69, which took 7:52 to 9:42 and found all five shapes. Two whole autumns
  in a row on a phone-sized page, with no error, and a heap of 11 MB at both endings.
- Three yards left idle for 60 to 90 minutes, and three raked into one pile of 50,000 to 70,000
  leaves. The hedgehog never stuck in the idle ones, and Watch then finished all six.
- Hopping the bag to the deepest spot with presses of 1 to 70 steps. The best bagged 10,422 in a
  minute, under the ticket's 15,000.
- 40,000 leaves dropped over boards that cross in the middle of the yard. Each was off within 3 seconds.
- A drag that's let go over a button, cancelled by Escape, or held while the right button is pressed
  or the phone is turned. A number key with Shift, as on a French keyboard.
- A crash of Chromium's GPU process, after which the autumn went on. After a second, Chromium
  withheld WebGPU, and the page said that it needs it.

No real phone or GPU was tried, and no browser but Chromium.
