// The open bag, which swallows whatever is raked or blown into its mouth, but only nibbles at the
// leaves that it was put down on. Each time it fills, it's tied up and put out in the lane, and an
// empty one takes its place.
import shading { Vec2, vec2 }
import ./dice { Dice }
import ./flight
import ./gardener { Gardener }
import ./grid { Cell }
import ./leaves { Leaf, Leaves, keeps_pens }
import ./plan { Plan, has_lawn }
import ./timing { steps_per_second }

pub const capacity = 4000
pub const radius: F32 = 6

// A jet fans its leaves out, so the bag also catches those that fly close by its rim.
const catching_radius: F32 = 8.5

// Its middle is kept this many cells in from the grid's edge, so that none of it hangs over.
const margin = vec2(7, 7)

const nibbles_per_second = 100

// For each cell around the bag, the bottom of the stack that has lain there since it was put down.
type Unmoved = Map<Cell, List<Leaf>>

// `raised` goes from 0 on the ground to 1 in the gardener's hands. `unmoved` is none until the bag
// is down. `appetite` is the part of a nibble that's left over from the last step, in sixtieths.
pub data Bag { at: Vec2, raised: F32 = 0, unmoved: Unmoved? = none, appetite: Int = 0 }
  where 0 <= raised <= 1 and 0 <= appetite < steps_per_second

// The nearest place to a point that the bag can be carried to.
pub fn within_margin(point: Vec2) -> Vec2 { point.max(margin).min(grid.extent - margin) }

// These come from the leaves' own record, so the bags can't disagree with it.
pub fn full_bags(all: Leaves) -> Size { all.in_bags.size / capacity }

pub fn in_open_bag(all: Leaves) -> Size { all.in_bags.size % capacity }

// Whether each leaf that has been bagged since `before` was then within reach of this bag, which is
// on the ground.
pub spec fn takes_only_in_reach(open: Bag, before: Leaves, after: Leaves) -> Bool {
  every k in before.in_bags.size..after.in_bags.size {
    open.raised == 0 and is_in_reach(open.at, before, after.in_bags[k])
  }
}

// Whether a leaf is lying within 6 cells of a point, or flying low within 8.5, with nothing but
// lawn between them.
spec fn is_in_reach(middle: Vec2, all: Leaves, leaf: Leaf) -> Bool {
  (any cell in 0..grid.cell_count {
    all.stacks[cell].has(leaf) and is_cell_in_reach(middle, all.plan, cell)
  })
    or any flier in all.aloft {
      flier.leaf == leaf
        and not flier.flight.is_above_walls()
        and (flier.flight.at - middle).length() <= 8.5
        and all.plan.is_all_lawn(middle, flier.flight.at)
    }
}

spec fn is_cell_in_reach(middle: Vec2, layout: Plan, cell: Cell) -> Bool {
  (grid.center(cell) - middle).length() <= 6 and layout.is_all_lawn(middle, grid.center(cell))
}

pub fn Bag.step(edit self, edit all: Leaves, edit dice: Dice, holder: Gardener) {
  claim keeps_pens(old all, all)
  claim takes_only_in_reach(self, old all, all)

  // A bag that's let go keeps sinking until it's down, and then it's on the lawn, and stays put.
  claim holder.is_using(:bag) or @raised == 0 or @raised <= old @raised - 0.06
  claim if @raised == 0 and has_lawn(all.plan) { all.plan.is_lawn(grid.cell_at(@at)) }
  claim if not holder.is_using(:bag) and all.plan.is_lawn(grid.cell_at(old @at)) {
    identical(@at, old @at)
  }

  if holder.is_using(:bag) {
    @raised = min(@raised + 0.15, 1)
    @at = @at.mix(within_margin(holder.hand), 0.25)
  } else {
    @sink(all.plan)
  }

  if @raised == 0 {
    @note_unmoved(all)
    @swallow(edit all, edit dice)
  } else {
    @unmoved = none
  }
}

// Leaves only come and go at the top of a stack, so those that haven't moved are all at its bottom.
fn Bag.note_unmoved(edit self, all: Leaves) {
  if edit @unmoved is some(unmoved) {
    for cell, edit bottom in unmoved {
      bottom.truncate(all.stacks[cell].common_prefix(bottom).size)
    }
  } else {
    var found = Unmoved()
    grid.each_cell_near(@at, radius, cell => found[cell] = all.stacks[cell])
    @unmoved = found
  }
}

// How many leaves at the top of a stack have come there since the bag was put down.
fn Bag.newcomers(self, all: Leaves, cell: Cell) -> Int {
  all.depth(cell) - (@unmoved?.get(cell)?.size else 0)
}

// If it's over a wall or the like, it slides to the nearest lawn on its way down.
fn Bag.sink(edit self, layout: Plan) {
  lower = max(@raised - 0.06, 0)
  if not layout.is_lawn(grid.cell_at(@at)) and layout.nearest_lawn(@at) is some(lawn) {
    @at = if lower == 0 { lawn } else { lawn.mix(@at, lower / @raised) }
  }

  @raised = lower
}

fn Bag.swallow(edit self, edit all: Leaves, edit dice: Dice) {
  proved require @raised == 0
  claim takes_only_in_reach(self, old all, all)

  for slot in reverse 0..all.aloft.size {
    invariant takes_only_in_reach(self, old all, all) and lies_as_before(old all, all)
    invariant slot <= all.aloft.size
    invariant every k in 0..slot { identical(all.aloft[k], (old all.aloft)[k]) }

    (at, height) = (all.aloft[slot].flight.at, all.aloft[slot].flight.height)
    if height < flight.wall_height
        and (at - @at).length() < catching_radius
        and all.plan.is_all_lawn(@at, at) {
      all.land(slot)
      all.bag(grid.cell_at(at))
    }
  }

  // A deep stack goes in faster.
  var stale = List<Cell>()
  grid.each_cell_near(@at, radius, cell => {
    invariant takes_only_in_reach(self, old all, all) and lies_as_before(old all, all)
    invariant every one in stale { is_cell_in_reach(@at, (old all.plan), one) }

    if all.depth(cell) == 0 or not all.plan.is_all_lawn(@at, grid.center(cell)) { return }
    for _ in 0..=all.depth(cell) / 12 {
      invariant takes_only_in_reach(self, old all, all) and lies_as_before(old all, all)

      if @newcomers(all, cell) > 0 and dice.chance(0.4) { all.bag(cell) }
    }

    if @newcomers(all, cell) == 0 { stale.push(cell) }
  })

  // The deepest are nibbled first, so that no hole is dug for the rest of a pile to slump into.
  appetite = @appetite + nibbles_per_second
  for _ in 0..appetite / steps_per_second {
    invariant takes_only_in_reach(self, old all, all) and lies_as_before(old all, all)

    if stale.max_by(cell => all.depth(cell)) is some(deepest) { all.bag(deepest) }
  }

  @appetite = appetite % steps_per_second
}

// Whether each leaf that's on the ground is where it was.
spec fn lies_as_before(before: Leaves, now: Leaves) -> Bool {
  identical(now.plan, before.plan) and every cell in 0..grid.cell_count {
    every leaf in now.stacks[cell] { before.stacks[cell].has(leaf) }
  }
}
