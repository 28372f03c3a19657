// The open bag, which swallows whatever is raked or blown into its mouth. Each time it fills, it's
// tied up and put out in the lane, and an empty one takes its place.
import shading { Vec2, vec2 }
import ./dice { Dice }
import ./flight
import ./gardener { Gardener }
import ./grid
import ./leaves { Leaf, Leaves, keeps_pens, leaf_count }
import ./plan { Plan, has_lawn }

pub const capacity = 4000
pub const most_bags = leaf_count / capacity
pub const radius: F32 = 6

// A jet fans its leaves out, so the bag also catches those that fly close by its rim.
const catching_radius: F32 = 8.5

// `raised` goes from 0 on the ground to 1 in the gardener's hands.
pub data Bag { at: Vec2, raised: F32 = 0 } where 0 <= raised <= 1

// These come from the leaves' own record, so the bags can't disagree with it.
pub fn full_bags(all: Leaves) -> Size { all.in_bags.size / capacity }

pub fn in_open_bag(all: Leaves) -> Size { all.in_bags.size % capacity }

// Whether each leaf that has been bagged since `before` was then within reach of this bag, which is
// on the ground.
pub spec fn takes_only_in_reach(open: Bag, before: Leaves, after: Leaves) -> Bool {
  every k in before.in_bags.size..after.in_bags.size {
    open.raised == 0 and is_in_reach(open.at, before, after.in_bags[k])
  }
}

// Whether a leaf is lying within 6 cells of a point, or flying low within 8.5, with nothing but
// lawn between them.
spec fn is_in_reach(middle: Vec2, all: Leaves, leaf: Leaf) -> Bool {
  (any cell in 0..grid.cell_count {
    all.stacks[cell].has(leaf)
      and (grid.center(cell) - middle).length() <= 6
      and all.plan.is_all_lawn(middle, grid.center(cell))
  })
    or any flier in all.aloft {
      flier.leaf == leaf
        and not flier.flight.is_above_walls()
        and (flier.flight.at - middle).length() <= 8.5
        and all.plan.is_all_lawn(middle, flier.flight.at)
    }
}

pub fn Bag.step(edit self, edit all: Leaves, edit dice: Dice, holder: Gardener) {
  claim keeps_pens(old all, all)
  claim takes_only_in_reach(self, old all, all)

  // A bag that's let go keeps sinking until it's down, and then it's on the lawn, and stays put.
  claim holder.is_using(:bag) or @raised == 0 or @raised <= old @raised - 0.06
  claim if @raised == 0 and has_lawn(all.plan) { all.plan.is_lawn(grid.cell_at(@at)) }
  claim if not holder.is_using(:bag) and all.plan.is_lawn(grid.cell_at(old @at)) {
    identical(@at, old @at)
  }

  if holder.is_using(:bag) {
    @raised = min(@raised + 0.15, 1)
    @at = @at.mix(holder.hand.max(vec2(7, 7)).min(grid.extent - vec2(7, 7)), 0.25)
  } else {
    @sink(all.plan)
  }

  if @raised == 0 { @swallow(edit all, edit dice) }
}

// If it's over a wall or the like, it slides to the nearest lawn on its way down.
fn Bag.sink(edit self, layout: Plan) {
  lower = max(@raised - 0.06, 0)
  if not layout.is_lawn(grid.cell_at(@at)) and layout.nearest_lawn(@at) is some(lawn) {
    @at = if lower == 0 { lawn } else { lawn.mix(@at, lower / @raised) }
  }

  @raised = lower
}

fn Bag.swallow(self, edit all: Leaves, edit dice: Dice) {
  proved require @raised == 0
  claim takes_only_in_reach(self, old all, all)

  for slot in reverse 0..all.aloft.size {
    invariant takes_only_in_reach(self, old all, all) and lies_as_before(old all, all)
    invariant slot <= all.aloft.size
    invariant every k in 0..slot { identical(all.aloft[k], (old all.aloft)[k]) }

    (at, height) = (all.aloft[slot].flight.at, all.aloft[slot].flight.height)
    if height < flight.wall_height
        and (at - @at).length() < catching_radius
        and all.plan.is_all_lawn(@at, at) {
      all.land(slot)
      all.bag(grid.cell_at(at))
    }
  }

  // A deep stack goes in faster.
  grid.each_cell_near(@at, radius, cell => {
    invariant takes_only_in_reach(self, old all, all) and lies_as_before(old all, all)

    if all.depth(cell) == 0 or not all.plan.is_all_lawn(@at, grid.center(cell)) { return }
    for _ in 0..=all.depth(cell) / 12 {
      invariant takes_only_in_reach(self, old all, all) and lies_as_before(old all, all)

      if dice.chance(0.4) { all.bag(cell) }
    }
  })
}

// Whether each leaf that's on the ground is where it was.
spec fn lies_as_before(before: Leaves, now: Leaves) -> Bool {
  identical(now.plan, before.plan) and every cell in 0..grid.cell_count {
    every leaf in now.stacks[cell] { before.stacks[cell].has(leaf) }
  }
}
