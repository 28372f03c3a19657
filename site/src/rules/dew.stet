// How leaves get wet and dry out. Damp rises from the grass into the bottom layers of each stack.
import ./dice { Dice }
import ./grid { Cell }
import ./grip { Dampness }
import ./leaves { Leaves, dries_at_most, keeps_pens }
import ./uniqueness { has_no_leaf_twice }

// Each stack is looked at once in this many steps, and its leaves change by one each time.
const steps_per_round = 24

const glued_layers = 3

// Under this many leaves, the sun never dries the bottom of a stack.
const shading_depth = 5

// How damp a leaf will get if it stays where it is. `dew` runs from 0 to 1.
fn settled_dampness(level: Size, depth: Size, dew: F32) -> Dampness {
  if level >= glued_layers { return (dew * 9).to_int_clamped(0, grip.sodden) }
  soaking = if depth - level > shading_depth { max(dew, 0.7) } else { dew }
  (soaking * F32(grip.sodden - level * 12)).to_int_clamped(0, grip.sodden)
}

// Changes each leaf of a stack by no more than `most`.
fn weather(edit all: Leaves, cell: Cell, dew: F32, most: i8) {
  require most > 0
  claim dries_at_most(old all, all, most)
  claim every leaf in 0..leaves.leaf_count {
    all.stacks[cell].has(leaf) or all.dampness[leaf] == (old all.dampness)[leaf]
  }

  proof has_no_leaf_twice(all)
  depth = all.depth(cell)
  for level in 0..depth {
    invariant dries_at_most(old all, all, most)
    invariant every leaf in 0..leaves.leaf_count {
      all.stacks[cell][..level].has(leaf) or all.dampness[leaf] == (old all.dampness)[leaf]
    }

    leaf = all.stacks[cell][level]
    change = settled_dampness(level, depth, dew) - all.dampness[leaf]
    if change != 0 { all.dampen(leaf, i8(change).clamp(-most, most)) }
  }
}

// Makes every leaf as damp as if it had lain there for days.
pub fn soak(edit all: Leaves, dew: F32) {
  for cell in 0..grid.cell_count { weather(edit all, cell, dew, grip.sodden) }
}

pub fn step(edit all: Leaves, edit dice: Dice, dew: F32) {
  claim keeps_pens(old all, all)
  claim dries_at_most(old all, all, 1)

  proof has_no_leaf_twice(all)
  for cell in dice.below(steps_per_round)..grid.cell_count by steps_per_round {
    invariant dries_at_most(old all, all, 1)
    invariant every later in cell..grid.cell_count {
      every leaf in all.stacks[later] { all.dampness[leaf] == (old all.dampness)[leaf] }
    }

    invariant every flier in all.aloft {
      all.dampness[flier.leaf] == (old all.dampness)[flier.leaf]
    }

    weather(edit all, cell, dew, 1)
  }

  // A leaf in the air dries much faster.
  for slot in dice.below(4)..all.aloft.size by 4 {
    invariant dries_at_most(old all, all, 1)
    invariant every later, flier in all.aloft {
      later < slot or all.dampness[flier.leaf] == (old all.dampness)[flier.leaf]
    }

    all.dampen(all.aloft[slot].leaf, -1)
  }
}
