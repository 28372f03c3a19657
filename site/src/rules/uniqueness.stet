// Lemmas for code that walks through the leaves, and has to know that it meets each only once.
import ./grid { Cell, cell_count }
import ./leaves { Leaf, Leaves }

pub proof fn has_no_leaf_twice(all: Leaves) {
  claim every a in 0..cell_count {
    every b in 0..cell_count {
      every leaf in all.stacks[a] { a == b or not all.stacks[b].has(leaf) }
    }
  }

  claim every cell in 0..cell_count {
    every level, leaf in all.stacks[cell] { not all.stacks[cell][..level].has(leaf) }
  }

  claim every cell in 0..cell_count {
    every flier in all.aloft { not all.stacks[cell].has(flier.leaf) }
  }

  claim every i, one in all.aloft {
    every j, other in all.aloft { i >= j or one.leaf != other.leaf }
  }

  prove every a in 0..cell_count {
    every b in 0..cell_count {
      every leaf in all.stacks[a] { a == b or not all.stacks[b].has(leaf) }
    }
  } by {
    is_counted_once(all, leaf, a, b)
  }

  prove every cell in 0..cell_count {
    every level, leaf in all.stacks[cell] { not all.stacks[cell][..level].has(leaf) }
  } by {
    is_counted_once(all, leaf, cell, cell)
  }

  prove every cell in 0..cell_count {
    every flier in all.aloft { not all.stacks[cell].has(flier.leaf) }
  } by {
    is_counted_once(all, flier.leaf, cell, cell)
  }

  prove every i, one in all.aloft {
    every j, other in all.aloft { i >= j or one.leaf != other.leaf }
  } by {
    is_counted_once(all, one.leaf, 0, 0)
  }
}

proof fn is_counted_once(all: Leaves, one: Leaf, a: Cell, b: Cell) {
  claim all.stacks[a].count(leaf => leaf == one)
      + (if a == b { 0 } else { all.stacks[b].count(leaf => leaf == one) })
      + all.aloft.count(flier => flier.leaf == one)
    <= 1

  prove all.hanging[one / leaves.leaves_per_tree] >= 0
}
