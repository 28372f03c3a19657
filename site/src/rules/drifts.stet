// What leaves do when they're left alone: the air peels them off their stacks, they land again
// downwind, and piles that grow too steep slump.
import shading { Vec2, random, vec2 }
import ./air { Air, Wind, beats }
import ./dice { Dice }
import ./flight { Flight }
import ./grid { Cell }
import ./grip
import ./leaves { Leaf, Leaves, dries_at_most, keeps_pens }
import ./uniqueness { has_no_leaf_twice }

// A stack can stand this many leaves above its neighbor. Matted leaves hold a steeper slope.
const dry_slope = 3
const matted_slope = 7

// The ways to a cell's neighbors. The last four are diagonal.
const ways: [(Int, Int); 8] = [(1, 0), (0, 1), (-1, 0), (0, -1), (1, 1), (-1, 1), (-1, -1), (1, -1)]

// Each leaf has its own place within whatever cell it's in, so that the grid doesn't show.
pub fn offset_in_cell(leaf: Leaf) -> Vec2 {
  vec2(random(leaf * 2) - 0.5, random(leaf * 2 + 1) - 0.5) * 0.98
}

pub fn resting_place(leaf: Leaf, cell: Cell) -> Vec2 { grid.center(cell) + offset_in_cell(leaf) }

// How high the top of a stack is, in cells. Deep piles pack down.
pub fn surface(leaves: Leaves, cell: Cell) -> F32 { min(F32(leaves.depth(cell)) * 0.1, 3.4) }

// The harder the air blows on a stack, the more often it has a try at the top leaf. A leaf that
// holds on is dried a little, so a patient blower gets it in the end.
pub fn peel(edit leaves: Leaves, air: Air, edit dice: Dice) {
  proved require air.plan == leaves.plan
  claim keeps_pens(old leaves, leaves)
  claim dries_at_most(old leaves, leaves, 1)

  // A leaf is never dried and then lifted in one go.
  claim every Leaves.lift(lifted, cell, _, _) returned has_lifted {
    if has_lifted {
      lifted.aloft.last() is some(flier)
        and air.wind(grid.patch_of(cell)).speed()
          > grip.dry_hold + (old leaves.dampness)[flier.leaf]
    }
  }

  claim every Leaves.lift(lifted, cell, _, _) returned has_lifted {
    if has_lifted {
      was_beaten(old leaves, lifted, air.wind(grid.patch_of(cell)))
    }
  }

  proof has_no_leaf_twice(leaves)
  for patch in 0..grid.patch_count {
    invariant dries_at_most(old leaves, leaves, 1)
    invariant every later in 0..grid.cell_count {
      if grid.patch_of(later) >= patch { is_untouched(old leaves, leaves, later) }
    }

    speed = air.wind(patch).speed()
    if speed <= grip.dry_hold { continue }
    eagerness = (F32(speed) / 62).powi(4)
    cells = grid.cells_of(patch)
    for k, cell in cells {
      invariant dries_at_most(old leaves, leaves, 1)
      invariant every later in 0..grid.cell_count {
        if grid.patch_of(later) >= patch and not cells[..k].has(later) {
          is_untouched(old leaves, leaves, later)
        }
      }

      if not dice.chance(eagerness) { continue }
      leaf = leaves.stacks[cell].last() else continue
      start = Flight(resting_place(leaf, cell), surface(leaves, cell) + 0.5, dice.below(1000))
      if not leaves.lift(cell, air, start) and dice.chance(0.5) { leaves.dampen(leaf, -1) }
    }
  }
}

// Whether a wind beats the dampness that the leaf which was last lifted had before, and would still
// if that had been 1 more, as it may have been earlier in the step.
pub spec fn was_beaten(before: Leaves, lifted: Leaves, wind: Wind) -> Bool {
  lifted.aloft.last() is some(flier)
    and every dampness in 0..=before.dampness[flier.leaf] + 1 { beats(wind, dampness) }
}

spec fn is_untouched(before: Leaves, now: Leaves, cell: Cell) -> Bool {
  now.stacks[cell] == before.stacks[cell]
    and every leaf in before.stacks[cell] { now.dampness[leaf] == before.dampness[leaf] }
}

// A flier lands when it sinks to the ground, or runs into the side of a pile.
pub fn settle(edit leaves: Leaves) {
  claim keeps_pens(old leaves, leaves)

  for slot in reverse 0..leaves.aloft.size {
    cell = leaves.aloft[slot].flight.cell()
    if leaves.aloft[slot].flight.height <= surface(leaves, cell) { leaves.land(slot) }
  }
}

// Each stack is compared with just one of its neighbors, which changes from step to step. Nothing
// slumps into a cell that's barred.
pub fn slump(edit leaves: Leaves, edit dice: Dice, is_barred: fn(Cell) -> Bool) {
  claim keeps_pens(old leaves, leaves)

  var way = dice.below(8)
  for cell in 0..grid.cell_count {
    if leaves.depth(cell) <= dry_slope { continue }
    way = (way + 3) % 8
    (east, south) = ways[way]
    below = grid.beside(cell, east, south)
    drop = leaves.depth(cell) - leaves.depth(below)
    if drop <= dry_slope or is_barred(below) { continue }
    slope = if grip.is_matted(leaves.stacks[cell], leaves.dampness) {
      matted_slope
    } else {
      dry_slope
    }

    excess = drop - (if way < 4 { slope } else { slope * 3 / 2 })
    for _ in 0..(excess + 2) / 3 { leaves.slide(cell, below) }
  }
}
