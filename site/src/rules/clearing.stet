// Clears the lawn for a board, by pushing the leaves out from under it.
import ./grid { Cell, cell_count }
import ./leaves { Flier, Leaves, keeps_pens, only_shifts }
import ./plan { Plan, are_joined }

const sides: [(Int, Int); 4] = [(0, -1), (0, 1), (-1, 0), (1, 0)]

// The nearest cell that will still be lawn, going only over what's lawn now. That's usually at the
// board's side, but a leaf in a tight corner is pushed along its length.
fn way_out(now: Plan, next: Plan, start: Cell) -> Cell? {
  claim if result is some(exit) {
    now.is_lawn(exit) and next.is_lawn(exit) and are_joined(now, start, exit)
  }

  var reached: List<Cell> = [start], done = 0
  while done < reached.size {
    invariant every cell in reached { are_joined(now, start, cell) }

    for (east, south) in sides {
      neighbor = grid.beside(reached[done], east, south)
      if not now.has_way(reached[done], neighbor) or reached.has(neighbor) { continue }
      if next.is_lawn(neighbor) { return neighbor }
      reached.push(neighbor)
    }

    done += 1
  }

  none
}

fn is_in_the_way(flier: Flier, next: Plan) -> Bool {
  not flier.flight.is_above_walls() and not next.is_lawn(flier.flight.cell())
}

// Whether each leaf that would be in a wall of the next plan has somewhere to go.
pub fn can_clear(all: Leaves, next: Plan) -> Bool {
  for cell in 0..cell_count {
    if all.depth(cell) == 0 or next.is_lawn(cell) { continue }
    if way_out(all.plan, next, cell) is none { return false }
  }

  all.aloft.all(flier => {
    not is_in_the_way(flier, next) or way_out(all.plan, next, flier.flight.cell()) is not none
  })
}

// Pushes aside the leaves that would be in a wall of the next plan, and then changes to it.
pub fn clear_for(edit all: Leaves, take next: Plan) {
  proved require can_clear(all, next)
  claim identical(all.plan, next)
  claim keeps_pens(old all, all) and only_shifts(old all, all)
  claim every cell in 0..cell_count {
    if next.is_lawn(cell) { (old all.stacks)[cell].is_prefix_of(all.stacks[cell]) }
  }

  for cell in 0..cell_count {
    if all.depth(cell) == 0 or next.is_lawn(cell) { continue }
    all.push_stack(cell, way_out(all.plan, next, cell) else panic("each stack has a way out"))
  }

  for slot in 0..all.aloft.size {
    invariant all.aloft.size == (old all.aloft).size
    invariant every k, flier in old all.aloft {
      if k < slot and is_in_the_way(flier, next) {
        all.aloft[k].leaf == flier.leaf
          and identical(all.aloft[k].flight.height, flier.flight.height)
          and next.is_lawn(all.aloft[k].flight.cell())
      } else {
        identical(all.aloft[k], flier)
      }
    }

    if not is_in_the_way(all.aloft[slot], next) { continue }
    exit = way_out(all.plan, next, all.aloft[slot].flight.cell())
    all.nudge(slot, exit else panic("each flier has a way out"))
    prove next.is_lawn(all.aloft[slot].flight.cell())
  }

  all.replan(next)
}
