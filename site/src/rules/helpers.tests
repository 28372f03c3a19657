// Scenes that the tests of several modules set up.
import shading { Vec2, vec2 }
import ./air { Air, Wind }
import ./flight { Flight }
import ./grid { Cell }
import ./leaves { Leaves, Tree }
import ./plan { Plan }

// Drops leaves from a tree straight onto a cell.
pub fn heap(edit leaves: Leaves, cell: Cell, count: Int, dampness: i8 = 0, tree: Tree = 0) {
  for _ in 0..count {
    leaves.shed(tree, leaf => Flight(grid.center(cell), 0.0, leaf))
    slot = leaves.aloft.size - 1
    leaves.dampen(leaves.aloft[slot].leaf, dampness)
    leaves.land(slot, cell)
  }
}

// Air that's moving east at this many cells a second, wherever it can.
pub fn east_wind(plan: Plan, speed: F32) -> Air {
  var air = Air(plan)
  for patch in 0..grid.patch_count {
    for _ in 0..12 { air.fan(patch, Wind.of(vec2(speed + 0.5, 0.0))) }
  }

  air
}

pub fn leaves_near(leaves: Leaves, point: Vec2, radius: F32) -> Int {
  var count = 0
  grid.each_cell_near(point, radius, cell => count += leaves.depth(cell))
  count
}
