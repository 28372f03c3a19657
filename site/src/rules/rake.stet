// The rake. It drags leaves along the ground without lifting them, so dampness doesn't hinder it.
import shading { Vec2, random }
import ./grid { Cell }
import ./grip
import ./leaves { Leaves, keeps_pens }

pub const half_width: F32 = 7.5

// The head curves forward at its ends by this much, which keeps its load from spilling.
pub const cupping: F32 = 2.2

// The head moves in strides this short, so that it can't skip a cell.
const longest_stride: F32 = 0.8

// How far ahead of the rake's middle its teeth are, this far to one side.
pub fn curve(aside: F32) -> F32 { (aside / half_width).powi(2) * cupping }

// Whether the rake's head covers a cell.
pub fn is_under(head: Vec2, heading: Vec2, cell: Cell) -> Bool {
  offset = grid.center(cell) - head
  aside = heading.cross(offset)
  aside.abs() <= half_width and -1.6 < offset.dot(heading) - curve(aside) < 0.6
}

// How much of its speed the rake keeps, from 0 to 1, against the leaves that are heaped before it.
pub fn ease(all: Leaves, head: Vec2, heading: Vec2) -> F32 {
  var load = 0
  grid.each_cell_near(head + heading * 3, half_width, cell => load += all.depth(cell))
  max(1 / (1 + (F32(load) / 2500).powi(2)), 0.1)
}

// Drags the head from one point to another, pushing the leaves ahead of it. `second` is the time
// on the yard's clock.
pub fn drag(edit all: Leaves, from: Vec2, to: Vec2, second: u32) {
  claim keeps_pens(old all, all)

  heading = (to - from).normalize() else return
  strides = ((to - from).length() / longest_stride).ceil().to_int_clamped(1, 20)
  for stride in 1..=strides {
    invariant keeps_pens(old all, all)

    head = from.mix(to, F32(stride) / F32(strides))
    grid.each_cell_near(head, half_width + 1, cell => {
      if not is_under(head, heading, cell) { return }
      aside = heading.cross(grid.center(cell) - head)
      inward = heading.perpendicular() * (aside * -0.05)
      comb(edit all, cell, heading + inward, second)
    })
  }
}

// Moves a stack forward. Each leaf goes a little its own way, so that on the whole they follow the
// heading and not the grid. None goes over two cells, since a leaf can only slide as far as the
// next patch.
fn comb(edit all: Leaves, cell: Cell, heading: Vec2, second: u32) {
  claim keeps_pens(old all, all)

  for _ in 0..all.depth(cell) {
    leaf = all.stacks[cell].last() else return
    if slips(all, cell, second) { return }
    wobble = Vec2 { x: random(leaf + cell) - 0.5, y: random(leaf - cell) - 0.5 }
    shift = (heading * 1.4 + wobble).map(shading.round)
    (east, south) = (shift.x.to_int_clamped(-2, 2), shift.y.to_int_clamped(-2, 2))

    // A leaf that meets a wall or a fence slides along it, or it would hold up all that's under it.
    has_moved = all.slide(cell, grid.beside(cell, east, south))
      or all.slide(cell, grid.beside(cell, east, 0))
      or all.slide(cell, grid.beside(cell, 0, south))
    if not has_moved { return }
  }
}

// Now and then the last leaf slips between the teeth, but only if it's dry. Its luck lasts for a
// second, which is long enough for the whole head to pass over, and is gone by a later stroke.
fn slips(all: Leaves, cell: Cell, second: u32) -> Bool {
  [leaf] = all.stacks[cell] else return false
  all.dampness[leaf] < grip.wet and random(leaf * 3 + cell + Int(second) * grid.cell_count) < 0.025
}
