// The first leaves of the year fell in five figures, each a giant of one tree's leaf. The rest have
// buried them, so they're only found again by the marks that they leave on the grass.
import shading { Vec2, direction, smoothstep, vec2 }
import ./grid { Cell }
import ./leaves { Leaves, Tree, tree_count }
import ./outlines
import ./trees { Species }

pub data Figure { at: Vec2, radius: F32, angle: F32 }

// There's one for each tree.
pub const all: [Figure; tree_count] = [
  Figure { at: vec2(50, 43), radius: 16, angle: -1.1 },
  Figure { at: vec2(92, 46), radius: 14, angle: -2.0 },
  Figure { at: vec2(146, 46), radius: 17, angle: -0.35 },
  Figure { at: vec2(67, 77), radius: 13, angle: -0.8 },
  Figure { at: vec2(110, 75), radius: 15, angle: -1.75 },
]

// How much of a cell is inside a tree's figure, from 0 to 1.
pub fn coverage(tree: Tree, cell: Cell) -> F32 {
  figure = all[tree]
  point = (grid.center(cell) - figure.at).rotate(direction(-figure.angle)) / figure.radius
  smoothstep(1.1, -0.9, outlines.outline(Species.all[tree], point).outside * figure.radius)
}

pub fn cells(tree: Tree) -> List<Cell> {
  var inside = List<Cell>()
  grid.each_cell_near(all[tree].at, all[tree].radius + 2, cell => {
    if coverage(tree, cell) > 0.1 { inside.push(cell) }
  })

  inside
}

// Covers each figure with its own tree's leaves.
pub fn lay_out(edit fallen: Leaves) {
  for tree in 0..tree_count {
    for cell in cells(tree) {
      for _ in 0..2 { trees.drop_on(edit fallen, tree, cell) }
    }
  }
}
