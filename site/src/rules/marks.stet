// The marks that leaves make on the lawn. Grass blanches for as long as it's covered, and slowly
// greens again once it's bare.
import ./figures
import ./grid { Cell, cell_count }
import ./leaves { Leaf, Leaves, Tree, tree_count }

// Only the figures have lain for the longest time. Other grass stops well short of it, so that they
// still stand out however long the player takes.
pub const longest_seconds = 3000
const blanching_seconds = 1200

// Bare grass gets back one second in this many.
const recovery_seconds = 3

pub type Seconds = Int where 0 <= it <= longest_seconds

// `print` is the leaf whose outline the grass has taken.
pub data Mark { covered: Seconds = 0, print: Leaf = 0 }

// `found` has the trees whose figures have been uncovered, in the order that they were.
pub type Marks {
  pub readonly cells: List<Mark>,
  pub readonly found: List<Tree> = [],
  figure_cells: List<List<Cell>>,
  seconds: u32 = 0,
} where cells.size == cell_count and figure_cells.size == tree_count
  // No grass catches up with the figures.
  claim every pub method {
    every cell in 0..cell_count {
      @cells[cell].covered <= max((old @cells)[cell].covered, blanching_seconds)
    }
  }

// A deeper stack must have begun longer ago, and the figures are the oldest of all.
pub fn Marks.new(fallen: Leaves) -> Marks {
  var cells = List.filled_by(cell_count, cell => Mark {
    covered: min(fallen.depth(cell), 25) * 16,
    print: fallen.stacks[cell].first() else 0,
  })

  figure_cells = List.filled_by(tree_count, tree => figures.cells(tree))
  for tree in 0..tree_count {
    for cell in figure_cells[tree] {
      seconds = figures.coverage(tree, cell) * F32(longest_seconds)
      cells[cell].covered = seconds.to_int_clamped(0, longest_seconds)
    }
  }

  Marks { cells, figure_cells }
}

// The yard calls this once a second.
pub fn Marks.tick(edit self, fallen: Leaves) {
  @seconds = @seconds +% 1
  for cell in 0..cell_count {
    @cells[cell] = @cells[cell].later(fallen.stacks[cell].first(), @seconds % recovery_seconds == 0)
  }

  for tree in 0..tree_count {
    still_covered = @figure_cells[tree].count(cell => fallen.depth(cell) > 0)
    if still_covered * 8 < @figure_cells[tree].size and not @found.has(tree) { @found.push(tree) }
  }
}

fn Mark.later(self, bottom: Leaf?, recovers: Bool) -> Mark {
  // Grass only gets paler under a leaf, and only gets greener in the open.
  claim if bottom is none { result.covered <= @covered }
  claim if bottom is not none {
    result.covered == @covered + (if @covered < blanching_seconds { 1 } else { 0 })
  }

  leaf = bottom
    else return Mark { ..self, covered: max(@covered - (if recovers { 1 } else { 0 }), 0) }
  Mark {
    covered: max(@covered, min(@covered + 1, blanching_seconds)),
    print: if @covered == 0 { leaf } else { @print },
  }
}
