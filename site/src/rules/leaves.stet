// Where every leaf is. Other modules can only move a leaf through these methods, so the rules here
// hold whatever the wind, the tools or the weather ask for.
import ./air { Air, beats }
import ./flight { Flight, is_low_in, is_low_over_lawn }
import ./grid { Cell, cell_count }
import ./grip { Dampness }
import ./plan { Plan, are_joined, is_pen }

pub const tree_count = 5
pub const leaves_per_tree = 20_000
pub const leaf_count = tree_count * leaves_per_tree

// A leaf is known by its number. The first tree has the first 20,000, and so on.
pub type Leaf = Int where 0 <= it < leaf_count
pub type Tree = Int where 0 <= it < tree_count
pub type Tally = Int where 0 <= it <= leaves_per_tree

pub fn tree_of(leaf: Leaf) -> Tree { leaf / leaves_per_tree }

pub data Flier { leaf: Leaf, flight: Flight }

// A tree drops its highest numbers first, so `hanging` says which leaves it has as well as how
// many. Each stack runs from the grass upward. `bagged` counts the bags' contents for each tree.
pub type Leaves {
  pub readonly plan: Plan,
  pub readonly hanging: List<Tally>,
  pub readonly stacks: List<List<Leaf>>,
  pub readonly aloft: List<Flier>,
  pub readonly in_bags: List<Leaf>,
  pub readonly bagged: List<Size>,
  pub readonly dampness: List<Dampness>,
}
  where hanging.size == tree_count
    and stacks.size == cell_count
    and bagged.size == tree_count
    and dampness.size == leaf_count
  // Each tree's leaves are all on its branches, in the yard or in a bag.
  claim every tree in 0..tree_count {
    @hanging[tree]
        + @stacks.sum(stack => stack.count(leaf => tree_of(leaf) == tree))
        + @aloft.count(flier => tree_of(flier.leaf) == tree)
        + @bagged[tree]
      == leaves_per_tree
  }
  claim every tree in 0..tree_count {
    @bagged[tree] == @in_bags.count(leaf => tree_of(leaf) == tree)
  }
  claim @in_bags.size == @bagged.sum()
  // No leaf is ever lost, or in two places at once.
  claim every one in 0..leaf_count {
    (if one % leaves_per_tree < @hanging[one / leaves_per_tree] { 1 } else { 0 })
        + @stacks.sum(stack => stack.count(leaf => leaf == one))
        + @aloft.count(flier => flier.leaf == one)
        + @in_bags.count(leaf => leaf == one)
      == 1
  }
  // No leaf lies in a wall or a fence, or out in the countryside.
  claim every cell in 0..cell_count { @plan.is_lawn(cell) or @stacks[cell].is_empty() }
  // A leaf never gets out of its bag, or back onto its tree.
  claim every method { (old @in_bags).is_prefix_of(@in_bags) }
  claim every method {
    every tree in 0..tree_count { @hanging[tree] <= (old @hanging)[tree] }
  }
  // Only `lift` takes a leaf from the ground into the air.
  claim every method except [lift] {
    every flier in @aloft {
      flier.leaf % leaves_per_tree < (old @hanging)[tree_of(flier.leaf)]
        or any before in old @aloft { before.leaf == flier.leaf }
    }
  }
  // Only `dampen` wets or dries a leaf.
  claim every method except [dampen] { @dampness == old @dampness }
  // No low leaf crosses a wall or a fence.
  claim every method { keeps_pens(old self, self) }

// Whether a leaf has left its tree, and is lying in this pen, flying low over it, or bagged.
pub spec fn is_penned(all: Leaves, pen: Set<Int>, leaf: Leaf) -> Bool {
  leaf % leaves_per_tree >= all.hanging[tree_of(leaf)]
    and (every cell in 0..cell_count {
      if all.stacks[cell].has(leaf) { pen.has(grid.patch_of(cell)) }
    })
    and every flier in all.aloft {
      if flier.leaf == leaf { is_low_in(flier.flight, pen) }
    }
}

pub spec fn keeps_pens(before: Leaves, after: Leaves) -> Bool {
  opaque
  every pen: Set<Int> {
    every leaf: Leaf {
      if is_pen(before.plan, pen) and is_penned(before, pen, leaf) { is_penned(after, pen, leaf) }
    }
  }
}

// Whether no leaf has dried by more than this.
pub spec fn dries_at_most(before: Leaves, after: Leaves, most: Int) -> Bool {
  every leaf in 0..leaf_count { after.dampness[leaf] >= before.dampness[leaf] - most }
}

// Whether leaves have only been moved sideways: none has been dropped, lifted, landed, bagged or
// dried, and none that was flying low over the lawn is now in a wall.
pub spec fn only_shifts(before: Leaves, after: Leaves) -> Bool {
  after.hanging == before.hanging
    and after.in_bags == before.in_bags
    and after.dampness == before.dampness
    and after.aloft.size == before.aloft.size
    and every slot, flier in before.aloft {
      after.aloft[slot].leaf == flier.leaf
        and identical(after.aloft[slot].flight.height, flier.flight.height)
        and if is_low_over_lawn(flier.flight, before.plan) {
          is_low_over_lawn(after.aloft[slot].flight, after.plan)
        }
    }
}

pub fn Leaves.new(take plan: Plan) -> Leaves {
  Leaves {
    plan,
    hanging: List.filled(tree_count, leaves_per_tree),
    stacks: List.filled(cell_count, List<Leaf>()),
    aloft: [],
    in_bags: [],
    bagged: List.filled(tree_count, 0),
    dampness: List.filled(leaf_count, 0),
  }
}

pub fn Leaves.depth(self, cell: Cell) -> Size { @stacks[cell].size }

// How many of a tree's leaves are on the ground or in the air.
pub fn Leaves.in_yard(self, tree: Tree) -> Int {
  claim result
    == @stacks.sum(stack => stack.count(leaf => tree_of(leaf) == tree))
      + @aloft.count(flier => tree_of(flier.leaf) == tree)

  leaves_per_tree - @hanging[tree] - @bagged[tree]
}

// Lets go of a tree's next leaf, if it has one. `start` says where that leaf's fall begins.
pub fn Leaves.shed(edit self, tree: Tree, start: pure fn(Leaf) -> Flight) {
  claim @hanging[tree] == max(old @hanging[tree] - 1, 0)

  if @hanging[tree] == 0 { return }
  @hanging[tree] -= 1
  leaf = tree * leaves_per_tree + @hanging[tree]
  @aloft.push(Flier { leaf, flight: start(leaf) })
}

// Has the air take the top leaf of a stack, if it's strong enough. Returns whether it was.
// Its flight has to start low, and over the stack.
pub fn Leaves.lift(edit self, cell: Cell, air: Air, take flight: Flight) -> Bool {
  require flight.cell() == cell and not flight.is_above_walls()
  proved require air.plan == @plan
  spec stack = old @stacks[cell]

  claim result
    == (stack.size > 0 and grip.felt_wind(old @stacks, air, cell) > grip.hold(stack, old @dampness))
  claim if not result { identical(self, old self) }

  // A leaf lifts only when it's uppermost and the wind beats its dampness.
  claim if result {
    uppermost = stack[stack.size - 1]
    air.wind(grid.patch_of(cell)).speed() > old @dampness[uppermost]
      and @stacks[cell] == stack[..stack.size - 1]
      and @aloft.size == old @aloft.size + 1
      and @aloft[@aloft.size - 1].leaf == uppermost
  }

  // That's so of the true wind too, since the hold of even a dry leaf is more than the rounding.
  claim if result {
    beats(air.wind(grid.patch_of(cell)), old @dampness[stack[stack.size - 1]])
  }

  claim every other in 0..cell_count { other == cell or @stacks[other] == (old @stacks)[other] }

  leaf = @stacks[cell].last() else return false
  if grip.felt_wind(@stacks, air, cell) <= grip.hold(@stacks[cell], @dampness) { return false }
  _ = @stacks[cell].pop()
  @aloft.push(Flier { leaf, flight })
  true
}

// Moves each leaf that's in the air.
pub fn Leaves.fly(edit self, air: Air) {
  proved require air.plan == @plan

  for slot in 0..@aloft.size {
    leaf = @aloft[slot].leaf
    @aloft[slot].flight.step(air, F32(@dampness[leaf]) / F32(grip.sodden), leaf)
  }
}

// Puts a flier on top of the stack that it's over, if that's on the lawn. The last flier takes over
// its slot.
pub fn Leaves.land(edit self, slot: Size) {
  require slot < @aloft.size
  spec landing = old @aloft[slot]
  spec under = landing.flight.cell()

  claim if @plan.is_lawn(under) {
    @stacks[under] == (old @stacks)[under] + [landing.leaf]
  } else {
    identical(self, old self)
  }

  cell = @aloft[slot].flight.cell()
  if not @plan.is_lawn(cell) { return }
  flier = @aloft.swap_remove(slot)
  @stacks[cell].push(flier.leaf)
}

// Drags the top leaf of one stack along the ground, onto another. Returns whether there was a leaf
// to move, and a way over the lawn for it.
pub fn Leaves.slide(edit self, from: Cell, to: Cell) -> ignorable Bool {
  claim result == (from != to and old @stacks[from].size > 0 and @plan.has_way(from, to))
  claim if not result { identical(self, old self) }
  claim if result {
    @stacks[from] + [@stacks[to][@stacks[to].size - 1]] == old @stacks[from]
      and @stacks[to][..@stacks[to].size - 1] == old @stacks[to]
  }

  if from == to or not @plan.has_way(from, to) { return false }
  leaf = @stacks[from].pop() else return false
  @stacks[to].push(leaf)
  true
}

// Pushes a whole stack along the ground, onto another.
pub fn Leaves.push_stack(edit self, from: Cell, to: Cell) {
  proved require from != to and @plan.is_lawn(to) and are_joined(@plan, from, to)
  claim @stacks[from].is_empty() and @stacks[to] == old @stacks[to] + old @stacks[from]

  pushed = replace(edit @stacks[from], [])
  @stacks[to].extend(pushed)
}

// Moves a flier sideways, just far enough to be over the same patch as a cell.
pub fn Leaves.nudge(edit self, slot: Size, to: Cell) {
  proved require slot < @aloft.size and are_joined(@plan, @aloft[slot].flight.cell(), to)
  claim grid.patch_of(@aloft[slot].flight.cell()) == grid.patch_of(to)

  @aloft[slot].flight.at = grid.nearest_in(grid.patch_of(to), @aloft[slot].flight.at)
}

// Changes where the walls are. No leaf can be lying under a new one.
pub fn Leaves.replan(edit self, take plan: Plan) {
  proved require every cell in 0..cell_count { plan.is_lawn(cell) or @stacks[cell].is_empty() }

  @plan = plan
}

// Puts the top leaf of a stack in the bag. Returns whether there was one.
pub fn Leaves.bag(edit self, cell: Cell) -> ignorable Bool {
  claim result == (old @stacks[cell].size > 0)
  claim @in_bags.size == old @in_bags.size + (if result { 1 } else { 0 })
  claim if result {
    @stacks[cell] + [@in_bags[@in_bags.size - 1]] == old @stacks[cell]
  }

  leaf = @stacks[cell].pop() else return false
  @in_bags.push(leaf)
  @bagged[tree_of(leaf)] += 1
  true
}

// A negative amount dries it.
pub fn Leaves.dampen(edit self, leaf: Leaf, amount: i8) {
  claim @dampness[leaf] == (old @dampness[leaf] + amount).clamp(0, grip.sodden)
  claim every other in 0..leaf_count { other == leaf or @dampness[other] == (old @dampness)[other] }

  @dampness[leaf] = (@dampness[leaf] + amount).clamp(0, grip.sodden)
}
