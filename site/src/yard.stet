// The whole yard, and one step of its life. Nothing here draws.
import shading { vec2 }
import ./air { Air, Wind }
import ./dice { Dice }
import ./drifts
import ./leaves { Leaves }
import ./plan { Plan }
import ./trees { Crown }

pub type Yard {
  pub readonly air: Air,
  pub readonly leaves: Leaves,
  pub readonly crowns: List<Crown>,
  dice: Dice,
}

pub fn Yard.new(seed: u32) -> Yard {
  layout = Plan(plan.fixtures())
  var dice = Dice(seed), fallen = Leaves(layout)
  trees.drop_early_leaves(edit fallen, edit dice)
  Yard { air: Air(layout), leaves: fallen, crowns: trees.crowns(), dice }
}

// Moves the yard on by a sixtieth of a second.
pub fn Yard.step(edit self) {
  @air.step(Wind.of(vec2(6, 2)))
  @shake_trees()
  drifts.peel(edit @leaves, @air, edit @dice)
  @leaves.fly(@air)
  drifts.settle(edit @leaves)
  drifts.slump(edit @leaves, edit @dice)
}

fn Yard.shake_trees(edit self) {
  for tree in 0..leaves.tree_count {
    if @dice.chance(0.06) { trees.drop_leaf(edit @leaves, tree, @crowns[tree]) }
  }
}
