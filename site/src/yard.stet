// The whole yard, and one step of its life. Nothing here draws.
import shading { vec2 }
import ./air { Air, Wind }
import ./blower
import ./gardener { Gardener, Request }
import ./dice { Dice }
import ./drifts
import ./leaves { Leaves }
import ./plan { Plan }
import ./trees { Crown }

pub type Yard {
  pub readonly air: Air,
  pub readonly leaves: Leaves,
  pub readonly crowns: List<Crown>,
  pub readonly gardener: Gardener,
  dice: Dice,
}

pub fn Yard.new(seed: u32) -> Yard {
  layout = Plan(plan.fixtures())
  var dice = Dice(seed), fallen = Leaves(layout)
  trees.drop_early_leaves(edit fallen, edit dice)
  Yard {
    air: Air(layout),
    leaves: fallen,
    crowns: trees.crowns(),
    gardener: Gardener(vec2(84, 78), vec2(0, -1)),
    dice,
  }
}

// Moves the yard on by a sixtieth of a second.
pub fn Yard.step(edit self, request: Request) {
  @gardener.step(request)
  blower.blow(edit @air, @gardener)
  @air.step(Wind.of(vec2(2, 1)))
  @shake_trees()
  drifts.peel(edit @leaves, @air, edit @dice)
  @leaves.fly(@air)
  drifts.settle(edit @leaves)
  drifts.slump(edit @leaves, edit @dice)
}

fn Yard.shake_trees(edit self) {
  for tree in 0..leaves.tree_count {
    if @dice.chance(0.06) { trees.drop_leaf(edit @leaves, tree, @crowns[tree]) }
  }
}
