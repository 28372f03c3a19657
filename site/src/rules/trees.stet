// The five trees: how their limbs spread, where each leaf hangs, and where the first ones fell.
import math { tau }
import shading { Vec2, direction, noise, random, smoothstep, vec2 }
import ./dice { Dice }
import ./flight { Flight }
import ./grid { Cell }
import ./leaves { Leaf, Leaves, Tree }
import ./plan

// They're in the same order as the trunks in the plan.
pub table Species | title: Str  | reach: F32 {
  red_maple       | "Red maple" | 17.0
  ginkgo          | "Ginkgo"    | 14.0
  oak             | "Oak"       | 17.0
  birch           | "Birch"     | 14.0
  sweetgum        | "Sweetgum"  | 15.0
}

// The limbs rise from the top of the trunk to the twigs, and each is thinner than the last.
pub const fork_height: F32 = 9
pub const crown_height: F32 = 14
pub const taper: F32 = 0.6
const forks_per_bough = 4

// When the player arrives, each tree has this many leaves left.
pub const last_leaves = 1600

pub fn trunk(tree: Tree) -> Vec2 { plan.trunks[tree].center() }

// A straight piece of a branch, as it's seen from above. It tapers toward `to`.
pub data Limb {
  species: Species,
  from: Vec2,
  to: Vec2,
  from_height: F32,
  to_height: F32,
  radius: F32,
}

pub type Crown { pub readonly limbs: List<Limb>, twigs: List<Limb> }

pub fn Crown.new(tree: Tree) -> Crown {
  var limbs = List<Limb>(), dice = Dice(u32(tree) + 11)
  species = Species.all[tree]
  for bough in 0..10 {
    // Every third bough climbs steeply, so from above it looks short, and fills the crown's middle.
    length = if bough % 3 == 1 { dice.between(0.12, 0.17) } else { dice.between(0.25, 0.35) }
    span = direction((F32(bough) + dice.roll() * 0.6) * tau / 10) * (species.reach * length)
    first = Limb {
      species,
      from: trunk(tree),
      to: trunk(tree) + span,
      from_height: fork_height,
      to_height: fork_height + 1,
      radius: 0.85,
    }

    grow(edit limbs, edit dice, first, forks_per_bough)
  }

  twigs = limbs.filter(limb => limb.radius < 0.2)
  Crown { limbs, twigs }
}

// Adds a limb, and all that forks from it.
fn grow(edit limbs: List<Limb>, edit dice: Dice, limb: Limb, forks: Size) {
  limbs.push(limb)
  if forks == 0 { return }
  for side in [F32(-1), 1] {
    turned = (limb.to - limb.from).rotate(direction(side * dice.between(0.15, 0.75)))
    next = Limb {
      ..limb,
      from: limb.to,
      to: limb.to + turned * dice.between(0.6, 0.9),
      from_height: limb.to_height,
      to_height: limb.to_height + 1,
      radius: limb.radius * taper,
    }

    grow(edit limbs, edit dice, next, forks - 1)
  }
}

// Where a leaf hangs. It's always over the yard, so that it has somewhere to fall.
pub fn Crown.perch(self, leaf: Leaf) -> Vec2 {
  twig = @twigs[(random(leaf + 300_000) * F32(@twigs.size)).to_int_clamped(0, @twigs.size - 1)]
  offset = direction(random(leaf + 400_000) * tau) * random(leaf + 500_000) * 1.3
  (twig.to + offset).max(vec2(4.5, 4.5)).min(grid.extent - vec2(4.5, 4.5))
}

pub fn crowns() -> List<Crown> { List.filled_by(leaves.tree_count, tree => Crown(tree)) }

pub fn drop_leaf(edit fallen: Leaves, tree: Tree, crown: Crown) {
  fallen.shed(tree, leaf => Flight(crown.perch(leaf), crown_height, leaf))
}

// Lays down the leaves that fell before the player came. The trees take turns, so that their colors
// mingle where they meet.
pub fn drop_early_leaves(edit fallen: Leaves, edit dice: Dice) {
  streaks = vec2(dice.roll(), dice.roll()) * 100
  for _ in 0..leaves.leaves_per_tree {
    for tree in 0..leaves.tree_count {
      if fallen.hanging[tree] <= last_leaves { continue }
      drop_on(edit fallen, tree, early_landing(fallen, tree, streaks, edit dice))
    }
  }
}

// Takes a leaf from a tree straight to a cell.
pub fn drop_on(edit fallen: Leaves, tree: Tree, cell: Cell) {
  slot = fallen.aloft.size
  fallen.shed(tree, leaf => Flight(grid.center(cell), 0, leaf))
  if slot < fallen.aloft.size { fallen.land(slot) }
}

// Most leaves lie near their tree, in streaks that past winds have combed. A few have strayed far.
fn early_landing(fallen: Leaves, tree: Tree, streaks: Vec2, edit dice: Dice) -> Cell {
  loop {
    spread = Species.all[tree].reach * (if dice.chance(0.12) { 2.4 } else { 0.95 })
    at = trunk(tree) + vec2(3, 4) + dice.scatter(spread)
    cell = grid.cell_at(at)
    if not fallen.plan.is_lawn(cell) { continue }
    if dice.chance(F32(fallen.depth(cell) - 8) / 18) { continue }
    combed = noise(vec2(at.x * 0.055 + at.y * 0.03, at.y * 0.14 - at.x * 0.05) + streaks)
    if dice.chance(0.025 + smoothstep(0.36, 0.75, combed)) { return cell }
  }
}
