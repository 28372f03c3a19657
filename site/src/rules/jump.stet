// A jump into the leaves. Only air can lift a leaf, so a landing makes a sharp puff of it, and the
// leaves burst up on that.
import shading { Vec2, mix }
import ./air { Air, Wind, full_flow, is_still }
import ./dice { Dice }
import ./drifts
import ./flight { Flight }
import ./grid { Cell, Patch }
import ./grip
import ./leaves { Leaves, keeps_pens }
import ./plan { Plan, is_outside, is_walled_in }
import ./gardener

// In cells. Leaves burst within this of a landing. The bag and the hedgehog have to be beyond it.
pub const reach: F32 = 6
pub const startling_reach: F32 = 9

// The most that a leaf sets off with, outward and upward, in cells a second.
const outward_speed: F32 = 100
const upward_speed: F32 = 30

// There's one in each step, so a burst is over before the next jump can land.
const most_puffs = gardener.leap_steps - 1

pub table Refusal | reason: Str {
  off_lawn        | "A jump has to land on the lawn."
  by_bag          | "That's too close to the bag."
  by_hedgehog     | "That's too close to the hedgehog."
}

// One puff is usually enough. But it has a calm spot in its middle, and wet leaves that stay there
// shelter the rest, so there are more, each a little to one side, until no leaves are `owed`.
pub type Burst { pub readonly at: Vec2, owed: Int, puffs: Int = 0 }

// Only a fifth of the leaves, or 250, have to take off. It aims well past that, since a leaf that's
// thrown twice is counted twice.
pub fn Burst.new(all: Leaves, at: Vec2) -> Burst {
  lying = cells_reached(all.plan, at).sum(cell => all.depth(cell))
  Burst { at, owed: min(lying.ceil_div(2), 600) }
}

// It also ends if the air there has stopped, since the gardener may have left by now.
pub fn Burst.goes_on(self, air: Air) -> Bool {
  @owed > 0 and @puffs < most_puffs and air.is_stirring(grid.patch_at(@at))
}

// Drives the air outward as fast as it can go, which beats even a sodden mat of leaves.
pub fn Burst.puff(edit self, edit air: Air, edit dice: Dice) {
  spec before = old air

  // It can't stir a walled room unless the landing was in there.
  claim air.plan == before.plan
  claim every room: Set<Int> {
    if is_walled_in(before.plan, room)
        and not room.has(grid.patch_at(@at))
        and is_still(before, room) {
      is_still(air, room)
    }
  }

  middle = @at + dice.scatter(F32(min(@puffs, 2)))
  @puffs += 1
  for patch in patches_reached(air.plan, @at) {
    away = grid.middle_of(patch) - middle
    air.blast(patch, Wind { east: flat_out(away.x), south: flat_out(away.y) })
  }
}

fn flat_out(way: F32) -> air.Flow {
  if way < 0 { -full_flow } else { full_flow }
}

// A puff is mostly spent after one step, or it would ripple through the leaves of half the yard.
pub fn Burst.slacken(self, edit air: Air) {
  claim air.plan == (old air).plan
  claim every room: Set<Int> {
    if is_still(old air, room) { is_still(air, room) }
  }

  for patch in patches_reached(air.plan, @at) { air.slacken(patch) }
}

// Throws up each leaf in reach that the puff can lift. They go a layer at a time, so that a stack
// is tried again once the higher ones that sheltered it have gone.
pub fn Burst.throw(edit self, edit all: Leaves, air: Air, edit dice: Dice) {
  proved require air.plan == all.plan
  claim keeps_pens(old all, all) and only_lifts(old all, all)
  claim every Leaves.lift(lifted, cell, lifting, _) returned has_lifted {
    identical(lifting, air)
      and if has_lifted {
        drifts.was_beaten(old all, lifted, air.wind(grid.patch_of(cell)))
      }
  }

  cells = cells_reached(air.plan, @at)
  deepest = cells.max_by(cell => all.depth(cell)) else return
  (layers, height) = (all.depth(deepest), drifts.surface(all, deepest) + 0.5)
  for _ in 0..layers {
    for cell in cells {
      leaf = all.stacks[cell].last() else continue
      start = Flight(drifts.resting_place(leaf, cell), height, dice.below(1000))
      if all.lift(cell, air, @thrown(start, all.dampness[leaf], edit dice)) { @owed -= 1 }
    }
  }
}

// Whether no wall has changed, and no leaf has been dropped, bagged, wetted or dried.
pub spec fn only_lifts(before: Leaves, after: Leaves) -> Bool {
  identical(after.plan, before.plan)
    and after.hanging == before.hanging
    and after.in_bags == before.in_bags
    and after.dampness == before.dampness
}

fn Burst.thrown(self, start: Flight, dampness: grip.Dampness, edit dice: Dice) -> Flight {
  way = (start.at - @at + dice.scatter(1.5)).normalize_or_zero()
  lightness = mix(1, 0.4, F32(dampness) / F32(grip.sodden))
  Flight {
    ..start,
    velocity: way * (outward_speed * dice.roll() * lightness),
    loft: upward_speed * dice.between(0.3, 1),
  }
}

// A puff goes through a fence, and round a corner that's in reach, but never through a wall.
fn patches_reached(layout: Plan, at: Vec2) -> List<Patch> {
  claim every room: Set<Int> {
    if is_walled_in(layout, room) and not room.has(grid.patch_at(at)) {
      every patch in result { is_outside(layout, room, patch) }
    }
  }

  if not layout.is_open_yard(grid.patch_at(at)) { return [] }
  var reached: List<Patch> = [grid.patch_at(at)], done = 0
  while done < reached.size {
    patch = reached[done]
    grid.each_neighbor(patch, next => {
      if not layout.is_open_yard(next) or reached.has(next) { return }
      if grid.cells_of(next).any(cell => is_in_reach(at, cell)) { reached.push(next) }
    })

    done += 1
  }

  reached
}

fn cells_reached(layout: Plan, at: Vec2) -> List<Cell> {
  patches_reached(layout, at)
    .flat_map(patch => { grid.cells_of(patch).filter(cell => is_in_reach(at, cell)) })
}

fn is_in_reach(at: Vec2, cell: Cell) -> Bool { (grid.center(cell) - at).length() <= reach }
