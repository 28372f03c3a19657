// Boards can leave the blower with no room to work, or with only a scrap of lawn between it and the
// pointer. The gardener then moves a step or two, for as long as it's blowing.
import math { tau }
import shading { Vec2, direction }
import ./blower { Jet, blows_into }
import ./gardener { Gardener }
import ./grid { Patch }
import ./plan { Plan, is_outside }

// In cells.
const longest_step = 8

// A jet that gets to fewer cells of lawn than this may be too weak to lift a leaf.
const fewest_cells = 6

// These are amounts of `lawn_around`. A place that has less than a square corner does is a scrap,
// and so is one where a jet has less than `jet_room`. It can still blow with the `least_room`.
const corner_room = 9
const jet_room = 10
const least_room = 3

// The gardener, standing wherever the blower is worked from.
pub fn to_blow(plan: Plan, holder: Gardener) -> Gardener {
  // No step takes the blower from the ground outside a walled room to the air inside it.
  claim every room: Set<Int> {
    if is_outside(plan, room, grid.patch_at(holder.at)) { not blows_into(plan, result, room) }
  }

  is_pointing_in_yard = plan.ground(grid.patch_at(holder.hand)) is :lawn | :wall
  if not blower.is_blowing(holder) or not is_pointing_in_yard { return holder }

  // Only from a wall or a scrap does the gardener go on over a board, to the side that's faced. If
  // there's no way to blow that, any side will do.
  feet = grid.patch_at(holder.at)
  may_cross = plan.is_wall(feet) or is_in_scrap(plan, holder.at)
  for will_any_side_do in [not may_cross, true] {
    for step in steps(holder.aim) {
      moved = holder.moved_by(step)
      jet = Jet.of(plan, moved) else continue
      spread = room_for(plan, jet)
      is_side_faced = plan.is_clear(jet.source, holder.hand)
        or (spread >= jet_room and not is_in_scrap(plan, holder.hand))
      if spread < least_room or not (is_side_faced or will_any_side_do) { continue }
      if plan.is_wall(feet) or plan.is_clear(holder.at, jet.source) { return moved }
      if may_cross and plan.is_open_to_country(grid.patch_at(jet.source)) { return moved }
    }
  }

  holder
}

// The best comes first: none at all, then straight ahead, and then the shortest any other way.
fn steps(aim: Vec2) -> List<Vec2> {
  var all = List.filled_by(longest_step + 1, length => aim * F32(length))
  for length in 1..=longest_step {
    for turn in 1..8 {
      all.push(aim.rotate(direction(F32(turn) * tau / 8)) * F32(length))
    }
  }

  all
}

fn is_in_scrap(plan: Plan, point: Vec2) -> Bool {
  lawn_around(plan, [grid.patch_at(point)]) < corner_room
}

// How far a jet's air can spread, which is not at all if the jet is choked.
fn room_for(plan: Plan, jet: Jet) -> Int {
  cells = jet.cells(plan).filter(cell => plan.is_lawn(cell))
  if cells.size < fewest_cells { 0 } else { lawn_around(plan, cells.map(grid.patch_of)) }
}

// How many other patches of lawn the air can get to from these, by going no more than three on.
fn lawn_around(plan: Plan, patches: [Patch]) -> Int {
  var reached = Set.of(patches)
  for _ in 0..3 {
    for patch in copy reached {
      grid.each_neighbor(patch, next => {
        if plan.is_open_yard(next) { reached.add(next) }
      })
    }
  }

  reached.count(patch => plan.ground(patch) == :lawn and not patches.has(patch))
}
