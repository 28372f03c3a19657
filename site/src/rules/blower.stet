// The blower. It only stirs the air in front of its nozzle, and the air does the rest.
import shading { Vec2 }
import ./air { Air, Wind, is_still, is_walled_in }
import ./gardener { Gardener }
import ./grid { Patch }
import ./plan { Plan }

pub const nozzle_length: F32 = 6.5

// In cells a second.
const jet_speed: F32 = 105

// About as much air is pumped in as the jet carries off, so it doesn't draw leaves back at its
// sides.
const intake = 1700

pub fn nozzle(holder: Gardener) -> Vec2 { holder.at + holder.aim * nozzle_length }

// Whether a room is walled in and still, and this patch is neither in it nor on a wall.
spec fn is_shut_out(air: Air, room: Set<Int>, patch: Patch) -> Bool {
  is_walled_in(air.plan, room)
    and is_still(air, room)
    and not room.has(patch)
    and not air.plan.is_wall(patch)
}

// The jet widens as it leaves the nozzle. A patch is skipped if there's a wall between it and the
// gardener, so the nozzle can't be poked through one.
pub fn blow(edit air: Air, holder: Gardener) {
  spec before = old air
  spec feet = grid.patch_at(holder.at)

  // A gardener who's outside a walled room, and not on top of a wall, can't stir the air in it.
  claim air.plan == before.plan
  claim every room: Set<Int> {
    if is_shut_out(before, room, feet) { is_still(air, room) }
  }

  if holder.effort < 0.2 { return }
  grid.each_cell_near(nozzle(holder) + holder.aim * 2, 4.5, cell => {
    invariant air.plan == before.plan
    invariant every room: Set<Int> {
      if is_shut_out(before, room, feet) { is_still(air, room) }
    }

    point = grid.center(cell)
    (patch, offset) = (grid.patch_at(point), point - holder.at)
    (ahead, aside) = (offset.dot(holder.aim), offset.cross(holder.aim).abs())
    if ahead < nozzle_length - 1 or aside > ahead * 0.3 { return }
    if not is_in_sight(air.plan, holder.at, point) { return }
    heading = offset.normalize_or_zero()
    air.fan(patch, Wind.of(heading * (jet_speed * holder.effort)))
    air.pump(patch, (holder.effort * F32(intake)).to_int_clamped(0, intake))
  })
}

// Whether a straight line misses every wall, and doesn't squeeze between two that touch.
fn is_in_sight(plan: Plan, from: Vec2, to: Vec2) -> Bool {
  claim every room: Set<Int> {
    if result and is_walled_in(plan, room) and room.has(grid.patch_at(to)) {
      room.has(grid.patch_at(from))
    }
  }

  path = grid.crossings(from, to)
  for k, crossing in path {
    invariant every room: Set<Int> {
      if k > 0 and is_walled_in(plan, room) and room.has(path[k - 1].patch) {
        room.has(path[0].patch)
      }
    }

    invariant k == 0 or not plan.is_wall(path[k - 1].patch)

    if plan.is_wall(crossing.patch) { return false }
  }

  true
}
