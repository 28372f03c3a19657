// The blower. It only stirs the air in front of its nozzle, and the air does the rest.
import shading { Vec2 }
import ./air { Air, Wind, is_still }
import ./gardener { Gardener, Stance, arms_length }
import ./grid { Cell, Crossing }
import ./plan { Plan, is_outside, is_walled_in }

pub const nozzle_length: F32 = 6.5

// The nozzle is held this far back from whatever is in its way, which leaves space for the jet.
const clearance: F32 = 1.5

// Two walls are at least a patch apart, so less grass than this is only the inside of a bend.
const narrowest_gap: F32 = 1.99

// In cells a second.
const jet_speed: F32 = 105

// About as much air is pumped in as the jet carries off, so it doesn't draw leaves back at its
// sides.
const intake = 1700

// The jet is part of a cone, which starts a nozzle's length from its `apex`. It only reaches the
// air that's in sight of `source`.
pub type Jet { apex: Vec2, aim: Vec2, pub readonly source: Vec2 }

pub fn Jet.mouth(self) -> Vec2 { @apex + @aim * nozzle_length }

// This is none only if the gardener is far out of the yard.
pub fn Jet.of(plan: Plan, stance: Stance) -> Jet? {
  spec feet = grid.patch_at(stance.at)
  claim every room: Set<Int> {
    if result is some(jet) and is_outside(plan, room, feet) {
      not room.has(grid.patch_at(jet.source))
    }
  }

  (opening, reach) = look_ahead(plan, stance)
  is_on_wall = plan.is_wall(grid.patch_at(stance.at))
  if opening is some(first) {
    // From on top of a wall, the air goes down on the side that's faced.
    source = if is_on_wall { grid.center(grid.cells_of(first.patch)[0]) } else { stance.at }
    return Jet { apex: stance.at + stance.aim * (reach - nozzle_length), aim: stance.aim, source }
  }

  // The nozzle lies along the top of a wall, or is outside the fence, as it is behind the shed. So
  // the air comes out at the nearest place that it can get to. There's one within arm's length
  // whenever the pointer is on the lawn.
  nozzle = stance.at + stance.aim * reach
  var outlets = List<Vec2>()
  grid.each_cell_near(nozzle, arms_length + 1, cell => {
    invariant every outlet in outlets {
      plan.is_open_yard(grid.patch_at(outlet))
        and (is_on_wall or grid.is_beside_rim(grid.patch_at(outlet)))
    }

    patch = grid.patch_at(grid.center(cell))
    if plan.is_open_yard(patch) and (is_on_wall or grid.is_beside_rim(patch)) {
      outlets.push(grid.center(cell))
    }
  })

  source = try outlets.min_by(outlet => (outlet - nozzle).length())
  Jet { apex: source - stance.aim * nozzle_length, aim: stance.aim, source }
}

// How far ahead of the gardener the nozzle is held. It's below 0 right up against a wall.
pub fn nozzle_reach(plan: Plan, stance: Stance) -> F32 { look_ahead(plan, stance).1 }

// Where the gardener's aim first meets air that can be stirred, and how far the nozzle can go. A
// wall stops it, and so does the countryside, unless that's what the gardener is standing on.
fn look_ahead(plan: Plan, stance: Stance) -> (Crossing?, F32) {
  underfoot = plan.ground(grid.patch_at(stance.at))
  var opening: Crossing? = none
  for crossing in grid.crossings(stance.at, stance.at + stance.aim * (nozzle_length + clearance)) {
    if plan.is_open_yard(crossing.patch) {
      if opening is none { opening = crossing }
      continue
    }

    has_crossed_grass =
      opening is some(first) and crossing.distance - first.distance > narrowest_gap
    if has_crossed_grass or plan.ground(crossing.patch) != underfoot {
      return (opening, crossing.distance - clearance)
    }

    opening = none
  }

  (opening, nozzle_length)
}

// The cells that the jet stirs. It widens as it leaves the nozzle. A cell is skipped if there's a
// wall between it and the jet's source, so the nozzle can't be poked through one.
pub fn Jet.cells(self, plan: Plan) -> List<Cell> {
  claim every cell in result { plan.is_clear(@source, grid.center(cell)) }

  var cells = List<Cell>()
  grid.each_cell_near(@mouth() + @aim * 2, 4.5, cell => {
    offset = grid.center(cell) - @apex
    (ahead, aside) = (offset.dot(@aim), offset.cross(@aim).abs())
    if ahead < nozzle_length - 1 or aside > ahead * 0.3 { return }
    if plan.is_clear(@source, grid.center(cell)) { cells.push(cell) }
  })

  cells
}

pub spec fn blows_into(plan: Plan, stance: Stance, room: Set<Int>) -> Bool {
  Jet.of(plan, stance) is some(jet) and room.has(grid.patch_at(jet.source))
}

pub fn is_blowing(holder: Gardener) -> Bool { holder.tool == :blower and holder.effort >= 0.2 }

// `effort` runs from 0 to 1, which is full power.
pub fn blow(edit air: Air, stance: Stance, effort: F32) {
  spec before = old air
  spec feet = grid.patch_at(stance.at)

  // A gardener who's outside a walled room, and not on top of a wall, can't stir the air in it.
  claim air.plan == before.plan
  claim every room: Set<Int> {
    if is_outside(before.plan, room, feet) and is_still(before, room) { is_still(air, room) }
  }

  // Nor can one on a wall, unless the jet comes down on that side.
  claim every room: Set<Int> {
    if is_walled_in(before.plan, room)
        and not blows_into(before.plan, stance, room)
        and is_still(before, room) {
      is_still(air, room)
    }
  }

  jet = Jet.of(air.plan, stance) else return
  for cell in jet.cells(air.plan) {
    point = grid.center(cell)
    (patch, heading) = (grid.patch_at(point), (point - jet.apex).normalize_or_zero())
    air.fan(patch, Wind.of(heading * (jet_speed * effort)))
    air.pump(patch, (effort * F32(intake)).to_int_clamped(0, intake))
  }
}
