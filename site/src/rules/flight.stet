// How a leaf moves between leaving the ground, or its twig, and landing.
import math { tau }
import shading { Vec2, direction, random, smoothstep }
import ./air { Air }
import ./grid { Cell }
import ./plan { Plan, is_pen }
import ./timing { step_seconds }

// Heights are in cells. Only a leaf that's falling from a tree is ever higher than the walls.
pub const wall_height: F32 = 5
const highest_hop: F32 = 4

// A leaf goes no more than this many cells each way in a step, so it can't skip a patch.
const longest_stride: F32 = 2

// `flutter` is the angle that the leaf has reached in its swing from side to side. `loft` is what's
// left of the upward speed of one that was thrown.
pub data Flight { at: Vec2, height: F32, velocity: Vec2 = Vec2.zero(), flutter: F32, loft: F32 = 0 }

pub fn Flight.new(at: Vec2, height: F32, seed: Int) -> Flight {
  Flight { at, height, flutter: random(seed) * tau }
}

pub fn Flight.cell(self) -> Cell { grid.cell_at(@at) }

pub fn Flight.is_above_walls(self) -> Bool { @height > wall_height }

pub spec fn is_low_over_lawn(flight: Flight, plan: Plan) -> Bool {
  not flight.is_above_walls() and plan.is_lawn(flight.cell())
}

// In one step a leaf moves east or west, and then north or south.
spec fn has_two_ways(plan: Plan, from: Cell, to: Cell) -> Bool {
  any turn: Cell { plan.has_way(from, turn) and plan.has_way(turn, to) }
}

pub spec fn is_low_in(flight: Flight, pen: Set<Int>) -> Bool {
  not flight.is_above_walls() and pen.has(grid.patch_of(flight.cell()))
}

// `heaviness` runs from 0 for a crisp leaf to 1 for a sodden one, which lags and soon drops.
pub fn Flight.step(edit self, air: Air, heaviness: F32, seed: Int) {
  spec before = old self

  // A low leaf stays low, and only moves by ways over the lawn.
  claim if is_low_over_lawn(before, air.plan) {
    is_low_over_lawn(self, air.plan) and has_two_ways(air.plan, before.cell(), @cell())
  }

  // So it never gets over or through the walls and fences around a pen.
  claim every pen: Set<Int> {
    if is_pen(air.plan, pen) and is_low_in(before, pen) { is_low_in(self, pen) }
  }

  wind = air.wind(grid.patch_at(@at)).velocity()
  speed = wind.length()
  whim = random(seed)
  @flutter += (whim - 0.5 + (whim - 0.5).sign() * 0.4) * (5 + speed * 0.2) * step_seconds

  carried = wind * (0.45 + whim * 0.4) + direction(@flutter) * (3 + speed * 0.16)
  @velocity = @velocity.mix(carried, 0.13 - heaviness * 0.07)
  @travel(air)

  // The wind holds a leaf up in fits and starts, so it skips along.
  updraft = smoothstep(14, 60, speed) * (9 + @flutter.sin() * 9) * (1 - heaviness * 0.6)
  sinking = if @is_above_walls() { 3 + whim * 2 } else { 5 + heaviness * 4 }
  climb = if @height > highest_hop { -sinking } else { updraft + @loft - sinking }
  @loft *= 0.97
  @height = min(@height + climb * step_seconds, max(@height, wall_height))
  if @height < wall_height + 0.1 and not air.plan.is_lawn(@cell()) { @skid(air.plan) }
}

// A leaf that comes down on a wall or a roof slides toward the middle of the yard until it's off.
// If there's a board on the middle itself, the leaf makes for the lawn that's nearest to that.
fn Flight.skid(edit self, plan: Plan) {
  middle = grid.extent * 0.5
  goal = if plan.is_lawn(grid.cell_at(middle)) {
    middle
  } else {
    plan.nearest_lawn(middle) else middle
  }

  @height = wall_height + 0.1
  @velocity += (goal - @at).normalize_or_zero()
}

// Each axis is tried by itself, so that a leaf slides along whatever stops it.
fn Flight.travel(edit self, air: Air) {
  claim identical(@height, old @height)
  claim if is_low_over_lawn(old self, air.plan) {
    has_two_ways(air.plan, (old self).cell(), @cell())
  }

  spec start = @cell()
  east = Vec2 { x: @at.x + stride(@velocity.x), y: @at.y }
  if @can_reach(east, air) { @at = east } else { @velocity.x *= -0.2 }

  spec turn = @cell()
  south = Vec2 { x: @at.x, y: @at.y + stride(@velocity.y) }
  if @can_reach(south, air) { @at = south } else { @velocity.y *= -0.2 }
  prove if not @is_above_walls() and air.plan.is_lawn(start) {
    air.plan.has_way(start, turn) and air.plan.has_way(turn, @cell())
  }
}

fn stride(speed: F32) -> F32 {
  (speed * step_seconds).clamp(-longest_stride, longest_stride)
}

fn Flight.can_reach(self, point: Vec2, air: Air) -> Bool {
  if not @is_above_walls() { return air.plan.has_way(@cell(), grid.cell_at(point)) }
  air.plan.is_lawn(grid.cell_at(point)) or is_inside_boundary(point)
}

pub fn is_inside_boundary(point: Vec2) -> Bool {
  4 <= point.x < grid.extent.x - 4 and 4 <= point.y < grid.extent.y - 4
}
