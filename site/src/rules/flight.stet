// How a leaf moves between leaving the ground, or its twig, and landing.
import math { tau }
import shading { Vec2, direction, random, smoothstep }
import ./air { Air }
import ./grid

pub const step_seconds: F32 = 1.0 / 60.0

// Heights are in cells. Only a leaf that's falling from a tree is ever higher than the walls.
pub const wall_height: F32 = 5
const highest_hop: F32 = 4

// `flutter` is the angle that the leaf has reached in its swing from side to side.
pub data Flight { at: Vec2, height: F32, velocity: Vec2 = Vec2.zero(), flutter: F32 }

pub fn Flight.new(at: Vec2, height: F32, seed: Int) -> Flight {
  Flight { at, height, flutter: random(seed) * tau }
}

// `heaviness` runs from 0 for a crisp leaf to 1 for a sodden one, which lags and soon drops.
pub fn Flight.step(edit self, air: Air, heaviness: F32, seed: Int) {
  wind = air.wind(grid.patch_at(@at)).velocity()
  speed = wind.length()
  whim = random(seed)
  @flutter += (whim - 0.5 + (whim - 0.5).sign() * 0.4) * (5 + speed * 0.2) * step_seconds

  carried = wind * (0.45 + whim * 0.4) + direction(@flutter) * (3 + speed * 0.16)
  @velocity = @velocity.mix(carried, 0.13 - heaviness * 0.07)
  @travel(air)

  // The wind holds a leaf up in fits and starts, so it skips along.
  updraft = smoothstep(14, 60, speed) * (9 + @flutter.sin() * 9) * (1 - heaviness * 0.6)
  sinking = if @height > wall_height { 3 + whim * 2 } else { 5 + heaviness * 4 }
  climb = if @height > highest_hop { -sinking } else { updraft - sinking }
  @height += climb * step_seconds
  if @height < wall_height + 0.1 and not air.plan.is_lawn(grid.cell_at(@at)) { @skid() }
}

// A leaf that comes down on a wall or a roof slides toward the middle of the yard until it's off.
fn Flight.skid(edit self) {
  @height = wall_height + 0.1
  @velocity += (grid.extent * 0.5 - @at).normalize_or_zero()
}

// Each axis is tried by itself, so that a leaf slides along whatever stops it.
fn Flight.travel(edit self, air: Air) {
  east = Vec2 { x: @at.x + @velocity.x * step_seconds, y: @at.y }
  if @can_reach(east, air) { @at = east } else { @velocity.x *= -0.2 }

  south = Vec2 { x: @at.x, y: @at.y + @velocity.y * step_seconds }
  if @can_reach(south, air) { @at = south } else { @velocity.y *= -0.2 }
}

fn Flight.can_reach(self, point: Vec2, air: Air) -> Bool {
  air.plan.is_lawn(grid.cell_at(point)) or (@height > wall_height and is_inside_boundary(point))
}

pub fn is_inside_boundary(point: Vec2) -> Bool {
  4 <= point.x < grid.extent.x - 4 and 4 <= point.y < grid.extent.y - 4
}
