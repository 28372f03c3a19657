// A hedgehog, which noses its way through the leaves, and rolls into a ball when it's startled.
import shading { Vec2, direction, mix, noise, vec2 }
import ./air { Air }
import ./grid { Patch }
import ./leaves { Leaves, keeps_pens }
import ./plan { are_joined }
import ./timing { step_seconds }

// In cells a second.
const trotting_speed: F32 = 4.5
const frightening_wind = 24

const hiding_seconds: F32 = 3

// In cells.
const body_radius: F32 = 2

// `fright` is the seconds until it dares to move again, and `curl` goes to 1 as it rolls up.
pub data Hedgehog { at: Vec2, angle: F32, clock: F32 = 0, fright: F32 = 0, curl: F32 = 0 }

// Whether any of its body is over a patch.
pub fn Hedgehog.is_on(self, patch: Patch) -> Bool {
  patch == grid.patch_at(@at) or (grid.nearest_in(patch, @at) - @at).length() < body_radius
}

pub fn Hedgehog.startle(edit self) { @fright = hiding_seconds }

// `tool_at` is where the gardener is working, if anywhere.
pub fn Hedgehog.step(edit self, edit all: Leaves, air: Air, tool_at: Vec2?) {
  claim keeps_pens(old all, all)

  // It never gets out of a pen.
  claim are_joined(all.plan, grid.cell_at(old @at), grid.cell_at(@at))

  wind = air.wind(grid.patch_at(@at))
  is_tool_near = tool_at is some(point) and (point - @at).length() < 9
  @fright = if is_tool_near or wind.speed() > frightening_wind {
    hiding_seconds
  } else {
    max(@fright - step_seconds, 0)
  }

  @curl = mix(@curl, if @fright > 0 { 1 } else { 0 }, 0.12)
  if @fright == 0 { @forage(edit all) }
}

// It trots along a wandering path, and often stops to sniff.
fn Hedgehog.forage(edit self, edit all: Leaves) {
  @clock += step_seconds
  ahead = direction(@angle)
  if not @can_go(all, ahead) {
    @angle += 2.5 * step_seconds
    return
  }

  @angle += (noise(vec2(@clock * 0.4, 7)) - 0.5) * 2.6 * step_seconds
  if noise(vec2(@clock * 0.5, 21)) > 0.3 { @at += ahead * (trotting_speed * step_seconds) }
  @shoulder_aside(edit all, ahead)
}

// It keeps a little way from walls and fences, which would hide it.
fn Hedgehog.can_go(self, all: Leaves, ahead: Vec2) -> Bool {
  left = ahead.perpendicular()
  whiskers = [ahead * 2, ahead * 4, (ahead + left) * 3, (ahead - left) * 3]
  all.plan.has_way(grid.cell_at(@at), grid.cell_at(@at + ahead * (trotting_speed * step_seconds)))
    and whiskers.all(offset => all.plan.is_lawn(grid.cell_at(@at + offset)))
}

// The leaves in its way are pushed to either side, which leaves a furrow.
fn Hedgehog.shoulder_aside(self, edit all: Leaves, ahead: Vec2) {
  grid.each_cell_near(@at + ahead, 1.9, cell => {
    side = ahead.perpendicular() * F32(1.4).copysign(ahead.cross(grid.center(cell) - @at))
    all.slide(cell, grid.cell_at(grid.center(cell) + side))
  })
}
