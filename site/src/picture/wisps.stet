// Faint streaks that ride on the air, to show where it's going. They have no effect on anything.
import gpu
import graphics as g
import shading { Quad, Rgb, Vec2, smoothstep, vec2 }
import ../rules/air { Air }
import ../rules/blower { Jet }
import ../rules/dice { Dice }
import ../rules/gardener { Gardener, Stance }
import ../rules/grid

const wisp_count = 360
const lifetime: F32 = 0.9

data Wisp { at: Vec2, velocity: Vec2 = Vec2.zero(), age: F32 }

pub type Wisps { all: List<Wisp>, dice: Dice }

pub fn Wisps.new() -> Wisps {
  Wisps {
    all: List.filled_by(wisp_count, k => Wisp {
      at: Vec2.zero(),
      age: F32(k) / F32(wisp_count) * lifetime,
    }),
    dice: Dice(1),
  }
}

// While the blower runs, about a third of them start at the mouth of its jet. `stance` is where
// it's worked from.
pub fn Wisps.follow(edit self, air: Air, holder: Gardener, stance: Stance, seconds: F32) {
  jet = if holder.tool == :blower { Jet.of(air.plan, stance) } else { none }
  for edit wisp in @all {
    wisp.age += seconds
    if wisp.age > lifetime {
      anywhere = vec2(@dice.roll(), @dice.roll()) * grid.extent
      at = if @dice.chance(holder.effort * 0.35) and jet is some(blowing) {
        blowing.mouth() + @dice.scatter(0.8)
      } else {
        anywhere
      }

      wisp = Wisp { at, age: wisp.age - lifetime }
    }

    wisp.velocity = wisp.velocity.mix(air.wind(grid.patch_at(wisp.at)).velocity(), 0.6)
    wisp.at += wisp.velocity * seconds
    if not air.plan.is_lawn(grid.cell_at(wisp.at)) { wisp.velocity = Vec2.zero() }
  }
}

pub fn Wisps.draw(self, edit pass: g.RenderPass, light: Rgb) {
  pass.draw_quads(
    gpu.Buffer.of(@all.filter(wisp => wisp.velocity.length() > 14)),
    :alpha,
    wisp => Quad.stroke(wisp.at - wisp.velocity * 0.085, wisp.at, 0.2),
    (pixel, wisp) => {
      body = 4 * pixel.uv.x * (1 - pixel.uv.x) * smoothstep(0.5, 0.1, (pixel.uv.y - 0.5).abs())
      fade = smoothstep(0, 0.1, wisp.age) * smoothstep(lifetime, 0.3, wisp.age)
      light.with_alpha(body * fade * smoothstep(14, 60, wisp.velocity.length()) * 0.2)
    },
  )
}
