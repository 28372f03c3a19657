// Draws the standing boards, their shadows, and the outline of one that's being marked out.
import gpu
import graphics as g
import shading { Quad, Rgba, Vec2, fract, noise, smoothstep, srgb, vec2 }
import ../rules/boards { Board, Boards, Drag }
import ../rules/grid { Patch, middle_of }
import ../rules/yard { Yard }
import ./light { Light }
import ./shadows { Shadows }
import ./shapes { Paint }

// No leaf is anything like this color.
const sky_blue = srgb(0x70c8f0)
const navy = srgb(0x0c1c30)
const height: F32 = 3.4

// A straight piece of a board, which is two cells wide.
pub data Plank { from: Vec2, to: Vec2 }

// A board is in several pieces if it crosses a wall or the like.
pub fn standing(all: Boards) -> List<Plank> {
  var planks = List<Plank>()
  for board in all.standing {
    var run = List<Patch>()
    for k, patch in board.patches {
      is_lawn = all.site.ground(patch) == :lawn
      if is_lawn { run.push(patch) }
      if is_lawn and k + 1 < board.patches.size { continue }
      if over(board, run) is some(plank) { planks.push(plank) }
      run.clear()
    }
  }

  planks
}

// It's moved a little off the board's line, to lie evenly over the patches that are solid.
fn over(board: Board, patches: [Patch]) -> Plank? {
  (first, last) = (middle_of(try patches.first()), middle_of(try patches.last()))
  way = (board.to - board.from).normalize_or_zero()
  var sum = Vec2.zero()
  for patch in patches { sum += middle_of(patch) }
  mean = sum / F32(patches.size)
  Plank {
    from: mean + way * ((first - mean).dot(way) - 1),
    to: mean + way * ((last - mean).dot(way) + 1),
  }
}

// From here on, x runs along the plank from its middle.
fn Plank.local(self, point: Vec2) -> Vec2 {
  way = (@to - @from).normalize_or_zero()
  (point - @from.mix(@to, 0.5)).rotate(vec2(way.x, -way.y))
}

fn Plank.half(self) -> Vec2 { vec2((@to - @from).length() * 0.5, 1) }

fn Plank.outside(self, point: Vec2) -> F32 { shapes.box(@local(point), @half(), 0.2) }

// The paint is luminous, so it never gets as dark as the rest of the yard.
pub fn draw(edit pass: g.RenderPass, planks: gpu.Buffer<Plank>, shade: Shadows) {
  pass.draw_quads(
    planks,
    :premultiplied,
    plank => Quad.stroke(plank.from, plank.to, 3),
    (pixel, plank) => {
      at = pixel.position_2d()
      plank.paint(at, shade.light).under(shade.on_top(at).map(amount => max(amount, 0.8)))
    },
  )
}

fn Plank.paint(self, point: Vec2, light: Light) -> Paint {
  (at, outside) = (@local(point), @outside(point))
  grain = 0.75 + noise(vec2(at.x * 0.25, at.y * 5)) * 0.45
  from_end = @half().x - at.x.abs()
  var paint = Paint { pixel: light.pixel }
  paint.darken(outside - 0.3, 1.1)
  paint.cover(outside - 0.35, navy)
  paint.cover(outside, sky_blue * grain)
  paint.cover(max(at.y.abs() - 0.06, outside), sky_blue * 0.4)

  // A peg holds each end.
  paint.cover(vec2(from_end - 1, at.y).length() - 0.75, navy)
  paint.cover(vec2(from_end - 1, at.y).length() - 0.52, srgb(0xf0e2c4))
  paint
}

pub fn cast(edit pass: g.RenderPass, planks: gpu.Buffer<Plank>, light: Light) {
  reach = light.shadow * height
  pass.draw_quads(
    planks,
    :max,
    plank => Quad.stroke(plank.from, plank.to, reach.length() + 2),
    (pixel, plank) => {
      var nearest: F32 = 9
      for k in 0..=4 {
        nearest = min(nearest, plank.outside(pixel.position_2d() - reach * (F32(k) / 4)))
      }

      shadows.low(smoothstep(0.5, -0.3, nearest))
    },
  )
}

// What letting go would do.
type Prospect = stands | refused | taken_up
data Outline { plank: Plank, prospect: Prospect }

fn outline_of(drag: Drag, yard: Yard) -> Outline? {
  if drag.board() is some(board) {
    prospect = if yard.refusal(board) is none { Prospect.stands } else { :refused }
    return Outline { plank: whole(yard.boards, board), prospect }
  }

  tapped = yard.boards.standing[try yard.boards.tapped(drag.from)]
  Outline { plank: whole(yard.boards, tapped), prospect: :taken_up }
}

// From the first lawn on a board's line to the last, or all of the line if there's none.
pub fn whole(all: Boards, board: Board) -> Plank {
  over(board, all.footing(board)) else Plank { from: board.from, to: board.to }
}

pub fn draw_outline(edit pass: g.RenderPass, drag: Drag, yard: Yard, light: Light) {
  outline = outline_of(drag, yard) else return
  pass.draw_quads(
    gpu.Buffer.of([outline]),
    :premultiplied,
    one => Quad.stroke(one.plank.from, one.plank.to, 3),
    (pixel, one) => one.color(pixel.position_2d(), light),
  )
}

// Red alone would be lost among the leaves, so a refused board is striped as well.
fn Outline.color(self, point: Vec2, light: Light) -> Rgba {
  (at, outside) = (@plank.local(point), @plank.outside(point) - 0.3)
  var paint = Paint { pixel: light.pixel }
  match @prospect {
    :stands => paint.color = sky_blue.with_alpha(1) * (smoothstep(0.1, -0.1, outside) * 0.6)
    :refused => {
      paint.cover(outside, shading.black)
      paint.cover(
        max(outside, (fract((at.x + at.y) / 3) - 0.5).abs() * 2 - 0.45),
        srgb(0xff2018) * 2,
      )
    }

    :taken_up => {}
  }

  paint.cover((outside - 0.15).abs() - 0.42, navy)
  paint.cover(outside.abs() - 0.2, shading.white * 2)
  paint.color
}
