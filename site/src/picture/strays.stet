// Rings the last few leaves, which would be hard to find by eye.
import gpu
import graphics as g
import shading { Quad, Vec2, fract, rgb, smoothstep }
import ../rules/drifts
import ../rules/grid
import ../rules/leaves { Leaves, leaf_count }

const most_strays = 150

pub fn places(all: Leaves) -> List<Vec2> {
  var found = List<Vec2>()
  if leaf_count - all.in_bags.size > most_strays { return found }
  for cell in 0..grid.cell_count {
    if all.stacks[cell].last() is some(leaf) { found.push(drifts.resting_place(leaf, cell)) }
  }

  found
}

// Each ring spreads and fades, like a ripple.
pub fn draw(edit pass: g.RenderPass, all: Leaves, time: F32) {
  pass.draw_quads(
    gpu.Buffer.of(places(all)),
    :alpha,
    at => Quad.square(at, 4.5),
    (pixel, at) => {
      age = fract(time * 0.5 + at.x * 0.006)
      from_ring = ((pixel.position_2d() - at).length() - 1.8 - age * 2.2).abs()
      rgb(2, 1.9, 1.6)
        .with_alpha(smoothstep(0.25, 0.05, from_ring) * smoothstep(0, 0.15, age) * (1 - age) * 0.7)
    },
  )
}
