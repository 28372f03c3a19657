// For drawing tens of thousands of small quads as one long list of triangles. `draw_quads` makes an
// instance of each, and a GPU that's drawn in software takes many times longer over those.
import shading { Vec2, vec2 }

pub const corners_each = 6

// Which corner of its quad a vertex is, from (-1, -1) to (1, 1).
pub fn corner(vertex: Size) -> Vec2 {
  k = vertex % corners_each
  vec2(if k == 1 or k >= 4 { 1 } else { -1 }, if k == 2 or k == 3 or k == 5 { 1 } else { -1 })
}
