// A texture with a picture of each tree's leaf.
import graphics as g
import shading { Rgba, Vec2, fract, noise, rgba, smoothstep, vec2 }
import ../rules/leaves { Leaf, tree_count, tree_of }
import ../rules/outlines
import ../rules/trees { Species }

// A leaf's quad is this much wider than the leaf, to leave space for its shadow.
pub const margin: F32 = 1.3

pub fn draw() -> g.Texture {
  g.create_texture_by_drawing(
    128 * tree_count,
    128,
    shading.transparent,
    format: :rgba8,
    sampler: g.Sampler { repeats: false, srgb: false, most_mipmaps: 5 },
    (edit pass) => pass.fill_with_alpha(:replace, pixel => texel(pixel.uv)),
  )
}

// The five leaves are side by side. Red is the leaf itself, green its veins, blue its shadow, and
// alpha how near the edge is.
fn texel(at: Vec2) -> Rgba {
  column = at.x * F32(tree_count)
  point = (vec2(fract(column), at.y) * 2 - vec2(1, 1)) * margin
  leaf = outlines.outline(Species.all[column.to_int_clamped(0, tree_count - 1)], point)
  rgba(
    smoothstep(0.015, -0.015, leaf.outside),
    smoothstep(0.04, 0.008, leaf.from_vein),
    smoothstep(0.34, -0.1, leaf.outside) * smoothstep(margin, 0.95, point.length()),
    smoothstep(-0.26, 0, leaf.outside + (noise(point * 4) - 0.5) * 0.2),
  )
}

// `local` is a corner of the leaf's quad.
pub fn uv(leaf: Leaf, local: Vec2) -> Vec2 {
  vec2((F32(tree_of(leaf)) + local.x * 0.5 + 0.5) / F32(tree_count), local.y * 0.5 + 0.5)
}
