// The color of a leaf, from its tree, its age, its dampness and the way it faces.
import shading { Rgb, Rgba, Vec2, direction, mix, srgb }
import ../rules/leaves { Leaf, leaves_per_tree, tree_count, tree_of }
import ./atlas
import ./light { Light }
import ./pose { Pose, quirk }

// Each tree's leaves run from the first color to the second, and the third tints their edges.
const palettes: [[Rgb; 3]; tree_count] = [
  [srgb(0xb0161c), srgb(0xe8481e), srgb(0x98101e)],
  [srgb(0xf0b414), srgb(0xffe24a), srgb(0xf4c020)],
  [srgb(0x9a4a1a), srgb(0xdc8a30), srgb(0x8a3c14)],
  [srgb(0xee8c12), srgb(0xf8c838), srgb(0xe0700e)],
  [srgb(0x861c38), srgb(0xf0602a), srgb(0xb01830)],
]

const withered = srgb(0x84542a)

// What a leaf's corners pass to its pixels. `across` runs from -1 to 1 over the midrib, and `fold`
// is how much brighter one half is than the other. `gloss` is the shine on a wet leaf's brighter
// half.
pub data Corner { uv: Vec2, across: F32, heart: Rgb, edge: Rgb, fold: F32, gloss: Rgb }

pub fn Corner.new(leaf: Leaf, pose: Pose, local: Vec2, light: Light, tint: Rgb) -> Corner {
  tree = tree_of(leaf)

  // The first leaves to fall have the highest numbers, and have had longest to wither.
  age = F32(leaf % leaves_per_tree) / F32(leaves_per_tree)
  decay = quirk(leaf, :decay).powi(5) * age * 0.9
  facing = direction(pose.turn).perpendicular().dot(light.toward_sun())
  shade = tint * (
    (0.82 + quirk(leaf, :brightness) * 0.3 + (pose.roll * 2).sin() * facing * 0.3)
      * (1 - pose.wetness * 0.45)
  )
  heart = palettes[tree][0].mix(palettes[tree][1], quirk(leaf, :color))
  Corner {
    uv: atlas.uv(leaf, local),
    across: local.y,
    heart: heart.mix(withered, decay) * shade,
    edge: heart.mix(palettes[tree][2], 0.6).mix(withered, decay) * shade,
    fold: facing * 0.2,
    gloss: tint * (pose.wetness * facing.powi(4) * 0.16),
  }
}

// `texel` is from the atlas. The result is premultiplied.
pub fn Corner.color(self, texel: Rgba) -> Rgba {
  tilt = @fold * (@across * 12).clamp(-1, 1)
  blade = @heart.mix(@edge, texel.a) * ((1 + tilt) * (1 - texel.g * 0.3))
  shine = @gloss * (max(tilt, 0) * 5 * (1 - texel.a))
  ((blade + shine) * texel.r).with_alpha(mix(texel.b * 0.6, 1, texel.r))
}
