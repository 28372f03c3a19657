// Draws the leaves. The yard says where each one is, and the GPU adds how it turns and tumbles.
import gpu
import graphics as g
import math { tau }
import shading { Rgb, Rgba, Vec2, Vec4, direction, mix, noise, random, smoothstep, srgb, vec2 }
import shading
import ../bag { Bag }
import ../drifts
import ../grid
import ../leaves { Leaf, Leaves, leaf_count, leaves_per_tree, tree_count, tree_of }
import ../outlines
import ../trees { Crown, Species }
import ./light { Light }
import ./quads
import ./roster
import ./shadows
import ./treetops { Treetops }

// A leaf's quad is this much wider than the leaf, to leave room for its shadow.
const margin: F32 = 1.3

// Each tree's leaves run from the first color to the second, and the third tints their edges.
const palettes: [[Rgb; 3]; tree_count] = [
  [srgb(0xb0161c), srgb(0xe8481e), srgb(0x98101e)],
  [srgb(0xf0b414), srgb(0xffe24a), srgb(0xf4c020)],
  [srgb(0x9a4a1a), srgb(0xdc8a30), srgb(0x8a3c14)],
  [srgb(0xee8c12), srgb(0xf8c838), srgb(0xe0700e)],
  [srgb(0x861c38), srgb(0xf0602a), srgb(0xb01830)],
]

const withered = srgb(0x84542a)

// `shade` runs from 0 to 1.
fn color_of(tree: leaves.Tree, shade: F32) -> Rgb {
  palettes[tree][0].mix(palettes[tree][1], shade)
}

// How a leaf is shown. `roll` is its angle about its midrib, which is 0 when it lies flat.
data Pose { at: Vec2, height: F32, turn: F32, roll: F32 = 0, wetness: F32 = 0 }

pub type Foliage { atlas: g.Texture, poses: gpu.Buffer<Pose> }

pub fn Foliage.new(all: Leaves, open: Bag, crowns: [Crown]) -> Foliage {
  words = roster.places(all, open)
  poses = List.filled_by(leaf_count, leaf => {
    turn = first_turn(leaf)
    if words[leaf] != 0 {
      return Pose { at: roster.place_of(leaf, words[leaf]).at, height: 0, turn }
    }

    Pose { at: crowns[tree_of(leaf)].perch(leaf), height: trees.crown_height, turn }
  })

  Foliage { atlas: draw_atlas(), poses: gpu.Buffer.of(poses) }
}

// The five leaves, side by side. Red is the leaf itself, green its veins, blue its shadow, and
// alpha how near the edge is.
fn draw_atlas() -> g.Texture {
  sampler = g.Sampler { repeats: false, srgb: false, most_mipmaps: 5 }
  g.create_texture_by_drawing(
    128 * tree_count,
    128,
    shading.transparent,
    format: :rgba8,
    sampler: sampler,
    (edit pass) => {
      pass.fill_with_alpha(:replace, pixel => {
        column = pixel.uv.x * F32(tree_count)
        point = (vec2(shading.fract(column), pixel.uv.y) * 2 - vec2(1, 1)) * margin
        leaf = outlines.outline(Species.all[column.to_int_clamped(0, tree_count - 1)], point)
        shading.rgba(
          smoothstep(0.015, -0.015, leaf.outside),
          smoothstep(0.04, 0.008, leaf.from_vein),
          smoothstep(0.34, -0.1, leaf.outside) * smoothstep(margin, 0.95, point.length()),
          smoothstep(-0.26, 0, leaf.outside + (noise(point * 4) - 0.5) * 0.2),
        )
      })
    },
  )
}

// Each pose glides after its leaf, which hides the jump from one cell to the next.
pub fn Foliage.follow(edit self, all: Leaves, open: Bag, seconds: F32) {
  words = gpu.Buffer.of(roster.places(all, open))
  share = 1 - (seconds * -22).exp()
  @poses.each((leaf, edit pose) => {
    word = words.items()[leaf]
    if word == 0 { return }
    place = roster.place_of(leaf, word)
    stride = (place.at - pose.at) * share
    spin = random(leaf + 700_000) - 0.5
    pose.at += stride
    pose.height = mix(pose.height, place.height, share)
    pose.wetness = place.wetness
    pose.turn = shading.modulo(pose.turn + stride.length() * spin * 1.1, tau)
    if place.height > 0 {
      pose.roll = shading.modulo(pose.roll + seconds * (4 + spin * 4) + stride.length() * 0.2, tau)
    } else {
      pose.roll -= (pose.roll * 2).sin() * share * 0.4
    }
  })
}

// What a leaf's corners pass to its pixels. `across` runs from -1 to 1 over the midrib, and `fold`
// is how much brighter one half is than the other. `gloss` is the shine on a wet leaf's brighter
// half.
data Corner { uv: Vec2, across: F32, heart: Rgb, edge: Rgb, fold: F32, gloss: Rgb }

// Draws these leaves in order. `tint` gives the light at a point. Each leaf darkens what's just
// under it.
pub fn Foliage.draw(
  self,
  edit pass: g.RenderPass,
  order: gpu.Buffer<u32>,
  light: Light,
  tops: Treetops,
  tint: pure fn(Vec2) -> Rgb,
) {
  camera = pass.camera
  pass.draw(
    :triangles,
    order.size * quads.corners_each,
    1,
    :premultiplied,
    (number, _) => {
      entry = try order.items().get(number / quads.corners_each)
      (leaf, local) = (roster.leaf_of(entry), quads.corner(number))
      pose = @poses.items()[leaf].swaying(tops)
      in_crown = smoothstep(11, trees.crown_height, pose.height)
      shade = mix(1, treetops.dome_shade(tree_of(leaf), pose.at, light), in_crown)
      corner =
        pose.corner(leaf, local, light, tint(pose.at) * (shade - roster.count_of(entry) * 0.11))
      size =
        mix(1, smoothstep(0, 0.25, tops.opacity(pose.at) * 1.3 - random(leaf) - 0.05), in_crown)
      (camera.project(pose.at + pose.reach(leaf, local) * size), corner)
    },
    (pixel, corner, _) => corner.color(pixel.sample(@atlas, corner.uv)),
  )
}

// Draws the shadows of leaves that are off the ground.
pub fn Foliage.cast(
  self,
  edit pass: g.RenderPass,
  order: gpu.Buffer<u32>,
  light: Light,
  tops: Treetops,
) {
  camera = pass.camera
  pass.draw(
    :triangles,
    order.size * quads.corners_each,
    1,
    :max,
    (number, _) => {
      leaf = roster.leaf_of(try order.items().get(number / quads.corners_each))
      (pose, local) = (@poses.items()[leaf].swaying(tops), quads.corner(number))
      at = pose.at + pose.reach(leaf, local) * 0.8 + light.shadow * pose.height
      (camera.project(at), atlas_uv(leaf, local))
    },
    (pixel, uv, _) => shadows.high(pixel.sample(@atlas, uv).b * 0.9),
  )
}

// Draws the outline that a leaf has left in each cell, as bright as the grass there is pale.
pub fn Foliage.press(self, edit pass: g.RenderPass, prints: gpu.Buffer<u32>) {
  camera = pass.camera
  pass.draw(
    :triangles,
    grid.cell_count * quads.corners_each,
    1,
    :max,
    (number, _) => {
      cell = try grid.Cell.of(number / quads.corners_each)
      entry = try prints.items().get(cell)
      (leaf, seconds, local) = (roster.leaf_of(entry), roster.count_of(entry), quads.corner(number))
      pose = Pose { at: drifts.resting_place(leaf, cell), height: 0, turn: first_turn(leaf) }

      // Some leaves lay flatter than others, so these marks are a scatter of single outlines. Solid
      // marks are drawn by the lawn, and outlines would only fray their edges.
      flatness = random(leaf + cell).powi(6) * 0.8 + 0.2
      pallor = flatness * seconds / (seconds + 330) * smoothstep(1700, 1200, seconds)
      (camera.project(pose.at + pose.reach(leaf, local)), (atlas_uv(leaf, local), pallor))
    },
    (pixel, corner, _) => shading.gray(pixel.sample(@atlas, corner.0).r * corner.1).opaque(),
  )
}

fn first_turn(leaf: Leaf) -> F32 { random(leaf + 600_000) * tau }

fn atlas_uv(leaf: Leaf, local: Vec2) -> Vec2 {
  vec2((F32(tree_of(leaf)) + local.x * 0.5 + 0.5) / F32(tree_count), local.y * 0.5 + 0.5)
}

// A leaf on a twig moves with it, and trembles.
fn Pose.swaying(self, tops: Treetops) -> Pose {
  on_twig = smoothstep(trees.crown_height - 1, trees.crown_height, @height)
  tremble = (tops.time * 5 + @turn * 40).sin() * on_twig * (0.12 + tops.wind.length() * 0.016)
  Pose { ..self, at: tops.swayed(@at, @height), turn: @turn + tremble, roll: @roll + tremble * 1.5 }
}

// How far a corner of the leaf's quad is from its middle. Higher leaves look larger.
fn Pose.reach(self, leaf: Leaf, local: Vec2) -> Vec2 {
  radius = (0.85 + random(leaf + 800_000) * 0.45) * (1 + @height.abs().sqrt() * 0.09) * margin
  narrowing = 0.25 + @roll.cos().abs() * (0.55 + random(leaf + 900_000) * 0.2)
  vec2(local.x, local.y * narrowing).rotate(direction(@turn)) * radius
}

fn Pose.corner(self, leaf: Leaf, local: Vec2, light: Light, tint: Rgb) -> Corner {
  tree = tree_of(leaf)

  // The first leaves to fall have the highest numbers, and have had longest to wither.
  age = F32(leaf % leaves_per_tree) / F32(leaves_per_tree)
  decay = random(leaf + 1_100_000).powi(5) * age * 0.9
  facing = direction(@turn).perpendicular().dot(light.toward_sun())
  shade = tint * (
    (0.82 + random(leaf + 1_200_000) * 0.3 + (@roll * 2).sin() * facing * 0.3)
      * (1 - @wetness * 0.45)
  )
  heart = color_of(tree, random(leaf + 1_000_000))
  Corner {
    uv: atlas_uv(leaf, local),
    across: local.y,
    heart: heart.mix(withered, decay) * shade,
    edge: heart.mix(palettes[tree][2], 0.6).mix(withered, decay) * shade,
    fold: facing * 0.2,
    gloss: tint * (@wetness * facing.powi(4) * 0.16),
  }
}

fn Corner.color(self, texel: Rgba) -> Rgba {
  tilt = @fold * (@across * 12).clamp(-1, 1)
  blade = @heart.mix(@edge, texel.a) * ((1 + tilt) * (1 - texel.g * 0.3))
  shine = @gloss * (max(tilt, 0) * 5 * (1 - texel.a))
  ((blade + shine) * texel.r).with_alpha(mix(texel.b * 0.6, 1, texel.r))
}
