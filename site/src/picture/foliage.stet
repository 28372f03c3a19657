// Draws the leaves, their shadows, and the prints that they leave on the grass.
import gpu
import graphics as g
import shading { Rgb, Vec2, mix, random, smoothstep }
import ../rules/bag { Bag }
import ../rules/drifts
import ../rules/grid
import ../rules/leaves { Leaf, Leaves, leaf_count, tree_of }
import ../rules/trees { Crown }
import ./atlas
import ./coloring { Corner }
import ./light { Light }
import ./pose { Pose, quirk }
import ./quads
import ./roster
import ./shadows
import ./treetops { Treetops }

const gloom_spacing = 12
const gloom_radius: F32 = 7

// There's a pose for every leaf, and they stay on the GPU.
pub type Foliage { atlas: g.Texture, poses: gpu.Buffer<Pose> }

pub fn Foliage.new(all: Leaves, open: Bag, crowns: [Crown]) -> Foliage {
  words = roster.places(all, open)
  poses = List.filled_by(leaf_count, leaf => {
    if words[leaf] != 0 { return Pose(leaf, roster.place_of(leaf, words[leaf]).at, 0) }
    Pose(leaf, crowns[tree_of(leaf)].perch(leaf), trees.crown_height)
  })

  Foliage { atlas: atlas.draw(), poses: gpu.Buffer.of(poses) }
}

pub fn Foliage.follow(edit self, all: Leaves, open: Bag, seconds: F32) {
  words = gpu.Buffer.of(roster.places(all, open))
  @poses.each((number, edit pose) => {
    leaf = Leaf.of(number) else return
    word = words.items().get(leaf) else return
    if word != 0 { pose.follow(leaf, roster.place_of(leaf, word), seconds) }
  })
}

// Draws these leaves in order. `tint` gives the light at a point. Each leaf darkens what's just
// under it.
pub fn Foliage.draw(
  self,
  edit pass: g.RenderPass,
  order: gpu.Buffer<u32>,
  light: Light,
  tops: Treetops,
  tint: pure fn(Vec2) -> Rgb,
) {
  camera = pass.camera
  pass.draw(
    :triangles,
    order.size * quads.corners_each,
    1,
    :premultiplied,
    (number, _) => {
      entry = try order.items().get(number / quads.corners_each)
      (leaf, local) = (roster.leaf_of(entry), quads.corner(number))
      pose = @poses.items()[leaf].swaying(tops)

      // Where the treetops are see-through, their leaves shrink away one by one.
      in_crown = smoothstep(11, trees.crown_height, pose.height)
      showing = smoothstep(0.05, 0.3, tops.opacity(pose.at) * 1.3 - quirk(leaf, :shyness))
      at = pose.at + pose.reach(leaf, local) * mix(1, showing, in_crown)

      dome = mix(1, treetops.dome_shade(tree_of(leaf), pose.at, light), in_crown)
      lit = tint(pose.at) * (dome - roster.count_of(entry) * 0.11)
      (camera.project(at), Corner(leaf, pose, local, light, lit))
    },
    (pixel, corner, _) => corner.color(pixel.sample(@atlas, corner.uv)),
  )
}

// Draws the shadows of leaves that are off the ground.
pub fn Foliage.cast(
  self,
  edit pass: g.RenderPass,
  order: gpu.Buffer<u32>,
  light: Light,
  tops: Treetops,
) {
  camera = pass.camera
  pass.draw(
    :triangles,
    order.size * quads.corners_each,
    1,
    :max,
    (number, _) => {
      leaf = roster.leaf_of(try order.items().get(number / quads.corners_each))
      (pose, local) = (@poses.items()[leaf].swaying(tops), quads.corner(number))
      at = pose.at + pose.reach(leaf, local) * 0.8 + light.shadow * pose.height
      (camera.project(at), atlas.uv(leaf, local))
    },
    (pixel, uv, _) => shadows.high(pixel.sample(@atlas, uv).b * 0.9),
  )
}

// Darkens the ground under the leaves that are hanging, and a little way out all round, so that a
// crown stands out from what has fallen from it. A sample of them is enough to give its shape.
pub fn Foliage.cast_gloom(self, edit pass: g.RenderPass, hanging: gpu.Buffer<u32>, tops: Treetops) {
  camera = pass.camera
  pass.draw(
    :triangles,
    hanging.size * quads.corners_each,
    1,
    :max,
    (number, _) => {
      leaf = roster.leaf_of(try hanging.items().get(number / quads.corners_each))
      if leaf % gloom_spacing != 0 { return none }
      (at, local) = (@poses.items()[leaf].at, quads.corner(number))
      (camera.project(at + local * gloom_radius), (local, tops.opacity(at)))
    },
    (_, corner, _) => shadows.gloom(smoothstep(1, 0.35, corner.0.length()) * corner.1),
  )
}

// Draws the outline that a leaf has left in each cell, as bright as the grass there is pale.
pub fn Foliage.press(self, edit pass: g.RenderPass, prints: gpu.Buffer<u32>) {
  camera = pass.camera
  pass.draw(
    :triangles,
    grid.cell_count * quads.corners_each,
    1,
    :max,
    (number, _) => {
      cell = try grid.Cell.of(number / quads.corners_each)
      entry = try prints.items().get(cell)
      (leaf, seconds, local) = (roster.leaf_of(entry), roster.count_of(entry), quads.corner(number))
      pose = Pose(leaf, drifts.resting_place(leaf, cell), 0)

      // Some leaves lay flatter than others, so these marks are a scatter of single outlines. Solid
      // marks are drawn by the lawn, and outlines would only fray their edges.
      flatness = random(leaf + cell).powi(6) * 0.8 + 0.2
      pallor = flatness * seconds / (seconds + 330) * smoothstep(1700, 1200, seconds)
      (camera.project(pose.at + pose.reach(leaf, local)), (atlas.uv(leaf, local), pallor))
    },
    (pixel, corner, _) => shading.gray(pixel.sample(@atlas, corner.0).r * corner.1).opaque(),
  )
}
