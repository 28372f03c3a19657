// Draws the trees' limbs, and says how everything up there sways.
import gpu
import graphics as g
import shading { Quad, Vec2, noise, smoothstep, srgb, vec2 }
import ../rules/boards { Boards, board_count }
import ../rules/leaves { Tree }
import ../rules/trees { Limb }
import ./light { Light }
import ./planks { Plank }
import ./shadows
import ./shapes { Paint }
import ../rules/plan

// `wind` is the breeze, in cells a second. The treetops are see-through around `hand`, `bag` and
// `boards`, so that they don't hide the work.
pub data Treetops { time: F32, wind: Vec2, hand: Vec2, bag: Vec2, boards: [Plank; board_count] }

// A spare board's is far out of sight.
pub fn openings(all: Boards) -> [Plank; board_count] {
  var lines = [Plank { from: vec2(-99, -99), to: vec2(-99, -99) }; board_count]
  for number, board in all.standing { lines[number] = planks.whole(all, board) }
  lines
}

// Where a point is pushed to, at this height. The trunks stand still, and the twigs move most.
pub fn Treetops.swayed(self, point: Vec2, height: F32) -> Vec2 {
  phase = @time * 1.9 + point.x * 0.13 + point.y * 0.09
  rocking = vec2(phase.sin(), (phase * 0.77 + 1).cos()) * (0.16 + @wind.length() * 0.014)
  point + (rocking + @wind * 0.025) * smoothstep(trees.fork_height, trees.crown_height, height)
}

pub fn Treetops.opacity(self, point: Vec2) -> F32 {
  from_work = min((point - @hand).length(), (point - @bag).length() + 8)
  (0.1 + 0.9 * smoothstep(13, 28, from_work)) * @clear_of_boards(point)
}

// From 0 right over a board to 1 well away from them all.
fn Treetops.clear_of_boards(self, point: Vec2) -> F32 {
  var nearest: F32 = 99
  for board in @boards {
    nearest = min(nearest, shapes.stroke(point, board.from, board.to, 0))
  }

  smoothstep(2.5, 5, nearest)
}

// A crown is a dome, so the leaves on its sunny side are brighter.
pub fn dome_shade(tree: Tree, at: Vec2, light: Light) -> F32 {
  offset = (at - trees.trunk(tree)) / 16
  1.12 + offset.dot(light.toward_sun()) * 0.42 - offset.length_squared() * 0.15
}

pub fn Treetops.draw(self, edit pass: g.RenderPass, limbs: gpu.Buffer<Limb>, light: Light) {
  pass.draw_quads(
    limbs,
    :premultiplied,
    limb => quad(@bend(limb)),
    (pixel, limb) => {
      at = pixel.position_2d()
      showing = 0.15 + @clear_of_boards(at) * 0.25 + @opacity(at) * 0.6
      paint_limb(@bend(limb), at, light).under(light.falling(at, 0.8)) * showing
    },
  )
}

pub fn Treetops.cast(self, edit pass: g.RenderPass, limbs: gpu.Buffer<Limb>, light: Light) {
  pass.draw_quads(
    limbs,
    :max,
    limb => quad(shadow_of(@bend(limb), light)),
    (pixel, limb) => {
      outside = distance_to(shadow_of(@bend(limb), light), pixel.position_2d())
      shadows.high(smoothstep(0.4, -0.4, outside))
    },
  )
}

fn Treetops.bend(self, limb: Limb) -> Limb {
  Limb { ..limb, from: @swayed(limb.from, limb.from_height), to: @swayed(limb.to, limb.to_height) }
}

// The limb's shadow, as another limb that lies on the ground.
fn shadow_of(limb: Limb, light: Light) -> Limb {
  Limb {
    ..limb,
    from: limb.from + light.shadow * limb.from_height,
    to: limb.to + light.shadow * limb.to_height,
  }
}

fn quad(limb: Limb) -> Quad { Quad.stroke(limb.from, limb.to, limb.radius + 0.8) }

fn distance_to(limb: Limb, at: Vec2) -> F32 {
  radius = limb.radius * (1 - shapes.along(at, limb.from, limb.to) * (1 - trees.taper))
  shapes.stroke(at, limb.from, limb.to, radius)
}

fn paint_limb(limb: Limb, at: Vec2, light: Light) -> Paint {
  outside = distance_to(limb, at)
  sunward = (distance_to(limb, at + light.toward_sun() * 0.2) - outside) / 0.2
  bark = srgb(if limb.species == :birch { 0xb8b0a0 } else { 0x54402e })
    * (0.75 + noise(at * 2.2) * 0.4 + sunward * 0.35)
  var paint = Paint { pixel: light.pixel }
  paint.cover(outside, bark)
  paint
}

test "the treetops open over the hand, the bag and a board, and nowhere else" {
  var all = Boards(plan.Plan([]))
  all.add(boards.Board(vec2(115, 21), vec2(135, 21)))
  tops = Treetops {
    time: 0,
    wind: Vec2.zero(),
    hand: vec2(30, 20),
    bag: vec2(150, 70),
    boards: openings(all),
  }

  expect tops.opacity(vec2(120, 23)) == 0 and tops.opacity(vec2(120, 27)) == 1
  expect tops.opacity(vec2(35, 20)) < 0.2 and tops.opacity(vec2(150, 74)) < 0.2
  expect tops.opacity(vec2(76, 22)) == 1
}
