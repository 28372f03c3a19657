// How much of the sun gets to each place, past the clouds, the treetops and whatever stands on the
// lawn, and how it falls on the slopes of the piles.
import gpu
import graphics as g
import shading { Camera2d, Rgb, Rgba, Vec2, noise, rgba, saturate, smoothstep, vec2 }
import ../rules/grid
import ../rules/leaves { Leaves }
import ./light { Light }

// In `map`, red is the shadow of low things, which only falls on the ground, and green is that of
// high ones, which falls on everything. Blue is the gloom under a crown, which keeps off the sky's
// light too. `relief` has a pixel for each cell, with its depth in red.
pub data Shadows { light: Light, camera: Camera2d, map: g.Texture, relief: g.Texture }

pub fn low(darkness: F32) -> Rgba { rgba(darkness, 0, 0, 0) }

pub fn high(darkness: F32) -> Rgba { rgba(0, darkness, 0, 0) }

pub fn gloom(darkness: F32) -> Rgba { rgba(0, 0, darkness, 0) }

// `cast` draws the shadows of solid things, with the blend :max.
pub fn Shadows.new(
  edit frame: g.Frame,
  camera: Camera2d,
  light: Light,
  all: Leaves,
  cast: fn(edit g.RenderPass),
) -> Shadows {
  map = frame.render_to_texture(880, 512, shading.transparent, (edit pass) => {
    pass.camera = camera
    pass.fill_with_alpha(:replace, pixel => high(clouds(pixel.position_2d(), light.time)))
    cast(edit pass)
  })

  Shadows { light, camera, map, relief: draw_relief(edit frame, all) }
}

fn clouds(at: Vec2, time: F32) -> F32 {
  drifted = at * 0.011 - vec2(0.016, 0.005) * time
  smoothstep(0.55, 0.85, noise(drifted) * 0.75 + noise(drifted * 3.1) * 0.25) * 0.6
}

// The stacks' depths are blurred, so that a pile is lit as one mound.
fn draw_relief(edit frame: g.Frame, all: Leaves) -> g.Texture {
  depths = gpu.Buffer.of(all.stacks.map(stack => u32(min(stack.size, 1000))))
  frame.render_to_texture(grid.columns, grid.rows, shading.transparent, (edit pass) => {
    pass.fill(pixel => {
      (cell, weights) = (grid.cell(pixel.column(), pixel.row()), [F32(1), 3, 4, 3, 1])
      var sum: F32 = 0
      for south in 0..5 {
        for east in 0..5 {
          depth = depths.items()[grid.beside(cell, east - 2, south - 2)]
          sum += F32(depth) * weights[east] * weights[south]
        }
      }

      shading.gray(sum / 144)
    })
  })
}

fn Shadows.at(self, point: Vec2) -> Rgba { @map.sample((point - @camera.top_left) / @camera.size) }

fn Shadows.depth(self, point: Vec2) -> F32 { @relief.sample(point / grid.extent).r }

// The light on something that stands above the leaves.
pub fn Shadows.on_top(self, point: Vec2) -> Rgb {
  @light.falling(point, 1 - @at(point + @light.shadow * 3).g * 0.75)
}

// The light on the grass, or on the top of a stack.
pub fn Shadows.on_ground(self, point: Vec2) -> Rgb {
  (cast, depth) = (@at(point), @depth(point))
  slope = depth - @depth(point + @light.toward_sun() * 1.5)
  behind_pile = smoothstep(3, 12, @depth(point - @light.shadow * 5) - depth)
  facing = 1 + (slope * 0.22).tanh() * (if slope > 0 { 0.5 } else { 0.85 })
  open = (1 - saturate(cast.r)) * (1 - cast.g) * (1 - behind_pile * 0.7)
  brightness = (0.94 + smoothstep(4, 40, depth) * 0.2 - cast.g * 0.2) * (1 - cast.b * 0.72)
  @light.falling(point, open * facing) * brightness
}
