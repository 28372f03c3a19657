// The ground under the leaves: mown grass inside the fence, a meadow beyond it, and a lane.
import gpu
import graphics as g
import math { tau }
import shading { Rgb, Rgba, Vec2, direction, fract, noise, random, rgb, smoothstep, srgb, vec2 }
import ../rules/grid
import ./light { Light }
import ./quads
import ./roster

// The grass is drawn once, on a tile that's this many cells wide and repeats.
const tile_cells: F32 = 44
const blade_count = 36_000

// The lane runs along the south side, between these rows.
const lane_top: F32 = 96.5
const lane_bottom: F32 = 107

data Blade { root: Vec2, span: Vec2, brightness: F32, dryness: F32 }

// Red is the grass's brightness, and green is how yellow it is.
pub fn grow_grass() -> g.Texture {
  g.create_texture_by_drawing(1024, 1024, rgb(0.3, 0.3, 0).opaque(), (edit pass) => {
    pass.camera = shading.Camera2d { top_left: Vec2.zero(), size: vec2(tile_cells, tile_cells) }
    camera = pass.camera
    pass.draw(
      :triangles,
      blade_count * 4 * quads.corners_each,
      1,
      :alpha,
      (number, _) => {
        (one, local) = (blade(number / quads.corners_each), quads.corner(number))
        side = one.span.normalize_or_zero().perpendicular() * (local.y * 0.12)
        (camera.project(one.root + one.span * (local.x * 0.5 + 0.5) + side), (one, local))
      },
      (_, corner, _) => corner.0.color(corner.1.x * 0.5 + 0.5, corner.1.y),
    )
  })
}

fn Blade.color(self, along: F32, across: F32) -> Rgba {
  coverage = smoothstep(0, 0.3, 1 - along * along - across.abs()) * smoothstep(0, 0.3, along)
  rgb(@brightness * (0.6 + along * 0.55), @dryness, 0).with_alpha(coverage)
}

// Each blade is drawn four times, a tile apart, so that one which crosses an edge comes back in.
fn blade(copy_number: Size) -> Blade {
  (number, repeat) = (copy_number / 4, copy_number % 4)
  seed = number * 6
  place = vec2(random(seed), random(seed + 1))
  wrap = vec2(F32(repeat % 2), F32(repeat / 2)) * (vec2(0.5, 0.5) - place).map(shading.sign)
  Blade {
    root: (place + wrap) * tile_cells,
    span: direction((random(seed + 2) - 0.5) * tau * 0.45 - 1.2) * (0.6 + random(seed + 3) * 0.8),
    brightness: 0.45 + F32(number) / F32(blade_count) * 0.25 + random(seed + 4) * 0.35,
    dryness: random(seed + 5).powi(3),
  }
}

pub fn color(pixel: g.Fragment, grass: g.Texture, pallor: g.Texture, light: Light) -> Rgb {
  at = pixel.position_2d()
  tuft = pixel.sample(grass, at / tile_cells)
  patches = noise(at * 0.07) * 0.6 + noise(at * 0.23) * 0.4
  stripe = smoothstep(-0.25, 0.25, ((at.x + at.y * 0.35) * 0.33).sin())
  mown = srgb(0x4a7a30).mix(srgb(0x7a9a38), patches * 0.7 + tuft.g * 0.6) * (0.9 + stripe * 0.2)
  blanched = mown.mix(srgb(0xdcdc92), shading.saturate(pallor.sample(at / grid.extent).r) * 0.85)
  meadow = srgb(0x2c4a2a).mix(srgb(0x70743a), patches.powi(2) + tuft.g * 0.5)

  from_middle = (at - grid.extent * 0.5).abs() - grid.extent * 0.5
  green = blanched.mix(meadow, smoothstep(-3.5, -2.5, max(from_middle.x, from_middle.y))) * tuft.r
    + dewdrops(at, tuft.r, light)

  wild = smoothstep(0.5, 5, max(from_middle.x, from_middle.y))
  flowering = if wild > 0 { in_flower(green, at, wild) } else { green }

  // The grass straggles over the lane's edges.
  on_lane = min(at.y - lane_top, lane_bottom - at.y) - tuft.r + 0.5
  if on_lane < 0 { return flowering }
  green.mix(paving(at), smoothstep(0, 0.25, on_lane))
}

// Where leaves have lain very long, their prints have run together into one pale shape. Blending
// the four nearest cells gives it a smooth edge.
pub fn solid_pallor(prints: gpu.Buffer<u32>, at: Vec2) -> F32 {
  first = grid.cell_at(at - vec2(0.5, 0.5))
  toward = (at - vec2(0.5, 0.5)).map(fract)
  var seconds: F32 = 0
  for south in 0..2 {
    for east in 0..2 {
      weight = (F32(1 - east) - toward.x).abs() * (F32(1 - south) - toward.y).abs()
      seconds += roster.count_of(prints.items()[grid.beside(first, east, south)]) * weight
    }
  }

  solidity(seconds) * (0.72 + noise(at * 0.8) * 0.28)
}

fn solidity(seconds_covered: F32) -> F32 { smoothstep(1000, 1700, seconds_covered) }

// Asters grow in drifts in the meadow, on two grids at odd angles that hide each other's rows.
fn in_flower(meadow: Rgb, at: Vec2, wildness: F32) -> Rgb {
  plenty = wildness * smoothstep(0.5, 0.85, noise(at * 0.12)) * 0.55
  first = with_asters(meadow, at.rotate(direction(0.5)), plenty)
  with_asters(first, at.rotate(direction(2.7)) * 1.2, plenty)
}

// There's at most one aster in each square of a grid, and `plenty` is the chance of it.
fn with_asters(meadow: Rgb, at: Vec2, plenty: F32) -> Rgb {
  square = (at / 1.7).map(shading.floor)
  seed = (square.x * 4 + square.y * 2000).to_int_clamped(-999_999, 999_999)
  if random(seed) >= plenty { return meadow }

  offset = at - (square + vec2(random(seed + 1), random(seed + 2)) * 0.36 + vec2(0.32, 0.32)) * 1.7
  petals = offset.length() - 0.42 - (offset.y.atan2(offset.x + 0.0001) * 7).sin() * 0.08
  tint = srgb(0x7058b8).mix(srgb(0xc8c0dc), random(seed + 3).powi(3))
  meadow
    .mix(tint * 0.7, smoothstep(0.06, -0.06, petals))
    .mix(srgb(0xc89c28), smoothstep(0.2, 0.1, offset.length()))
}

// Dew silvers the tips of the blades, and a few drops twinkle.
fn dewdrops(at: Vec2, brightness: F32, light: Light) -> Rgb {
  square = at.map(shading.floor)
  seed = (square.x + square.y * 300).to_int_clamped(-99_999, 99_999)
  drop = square + vec2(random(seed), random(seed + 1)) * 0.6 + vec2(0.2, 0.2)
  glint = (light.time * 1.3 + random(seed + 2) * 90).sin() * random(seed + 3)
  twinkle = smoothstep(0.2, 0.04, (at - drop).length()) * smoothstep(0.8, 1, glint)
  rgb(0.8, 0.95, 1) * (light.dew * (smoothstep(0.6, 1, brightness) * 0.12 + twinkle * 0.9))
}

// Rows of bricks, in which every other row is shifted by half a brick.
fn paving(at: Vec2) -> Rgb {
  row = (at.y / 1.75).floor()
  along = at.x / 3.4 + row * 0.5
  joint =
    min((0.5 - (fract(along) - 0.5).abs()) * 3.4, (0.5 - (fract(at.y / 1.75) - 0.5).abs()) * 1.75)
  brick = srgb(0x6b5a52).mix(srgb(0x85796c), noise(vec2(along.floor(), row) * 7.3))
  srgb(0x34382a).mix(brick * (0.8 + noise(at * 2.5) * 0.3), smoothstep(0.03, 0.2, joint))
}
