// Draws the fences, the walls and the shed, and their shadows.
import gpu
import graphics as g
import shading { Quad, Vec2, fract, noise, smoothstep, srgb, vec2 }
import ../rules/plan { Fixture }
import ../rules/trees
import ./light { Light }
import ./shadows { Shadows }
import ./shapes { Paint }

const picket_spacing: F32 = 1.5

pub fn draw(edit pass: g.RenderPass, fixtures: gpu.Buffer<Fixture>, shade: Shadows) {
  pass.draw_quads(fixtures, :premultiplied, quad, (pixel, fixture) => {
    at = pixel.position_2d()
    paint_fixture(fixture, at, shade.light).under(shade.on_top(at))
  })
}

pub fn cast(edit pass: g.RenderPass, fixtures: gpu.Buffer<Fixture>, light: Light) {
  pass.draw_quads(
    fixtures,
    :max,
    fixture => shadow_quad(fixture, light),
    (pixel, fixture) => shadows.low(shadow(fixture, pixel.position_2d(), light)),
  )
}

fn height_of(fixture: Fixture) -> F32 {
  match fixture.build {
    :pickets | :stonework => 3.4
    :shed => 7
    :trunk => trees.fork_height
  }
}

fn quad(fixture: Fixture) -> Quad {
  Quad.rectangle(fixture.center(), fixture.size() + vec2(4, 4), 0)
}

// Turns an offset so that x runs along the fixture's longer side.
fn lengthwise(fixture: Fixture, offset: Vec2) -> Vec2 {
  if fixture.height > fixture.width { vec2(offset.y, offset.x) } else { offset }
}

fn paint_fixture(fixture: Fixture, point: Vec2, light: Light) -> Paint {
  at = lengthwise(fixture, point - fixture.center())
  half = lengthwise(fixture, fixture.size()) * 0.5
  sun = lengthwise(fixture, light.toward_sun())
  var paint = Paint { pixel: light.pixel }
  match fixture.build {
    :pickets => paint_pickets(edit paint, at, half)
    :stonework => paint_stonework(edit paint, at, half, sun)
    :shed => paint_roof(edit paint, at, half, sun)
    :trunk => paint_trunk(edit paint, at, sun)
  }

  paint
}

// The pickets are shown lying flat, as on an old map, since from above they'd be just a line.
fn paint_pickets(edit paint: Paint, at: Vec2, half: Vec2) {
  across = (fract(at.x / picket_spacing) - 0.5).abs() * picket_spacing
  ends = at.x.abs() - half.x + 0.4
  picket = max(max(across - 0.46, ends), max(at.y - 1.35, across - at.y - 1.65))
  weathering = 0.8 + noise(vec2((at.x / picket_spacing).floor() * 3.7, at.y * 0.6)) * 0.2
  paint.darken(shapes.box(at, half, 0.5), 0.9)
  paint.cover(max((at.y.abs() - 0.6).abs() - 0.17, ends), srgb(0x6e6454))
  paint.cover(picket, srgb(0xc9bda4) * weathering)
}

fn paint_stonework(edit paint: Paint, at: Vec2, half: Vec2, sun: Vec2) {
  outside = shapes.box(at, half + vec2(0.4, 0.45), 0.6) + (noise(at * 0.9) - 0.5) * 0.35
  paint.darken(outside, 1.1)
  paint.cover(outside, srgb(0x38362e))

  // There are two courses of stones, of uneven lengths.
  course = if at.y > 0 { F32(1) } else { F32(-1) }
  run = at.x / 2.3 + course * 0.27 + noise(vec2(at.x * 0.4, course * 5)) * 0.7
  on_stone = vec2((fract(run) - 0.5) * 2.3, at.y - course * 0.72)
  stone = shapes.box(on_stone, vec2(1.08, 0.66), 0.45)
  bevel = on_stone.normalize_or_zero().dot(sun) * smoothstep(-0.45, 0, stone)
  gray = srgb(0x77787a).mix(srgb(0xaaa498), noise(vec2(run.floor() * 5.3, course * 9)))
  mossy = gray.mix(srgb(0x5c7034), smoothstep(0.6, 0.85, noise(at * 0.8)) * 0.7)
  paint.cover(max(stone, outside), mossy * (0.85 + bevel * 0.4 + noise(at * 4) * 0.2))
}

// Slates overlap down both sides of the ridge.
fn paint_roof(edit paint: Paint, at: Vec2, half: Vec2, sun: Vec2) {
  eaves = shapes.box(at, half + vec2(0.6, 0.6), 0.2)
  row = at.y.abs() / 1.55
  column = at.x / 1.9 + row.floor() * 0.5
  slate =
    srgb(0x46566a).mix(srgb(0x6e7c88), noise(vec2(column.floor(), row.floor() * at.y.sign()) * 6.1))
  mossy =
    slate.mix(srgb(0x66743a), smoothstep(0.55, 0.9, noise(at * 0.3) * 0.7 + noise(at * 2) * 0.3))
  gap = smoothstep(0.5, 0.42, (fract(column) - 0.5).abs()) * smoothstep(0, 0.35, fract(row))
  paint.darken(eaves, 1.3)
  paint.cover(eaves, srgb(0xc8bca4))
  paint.cover(eaves + 0.35, mossy * ((0.5 + gap * 0.5) * (0.9 + at.y.sign() * sun.y * 0.45)))
  paint.cover(max(at.y.abs() - 0.45, eaves), srgb(0x9a5c40) * (0.8 + fract(at.x / 2.2) * 0.3))
}

// Roots spread out around the bottom.
fn paint_trunk(edit paint: Paint, at: Vec2, sun: Vec2) {
  angle = at.y.atan2(at.x + 0.0001)
  outside = at.length() - 2.3 - (angle * 7).sin() * 0.25
  paint.darken(outside, 1.3)
  paint.cover(outside, srgb(0x4c3a2c) * (0.75 + at.dot(sun) * 0.14 + (angle * 21).sin() * 0.12))
}

fn shadow_quad(fixture: Fixture, light: Light) -> Quad {
  reach = light.shadow * height_of(fixture)
  Quad.rectangle(fixture.center() + reach * 0.5, fixture.size() + reach.abs() + vec2(3, 3), 0)
}

// How dark the fixture's shadow is at a point, from 0 to 1.
fn shadow(fixture: Fixture, point: Vec2, light: Light) -> F32 {
  at = lengthwise(fixture, point - fixture.center())
  half = lengthwise(fixture, fixture.size()) * 0.5
  reach = lengthwise(fixture, light.shadow * height_of(fixture))
  if fixture.build == :trunk {
    return smoothstep(0.5, -0.5, shapes.stroke(at, Vec2.zero(), reach, 1.7))
  }

  var nearest: F32 = 9
  for k in 0..=6 {
    nearest = min(nearest, shapes.box(at - reach * (F32(k) / 6), half, 0.3))
  }

  solid = smoothstep(0.5, -0.3, nearest)
  if fixture.build != :pickets { return solid }

  // Follow the light back to the fence, to see whether it came between two pickets.
  crossing = at.x - reach.x * at.y / (reach.y.abs() + 0.3).copysign(reach.y)
  solid * smoothstep(0.42, 0.22, (fract(crossing / picket_spacing) - 0.5).abs())
}
