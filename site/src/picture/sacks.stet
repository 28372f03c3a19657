// Draws the open bag on the lawn, and the full ones that are tossed out into the lane.
import gpu
import graphics as g
import math { pi }
import shading { Quad, Vec2, direction, fract, mix, noise, random, smoothstep, srgb, vec2 }
import ../rules/bag { Bag }
import ../rules/leaves { Leaves }
import ./light { Light }
import ./mouth { Mouth }
import ./shadows { Shadows }
import ./shapes { Paint }

const burlap = srgb(0xc8a878)
const toss_seconds: F32 = 1.3

// `fill` runs from 0 to 1, at which the sack is tied.
pub data Sack {
  at: Vec2,
  radius: F32,
  height: F32,
  fill: F32,
  seed: F32 = 0,
  mouth: Mouth = Mouth {},
}

data Toss { from: Vec2, progress: F32 = 0 }

// There's a toss for each bag that has been filled.
pub type Sacks { tosses: List<Toss> }

pub fn Sacks.new(all: Leaves) -> Sacks {
  Sacks { tosses: List.filled(bag.full_bags(all), Toss { from: Vec2.zero(), progress: 1 }) }
}

pub fn Sacks.follow(edit self, all: Leaves, open: Bag, seconds: F32) {
  for edit toss in @tosses {
    toss.progress = min(toss.progress + seconds / toss_seconds, 1)
  }

  while @tosses.size < bag.full_bags(all) { @tosses.push(Toss { from: open.at }) }
}

// The full bags stand in two staggered rows.
pub fn place_in_lane(number: Size) -> Vec2 {
  vec2(5 + F32(number) * 3.3, 99.6 + F32(number % 2) * 4.2 + random(number) * 0.5)
}

pub fn Sacks.list(self, all: Leaves, open: Bag) -> List<Sack> {
  var sacks = [
    Sack {
      at: open.at,
      radius: bag.radius * (1 + open.raised * 0.12),
      height: 2.5 + open.raised * 4,
      fill: F32(bag.in_open_bag(all)) / F32(bag.capacity),
      mouth: Mouth.of(all.plan, open),
    },
  ].list()

  for number, toss in @tosses {
    (along, arc) = (smoothstep(0, 1, toss.progress), (toss.progress * pi).sin())
    sacks.push(Sack {
      at: toss.from.mix(place_in_lane(number), along),
      radius: mix(5, 2.9, along) + arc * 2,
      height: 2.5 + arc * 14,
      fill: 1,
      seed: F32(number) * 2.4 + along * 5,
    })
  }

  sacks
}

pub fn draw(edit pass: g.RenderPass, sacks: gpu.Buffer<Sack>, shade: Shadows) {
  pass.draw_quads(
    sacks,
    :premultiplied,
    sack => sack.quad(),
    (pixel, sack) => {
      at = pixel.position_2d()
      sack.paint(at, shade.light).under(shade.on_top(at))
    },
  )
}

pub fn cast(edit pass: g.RenderPass, sacks: gpu.Buffer<Sack>, light: Light) {
  pass.draw_quads(
    sacks,
    :max,
    sack => sack.shadow_quad(light),
    (pixel, sack) => shadows.low(sack.shadow(pixel.position_2d(), light)),
  )
}

fn Sack.quad(self) -> Quad { Quad.square(@at, @radius + 2) }

// A tied sack keeps its shape.
fn Sack.past_mouth(self, offset: Vec2) -> F32 {
  if @fill < 1 { @mouth.outside(offset) } else { -99 }
}

fn Sack.paint(self, point: Vec2, light: Light) -> Paint {
  var paint = Paint { pixel: light.pixel }
  past_mouth = @past_mouth(point - @at)
  paint.darken(max((point - @at).length() - @radius, past_mouth), 1.2)
  if @fill < 1 {
    @paint_open(edit paint, point - @at, past_mouth, light.toward_sun())
  } else {
    @paint_tied(edit paint, point - @at, light.toward_sun())
  }

  paint
}

// A blue band creeps around the rolled rim, to show how full it is.
fn Sack.paint_open(self, edit paint: Paint, at: Vec2, past_mouth: F32, sun: Vec2) {
  angle = at.x.atan2(0.0001 - at.y)
  folds = noise(direction(angle) * 6 + vec2(at.length() * 0.3, 0))
  round = at.length() - @radius + (angle * 4 + 1).cos() * 0.28 + folds * 0.3 - 0.2
  outside = max(round, past_mouth + 0.2)
  handles = ((vec2(at.x.abs(), at.y) - vec2(@radius + 0.1, 0)).length() - 1.3).abs() - 0.22
  paint.cover(max(handles, past_mouth), srgb(0x2a6aa8))

  depth = smoothstep(0, -3.5, outside)
  paint.cover(outside, burlap * max(0.24 + folds * 0.16 - depth * 0.24 - at.dot(sun) * 0.025, 0.02))

  rim = (outside + 0.45).abs() - 0.62
  weave = noise(at * 5) * 0.2
  paint.cover(rim, burlap * (0.55 + folds * 0.3 + weave - rim * 0.4 + at.dot(sun) * 0.03))
  if fract(angle / (2 * pi)) < @fill { paint.cover(rim + 0.34, srgb(0x2a6aa8)) }
}

// The cloth is gathered in pleats toward the knot.
fn Sack.paint_tied(self, edit paint: Paint, offset: Vec2, sun: Vec2) {
  at = offset / @radius
  (from_middle, angle) = (at.length(), at.y.atan2(at.x + 0.0001) + @seed)
  lumps = noise(direction(angle) * 1.3 + vec2(@seed.floor(), 0)) * 0.16
  pleats = (angle * 9).sin() * smoothstep(0.9, 0.2, from_middle) * 0.2
  paint.cover(
    (from_middle - 0.9 - lumps) * @radius,
    burlap * (0.85 + at.dot(sun) * 0.45 + pleats - from_middle.powi(4) * 0.25),
  )
  paint.cover((from_middle - 0.3) * @radius, srgb(0x8a2a1c))
  paint.cover((from_middle - 0.2 - (angle * 5).sin() * 0.04) * @radius, burlap * 1.2)
}

fn Sack.shadow_quad(self, light: Light) -> Quad {
  Quad.square(@at + light.shadow * @height, @radius + 1)
}

fn Sack.shadow(self, point: Vec2, light: Light) -> F32 {
  offset = point - @at - light.shadow * @height
  smoothstep(0.6, -0.6, max(offset.length() - @radius * 0.95, @past_mouth(offset)))
}
