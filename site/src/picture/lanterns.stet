// The pumpkin lanterns that sit on the walls and fences, and are lit at dusk.
import gpu
import graphics as g
import shading { Quad, Rgb, Rgba, Vec2, black, rgb, smoothstep, srgb, vec2 }
import ./light { Light }
import ./shapes { Paint }

pub const places = [
  vec2(51, 61),
  vec2(101, 27),
  vec2(129, 65),
  vec2(3, 3),
  vec2(3, 93),
  vec2(173, 93),
  vec2(173, 24),
]

fn candle(place: Vec2, time: F32) -> Rgb {
  rgb(2.2, 1.0, 0.3) * (0.9 + (time * 9 + place.x).sin() * (time * 3.7 + place.y).sin() * 0.12)
}

// The light that they all cast on a point.
pub fn glow(point: Vec2, time: F32) -> Rgb {
  var sum = black
  for place in places {
    sum += candle(place, time) / (1 + (point - place).length_squared() / 130).powi(2)
  }

  sum
}

pub fn draw(edit pass: g.RenderPass, light: Light) {
  pass.draw_quads(
    gpu.Buffer.of(places),
    :premultiplied,
    place => Quad.square(place, 4),
    (pixel, place) => color(place, pixel.position_2d(), light),
  )
}

fn color(place: Vec2, point: Vec2, light: Light) -> Rgba {
  at = point - place
  (from_middle, angle) = (at.length(), at.y.atan2(at.x + 0.0001) + place.x)
  ribs = (angle * 4.5).sin().abs()
  outside = from_middle - 2.25 - ribs.sqrt() * 0.1
  var paint = Paint { pixel: light.pixel }
  paint.darken(outside, 1.1)
  paint.cover(
    outside,
    srgb(0xf07818) * (
      0.5 + ribs.sqrt() * 0.55 - from_middle.powi(4) * 0.007 + at.dot(light.toward_sun()) * 0.14
    ),
  )
  paint.cover(shapes.stroke(at, Vec2.zero(), vec2(0.35, -0.25), 0.3), srgb(0x3c5020))

  // The candle shows through the cut around the lid.
  lid = smoothstep(0.28, 0.05, (from_middle - 1.05 - (angle * 12).sin() * 0.04).abs())
  flame = candle(place, light.time) * (lid * light.darkness * 2)
  paint.under(light.falling(point, 0.8) * (1 - lid * 0.3)) + flame.with_alpha(0)
}
