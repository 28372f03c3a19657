// Draws the hedgehog.
import gpu
import graphics as g
import shading { Quad, Vec2, direction, fract, mix, noise, smoothstep, srgb, vec2 }
import ../rules/hedgehog { Hedgehog }
import ./light { Light }
import ./shadows { Shadows }
import ./shapes { Paint }

pub fn draw(edit pass: g.RenderPass, animal: Hedgehog, shade: Shadows) {
  pass.draw_quads(
    gpu.Buffer.of([animal]),
    :premultiplied,
    hog => Quad.square(hog.at, 5),
    (pixel, hog) => {
      at = pixel.position_2d()
      paint_hedgehog(hog, at, shade.light).under(shade.on_top(at))
    },
  )
}

fn paint_hedgehog(hog: Hedgehog, point: Vec2, light: Light) -> Paint {
  // From here on, x is ahead of it. It waddles as it goes.
  unturn = direction((hog.clock * 11).sin() * 0.07 - hog.angle)
  (at, sun) = ((point - hog.at).rotate(unturn), light.toward_sun().rotate(unturn))
  var paint = Paint { pixel: light.pixel }
  paint.darken((at + sun * 0.5).length() - 2, 1.2)

  // Its face is drawn in under the spines as it curls up.
  face = vec2(at.x + hog.curl * 2.4, at.y.abs())
  snout = shapes.stroke(
    face,
    vec2(1.2, 0),
    vec2(3.3, 0),
    mix(1.15, 0.28, shapes.along(face, vec2(1.2, 0), vec2(3.3, 0))),
  )
  paint.cover(snout, srgb(0xe4cca4))
  paint.cover((face - vec2(3.45, 0)).length() - 0.27, srgb(0x100c0c))
  paint.cover((face - vec2(2.45, 0.42)).length() - 0.16, srgb(0x100c0c))
  paint_coat(edit paint, at, sun, hog.curl)
  paint
}

// The spines lie in rings that spread from its brow, and each has a pale tip.
fn paint_coat(edit paint: Paint, at: Vec2, sun: Vec2, curl: F32) {
  from_brow = at - vec2(1.7 * (1 - curl), 0)
  around = from_brow.y.atan2(0.0001 - from_brow.x) * (4 + from_brow.length().floor() * 1.5)
  spike = 1 - (fract(around) - 0.5).abs() * 2
  stagger = noise(vec2(around.floor() * 3.3, 0)) * 2
  tip = smoothstep(0.9, 1.6, spike + fract(from_brow.length() + stagger))
  outside =
    ((at + vec2(0.4 * (1 - curl), 0)) / vec2(mix(1.2, 1, curl), mix(0.92, 1, curl))).length() - 1.8
  color = srgb(0x4c3626).mix(srgb(0xd8c4a0), tip * (0.5 + noise(at * 3) * 0.5))
  paint.cover(outside - spike * (0.2 + curl * 0.25), color * (1 + at.dot(sun) * 0.22))
}
