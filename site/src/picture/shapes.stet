// Distances to simple shapes, which are negative inside them, and a way to paint by those.
import shading { Rgb, Rgba, Vec2, saturate, smoothstep, transparent }

// A rectangle about the origin, whose corners are rounded by `rounding`.
pub fn box(at: Vec2, half: Vec2, rounding: F32) -> F32 {
  past = at.abs() - half + Vec2 { x: rounding, y: rounding }
  past.max(Vec2.zero()).length() + min(max(past.x, past.y), 0) - rounding
}

// How far along a line its nearest point is, from 0 to 1.
pub fn along(at: Vec2, from: Vec2, to: Vec2) -> F32 {
  saturate((at - from).dot(to - from) / max((to - from).length_squared(), 0.0001))
}

// A line with round ends.
pub fn stroke(at: Vec2, from: Vec2, to: Vec2, radius: F32) -> F32 {
  (at - from.mix(to, along(at, from, to))).length() - radius
}

// Builds up one pixel from shapes, each over the last. `color` is premultiplied, and edges are
// smoothed over the width `pixel`.
pub data Paint { pixel: F32, color: Rgba = transparent }

pub fn Paint.cover(edit self, distance: F32, color: Rgb) {
  @color = @color.mix(color.opaque(), smoothstep(@pixel * 0.7, @pixel * -0.7, distance))
}

// A soft darkness around a shape, which seats it on whatever it stands on.
pub fn Paint.darken(edit self, distance: F32, reach: F32) {
  @color = @color.mix(shading.black.opaque(), smoothstep(reach, -reach * 0.3, distance) * 0.55)
}

pub fn Paint.under(self, light: Rgb) -> Rgba { (@color.rgb() * light).with_alpha(@color.a) }
