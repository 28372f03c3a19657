// The shape of each tree's leaf. A leaf fits in a circle of radius 1, with its tip toward +x.
import math { pi }
import shading { Vec2, direction, fract, saturate, vec2 }
import ./trees { Species }

// How far a point is outside the leaf, which is negative within it, and how far from a vein.
pub data Outline { outside: F32, from_vein: F32 }

fn Outline.join(self, other: Outline) -> Outline {
  Outline { outside: min(@outside, other.outside), from_vein: min(@from_vein, other.from_vein) }
}

pub fn outline(species: Species, point: Vec2) -> Outline {
  // Every leaf is the same on both sides of its midrib.
  at = vec2(point.x, point.y.abs())
  blade = match species {
    :red_maple => maple(at + vec2(0.3, 0))
    :ginkgo => fan(at + vec2(0.42, 0))
    :oak => oak(at + vec2(0.8, 0))
    :birch => lobe(at + vec2(0.62, 0), 1.5, 0.56, teeth: 11, bite: 0.07, belly: 0.62)
    :sweetgum => star(at + vec2(0.12, 0))
  }

  stalk = vec2(at.x - at.x.clamp(-0.97, -0.1), at.y).length()
  blade.join(Outline { outside: stalk - 0.035, from_vein: stalk })
}

fn maple(at: Vec2) -> Outline {
  lobe(at, 1.28, 0.36, teeth: 4, bite: 0.3, belly: 1.05)
    .join(lobe(at.rotate(direction(-0.85)), 1.12, 0.3, teeth: 4, bite: 0.3, belly: 1.05))
    .join(lobe(at.rotate(direction(-1.8)), 0.7, 0.23, teeth: 3, bite: 0.3))
}

fn star(at: Vec2) -> Outline {
  lobe(at, 1.1, 0.25)
    .join(lobe(at.rotate(direction(-1.1)), 1.0, 0.24))
    .join(lobe(at.rotate(direction(-2.2)), 0.8, 0.21))
}

fn oak(at: Vec2) -> Outline {
  plain = lobe(at, 1.78, 0.44, belly: 1.25)
  waves = ((at.x - at.y * 0.7) * 15).sin() * 0.5 * min(at.y, 0.24)
  Outline { ..plain, outside: plain.outside + waves }
}

// A ginkgo's veins all run from the stalk, and its rim has a notch in the middle.
fn fan(at: Vec2) -> Outline {
  (radius, angle) = (at.length(), at.y.atan2(at.x + 0.0001))
  rim = 1.12 - 0.34 * (-angle * 11).exp() + (angle * 17).sin() * 0.025 - angle * 0.1
  Outline {
    outside: max(radius - rim, min(angle - 0.65 - radius * 0.36, 1) * radius),
    from_vein: (fract(angle * 5) - 0.5).abs() * radius * 0.2 + 0.018,
  }
}

// A pointed blade along the x axis, from the origin. Its widest part is nearer the tip if `belly`
// is over 1, and its `teeth` cut into it by the fraction `bite`.
fn lobe(
  at: Vec2,
  length: F32,
  width: F32,
  teeth: F32 = 0,
  bite: F32 = 0,
  belly: F32 = 0.8,
) -> Outline {
  along = saturate(at.x / length)
  half_width =
    width * (max(along, 0.0001).pow(belly) * pi).sin() * (1 - bite * fract(-along * teeth))
  beyond = at.x - along * length
  rib = (fract((at.x - at.y.abs() * 1.1) * 3.6) - 0.5).abs() * 0.2 + 0.014
  Outline {
    outside: vec2(beyond, at.y).length() - half_width,
    from_vein: min(vec2(beyond, at.y).length(), rib),
  }
}

test "each leaf fills its middle, and stays inside its circle" {
  for species in Species.all {
    expect outline(species, vec2(0.1, 0.05)).outside < 0
    for turn in 0..100 {
      expect outline(species, direction(F32(turn) * 0.063) * 1.1).outside > 0
    }
  }
}
