// How a leaf is shown. The yard says where it is, and this adds how it turns and tumbles.
import math { tau }
import shading { Vec2, direction, mix, modulo, random, smoothstep, vec2 }
import ../rules/leaves { Leaf, leaf_count }
import ../rules/trees
import ./atlas
import ./roster { Place }
import ./treetops { Treetops }

// The ways in which one leaf differs from the next.
pub type Quirk = turn | spin | size | width | color | brightness | decay | shyness

// A number from 0 to 1, which is always the same for the same leaf.
pub fn quirk(leaf: Leaf, which: Quirk) -> F32 { random(leaf + (Int(which) + 6) * leaf_count) }

// `roll` is the leaf's angle about its midrib, which is 0 when it lies flat.
pub data Pose { at: Vec2, height: F32, turn: F32, roll: F32 = 0, wetness: F32 = 0 }

pub fn Pose.new(leaf: Leaf, at: Vec2, height: F32) -> Pose {
  Pose { at, height, turn: quirk(leaf, :turn) * tau }
}

// It glides after its leaf, which hides the jump from one cell to the next.
pub fn Pose.follow(edit self, leaf: Leaf, place: Place, seconds: F32) {
  share = 1 - (seconds * -22).exp()
  (stride, spin) = ((place.at - @at) * share, quirk(leaf, :spin) - 0.5)
  @at += stride
  @height = mix(@height, place.height, share)
  @wetness = place.wetness
  @turn = modulo(@turn + stride.length() * spin * 1.1, tau)
  if place.height > 0 {
    @roll = modulo(@roll + seconds * (4 + spin * 4) + stride.length() * 0.2, tau)
  } else {
    @roll -= (@roll * 2).sin() * share * 0.4
  }
}

// A leaf on a twig moves with it, and trembles.
pub fn Pose.swaying(self, tops: Treetops) -> Pose {
  on_twig = smoothstep(trees.crown_height - 1, trees.crown_height, @height)
  tremble = (tops.time * 5 + @turn * 40).sin() * on_twig * (0.12 + tops.wind.length() * 0.016)
  Pose { ..self, at: tops.swayed(@at, @height), turn: @turn + tremble, roll: @roll + tremble * 1.5 }
}

// How far a corner of the leaf's quad is from its middle. Higher leaves look larger.
pub fn Pose.reach(self, leaf: Leaf, local: Vec2) -> Vec2 {
  radius = (0.85 + quirk(leaf, :size) * 0.45) * (1 + @height.abs().sqrt() * 0.09) * atlas.margin
  narrowing = 0.25 + @roll.cos().abs() * (0.55 + quirk(leaf, :width) * 0.2)
  vec2(local.x, local.y * narrowing).rotate(direction(@turn)) * radius
}
