// The shape of the open bag. It's squashed against any wall that's close by, so that it only
// covers lawn which it can take leaves from.
import math { tau }
import shading { Vec2, direction, fract, mix }
import ../rules/bag { Bag }
import ../rules/grid
import ../rules/plan { Plan }
import ./shapes

const ray_count = 48

// This is past the bag's handles.
const longest_ray: F32 = 9

// How far the lawn goes from the bag's middle, in each direction.
pub data Mouth { rays: [F32; ray_count] = [longest_ray; ray_count] }

// A bag that's in the air is round, and takes its shape on the way down.
pub fn Mouth.of(layout: Plan, open: Bag) -> Mouth {
  var mouth = Mouth {}
  if open.raised == 1 { return mouth }
  landing = if layout.is_lawn(grid.cell_at(open.at)) {
    open.at
  } else {
    layout.nearest_lawn(open.at) else open.at
  }

  for k in 0..ray_count {
    path = grid.crossings(landing, landing + heading(k) * longest_ray)
    if path.first_where(crossing => layout.ground(crossing.patch) != :lawn) is some(wall) {
      mouth.rays[k] = mix(max(wall.distance, 0.05), longest_ray, open.raised)
    }
  }

  mouth
}

fn heading(k: Int) -> Vec2 { direction(F32(k) * tau / F32(ray_count)) }

fn Mouth.corner(self, k: Size) -> Vec2 { heading(k) * @rays[k % ray_count] }

// The last ray before the one that would pass through this offset from the bag's middle.
fn ray_before(offset: Vec2) -> Size {
  (fract(offset.y.atan2(offset.x + 0.0001) / tau) * F32(ray_count)).to_int_clamped(0, ray_count - 1)
}

// The distance from the edge of the mouth, which is negative inside it.
pub fn Mouth.outside(self, offset: Vec2) -> F32 {
  var nearest: F32 = 99
  for k in 0..ray_count {
    nearest = min(nearest, shapes.stroke(offset, @corner(k), @corner(k + 1), 0))
  }

  (first, second) = (@corner(ray_before(offset)), @corner(ray_before(offset) + 1))
  if (second - first).cross(offset - first) > 0 { -nearest } else { nearest }
}

// The middle of the bag as it's squashed, from its own middle.
pub fn Mouth.heart(self) -> Vec2 {
  var moment = Vec2.zero(), area: F32 = 0
  for k, ray in @rays {
    length = min(ray, bag.radius)
    moment += heading(k) * (length.powi(3) * 2 / 3)
    area += length.powi(2)
  }

  moment / area
}

// Where something in a round bag goes when that's squashed. `heart` is the mouth's own.
pub fn Mouth.squash(self, heart: Vec2, offset: Vec2) -> Vec2 {
  k = ray_before(offset)
  reach = min(min(@rays[k], @rays[(k + 1) % ray_count]), bag.radius)
  share = offset.length() / bag.radius * (1 - heart.length() / bag.radius)
  heart.mix(offset.normalize_or_zero() * reach, share)
}
