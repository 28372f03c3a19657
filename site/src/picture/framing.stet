// Fits the yard to the window. In a tall window it's turned on its side, to fill it better.
// A square counts as tall, as it does for the styles that turn the wind's arrow.
import shading { Camera2d, Vec2, vec2 }
import ../rules/grid

// What always has to show: the yard, with space for the readouts above it and the lane below.
const needed = vec2(178, 113)
const middle = vec2(grid.extent.x / 2, 51)

// How far the lawn reaches from that middle.
const lawn_reach = vec2(84, 47)

pub data Framing { camera: Camera2d, is_turned: Bool }

// The size is in CSS pixels.
pub fn Framing.new(width: F32, height: F32) -> Framing {
  aspect = max(width, height) / max(min(width, height), 1)
  is_turned = height >= width
  top = min(controls_height(width, is_turned) / max(height, 1), 0.25)
  bottom = top + min(hint_height(width) / max(height, 1), 0.15)
  free_share = 1 - top - bottom
  clear_of_controls =
    (if is_turned { lawn_reach.x / aspect } else { lawn_reach.y }) * 2 / free_share
  size = vec2(aspect, 1) * max(max(needed.y, needed.x / aspect), clear_of_controls)
  lift = (if is_turned { vec2(size.x, 0) } else { vec2(0, size.y) }) * ((bottom - top) / 2)
  Framing { camera: Camera2d { top_left: middle + lift - size * 0.5, size }, is_turned }
}

// The pixels that style.css needs at the top and the bottom of the window. In a wide one, the
// readouts fit on one line and the buttons lie over the lane.
fn controls_height(width: F32, is_turned: Bool) -> F32 {
  if width > 736 and not is_turned { 40 } else { 52 }
}

// In a narrow window, the hint is above the buttons and not beside them.
fn hint_height(width: F32) -> F32 {
  if width <= 640 { 24 } else { 0 }
}

// The place in the camera's picture for a place in the window. Both run from (0, 0) to (1, 1).
pub fn Framing.unturn(self, uv: Vec2) -> Vec2 {
  if @is_turned { vec2(uv.y, 1 - uv.x) } else { uv }
}

pub fn Framing.point_at(self, uv: Vec2) -> Vec2 { @camera.top_left + @unturn(uv) * @camera.size }

test "the whole yard shows, and isn't stretched, in any window" (width: u16, height: u16) {
  if width == 0 or height == 0 { return }
  framing = Framing(F32(width), F32(height))
  (first, last) = (framing.point_at(vec2(0, 0)), framing.point_at(vec2(1, 1)))
  expect first.min(last).max(Vec2.zero()) == Vec2.zero()
  expect first.max(last).min(grid.extent) == grid.extent

  across = (framing.point_at(vec2(1, 0)) - first).length() / F32(width)
  down = (framing.point_at(vec2(0, 1)) - first).length() / F32(height)
  expect (across / down).is_near(1, 0.001)
}
