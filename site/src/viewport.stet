// Where the yard is in the browser's window just now.
import browser
import shading { Vec2, vec2 }
import ./picture/framing { Framing }

fn size() -> Vec2 {
  (width, height) = Window.size()
  vec2(F32(max(width, 1)), F32(max(height, 1)))
}

pub fn framing() -> Framing { Framing(size().x, size().y) }

// The point of the yard that's under a pointer.
pub fn point_under(event: PointerEvent) -> Vec2 {
  framing().point_at(vec2(F32(event.client_x), F32(event.client_y)) / size())
}

// The heading in the yard for a way on the screen, which differs if the yard is turned.
pub fn heading_of(way: Vec2) -> Vec2 {
  now = framing()
  (now.unturn(way) - now.unturn(Vec2.zero())).normalize_or_zero()
}
