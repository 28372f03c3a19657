// Draws the yard from above, starting with the grass and ending with the treetops.
import browser
import gpu
import graphics as g
import shading { Rgb, vec2 }
import ../plan { Fixture }
import ../yard { Yard }
import ./buildings
import ./shadows { Shadows }
import ./foliage { Foliage }
import ./framing { Framing }
import ./lawn
import ./light { Light }
import ./roster

// What's kept on the GPU from one frame to the next.
pub type Picture { grass: g.Texture, foliage: Foliage, fixtures: gpu.Buffer<Fixture> }

pub fn Picture.new(yard: Yard) -> Picture {
  Picture {
    grass: lawn.grow_grass(),
    foliage: Foliage(yard.leaves, yard.crowns),
    fixtures: gpu.Buffer.of(plan.fixtures()),
  }
}

// `seconds` is how long it's been since the last frame.
pub fn Picture.draw(edit self, canvas: HTMLCanvasElement, yard: Yard, seconds: F32) {
  @foliage.follow(yard.leaves, seconds)

  var frame = g.Frame.new(canvas)
  view = Framing(F32(frame.width), F32(frame.height))
  (width, height) = (max(frame.width, frame.height), min(frame.width, frame.height))
  daylight = Light(0, view.camera.size.x / F32(width))
  shade = Shadows(
    edit frame,
    view.camera,
    daylight,
    yard.leaves,
    (edit pass) => @cast_shadows(edit pass, daylight),
  )
  scene = frame.render_to_texture(width, height, shading.transparent, (edit pass) => {
    pass.camera = view.camera
    @draw_scene(edit pass, yard, shade)
  })

  frame.render_to_screen(shading.black, (edit pass) => pass.fill(pixel => {
    vignette = 1.08 - (pixel.uv - vec2(0.5, 0.5)).length_squared() * 0.6
    develop(pixel.sample(scene, view.unturn(pixel.uv)).rgb() * vignette)
  }))
}

fn Picture.cast_shadows(self, edit pass: g.RenderPass, daylight: Light) {
  pass.draw_quads(
    @fixtures,
    :max,
    fixture => buildings.shadow_quad(fixture, daylight),
    (pixel, fixture) => shadows.low(buildings.shadow(fixture, pixel.position_2d(), daylight)),
  )
}

fn Picture.draw_scene(self, edit pass: g.RenderPass, yard: Yard, shade: Shadows) {
  daylight = shade.light

  // The grass and the leaves on it are drawn in their own colors, and then lit all at once.
  pass.fill(pixel => lawn.color(pixel, @grass))
  @foliage.draw(edit pass, gpu.Buffer.of(roster.lying(yard.leaves)), daylight, shading.white)
  pass.fill_with_alpha(:multiply, pixel => shade.on_ground(pixel.position_2d()).opaque())

  pass.draw_quads(@fixtures, :premultiplied, buildings.quad, (pixel, fixture) => {
    at = pixel.position_2d()
    buildings.paint(fixture, at, daylight).under(shade.on_top(at))
  })

  @foliage.draw(edit pass, gpu.Buffer.of(roster.flying(yard.leaves)), daylight, daylight.falling(1))
}

// Rolls bright colors off gently, as film does, and leaves the dark ones as they are.
fn develop(color: Rgb) -> Rgb { color.map(shading.tanh) }
