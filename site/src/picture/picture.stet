// Draws the yard from above, starting with the grass and ending with the treetops.
import browser
import gpu
import graphics as g
import shading { Rgb, smoothstep, vec2 }
import ../gardener { Gardener }
import ../grid
import ../plan { Fixture }
import ../trees { Limb }
import ../yard { Yard }
import ./buildings
import ./figure
import ./wisps { Wisps }
import ./foliage { Foliage }
import ./framing { Framing }
import ./lanterns
import ./lawn
import ./light { Light }
import ./roster
import ./sacks { Sack, Sacks }
import ./shadows { Shadows }
import ./spines
import ./strays
import ./treetops { Treetops }

// What's kept on the GPU from one frame to the next.
pub type Picture {
  grass: g.Texture,
  foliage: Foliage,
  fixtures: gpu.Buffer<Fixture>,
  limbs: gpu.Buffer<Limb>,
  sacks: Sacks,
  wisps: Wisps = Wisps(),
  time: F32 = 0,
}

// What one frame's passes share.
data Scene {
  light: Light,
  tops: Treetops,
  sacks: gpu.Buffer<Sack>,
  people: gpu.Buffer<Gardener>,
  bagged: gpu.Buffer<u32>,
  flying: gpu.Buffer<u32>,
  hanging: gpu.Buffer<u32>,
}

pub fn Picture.new(yard: Yard) -> Picture {
  Picture {
    grass: lawn.grow_grass(),
    foliage: Foliage(yard.leaves, yard.bag, yard.crowns),
    fixtures: gpu.Buffer.of(plan.fixtures()),
    limbs: gpu.Buffer.of(yard.crowns.flat_map(crown => crown.limbs)),
    sacks: Sacks(yard.leaves),
  }
}

// `seconds` is how long it's been since the last frame.
pub fn Picture.draw(edit self, canvas: HTMLCanvasElement, yard: Yard, seconds: F32) {
  @time += seconds
  @foliage.follow(yard.leaves, yard.bag, seconds)
  @sacks.step(yard.leaves, yard.bag, seconds)
  @wisps.step(yard.air, yard.gardener, seconds)

  var frame = g.Frame.new(canvas)
  view = Framing(F32(frame.width), F32(frame.height))
  (width, height) = (max(frame.width, frame.height), min(frame.width, frame.height))
  scene = Scene {
    light: Light(yard.today, yard.gardener.hand, @time, view.camera.size.x / F32(width)),
    tops: Treetops { time: @time, wind: yard.gusts.wind(), gap: yard.gardener.hand },
    sacks: gpu.Buffer.of(@sacks.list(yard.leaves, yard.bag)),
    people: gpu.Buffer.of([yard.gardener]),
    bagged: gpu.Buffer.of(roster.bagged(yard.leaves)),
    flying: gpu.Buffer.of(roster.flying(yard.leaves)),
    hanging: gpu.Buffer.of(roster.hanging(yard.leaves)),
  }

  shade = Shadows(
    edit frame,
    view.camera,
    scene.light,
    yard.leaves,
    (edit pass) => @cast_shadows(edit pass, scene),
  )
  pallor = @draw_pallor(edit frame, yard)
  layers = frame.render_to_texture(width, height, shading.transparent, (edit pass) => {
    pass.camera = view.camera
    @draw_ground(edit pass, yard, scene, shade, pallor)
    spines.draw(edit pass, yard.hedgehog, shade)
    @draw_standing(edit pass, scene, shade)
    @draw_overhead(edit pass, scene)
    strays.draw(edit pass, yard.leaves, @time)
  })

  daylight = scene.light
  frame.render_to_screen(shading.black, (edit pass) => pass.fill(pixel => {
    vignette = 1.08 - (pixel.uv - vec2(0.5, 0.5)).length_squared() * 0.6
    color = pixel.sample(layers, view.unturn(pixel.uv)).rgb()
    develop(daylight.through_mist(color, view.point_at(pixel.uv)) * vignette)
  }))
}

fn Picture.cast_shadows(self, edit pass: g.RenderPass, scene: Scene) {
  (sun, tops) = (scene.light, scene.tops)
  pass.draw_quads(
    @fixtures,
    :max,
    fixture => buildings.shadow_quad(fixture, sun),
    (pixel, fixture) => shadows.low(buildings.shadow(fixture, pixel.position_2d(), sun)),
  )

  pass.draw_quads(
    @limbs,
    :max,
    limb => treetops.quad(treetops.shadow_of(tops.bend(limb), sun)),
    (pixel, limb) => {
      outside = treetops.distance_to(treetops.shadow_of(tops.bend(limb), sun), pixel.position_2d())
      shadows.high(smoothstep(0.4, -0.4, outside))
    },
  )

  pass.draw_quads(
    scene.sacks,
    :max,
    sack => sack.shadow_quad(sun),
    (pixel, sack) => { shadows.low(sack.shadow(pixel.position_2d(), sun)) },
  )

  pass.draw_quads(scene.people, :max, figure.quad, (pixel, person) => {
    shadows.low(figure.shadow(person, pixel.position_2d(), sun))
  })

  @foliage.cast(edit pass, scene.hanging, sun, tops)
  @foliage.cast(edit pass, scene.flying, sun, tops)
}

fn Picture.draw_pallor(self, edit frame: g.Frame, yard: Yard) -> g.Texture {
  (width, height) = (grid.columns * 8, grid.rows * 8)
  frame.render_to_texture(width, height, shading.transparent, format: :r8, (edit pass) => {
    pass.camera = shading.Camera2d { top_left: vec2(0, 0), size: grid.extent }
    prints = gpu.Buffer.of(roster.prints(yard.marks))
    pass.fill(pixel => shading.gray(lawn.solid_pallor(prints, pixel.position_2d())))
    @foliage.press(edit pass, prints)
  })
}

// The grass and the leaves on it are drawn in their own colors, and then lit all at once.
fn Picture.draw_ground(
  self,
  edit pass: g.RenderPass,
  yard: Yard,
  scene: Scene,
  shade: Shadows,
  pallor: g.Texture,
) {
  pass.fill(pixel => lawn.color(pixel, @grass, pallor, scene.light))
  lying = gpu.Buffer.of(roster.lying(yard.leaves))
  @foliage.draw(edit pass, lying, scene.light, scene.tops, _ => shading.white)
  pass.fill_with_alpha(:multiply, pixel => shade.on_ground(pixel.position_2d()).opaque())
}

fn Picture.draw_standing(self, edit pass: g.RenderPass, scene: Scene, shade: Shadows) {
  pass.draw_quads(@fixtures, :premultiplied, buildings.quad, (pixel, fixture) => {
    at = pixel.position_2d()
    buildings.paint(fixture, at, shade.light).under(shade.on_top(at))
  })

  pass.draw_quads(gpu.Buffer.of(lanterns.places), :premultiplied, lanterns.quad, (pixel, place) => {
    lanterns.color(place, pixel.position_2d(), shade.light)
  })

  pass.draw_quads(
    scene.sacks,
    :premultiplied,
    sack => sack.quad(),
    (pixel, sack) => {
      at = pixel.position_2d()
      sack.paint(at, shade.light).under(shade.on_top(at))
    },
  )

  @foliage.draw(edit pass, scene.bagged, scene.light, scene.tops, at => shade.on_top(at))

  // The gardener wades through the flying leaves, and isn't lost under them.
  @wisps.draw(edit pass, scene.light.sky + scene.light.sun)
  @foliage.draw(
    edit pass,
    scene.flying,
    scene.light,
    scene.tops,
    at => scene.light.falling(at, 1.25),
  )
  pass.draw_quads(scene.people, :premultiplied, figure.quad, (pixel, person) => {
    at = pixel.position_2d()
    figure.paint(person, at, shade.light).under(shade.on_top(at))
  })
}

fn Picture.draw_overhead(self, edit pass: g.RenderPass, scene: Scene) {
  (sun, tops) = (scene.light, scene.tops)
  pass.draw_quads(
    @limbs,
    :premultiplied,
    limb => treetops.quad(tops.bend(limb)),
    (pixel, limb) => {
      at = pixel.position_2d()
      treetops.paint(tops.bend(limb), at, sun).under(sun.falling(at, 0.8))
        * (0.4 + tops.opacity(at) * 0.6)
    },
  )

  @foliage.draw(edit pass, scene.hanging, sun, tops, at => sun.falling(at, 1.5))
}

// Rolls bright colors off gently, as film does, and leaves the dark ones as they are.
fn develop(color: Rgb) -> Rgb { color.map(shading.tanh) }
