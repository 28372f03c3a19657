// Draws the yard from above, starting with the grass and ending with the treetops.
import browser
import gpu
import graphics as g
import shading { Rgb, Vec2, vec2 }
import ../rules/boards { Drag }
import ../rules/grid
import ../rules/plan { Fixture }
import ../rules/sidestep
import ../rules/trees { Limb }
import ../rules/yard { Yard }
import ./buildings
import ./foliage { Foliage }
import ./framing { Framing }
import ./lanterns
import ./lawn
import ./light { Light }
import ./person { Person }
import ./planks { Plank }
import ./roster
import ./sacks { Sack, Sacks }
import ./shadows { Shadows }
import ./spines
import ./strays
import ./treetops { Treetops }
import ./wisps { Wisps }

// What's kept from one frame to the next. `glide` is how far the gardener is drawn from their own
// place.
pub type Picture {
  grass: g.Texture,
  foliage: Foliage,
  fixtures: gpu.Buffer<Fixture>,
  limbs: gpu.Buffer<Limb>,
  sacks: Sacks,
  wisps: Wisps = Wisps(),
  glide: Vec2 = Vec2.zero(),
  time: F32 = 0,
}

// What one frame's passes share.
data Scene {
  light: Light,
  worker: Person,
  tops: Treetops,
  sacks: gpu.Buffer<Sack>,
  planks: gpu.Buffer<Plank>,
  flying: gpu.Buffer<u32>,
  hanging: gpu.Buffer<u32>,
}

pub fn Picture.new(yard: Yard) -> Picture {
  Picture {
    grass: lawn.grow_grass(),
    foliage: Foliage(yard.leaves, yard.bag, yard.crowns),
    fixtures: gpu.Buffer.of(plan.fixtures()),
    limbs: gpu.Buffer.of(yard.crowns.flat_map(crown => crown.limbs)),
    sacks: Sacks(yard.leaves),
  }
}

// `drag` is a board that's being marked out. `seconds` is how long it's been since the last frame.
pub fn Picture.draw(
  edit self,
  canvas: HTMLCanvasElement,
  view: Framing,
  yard: Yard,
  drag: Drag?,
  seconds: F32,
) {
  @time += seconds
  @foliage.follow(yard.leaves, yard.bag, seconds)
  @sacks.follow(yard.leaves, yard.bag, seconds)

  // A gardener who sidesteps to blow glides there and back.
  stance = sidestep.stance_to_blow(yard.air.plan, yard.gardener)
  @glide = @glide.mix(stance.at - yard.gardener.at, 1 - (seconds * -22).exp())
  @wisps.follow(yard.air, yard.gardener, stance, seconds)

  var frame = g.Frame.new(canvas)
  (width, height) = (max(frame.width, frame.height), min(frame.width, frame.height))
  scene = @scene(yard, view.camera.size.x / F32(width))
  shade = Shadows(
    edit frame,
    view.camera,
    scene.light,
    yard.leaves,
    (edit pass) => @cast_shadows(edit pass, scene),
  )
  pallor = @draw_pallor(edit frame, yard)
  layers = frame.render_to_texture(width, height, shading.transparent, (edit pass) => {
    pass.camera = view.camera
    pass.fill(pixel => lawn.color(pixel, @grass, pallor, shade.light))
    @draw_ground(edit pass, yard, scene, shade)
    @draw_standing(edit pass, yard, scene, shade)
    @draw_overhead(edit pass, yard, scene)
    if drag is some(marking) { planks.draw_outline(edit pass, marking, yard, scene.light) }
  })

  daylight = scene.light
  frame.render_to_screen(shading.black, (edit pass) => pass.fill(pixel => {
    color = pixel.sample(layers, view.unturn(pixel.uv)).rgb()
    develop(daylight.through_mist(color, view.point_at(pixel.uv)), pixel.uv)
  }))
}

fn Picture.scene(self, yard: Yard, pixel: F32) -> Scene {
  Scene {
    light: Light(yard.today, yard.gardener.hand, @time, pixel),
    worker: Person.of(yard.gardener, yard.gardener.at + @glide, yard.air.plan),
    tops: Treetops {
      time: @time,
      wind: yard.gusts.wind(),
      hand: yard.gardener.hand,
      bag: yard.bag.at,
      boards: treetops.openings(yard.boards),
    },
    sacks: gpu.Buffer.of(@sacks.list(yard.leaves, yard.bag)),
    planks: gpu.Buffer.of(planks.standing(yard.boards)),
    flying: gpu.Buffer.of(roster.flying(yard.leaves)),
    hanging: gpu.Buffer.of(roster.hanging(yard.leaves)),
  }
}

fn Picture.cast_shadows(self, edit pass: g.RenderPass, scene: Scene) {
  buildings.cast(edit pass, @fixtures, scene.light)
  planks.cast(edit pass, scene.planks, scene.light)
  sacks.cast(edit pass, scene.sacks, scene.light)
  person.cast(edit pass, scene.worker, scene.light)
  scene.tops.cast(edit pass, @limbs, scene.light)
  @foliage.cast(edit pass, scene.hanging, scene.light, scene.tops)
  @foliage.cast_gloom(edit pass, scene.hanging, scene.tops)
  @foliage.cast(edit pass, scene.flying, scene.light, scene.tops)
}

fn Picture.draw_pallor(self, edit frame: g.Frame, yard: Yard) -> g.Texture {
  (width, height) = (grid.columns * 8, grid.rows * 8)
  prints = gpu.Buffer.of(roster.prints(yard.marks))
  frame.render_to_texture(width, height, shading.transparent, format: :r8, (edit pass) => {
    pass.camera = shading.Camera2d { top_left: Vec2.zero(), size: grid.extent }
    pass.fill(pixel => shading.gray(lawn.solid_pallor(prints, pixel.position_2d())))
    @foliage.press(edit pass, prints)
  })
}

// The grass and the leaves on it are drawn in their own colors, and then lit all at once.
fn Picture.draw_ground(self, edit pass: g.RenderPass, yard: Yard, scene: Scene, shade: Shadows) {
  lying = gpu.Buffer.of(roster.lying(yard.leaves))
  @foliage.draw(edit pass, lying, scene.light, scene.tops, _ => shading.white)
  pass.fill_with_alpha(:multiply, pixel => shade.on_ground(pixel.position_2d()).opaque())
}

fn Picture.draw_standing(self, edit pass: g.RenderPass, yard: Yard, scene: Scene, shade: Shadows) {
  (daylight, tops) = (scene.light, scene.tops)
  spines.draw(edit pass, yard.hedgehog, shade)
  planks.draw(edit pass, scene.planks, shade)
  buildings.draw(edit pass, @fixtures, shade)
  lanterns.draw(edit pass, daylight)
  sacks.draw(edit pass, scene.sacks, shade)
  bagged = gpu.Buffer.of(roster.bagged(yard.leaves))
  @foliage.draw(edit pass, bagged, daylight, tops, at => shade.on_top(at))

  // The gardener wades through the flying leaves, and isn't lost under them.
  @wisps.draw(edit pass, daylight.sky + daylight.sun)
  @foliage.draw(edit pass, scene.flying, daylight, tops, at => daylight.falling(at, 1.25))
  person.draw(edit pass, scene.worker, shade)
}

fn Picture.draw_overhead(self, edit pass: g.RenderPass, yard: Yard, scene: Scene) {
  (daylight, tops) = (scene.light, scene.tops)
  tops.draw(edit pass, @limbs, daylight)
  @foliage.draw(edit pass, scene.hanging, daylight, tops, at => daylight.falling(at, 1.5))
  strays.draw(edit pass, yard.leaves, @time)
}

// Darkens the corners, and rolls bright colors off gently, as film does.
fn develop(color: Rgb, uv: Vec2) -> Rgb {
  vignette = 1.08 - (uv - vec2(0.5, 0.5)).length_squared() * 0.6
  (color * vignette).map(shading.tanh)
}
