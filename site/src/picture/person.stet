// Draws the gardener from above: a straw hat, a blue coat, and the tool in hand.
import gpu
import graphics as g
import shading { Quad, Vec2, fract, mix, smoothstep, srgb, vec2 }
import ../rules/blower
import ../rules/gardener { Gardener, Stance, Tool, crouch_steps }
import ../rules/plan { Plan }
import ../rules/rake
import ./light { Light }
import ./shadows { Shadows }
import ./shapes { Paint, stroke }

const coat = srgb(0x2a6aa8)
const gloves = srgb(0xf0e2c4)

// In cells. It's enough to part the gardener from even the short shadow of noon.
const leap_height: F32 = 14

// A blower that reached any less of the way would be hidden under the hat.
const least_share: F32 = 0.5

// The gardener as drawn. `share` is how far the tool reaches. `rise` goes from 0 on the ground to 1
// at the top of a leap, and `crouch` from 1 on landing to 0 when upright.
pub type Person {
  at: Vec2,
  hand: Vec2,
  aim: Vec2,
  heading: Vec2,
  tool: Tool,
  effort: F32,
  walked: F32,
  share: F32,
  rise: F32,
  crouch: F32,
}

// `at` is where to draw the gardener, which a sidestep moves.
pub fn Person.of(worker: Gardener, at: Vec2, plan: Plan) -> Person {
  progress = worker.leap?.progress() else 0
  Person {
    at,
    hand: worker.hand,
    aim: worker.aim,
    heading: worker.heading,
    tool: worker.tool,
    effort: worker.effort,
    walked: worker.walked,
    share: if worker.tool == :blower {
      foreshortening(plan, Stance { at, aim: worker.aim })
    } else {
      1
    },
    rise: 4 * progress * (1 - progress),
    crouch: smoothstep(0, 0.6, F32(worker.crouch) / F32(crouch_steps)),
  }
}

pub fn draw(edit pass: g.RenderPass, worker: Person, shade: Shadows) {
  pass.draw_quads(gpu.Buffer.of([worker]), :premultiplied, quad, (pixel, person) => {
    at = pixel.position_2d()
    paint_gardener(person, at, shade.light).under(shade.on_top(at))
  })
}

pub fn cast(edit pass: g.RenderPass, worker: Person, light: Light) {
  thrown = light.shadow * (worker.rise * leap_height)
  pass.draw_quads(
    gpu.Buffer.of([worker]),
    :max,
    person => Quad.stroke(person.at + thrown, person.hand + thrown, 16),
    (pixel, person) => shadows.low(shadow(person, pixel.position_2d() - thrown, light)),
  )
}

// Close to a wall the blower is tipped down, so it and the arms only reach this share of the way.
fn foreshortening(plan: Plan, stance: Stance) -> F32 {
  max(blower.nozzle_reach(plan, stance), 0) / blower.nozzle_length
}

fn quad(person: Person) -> Quad { Quad.stroke(person.at, person.hand, 16) }

fn paint_gardener(person: Person, point: Vec2, light: Light) -> Paint {
  // From here on, x is ahead of the gardener and y is to the right. What's higher looks larger.
  size = 1 + person.rise * 0.6
  unturn = vec2(person.aim.x, -person.aim.y)
  (at, sun) = ((point - person.at).rotate(unturn) / size, light.toward_sun().rotate(unturn))
  var paint = Paint { pixel: light.pixel / size }
  paint.darken(shapes.stroke(at, vec2(0, -1.6), vec2(0, 1.6), 1.9 - person.rise * 3), 1.6)
  paint_legs(edit paint, at, person)
  (shaken, is_raised) =
    (at + vec2(0, (light.time * 70).sin() * person.effort * 0.05), person.share < least_share)
  match person.tool {
    :blower => if not is_raised { paint_blower(edit paint, shaken, person.share, sun) }
    :rake => paint_rake(edit paint, person, point)
    :bag => paint.cover(
      stroke(vec2(at.x, at.y.abs()), vec2(3, 0.9), vec2(3 + person.effort * 2, 1.6), 0.22),
      gloves,
    )
    :boards => paint_mallet(edit paint, at - vec2(person.effort * 0.8, 0))
    :jump => {}
  }

  (elbow, glove) = if person.tool == :jump { empty_hands(person) } else { holding(person.share) }
  paint_body(edit paint, at, elbow, glove, person.crouch, sun)
  if is_raised {
    paint_blower(edit paint, shouldered(shaken, person.share), least_share, sun)
  }

  paint
}

// They swing in a walk, trail behind in a leap, and stick out at the knees in a crouch.
fn paint_legs(edit paint: Paint, at: Vec2, person: Person) {
  side = vec2(at.x, at.y.abs())
  swing =
    mix((person.walked * 0.6).sin() * at.y.sign() * 1.9, -4, person.rise) * (1 - person.crouch)
  heel = vec2(swing, 1.1)
  bend = vec2(2.6, 2.4) * person.crouch + vec2(-3, 1.1) * person.rise
  paint.cover(stroke(side, heel, heel + vec2(1, 0.1), 0.72), srgb(0x23361f))
  paint.cover(stroke(side, Vec2.zero(), bend, 0.85), srgb(0x5a4630))
}

// Where the right elbow and glove are.
fn holding(share: F32) -> (Vec2, Vec2) { (vec2(1.6 * share, 2.2), vec2(3 * share, 0.9)) }

// The arms hang down, and are flung wide in a leap, and put to the ground in a crouch.
fn empty_hands(person: Person) -> (Vec2, Vec2) {
  flung = person.rise.sqrt()
  elbow = vec2(0, 2.7).mix(vec2(0, 3.8), flung).mix(vec2(1, 3.7), person.crouch)
  (elbow, vec2(1.3, 3).mix(vec2(1, 5.4), flung).mix(vec2(3.2, 4.2), person.crouch))
}

// With no space in front, the blower is pulled back over the right shoulder.
fn shouldered(at: Vec2, share: F32) -> Vec2 {
  at
    + vec2((least_share - share) * blower.nozzle_length, smoothstep(least_share, 0.3, share) * -2.2)
}

fn paint_blower(edit paint: Paint, at: Vec2, share: F32, sun: Vec2) {
  tip = blower.nozzle_length * share
  tube = stroke(at, vec2(3 * share, 0.5), vec2(tip, 0), 0.55)
  motor = stroke(at, vec2(1.9 * share, 0.8), vec2(3.2 * share, 0.6), 1.05)
  paint.darken(min(tube, motor), 0.8)
  paint.cover(tube, srgb(0x30343a) * (1 + smoothstep(-0.3, -0.55, tube) * 2))
  paint.cover(max(tube - 0.1, tip - 0.5 - at.x), srgb(0xe8f0f0))
  paint.cover(motor, srgb(0x20b8b0) * (0.85 + (at - vec2(2.6 * share, 0.7)).dot(sun) * 0.25))
}

fn paint_mallet(edit paint: Paint, at: Vec2) {
  (handle, head) =
    (stroke(at, vec2(2, 0), vec2(5, 0), 0.3), shapes.box(at - vec2(5.4, 0), vec2(0.75, 1.4), 0.25))
  paint.darken(min(handle, head), 0.6)
  paint.cover(handle, srgb(0xe0b878))
  paint.cover(head, srgb(0x9ed8e0))
}

fn paint_rake(edit paint: Paint, person: Person, point: Vec2) {
  (handle, head) = rake_parts(person, point)
  paint.darken(min(handle, head), 0.6)
  paint.cover(head, srgb(0x9ed8e0))
  paint.cover(handle, srgb(0xe0b878))
}

// The distances to the rake's handle and to its head, which swivels to face the way it's going.
fn rake_parts(person: Person, point: Vec2) -> (F32, F32) {
  offset = point - person.hand
  (ahead, aside) = (offset.dot(person.heading), offset.cross(person.heading).abs())
  behind_teeth = rake.curve(aside) - ahead
  past_end = aside - rake.half_width
  bar = max((behind_teeth - 1.5).abs() - 0.32, past_end)
  teeth =
    max((fract(aside / 1.05) - 0.5).abs() - 0.16, max((behind_teeth - 0.6).abs() - 1, past_end))
  socket = person.hand - person.heading * 3.6
  brace = stroke(vec2(ahead, aside), vec2(-3.6, 0), vec2(-1.1, 3.4), 0.18)
  (stroke(point, person.at, socket, 0.34), min(min(bar, teeth), brace))
}

fn paint_body(edit paint: Paint, at: Vec2, elbow: Vec2, glove: Vec2, crouch: F32, sun: Vec2) {
  side = vec2(at.x, at.y.abs())
  cloth = coat * (0.9 + at.dot(sun) * 0.12)
  paint.cover((side - glove).length() - 0.58, gloves)
  paint.cover(stroke(side, vec2(0, 2.3), elbow, 0.8), cloth * 0.8)
  paint.cover(stroke(side, elbow, elbow.mix(glove, 0.6), 0.66), cloth * 0.9)
  paint.cover(stroke(at, vec2(-0.4, -1.7), vec2(-0.4, 1.7), 1.45), cloth)

  // A crouch bows the head and rounds the back.
  paint.cover((at + vec2(crouch * 1.3, 0)).length() - 2.3 * crouch, cloth)
  paint_hat(edit paint, (at - vec2(crouch, 0)) * (1 + crouch * 0.15), sun)
}

fn paint_hat(edit paint: Paint, at: Vec2, sun: Vec2) {
  from_crown = at.length()
  straw = srgb(0xf2dca0) * (0.92 + (from_crown * 16).sin() * 0.07)
  paint.darken(from_crown - 2, 0.5)
  paint.cover(
    from_crown - 2.05,
    straw * (1 - smoothstep(1.6, 0.9, (at + sun * 0.7).length()) * 0.45),
  )
  paint.cover(from_crown - 1.28, srgb(0x1c3a5c))
  paint.cover(from_crown - 1.02, straw * (1 + at.dot(sun) * 0.25))
}

// How dark the gardener's shadow is at a point, from 0 to 1.
fn shadow(person: Person, point: Vec2, light: Light) -> F32 {
  at = point - person.at
  (share, stature) = (person.share, light.shadow * (1 - person.crouch * 0.55))
  body = stroke(at, Vec2.zero(), stature * 5, 1.7)
  hat = (at - stature * 7).length() - 2
  tool = match person.tool {
    :blower =>
      stroke(at - light.shadow * 2, Vec2.zero(), person.aim * (blower.nozzle_length * share), 0.5)
    :rake => {
      (handle, head) = rake_parts(person, point - light.shadow * (2.5 - person.effort * 2))
      min(handle, head)
    }
    :bag | :boards => body
    :jump => {
      span = person.aim.perpendicular() * empty_hands(person).1.y
      stroke(at - stature * 4, -span, span, 0.6)
    }
  }

  smoothstep(0.4, -0.4, min(min(body, hat), tool))
}
