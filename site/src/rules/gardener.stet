// The gardener, who follows the pointer at arm's length and holds the tool toward it.
import shading { Vec2, direction, mix, vec2 }
import ./grid
import ./plan

pub type Tool = blower | rake | bag | boards | jump

// What the gardener is being asked to do, and where. `press` has a new number whenever a finger
// lands or somebody else takes over, since there may be no step in between with nothing pressed.
pub data Request { at: Vec2, tool: Tool = :blower, is_pressed: Bool = false, press: u32 = 0 }

pub const arms_length: F32 = 11

// A tool that's in use moves no more than this many cells in a step.
const longest_stroke: F32 = 2

// The hand stops this near its goal, since rounding would decide which way a smaller move went.
const close_enough: F32 = 0.01

// A leap takes half a second, and the gardener then crouches on the spot for a quarter.
pub const leap_steps = 30
pub const crouch_steps = 15

// `steps` is how many have passed since it began.
pub data Leap { from: Vec2, to: Vec2, steps: Int = 0 } where 0 <= steps < leap_steps

// From 0 on leaving the ground to 1 on landing.
pub fn Leap.progress(self) -> F32 { F32(@steps) / F32(leap_steps) }

// `hand` is the place that's being worked on, and `aim` is the direction of it. `heading` is the
// way that the hand is moving. `effort` rises to 1
// while the tool is in use. `walked` is the distance so far, which times the legs. `crouch`
// counts down the steps that it takes to get up from a landing.
pub data Gardener {
  at: Vec2,
  hand: Vec2,
  aim: Vec2,
  heading: Vec2,
  tool: Tool = :blower,
  is_working: Bool = false,
  press: u32 = 0,
  effort: F32 = 0,
  walked: F32 = 0,
  leap: Leap? = none,
  crouch: Size = 0,
}

pub fn Gardener.new(at: Vec2, aim: Vec2) -> Gardener {
  Gardener { at, hand: at + aim * arms_length, aim, heading: aim }
}

pub fn Gardener.is_using(self, tool: Tool) -> Bool { @is_working and @tool == tool }

pub fn Gardener.is_in_mid_air(self) -> Bool { @leap is not none }

pub fn Gardener.has_just_landed(self) -> Bool { @crouch == crouch_steps }

// Drops whatever is in hand, and leaves the ground.
pub fn Gardener.take_off(edit self, spot: Vec2) {
  @leap = Leap { from: @at, to: spot }
  (@tool, @is_working, @effort) = (:jump, false, 0)
}

// Whether no leap has begun, and any that was under way is a step farther on, with no change of
// tool. It ends on its spot in its thirtieth step.
pub spec fn follows_leap(before: Gardener, after: Gardener) -> Bool {
  leap = before.leap else return after.leap is none
  after.tool == before.tool
    and after.is_working == before.is_working
    and if after.leap is some(next) {
      next.steps == leap.steps + 1 < 30 and identical(next.to, leap.to)
    } else {
      leap.steps + 1 == 30 and identical(after.at, leap.to)
    }
}

// `ease` is the share of its top speed that the hand can reach.
pub fn Gardener.step(edit self, request: Request, ease: F32 = 1) {
  claim follows_leap(old self, self) and @press == request.press

  goal = request.at.max(vec2(-6, -3)).min(grid.extent + vec2(6, 6))

  // A finger that lands somewhere new hasn't swept over the lawn on its way there.
  if not @is_working or request.tool != @tool or request.press != @press { @hand = goal }
  gap = goal - @hand
  if gap.length() > close_enough {
    @hand += gap.normalize_or_zero() * min(gap.length() * 0.4, longest_stroke * ease)
  }

  @heading = turned(@heading, if @is_working { gap } else { @aim }, min(gap.length() + 0.1, 0.4))

  (@press, @crouch) = (request.press, max(@crouch - 1, 0))
  if @leap is some(leap) {
    @fly(leap)
    return
  }

  // A jump is begun by `take_off`, so there's no work in holding it down.
  (@tool, @is_working) = (request.tool, request.is_pressed and request.tool != :jump)
  @effort = mix(@effort, if @is_working { 1 } else { 0 }, 0.14)
  @follow_hand()
}

fn Gardener.fly(edit self, leap: Leap) {
  @aim = turned(@aim, leap.to - leap.from, 0.3)
  if leap.steps + 1 == leap_steps {
    (@at, @leap, @crouch) = (leap.to, none, crouch_steps)
  } else {
    next = Leap { ..leap, steps: leap.steps + 1 }
    (@at, @leap) = (leap.from.mix(leap.to, next.progress()), next)
  }
}

// While the hand is within reach, the gardener only turns, so a small movement sweeps the tool from
// side to side.
fn Gardener.follow_hand(edit self) {
  offset = @hand - @at
  if offset.length() < 1 { return }
  wanted = offset.normalize_or_zero()
  @aim = turned(@aim, wanted, 0.3)
  if @crouch > 0 { return }
  stride = min(max(offset.length() - arms_length, 0) * 0.2, 3)
  @at = outside_shed(@at + wanted * stride)
  @walked += min(stride, 0.5)
}

// Swings a direction this share of the way toward another.
fn turned(from: Vec2, toward: Vec2, share: F32) -> Vec2 {
  if toward.length() < 0.01 { return from }
  angle = from.cross(toward).atan2(from.dot(toward))
  from.rotate(direction(angle * share)).normalize() else from
}

// A place to stand, and a way to face.
pub data Stance { at: Vec2, aim: Vec2 }

pub fn Gardener.stance(self) -> Stance { Stance { at: @at, aim: @aim } }

pub fn Stance.shifted(self, shift: Vec2) -> Stance {
  Stance { ..self, at: outside_shed(@at + shift) }
}

// The gardener steps over walls and fences, but has to go around the shed.
fn outside_shed(point: Vec2) -> Vec2 {
  offset = point - plan.shed.center()
  depth = (offset / (plan.shed.size() * 0.5 + vec2(2.5, 2.5))).max_abs_component()
  if 0 < depth < 1 { plan.shed.center() + offset / depth } else { point }
}
