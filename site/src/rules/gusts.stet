// The wind from outside: a light breeze, and now and then a gust with a whirlwind in it.
import math { pi }
import shading { Vec2, direction, noise, random, smoothstep, vec2 }
import ./air { Air, Wind, is_still }
import ./grid
import ./plan { Plan, is_in_no_room, is_walled_in }

const calm_seconds: F32 = 45
const gust_seconds: F32 = 11

// In cells a second.
const breeze_speed: F32 = 2.5
const gust_speed: F32 = 26
const whirl_speed: F32 = 66
const eye_speed: F32 = 30

const whirl_radius: F32 = 9

// `number` counts the gusts, and decides what each is like. `clock` starts again after each. `eye`
// is the middle of the whirlwind, which starts out in the countryside. If it `has_died`, there's no
// other until the next gust.
pub data Gusts { number: u32, clock: F32 = 0, eye: Vec2 = Vec2.zero(), has_died: Bool = false }

pub fn Gusts.step(edit self, plan: Plan, seconds: F32) {
  // The whirlwind never gets into a walled room.
  claim if is_in_no_room(plan, grid.patch_at(old @eye)) { is_in_no_room(plan, grid.patch_at(@eye)) }

  @clock += seconds
  if @clock >= calm_seconds + gust_seconds {
    (@number, @clock, @has_died) = (@number +% 1, 0, false)
  }

  // Between gusts it can come in from any side.
  course = @course()
  if @seconds_left() > 0 and is_in_sight_of_country(plan, course) { @eye = course }

  // Each axis is tried by itself, so that it runs along a wall that's in its way.
  stride = (course - @eye).map(gap => gap.clamp(-eye_speed * seconds, eye_speed * seconds))
  for move in [vec2(stride.x, 0), vec2(0, stride.y)] {
    next = @eye + move
    if plan.is_clear(@eye, next) { @eye = next }
  }
}

// A whirlwind that's cut off from the wind outside stops driving the air, whose spin then runs
// down. One that hasn't begun yet will come from somewhere else.
pub fn Gusts.die_if_shut_in(edit self, plan: Plan) {
  claim is_in_no_room(plan, grid.patch_at(@eye))

  if plan.is_open_to_country(grid.patch_at(@eye)) { return }
  (@eye, @has_died) = (Vec2.zero(), @seconds_left() == 0)
}

fn is_in_sight_of_country(plan: Plan, point: Vec2) -> Bool {
  claim if result { is_in_no_room(plan, grid.patch_at(point)) }

  edges = [
    vec2(0, point.y),
    vec2(grid.extent.x, point.y),
    vec2(point.x, 0),
    vec2(point.x, grid.extent.y),
  ]
  edges.any(edge => plan.is_clear(edge, point))
}

// This is 0 during a gust.
pub fn Gusts.seconds_left(self) -> F32 { max(calm_seconds - @clock, 0) }

// How far the gust has got, from 0 to 1.
fn Gusts.progress(self) -> F32 { max(@clock - calm_seconds, 0) / gust_seconds }

pub fn Gusts.strength(self) -> F32 {
  smoothstep(0, 0.25, @progress()) * smoothstep(1, 0.55, @progress())
}

// The way that this gust blows, or the coming one will. They're from the west and east by turns.
pub fn Gusts.angle(self) -> F32 { F32(@number % 2) * pi + (random(@number) - 0.5) * 1.7 }

// The wind in the open country. A gust veers as it goes.
pub fn Gusts.wind(self) -> Vec2 {
  veer = (noise(vec2(@clock * 0.5, 3)) - 0.5) * 0.9
  direction(@angle() + veer) * (breeze_speed + gust_speed * @strength())
}

// Where the whirlwind would be if there were no walls. It wanders downwind through the yard.
fn Gusts.course(self) -> Vec2 {
  along = (@progress() - 0.45) * 130
  aside = (@progress() * 7 + F32(@number % 100)).sin() * 14
  grid.extent * 0.5 + vec2(along, aside).rotate(direction(@angle())) * vec2(1, 0.7)
}

// Spins the air about the eye and draws it in, as far as any wall.
pub fn Gusts.whirl(self, edit air: Air) {
  spec before = old air

  // It can't stir a walled room unless its eye is in there.
  claim air.plan == before.plan
  claim every room: Set<Int> {
    if is_walled_in(before.plan, room)
        and not room.has(grid.patch_at(@eye))
        and is_still(before, room) {
      is_still(air, room)
    }
  }

  if @has_died or @strength() < 0.3 { return }
  grid.each_cell_near(@eye, whirl_radius, cell => {
    point = grid.center(cell)
    patch = grid.patch_at(point)
    if cell != grid.cells_of(patch)[3] or not air.plan.is_clear(@eye, point) { return }
    offset = (point - @eye) / whirl_radius
    air.fan(patch, Wind.of((offset.perpendicular() - offset * 0.3) * (whirl_speed * @strength())))
  })
}
