// How the gardener tidies the yard when nobody is steering: take up any boards, put the bag down
// among the most leaves, and then sweep toward it from all around. It asks for things just as a
// player's pointer does.
import math { tau }
import shading { Vec2, direction, vec2 }
import ./bag
import ./gardener { Request, Tool }
import ./grid
import ./grip
import ./leaves { Leaves }
import ./timing { step_seconds }
import ./yard { Yard }

// In cells a second.
const walking_speed: F32 = 55

table working_speed(tool: Tool) -> F32 {
  :blower => 9
  :rake   => 30
  else    => 60
}

// The bag is left this long to take what it has been put down on.
const bagging_seconds: F32 = 0.7

const most_sweeps = 8

// In cells. Leaves that are any nearer to the bag than the shortest sweep are already in its reach.
const shortest_sweep = 7
const longest_sweep = 36
const survey_spacing = 8

// The tool is carried to `from`, and then used as far as `to`.
data Stroke { tool: Tool, from: Vec2, to: Vec2, has_begun: Bool = false }

pub type Routine {
  at: Vec2,
  stroke: Stroke? = none,
  sweeps_left: Int = 0,
  sway: F32 = 0,
  rest: F32 = 0,
}

pub fn Routine.new(autumn: Yard) -> Routine { Routine { at: autumn.gardener.hand } }

// Moves the yard on by one step, with the gardener working alone.
pub fn Routine.step(edit self, edit autumn: Yard) {
  // The gardener starts no jump.
  claim if autumn.gardener.is_in_mid_air() { (old autumn).gardener.is_in_mid_air() }

  if autumn.boards.nearest(@at) is some(board) {
    if @move_toward(board.at, walking_speed) { autumn.take_up(board.at) }
    autumn.step(Request { at: @at, tool: :boards })
  } else {
    autumn.step(@next_request(autumn))
  }
}

fn Routine.next_request(edit self, autumn: Yard) -> Request {
  @rest = max(@rest - step_seconds, 0)
  if @stroke is none and @rest == 0 { (@stroke, @rest) = (@choose_stroke(autumn), 1) }
  stroke = @stroke else return Request { at: @at, tool: autumn.gardener.tool }
  if not stroke.has_begun {
    if @move_toward(stroke.from, walking_speed) { @stroke = Stroke { ..stroke, has_begun: true } }
    return Request { at: @at, tool: stroke.tool }
  }

  // A loaded rake lags behind, so the stroke isn't over until the hand has caught up.
  has_arrived = @move_toward(stroke.to, working_speed(stroke.tool))
  held = if stroke.tool == :bag { autumn.bag.at } else { autumn.gardener.hand }
  if has_arrived and (stroke.tool == :blower or (held - stroke.to).length() < 1) {
    (@stroke, @rest) = (none, if stroke.tool == :bag { bagging_seconds } else { 0.15 })
  }

  if stroke.tool == :blower { return @swing_blower(autumn, stroke) }
  Request { at: @at, tool: stroke.tool, is_pressed: true }
}

// Returns whether it has got there.
fn Routine.move_toward(edit self, goal: Vec2, speed: F32) -> Bool {
  gap = goal - @at
  @at += gap.normalize_or_zero() * min(gap.length(), speed * step_seconds)
  gap.length() < 0.01
}

// The blower is swung from side to side, and only once the gardener has turned to face the bag.
fn Routine.swing_blower(edit self, autumn: Yard, stroke: Stroke) -> Request {
  @sway = (@sway + 0.09) % tau
  way = (stroke.to - stroke.from).normalize_or_zero()
  at = @at + way.perpendicular() * (@sway.sin() * 3.5)
  Request { at, tool: :blower, is_pressed: autumn.gardener.aim.dot(way) > 0.75 }
}

fn Routine.choose_stroke(edit self, autumn: Yard) -> Stroke? {
  @sweeps_left -= 1
  if @sweeps_left >= 0 and best_sweep(autumn, @sweeps_left % 3 == 1) is some(sweep) { return sweep }

  site = try best_site(autumn.leaves, autumn.bag.at)
  @sweeps_left = most_sweeps
  Stroke { tool: :bag, from: autumn.bag.at, to: site }
}

// The place with the most leaves around it, though nearer ones count for more.
fn best_site(all: Leaves, near: Vec2) -> Vec2? {
  var best: Vec2? = none, best_score: F32 = 0
  for row in 0..grid.rows by survey_spacing {
    for column in 0..grid.columns by survey_spacing {
      (count, deepest) = survey(all, vec2(F32(column), F32(row)))
      score = F32(count) / (50 + (deepest - near).length())
      if score > best_score { (best, best_score) = (deepest, score) }
    }
  }

  bag.within_margin(try best)
}

// How many leaves lie around a point, and where they're deepest.
fn survey(all: Leaves, point: Vec2) -> (Int, Vec2) {
  var count = 0, deepest = grid.cell_at(point)
  grid.each_cell_near(point, F32(survey_spacing), cell => {
    count += all.depth(cell)
    if all.depth(cell) > all.depth(deepest) { deepest = cell }
  })

  (count, grid.center(deepest))
}

// The line to the bag that has the most leaves along it. The blower is only worth using on a long
// one, and only if they're dry.
fn best_sweep(autumn: Yard, would_blow: Bool) -> Stroke? {
  mouth = autumn.bag.at
  lines = List.filled_by(24, k => look_along(autumn.leaves, mouth, direction(F32(k) * tau / 24)))
  best = try lines.max_by(line => line.count)
  if best.count == 0 { return none }

  if would_blow and best.length >= 24 and best.dry * 2 > best.count > 200 {
    return Stroke {
      tool: :blower,
      from: mouth + best.way * (best.length + 10),
      to: mouth + best.way * 20,
    }
  }

  Stroke { tool: :rake, from: mouth + best.way * (best.length + 3), to: mouth + best.way * 3 }
}

// `length` is how far from the bag the last leaves are.
data Line { way: Vec2, length: F32 = 0, count: Int = 0, dry: Int = 0 }

// Counts the leaves that a rake would meet between the bag and the first thing that's in the way.
fn look_along(all: Leaves, mouth: Vec2, way: Vec2) -> Line {
  var line = Line { way }
  if not all.plan.is_all_lawn(mouth, mouth + way * F32(shortest_sweep)) { return line }
  for distance in shortest_sweep..=longest_sweep {
    middle = mouth + way * F32(distance)
    if not all.plan.is_lawn(grid.cell_at(middle)) { break }
    for aside in -5..=5 {
      stack = all.stacks[grid.cell_at(middle + way.perpendicular() * F32(aside))]
      top = stack.last() else continue
      line.length = F32(distance)
      line.count += stack.size
      if all.dampness[top] < grip.wet { line.dry += stack.size }
    }
  }

  line
}
