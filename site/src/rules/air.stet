// The air over the yard, in whole numbers. It's kept as the flow through the east and the south
// side of each patch. Air that crowds into a patch raises the pressure there, and pressure pushes
// it out again, which is what turns a jet around a corner and leaves an eddy behind a wall.
import shading { Vec2, vec2 }
import ./grid { Patch, patch_columns, patch_count, patch_rows }
import ./plan { Ground, Plan, is_outside, is_walled_in }

// A flow of `full_flow` crosses one patch in each step, which is 120 cells a second.
pub const full_flow = 4096
const most_pressure = 1_000_000
const rounds_per_step = 3

pub type Flow = Int where -full_flow <= it <= full_flow
type Pressure = Int where -most_pressure <= it <= most_pressure

pub data Wind { east: Flow = 0, south: Flow = 0 }

pub fn Wind.of(cells_per_second: Vec2) -> Wind {
  flow = cells_per_second * (F32(full_flow) / 120.0)
  Wind {
    east: flow.x.to_int_clamped(-full_flow, full_flow),
    south: flow.y.to_int_clamped(-full_flow, full_flow),
  }
}

// In cells a second.
pub fn Wind.velocity(self) -> Vec2 { vec2(F32(@east), F32(@south)) * (120.0 / F32(full_flow)) }

// Whether the wind's true speed, with no rounding, is over this many cells a second.
pub spec fn beats(wind: Wind, speed: Int) -> Bool {
  (wind.east * wind.east + wind.south * wind.south) * 120 * 120
    > speed * speed * full_flow * full_flow
}

// In cells a second. It's worked out without a square root, so it may be an eighth over the true
// length, and it's rounded down.
pub fn Wind.speed(self) -> Size {
  spec flow = result * full_flow

  claim 4 * flow * flow <= 5 * (@east * @east + @south * @south) * 120 * 120
  claim flow + full_flow > max(@east.abs(), @south.abs()) * 120
  claim every less in 0..=64 {
    if result > less + 8 { beats(self, less) }
  }

  (longer, shorter) = (max(@east.abs(), @south.abs()), min(@east.abs(), @south.abs()))
  speed = (longer + shorter / 2) * 120 / full_flow
  proof at_most_an_eighth_over(longer, shorter, speed * full_flow)
  speed
}

proof fn at_most_an_eighth_over(longer: Int, shorter: Int, flow: Int) {
  require 0 <= 2 * flow <= (2 * longer + shorter) * 120
  claim 4 * flow * flow <= 5 * (longer * longer + shorter * shorter) * 120 * 120

  spec bound = (2 * longer + shorter) * 120
  prove (bound - 2 * flow) * (bound + 2 * flow) >= 0
}

pub type Air {
  pub readonly plan: Plan,
  pub readonly east: List<Flow>,
  pub readonly south: List<Flow>,
  pub readonly pressure: List<Pressure>,
} where east.size == patch_count and south.size == patch_count and pressure.size == patch_count
  // No air goes into or out of a wall, by any of its four sides.
  claim every patch in 0..patch_count {
    if @plan.is_wall(patch) or @plan.is_wall(east_of(patch)) { @east[patch] == 0 }
  }
  claim every patch in 0..patch_count {
    if @plan.is_wall(patch) or @plan.is_wall(south_of(patch)) { @south[patch] == 0 }
  }

pub spec fn is_still(air: Air, room: Set<Int>) -> Bool {
  every patch in 0..patch_count {
    if room.has(patch) {
      air.east[patch] == 0 and air.south[patch] == 0 and air.pressure[patch] == 0
    }
  }
}

pub fn Air.new(take plan: Plan) -> Air {
  claim every room: Set<Int> { is_still(result, room) }

  Air {
    plan,
    east: List.filled(patch_count, 0),
    south: List.filled(patch_count, 0),
    pressure: List.filled(patch_count, 0),
  }
}

// Changes where the walls are. The air that's in a new one is gone, and the flow into it stops.
pub fn Air.replan(edit self, take plan: Plan) {
  claim identical(@plan, plan)
  claim every room: Set<Int> {
    if is_still(old self, room) { is_still(self, room) }
  }

  east = List.filled_by(patch_count, patch => {
    if is_open(plan, patch, east_of(patch)) { @east[patch] } else { Flow(0) }
  })

  south = List.filled_by(patch_count, patch => {
    if is_open(plan, patch, south_of(patch)) { @south[patch] } else { Flow(0) }
  })

  pressure = List.filled_by(patch_count, patch => {
    if plan.is_wall(patch) { Pressure(0) } else { @pressure[patch] }
  })

  self = Air { plan, east, south, pressure }
}

// The mean of the flows through a patch's own sides, so nothing is felt from across a wall.
pub fn Air.wind(self, patch: Patch) -> Wind {
  claim (2 * result.east - @east[west_of(patch)] - @east[patch]).abs() <= 1
  claim (2 * result.south - @south[north_of(patch)] - @south[patch]).abs() <= 1
  claim every room: Set<Int> {
    if is_walled_in(@plan, room) and is_still(self, room) and room.has(patch) { result == Wind {} }
  }

  Wind {
    east: (@east[west_of(patch)] + @east[patch]) / 2,
    south: (@south[north_of(patch)] + @south[patch]) / 2,
  }
}

pub fn Air.is_stirring(self, patch: Patch) -> Bool {
  @east[patch] != 0 or @south[patch] != 0 or @pressure[patch] != 0
}

// Brings the air that leaves a patch halfway to this wind, as a fan there would.
pub fn Air.fan(edit self, patch: Patch, wind: Wind) {
  claim @plan == old @plan
  claim every room: Set<Int> {
    if is_walled_in(@plan, room) and is_still(old self, room) and not room.has(patch) {
      is_still(self, room)
    }
  }

  if is_open(@plan, patch, east_of(patch)) { @east[patch] = (@east[patch] + wind.east) / 2 }
  if is_open(@plan, patch, south_of(patch)) { @south[patch] = (@south[patch] + wind.south) / 2 }
}

// Sets the air going through a patch at this wind all at once, by each of its sides that's open.
pub fn Air.blast(edit self, patch: Patch, wind: Wind) {
  claim @plan == old @plan
  claim every room: Set<Int> {
    if is_outside(@plan, room, patch) and is_still(old self, room) { is_still(self, room) }
  }

  for side in [west_of(patch), patch] {
    if is_open(@plan, side, east_of(side)) { @east[side] = wind.east }
  }

  for side in [north_of(patch), patch] {
    if is_open(@plan, side, south_of(side)) { @south[side] = wind.south }
  }
}

// Halves the flow through each side of a patch.
pub fn Air.slacken(edit self, patch: Patch) {
  claim @plan == old @plan
  claim every room: Set<Int> {
    if is_still(old self, room) { is_still(self, room) }
  }

  for side in [west_of(patch), patch] { @east[side] /= 2 }
  for side in [north_of(patch), patch] { @south[side] /= 2 }
}

// Forces air in from above, as a blower does. Without it, a jet would suck in all that's behind it.
pub fn Air.pump(edit self, patch: Patch, amount: Flow) {
  claim @plan == old @plan
  claim every room: Set<Int> {
    if is_still(old self, room) and not room.has(patch) { is_still(self, room) }
  }

  if @plan.is_wall(patch) { return }
  @pressure[patch] = (@pressure[patch] + amount).clamp(-most_pressure, most_pressure)
}

// Moves the air on by a sixtieth of a second. `breeze` is what's blowing in the open country.
pub fn Air.step(edit self, breeze: Wind) {
  // Whatever blows outside a walled room, the air inside it stays still.
  claim @plan == old @plan
  claim every room: Set<Int> {
    if is_walled_in(@plan, room) and is_still(old self, room) { is_still(self, room) }
  }

  @drift()
  @vent(breeze)
  for _ in 0..rounds_per_step { @relieve(breeze) }
}

// The air carries its own motion downwind, and loses some to the ground and the fences.
fn Air.drift(edit self) {
  claim @plan == old @plan
  claim every room: Set<Int> {
    if is_walled_in(@plan, room) and is_still(old self, room) { is_still(self, room) }
  }

  east = List.filled_by(patch_count, patch => {
    next = east_of(patch)
    if not is_open(@plan, patch, next) { return Flow(0) }
    across = (@south[patch] + @south[next] + @south[north_of(patch)] + @south[north_of(next)]) / 4
    slowed(upwind(@east, patch, @east[patch], across), @plan.ground(patch))
  })

  south = List.filled_by(patch_count, patch => {
    next = south_of(patch)
    if not is_open(@plan, patch, next) { return Flow(0) }
    across = (@east[patch] + @east[next] + @east[west_of(patch)] + @east[west_of(next)]) / 4
    slowed(upwind(@south, patch, across, @south[patch]), @plan.ground(patch))
  })

  (@east, @south) = (east, south)
}

// The flow at the place that this wind has come from in one step.
fn upwind(flows: [Flow], patch: Patch, east: Flow, south: Flow) -> Flow {
  require flows.size == patch_count
  claim if east == 0 and south == 0 { result == flows[patch] }

  beside = if east > 0 { west_of(patch) } else { east_of(patch) }
  behind = if south > 0 { north_of(patch) } else { south_of(patch) }
  corner = if south > 0 { north_of(beside) } else { south_of(beside) }
  near = blend(flows[patch], flows[beside], east.abs())
  far = blend(flows[behind], flows[corner], east.abs())
  blend(near, far, south.abs())
}

fn blend(from: Flow, to: Flow, share: Flow) -> Flow {
  limited(from + (to - from) * share / full_flow)
}

// Fast air loses a larger share, which keeps a jet from crossing the whole yard.
fn slowed(flow: Flow, ground: Ground) -> Flow {
  if ground == :fence { flow * 5 / 8 } else { flow * (254 - flow.abs() / 400) / 256 }
}

// The yard has no roof, so pressure that the weather doesn't account for escapes upward. Otherwise
// a pen would store all that was pumped in. It only ever falls toward 0, so it lets no weather in.
fn Air.vent(edit self, breeze: Wind) {
  claim @plan == old @plan
  claim every room: Set<Int> {
    if is_still(old self, room) { is_still(self, room) }
  }

  @pressure = List.filled_by(patch_count, patch => {
    weather = country_pressure(patch, breeze)
    kept = @pressure[patch].clamp(min(weather, 0), max(weather, 0))
    Pressure(kept + (@pressure[patch] - kept) * 31 / 32)
  })
}

// One round in which crowding raises the pressure, and the pressure pushes on the air.
fn Air.relieve(edit self, breeze: Wind) {
  claim @plan == old @plan
  claim every room: Set<Int> {
    if is_walled_in(@plan, room) and is_still(old self, room) { is_still(self, room) }
  }

  pressure = List.filled_by(patch_count, patch => {
    if grid.is_rim(patch) { return country_pressure(patch, breeze) }
    inflow = @east[west_of(patch)] - @east[patch] + @south[north_of(patch)] - @south[patch]
    Pressure((@pressure[patch] + inflow).clamp(-most_pressure, most_pressure))
  })

  // Looking a little ahead of the pressure damps its ringing.
  ahead = List.filled_by(patch_count, patch => {
    pressure[patch] + (pressure[patch] - @pressure[patch]) / 4
  })

  @east = List.filled_by(patch_count, patch => {
    if not is_open(@plan, patch, east_of(patch)) { return Flow(0) }
    limited(@east[patch] + (ahead[patch] - ahead[east_of(patch)]) / 4)
  })

  @south = List.filled_by(patch_count, patch => {
    if not is_open(@plan, patch, south_of(patch)) { return Flow(0) }
    limited(@south[patch] + (ahead[patch] - ahead[south_of(patch)]) / 4)
  })

  @pressure = pressure
}

// A breeze is higher pressure on one side of the yard than on the other.
fn country_pressure(patch: Patch, breeze: Wind) -> Pressure {
  west = patch_columns / 2 - patch % patch_columns
  north = patch_rows / 2 - patch / patch_columns
  (west * breeze.east + north * breeze.south) / 24
}

// Whether air can pass between two neighbors. The flow around the rim isn't kept.
fn is_open(plan: Plan, here: Patch, there: Patch) -> Bool {
  (a, b) = (plan.ground(here), plan.ground(there))
  a != :wall and b != :wall and (a != :countryside or b != :countryside)
}

fn limited(flow: Int) -> Flow { flow.clamp(-full_flow, full_flow) }

fn east_of(patch: Patch) -> Patch { min(patch + 1, patch_count - 1) }

fn west_of(patch: Patch) -> Patch { max(patch - 1, 0) }

fn south_of(patch: Patch) -> Patch { min(patch + patch_columns, patch_count - 1) }

fn north_of(patch: Patch) -> Patch { max(patch - patch_columns, 0) }
