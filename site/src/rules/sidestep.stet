// Boards can leave the blower's jet too cramped to work, or put only a scrap of lawn between it and
// the pointer. The blowing is then done from a little way off, though the gardener's own place in
// the yard doesn't change.
import math { tau }
import shading { Vec2, direction }
import ./blower { Jet, blows_into }
import ./gardener { Gardener, Stance }
import ./grid { Patch }
import ./plan { Plan, is_outside }

// In cells.
const longest_shift = 8

// A jet that gets to fewer cells of lawn than this may be too weak to lift a leaf.
const fewest_cells = 6

// The next three are amounts of `spread_from`, in patches. This is what a patch has in a square
// corner of open lawn, so a place that has less is a scrap.
const corner_spread = 9

// A jet that has more than a corner does is taken to be on the open lawn, and not in another scrap.
const open_spread = corner_spread + 1

// With any less, a jet's air may be too slow to lift a leaf. That's what rules out a pen of 4 cells
// by 4, where a jet covers at least 2 of the 4 patches itself.
const least_spread = 3

// What the gardener is standing on.
type Footing = wall | scrap | open_ground

// Which side of the boards the air has to come out on.
type Side = faced | either

// Where the blower is worked from, which is usually where the gardener is.
pub fn stance_to_blow(plan: Plan, holder: Gardener) -> Stance {
  // No sidestep takes the blower from the ground outside a walled room to the air inside it.
  claim every room: Set<Int> {
    if is_outside(plan, room, grid.patch_at(holder.at)) { not blows_into(plan, result, room) }
  }

  is_pointing_in_yard = plan.ground(grid.patch_at(holder.hand)) is :lawn | :wall
  if not blower.is_blowing(holder) or not is_pointing_in_yard { return holder.stance() }

  // From a wall or a scrap, the side that's faced comes first. Failing that, either side will do.
  footing = footing_at(plan, holder.at)
  if footing != :open_ground and find_stance(plan, holder, footing, :faced) is some(stance) {
    return stance
  }

  find_stance(plan, holder, footing, :either) else holder.stance()
}

fn footing_at(plan: Plan, point: Vec2) -> Footing {
  if plan.is_wall(grid.patch_at(point)) { return :wall }
  if is_in_scrap(plan, point) { :scrap } else { :open_ground }
}

fn find_stance(plan: Plan, holder: Gardener, footing: Footing, side: Side) -> Stance? {
  for shift in shifts(holder.aim) {
    stance = holder.stance().shifted(shift)
    jet = Jet.of(plan, stance) else continue
    if does_the_job(plan, jet, holder.hand, side) and may_take_air(plan, footing, holder.at, jet) {
      return stance
    }
  }

  none
}

// The best comes first: none at all, then straight ahead, and then the shortest any other way.
fn shifts(aim: Vec2) -> List<Vec2> {
  var all = List.filled_by(longest_shift + 1, length => aim * F32(length))
  for length in 1..=longest_shift {
    for turn in 1..8 {
      all.push(aim.rotate(direction(F32(turn) * tau / 8)) * F32(length))
    }
  }

  all
}

// Whether a jet can lift leaves, on the side that's wanted. It's on the side that's faced if it's
// in sight of the pointer, or if neither of them is in a scrap.
fn does_the_job(plan: Plan, jet: Jet, pointer: Vec2, side: Side) -> Bool {
  spread = spread_of(plan, jet)
  if spread < least_spread { return false }
  side == :either
    or plan.is_clear(jet.source, pointer)
    or (spread >= open_spread and not is_in_scrap(plan, pointer))
}

// Whether the gardener may take the air from here to where a jet comes out. This is what guards a
// pen: only from a wall may that be into one, and from open ground it's never over a board at all.
fn may_take_air(plan: Plan, footing: Footing, from: Vec2, jet: Jet) -> Bool {
  match footing {
    :wall => true
    :scrap => plan.is_clear(from, jet.source) or plan.is_open_to_country(grid.patch_at(jet.source))
    :open_ground => plan.is_clear(from, jet.source)
  }
}

fn is_in_scrap(plan: Plan, point: Vec2) -> Bool {
  spread_from(plan, [grid.patch_at(point)]) < corner_spread
}

// How far a jet's air can spread, which is not at all if the jet is choked.
fn spread_of(plan: Plan, jet: Jet) -> Int {
  cells = jet.cells(plan).filter(cell => plan.is_lawn(cell))
  if cells.size < fewest_cells { 0 } else { spread_from(plan, cells.map(grid.patch_of)) }
}

// How many other patches of lawn the air can get to from these, by going no more than three on.
fn spread_from(plan: Plan, patches: [Patch]) -> Int {
  var reached = Set.of(patches)
  for _ in 0..3 {
    for patch in copy reached {
      grid.each_neighbor(patch, next => {
        if plan.is_open_yard(next) { reached.add(next) }
      })
    }
  }

  reached.count(patch => plan.ground(patch) == :lawn and not patches.has(patch))
}
