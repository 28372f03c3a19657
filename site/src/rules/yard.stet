// The whole yard, and one step of its life. Nothing here draws.
import shading { Vec2, vec2 }
import ./air { Air, Wind, beats, is_still }
import ./bag { Bag, takes_only_in_reach }
import ./blower
import ./boards { Board, Boards, Refusal, is_plan_of }
import ./clearing
import ./day { Day }
import ./dew
import ./dice { Dice }
import ./drifts
import ./figures
import ./gardener { Gardener, Request, follows_leap }
import ./gusts { Gusts }
import ./grid { Cell }
import ./hedgehog { Hedgehog }
import ./jump { Burst }
import ./leaves { Leaves, dries_at_most, keeps_pens, only_shifts }
import ./marks { Marks }
import ./plan { Plan, has_lawn, is_in_no_room, is_outside, is_walled_in }
import ./rake
import ./sidestep
import ./timing { step_seconds, steps_per_second }
import ./trees { Crown }

pub type Yard {
  pub readonly air: Air,
  pub readonly leaves: Leaves,
  pub readonly boards: Boards,
  pub readonly crowns: List<Crown>,
  pub readonly gardener: Gardener,
  pub readonly bag: Bag = Bag { at: vec2(89, 85) },
  pub readonly hedgehog: Hedgehog = Hedgehog { at: vec2(77, 68), angle: 1.6 },
  pub readonly gusts: Gusts,
  pub readonly today: Day = day.mid_morning,
  pub readonly marks: Marks,
  pub readonly seconds_worked: u32 = 0,
  burst: Burst? = none,
  steps: u32 = 0,
  dice: Dice,
}
  // The air and the leaves meet the same walls, which are the yard's own and the standing boards.
  claim @air.plan == @leaves.plan
  claim is_plan_of(@boards, @leaves.plan)
  // The yard's own never move, and nothing moves a board but putting it up or taking it up.
  claim every pub method { @boards.site == old @boards.site }
  claim every pub method except [put_up, take_up] {
    @air.plan == old @air.plan and identical(@boards, old @boards)
  }
  // The whirlwind is never in a walled room.
  claim is_in_no_room(@air.plan, grid.patch_at(@gusts.eye))
  // Still air in a walled room stays still, as long as the gardener is outside.
  claim every pub method {
    every room: Set<Int> {
      if is_still(old @air, room) and is_outside(old @air.plan, room, grid.patch_at(@gardener.at)) {
        is_still(@air, room)
      }
    }
  }
  // Leaves are only lifted and carried by the yard's own air, as the step leaves it.
  claim every pub method {
    every Leaves.lift(_, _, lifting, _) returned _ { identical(lifting, @air) }
  }
  claim every pub method {
    every Leaves.fly(_, carrying) returned _ { identical(carrying, @air) }
  }
  // A leaf lifts only if the true wind there beats the dampness that it began the step with.
  claim every pub method {
    every Leaves.lift(lifted, cell, _, _) returned has_lifted {
      if has_lifted {
        lifted.aloft.last() is some(flier)
          and beats(@air.wind(grid.patch_of(cell)), (old @leaves.dampness)[flier.leaf])
      }
    }
  }
  // Nor can it have been dried out just before, since a sodden leaf takes at least 30 steps to dry.
  claim every pub method { dries_at_most(old @leaves, @leaves, 2) }
  // No low leaf crosses a wall, a fence or a board, whatever the tools, the wind and the hedgehog
  // do.
  claim every pub method { keeps_pens(old @leaves, @leaves) }
  // Putting a board up or taking it up never lifts, bags or dries a leaf, and disturbs none that
  // lies on the lawn that's left.
  claim every pub method except [step] {
    only_shifts(old @leaves, @leaves) and every cell in 0..grid.cell_count {
      if @leaves.plan.is_lawn(cell) {
        (old @leaves.stacks)[cell].is_prefix_of(@leaves.stacks[cell])
      }
    }
  }
  // Nor does it move the bag or the hedgehog, or leave either one in a wall.
  claim every pub method except [step] {
    identical(@bag, old @bag)
      and identical(@hedgehog, old @hedgehog)
      and every at in [@bag.at, @hedgehog.at] {
        if (old @leaves.plan).is_lawn(grid.cell_at(at)) { @leaves.plan.is_lawn(grid.cell_at(at)) }
      }
  }
  // No tool or weather bags a leaf, unless it began the step within reach of the bag on the ground.
  claim every pub method { takes_only_in_reach(@bag, old @leaves, @leaves) }
  // A jump comes down on the lawn, and the gardener's hands are empty until it has.
  claim if @gardener.leap is some(leap) {
    @leaves.plan.is_lawn(grid.cell_at(leap.to))
      and @gardener.tool == :jump
      and not @gardener.is_working
  }
  // Only `jump_to` begins a jump, and nothing but time can change the yard during one.
  claim every pub method except [jump_to] {
    if @gardener.is_in_mid_air() { old @gardener.is_in_mid_air() }
  }
  claim every pub method except [step] {
    if old @gardener.is_in_mid_air() { identical(self, old self) }
  }
  // The leaves aren't swapped for others: the bags keep what they have, and no tree gets any back.
  claim every pub method { (old @leaves.in_bags).is_prefix_of(@leaves.in_bags) }
  claim every pub method {
    every tree in 0..leaves.tree_count { @leaves.hanging[tree] <= (old @leaves.hanging)[tree] }
  }

pub fn Yard.new(seed: u32) -> Yard {
  var dice = Dice(seed), fallen = Leaves(Plan(plan.fixtures()))
  figures.lay_out(edit fallen)
  trees.drop_early_leaves(edit fallen, edit dice)
  dew.soak(edit fallen, day.mid_morning.dew())
  Yard.around(fallen, seed, dice)
}

// A yard whose leaves are all bagged, but for one that lies on this cell of the lawn.
pub fn Yard.nearly_tidy(seed: u32, stray: Cell) -> Yard {
  var fallen = Leaves(Plan(plan.fixtures()))
  for tree in 0..leaves.tree_count {
    for _ in 0..leaves.leaves_per_tree { trees.drop_on(edit fallen, tree, stray) }
  }

  while fallen.depth(stray) > 1 { fallen.bag(stray) }
  Yard.around(fallen, seed, Dice(seed))
}

fn Yard.around(take fallen: Leaves, seed: u32, dice: Dice) -> Yard {
  Yard {
    air: Air(fallen.plan),
    boards: Boards(fallen.plan),
    marks: Marks(fallen),
    leaves: fallen,
    crowns: trees.crowns(),
    gardener: Gardener(vec2(84, 76), vec2(0, -1)),
    gusts: Gusts { number: seed *% 100 },
    dice,
  }
}

pub fn Yard.is_tidy(self) -> Bool {
  claim result == every tree in 0..leaves.tree_count {
    @leaves.hanging[tree] == 0 and @leaves.in_yard(tree) == 0
  }

  spec bagged = @leaves.bagged
  prove @leaves.in_bags.size == bagged[0] + bagged[1] + bagged[2] + bagged[3] + bagged[4]
  prove every tree in 0..leaves.tree_count { @leaves.in_yard(tree) >= 0 }
  prove every tree in 0..leaves.tree_count {
    @leaves.hanging[tree] + @leaves.in_yard(tree) + bagged[tree] == leaves.leaves_per_tree
  }

  @leaves.in_bags.size == leaves.leaf_count
}

// Why a board can't go up now, if it can't.
pub fn Yard.refusal(self, board: Board) -> Refusal? {
  footing = @boards.footing(board)
  if @gardener.is_in_mid_air() { return :in_mid_air }
  if @boards.spare() == 0 { return :none_spare }
  if footing.is_empty() { return :off_lawn }
  if footing.any(patch => @hedgehog.is_on(patch)) { return :on_hedgehog }
  if footing.has(grid.patch_at(@bag.at)) { return :on_bag }
  if not clearing.can_clear(@leaves, @leaves.plan.walled(board.patches)) { return :leaves_trapped }
  none
}

// Stands a board, or says why not.
pub fn Yard.put_up(edit self, take board: Board) -> Refusal? {
  claim result == (old self).refusal(board)
  claim if result is none {
    identical(@boards.standing, old @boards.standing + [board])
  } else {
    identical(self, old self)
  }

  if @refusal(board) is some(refusal) { return refusal }
  clearing.clear_for(edit @leaves, @leaves.plan.walled(board.patches))
  @air.replan(@leaves.plan)
  @boards.add(board)
  @gusts.die_if_shut_in(@air.plan)
  none
}

// Takes up the board that a tap at this point would, if there is one.
pub fn Yard.take_up(edit self, point: Vec2) {
  claim identical(@leaves.stacks, old @leaves.stacks)
    and identical(@leaves.aloft, old @leaves.aloft)

  if @gardener.is_in_mid_air() { return }
  number = @boards.tapped(point) else return
  @boards.remove(number)
  @leaves.replan(@boards.plan())
  @air.replan(@leaves.plan)

  // No wall is new, so the whirlwind can't have been shut in.
  prove every room: Set<Int> {
    if is_walled_in(@air.plan, room) { is_walled_in(old @air.plan, room) }
  }
}

// Has the gardener leap to a spot, or says why not. In mid-air it does nothing, and says nothing.
pub fn Yard.jump_to(edit self, spot: Vec2) -> jump.Refusal? {
  spec may_land = (old @leaves.plan).is_lawn(grid.cell_at(spot))
    and not ((spot - old @bag.at).length() <= 6 or (spot - old @hedgehog.at).length() <= 6)

  claim (result is none) == (may_land or old @gardener.is_in_mid_air())
  claim if result is not none { identical(self, old self) }
  claim identical(self, Yard { ..old self, gardener: @gardener })
  claim if may_land and not old @gardener.is_in_mid_air() {
    @gardener.leap is some(leap) and leap.steps == 0 and identical(leap.to, spot)
  }

  if @gardener.is_in_mid_air() { return none }
  if not @leaves.plan.is_lawn(grid.cell_at(spot)) { return :off_lawn }
  if (spot - @bag.at).length() <= jump.reach { return :by_bag }
  if (spot - @hedgehog.at).length() <= jump.reach { return :by_hedgehog }
  @gardener.take_off(spot)
  none
}

// Moves the yard on by a sixtieth of a second.
pub fn Yard.step(edit self, request: Request) {
  // The rake is only dragged in the course of one press, and never on its way to the next.
  claim if request.press != old @gardener.press { rake.drag never called }

  // A jump lands on time whatever is asked for meanwhile, and no tool works until it has.
  claim follows_leap(old @gardener, @gardener)
  claim if old @gardener.is_in_mid_air() {
    rake.drag never called and blower.blow never called and not @gardener.is_using(:bag)
  }

  // A bag that isn't being carried sinks until it's down, and then it's on the lawn, and stays put.
  claim @gardener.is_using(:bag) or @bag.raised == 0 or @bag.raised <= old @bag.raised - 0.06
  claim if @bag.raised == 0 and has_lawn(@leaves.plan) {
    @leaves.plan.is_lawn(grid.cell_at(@bag.at))
  }

  claim if not @gardener.is_using(:bag) and @leaves.plan.is_lawn(grid.cell_at(old @bag.at)) {
    identical(@bag.at, old @bag.at)
  }

  if @burst is some(burst) { burst.slacken(edit @air) }
  @work(request)
  @steps = @steps +% 1
  if @steps % steps_per_second == 0 { @pass_second() }
  @today.step(step_seconds)
  dew.step(edit @leaves, edit @dice, @today.dew())
  @gusts.step(@air.plan, step_seconds)
  @gusts.whirl(edit @air)
  @air.step(Wind.of(@gusts.wind()))
  @burst_leaves()
  @shake_trees()
  @hedgehog.step(edit @leaves, @air, if @gardener.is_working { @gardener.hand } else { none })
  drifts.peel(edit @leaves, @air, edit @dice)
  @leaves.fly(@air)
  drifts.settle(edit @leaves)

  // A rake that's held down keeps its load from falling back over it.
  (is_raking, head, heading) = (@gardener.is_using(:rake), @gardener.hand, @gardener.heading)
  drifts.slump(edit @leaves, edit @dice, cell => is_raking and rake.is_under(head, heading, cell))
}

fn Yard.pass_second(edit self) {
  @marks.tick(@leaves)
  if not @is_tidy() { @seconds_worked = @seconds_worked +% 1 }
}

fn Yard.work(edit self, request: Request) {
  claim keeps_pens(old @leaves, @leaves) and follows_leap(old @gardener, @gardener)

  before = @gardener
  ease = if before.is_using(:rake) { rake.ease(@leaves, before.hand, before.heading) } else { 1 }
  @gardener.step(request, ease: ease)

  // The bag goes first, so what it takes is judged by where the leaves were last seen.
  @bag.step(edit @leaves, edit @dice, @gardener)
  match @gardener.tool {
    :blower if blower.is_blowing(@gardener) =>
      blower.blow(edit @air, sidestep.stance_to_blow(@air.plan, @gardener), @gardener.effort)
    :rake if before.is_using(:rake) and request.press == before.press =>
      rake.drag(edit @leaves, before.hand, @gardener.hand, @steps / steps_per_second)
    :blower | :rake | :bag | :boards | :jump => {}
  }
}

// Begins a burst if the gardener has just landed, or goes on with one.
fn Yard.burst_leaves(edit self) {
  // A burst moves no board and no bag.
  claim identical(@boards, old @boards) and identical(@bag, old @bag)
  claim identical(@gardener, old @gardener) and identical(@gusts, old @gusts)
  claim keeps_pens(old @leaves, @leaves) and jump.only_lifts(old @leaves, @leaves)
  claim @air.plan == old @air.plan
  claim every room: Set<Int> {
    if is_still(old @air, room) and is_outside(old @air.plan, room, grid.patch_at(@gardener.at)) {
      is_still(@air, room)
    }
  }

  claim every Leaves.lift(lifted, cell, lifting, _) returned has_lifted {
    identical(lifting, @air)
      and if has_lifted {
        drifts.was_beaten(old @leaves, lifted, @air.wind(grid.patch_of(cell)))
      }
  }

  if @gardener.has_just_landed() {
    @burst = Burst(@leaves, @gardener.at)
    if (@gardener.at - @hedgehog.at).length() <= jump.startling_reach { @hedgehog.startle() }
  } else if @burst is some(burst) and not burst.goes_on(@air) {
    @burst = none
  }

  if edit @burst is some(burst) {
    burst.puff(edit @air, edit @dice)
    burst.throw(edit @leaves, @air, edit @dice)
  }
}

fn Yard.shake_trees(edit self) {
  claim keeps_pens(old @leaves, @leaves)

  for tree in 0..leaves.tree_count {
    if @dice.chance(0.025 + @gusts.strength() * 0.5) {
      trees.drop_leaf(edit @leaves, tree, @crowns[tree])
    }
  }
}
