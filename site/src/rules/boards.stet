// The player's boards: where each one stands, and the plan that they make of the yard. They're
// walls in that plan, so the air, the leaves and the tools needn't know of them.
import shading { Vec2 }
import ./grid { Patch, patch_count }
import ./plan { Plan }

pub const board_count = 4

// In cells.
const shortest_board: F32 = 4
const longest_board: F32 = 30
const tap_reach: F32 = 3

// `patches` has all that the line passes through. Each shares a side with the last, so there's no
// gap at any slant.
pub type Board { pub readonly from: Vec2, pub readonly to: Vec2, pub readonly patches: List<Patch> }

// It's cut off if `toward` is too far away.
pub fn Board.new(from: Vec2, toward: Vec2) -> Board {
  claim result.patches == grid.crossings(from, result.to).map(crossing => crossing.patch)

  span = toward - from
  to = if span.length() > longest_board {
    from + span.normalize_or_zero() * longest_board
  } else {
    toward
  }

  Board { from, to, patches: grid.crossings(from, to).map(crossing => crossing.patch) }
}

// From where the player pressed, to where the pointer is now or was let go.
pub data Drag { from: Vec2, to: Vec2 }

// This is none for a tap.
pub fn Drag.board(self) -> Board? {
  if (@to - @from).length() < shortest_board { none } else { Board(@from, @to) }
}

pub table Refusal | reason: Str {
  in_mid_air      | "The gardener has to land first."
  none_spare      | "No board is spare. Tap one to take it up."
  off_lawn        | "A board has to stand on the lawn."
  on_hedgehog     | "The hedgehog is in the way."
  on_bag          | "The bag is in the way."
  leaves_trapped  | "The leaves there have nowhere to go."
}

// `site` is the yard's own plan, with no boards in it.
pub type Boards { pub readonly site: Plan, pub readonly standing: List<Board> = [] }
  where standing.size <= board_count

pub fn Boards.new(take site: Plan) -> Boards { Boards { site } }

pub fn Boards.spare(self) -> Size { board_count - @standing.size }

pub fn Boards.add(edit self, take board: Board) {
  proved require @standing.size < board_count

  @standing.push(board)
}

pub fn Boards.remove(edit self, number: Size) {
  require number < @standing.size

  _ = @standing.remove(number)
}

// Whether a plan is the yard's own, but for a wall wherever a board is on its lawn.
pub spec fn is_plan_of(all: Boards, layout: Plan) -> Bool {
  every patch in 0..patch_count {
    layout.ground(patch)
      == if all.site.ground(patch) == :lawn and all.standing.any(one => one.patches.has(patch)) {
        :wall
      } else {
        all.site.ground(patch)
      }
  }
}

pub fn Boards.plan(self) -> Plan {
  claim is_plan_of(self, result)

  @site.walled(@standing.flat_map(board => board.patches))
}

// The patches that a board stands on, or would. Another board may be on them too.
pub fn Boards.footing(self, board: Board) -> List<Patch> {
  board.patches.filter(patch => @site.ground(patch) == :lawn)
}

// One of the standing boards, and a point on it.
pub data Spot { number: Size, at: Vec2 }

pub fn Boards.nearest(self, point: Vec2) -> Spot? {
  var spots = List<Spot>()
  for number, board in @standing {
    for patch in @footing(board) {
      spots.push(Spot { number, at: grid.nearest_in(patch, point) })
    }
  }

  spots.min_by(spot => (spot.at - point).length())
}

// The number of the board that a tap here would take up.
pub fn Boards.tapped(self, point: Vec2) -> Size? {
  spot = try @nearest(point)
  if (spot.at - point).length() <= tap_reach { spot.number } else { none }
}
