// Which autumn it is, how far it has got, and what happens by itself as one begins or ends.
import router
import ./controls
import ./notices
import ./report { Report }
import ./rules/grid { Cell }
import ./rules/yard { Yard }

pub type Opening = fresh | last_leaf(Cell)

// How each autumn begins. It's always fresh for a player, but a test can skip to the last leaf.
pub port Autumns {
  opening(year: u32) -> Opening
}

pub data FreshAutumns {}

pub FreshAutumns is Autumns {
  fn opening(self, _year: u32) -> Opening { :fresh }
}

// Each year's leaves fall differently.
pub var year: u32 = 1

// This is none until the autumn's first frame.
pub var latest: Report? = none

pub fn opening_yard() -> Yard {
  match Autumns.opening(@year) {
    :fresh => Yard(@year)
    :last_leaf(cell) => Yard.nearly_tidy(@year, cell)
  }
}

pub fn publish(now: Report) {
  notices.announce(now.found, @latest?.found.size else 0)
  @latest = now
}

pub fn next_autumn() {
  (@year, @latest) = (@year +% 1, none)
  controls.begin_autumn()
}

// An autumn isn't saved, so leaving partway through would throw the player's work away.
task guard_work {
  run while controls.has_pressed_this_autumn
    and @latest is some(report)
    and report.tidy_after is none

  await router.ask_before_leaving("Leave the yard? This autumn won't be saved.")
}

// Somebody who's only watching needn't press anything to see another year.
task go_on_alone {
  run while controls.is_watching and @latest?.tidy_after is not none

  await sleep(30s)
  next_autumn()
}

// If a visitor does nothing at first, the gardener shows how it's done.
task begin_alone {
  run while @latest is not none and not controls.has_played
  restart on controls.request

  await sleep(4s)
  controls.choose(:watch)
}
