// What the page says about the yard.
import ./rules/leaves { leaves_per_tree, tree_count, tree_of }
import ./rules/trees { Species }
import ./rules/yard { Yard }

pub data TreeCount { key species: Species, hanging: Int, in_yard: Int, bagged: Int }

pub data Report {
  trees: List<TreeCount>,
  bagged: Int,
  spare_boards: Int,
  seconds_to_gust: Int,
  gust_degrees: F32,
  found: List<Species>,
  tidy_after: Text?,
}

pub fn Report.of(autumn: Yard) -> Report {
  // Each tree's figures are its own, and account for all of its leaves.
  claim result.trees.size == tree_count
  claim every tree, count in result.trees {
    count.species == Species.all[tree]
      and count.hanging == autumn.leaves.hanging[tree]
      and count.bagged == autumn.leaves.in_bags.count(leaf => tree_of(leaf) == tree)
      and count.hanging + count.in_yard + count.bagged == leaves_per_tree
  }

  claim result.bagged == autumn.leaves.in_bags.size
  claim result.spare_boards + autumn.boards.standing.size == 4

  // The ending is announced when no leaf is left on a tree or in the yard, and not before.
  claim (result.tidy_after is not none)
    == result.trees.all(count => count.hanging == 0 and count.in_yard == 0)

  all = autumn.leaves
  Report {
    trees: List.filled_by(tree_count, tree => TreeCount {
      species: Species.all[tree],
      hanging: all.hanging[tree],
      in_yard: all.in_yard(tree),
      bagged: all.bagged[tree],
    }),
    bagged: all.in_bags.size,
    spare_boards: autumn.boards.spare(),
    seconds_to_gust: autumn.gusts.seconds_left().ceil().to_int_clamped(),
    gust_degrees: autumn.gusts.angle().to_degrees().round(),
    found: autumn.marks.found.map(tree => Species.all[tree]),
    tidy_after: if autumn.is_tidy() { in_words(autumn.seconds_worked) } else { none },
  }
}

fn in_words(seconds: Int) -> Text {
  "{(seconds / 60).with_noun("minute", "minutes")} and {(seconds % 60).with_noun("second", "seconds")}"
}

expect in_words(661) == "11 minutes and 1 second"
