// What the page says about the yard.
import ./rules/leaves { tree_count }
import ./rules/trees { Species }
import ./rules/yard { Yard }

pub data TreeCount { key species: Species, hanging: Int, in_yard: Int, bagged: Int }

pub data Report {
  trees: List<TreeCount>,
  bagged: Int,
  seconds_to_gust: Int,
  gust_degrees: F32,
  found: List<Species>,
  tidy_after: Text?,
}

pub fn Report.of(autumn: Yard) -> Report {
  all = autumn.leaves
  Report {
    trees: List.filled_by(tree_count, tree => TreeCount {
      species: Species.all[tree],
      hanging: all.hanging[tree],
      in_yard: all.in_yard(tree),
      bagged: all.bagged[tree],
    }),
    bagged: all.in_bags.size,
    seconds_to_gust: autumn.gusts.seconds_left().ceil().to_int_clamped(),
    gust_degrees: autumn.gusts.angle().to_degrees().round(),
    found: autumn.marks.found.map(tree => Species.all[tree]),
    tidy_after: if autumn.is_tidy() { in_words(autumn.seconds_worked) } else { none },
  }
}

fn in_words(seconds: Int) -> Text {
  "{(seconds / 60).with_noun("minute", "minutes")} and {(seconds % 60).with_noun("second", "seconds")}"
}

expect in_words(661) == "11 minutes and 1 second"
