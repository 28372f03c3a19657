// What the page says about the yard.
import ./bag
import ./leaves { tree_count }
import ./trees { Species }
import ./yard { Yard }

pub data TreeCount { key species: Species, hanging: Int, in_yard: Int, bagged: Int }

pub data Report { trees: List<TreeCount> = [], bagged: Int = 0, full_bags: Int = 0 }

pub fn Report.of(autumn: Yard) -> Report {
  all = autumn.leaves
  Report {
    trees: List.filled_by(tree_count, tree => TreeCount {
      species: Species.all[tree],
      hanging: all.hanging[tree],
      in_yard: all.in_yard(tree),
      bagged: all.bagged[tree],
    }),
    bagged: all.in_bags.size,
    full_bags: bag.full_bags(all),
  }
}
