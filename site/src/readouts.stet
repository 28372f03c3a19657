// The line of figures above the yard.
import icons { Icon }
import ./report { Report, TreeCount }
import ./rules/leaves { leaf_count, leaves_per_tree }

pub view Readouts(report: Report) {
  <header class="readouts">
    <h1>"The Last Leaves of Autumn"</h1>
    <ul class="trees" aria-label="Where each tree's leaves are">
      for count in report.trees { <TreeBar count={count}/> }
    </ul>
    <p class="gust" class.soon={report.seconds_to_gust <= 5}>
      <span style.rotate="{report.gust_degrees}deg"><Icon name={icons.move_right}/></span>
      if report.seconds_to_gust > 0 {
        "Next gust in {report.seconds_to_gust} s"
      } else {
        "Here it comes!"
      }
    </p>
    <p class="total">"{report.bagged.with_commas()} of {leaf_count.with_commas()} bagged"</p>
  </header>
}

// The bar's three parts always fill it, since no leaf is ever lost.
view TreeBar(count: TreeCount) {
  summary = "{count.hanging.with_commas()} on the tree, {count.in_yard.with_commas()} in the yard, {count.bagged.with_commas()} bagged"

  <li
    class="tree-{count.species.name}"
    tabindex="0"
    data-tip={summary}
    aria-label="{count.species.title}: {summary}"
  >
    {count.species.title}
    <div class="bar">
      <span class="hanging" style.width="{percent(count.hanging)}%"></span>
      <span class="in-yard" style.width="{percent(count.in_yard)}%"></span>
      <span class="bagged" style.width="{percent(count.bagged)}%"></span>
    </div>
  </li>
}

fn percent(count: Int) -> F64 { F64(count) * 100.0 / F64(leaves_per_tree) }
