// The first screen, and what happens without a GPU.
import shading { Vec2, direction, vec2 }
import test_tabs { BrowserTab, wait }
import ../picture/lanterns
import ../rules/grid
import ../rules/trees
import ../rules/yard { Yard }
import ./colors {
  brightness, color_of, count_near, is_brown, is_grass, is_orange, is_red, is_stone, is_white,
  is_yellow,
}
import ./helpers { drag, look, open_yard }

with test_tabs

// The place nearest the middle of the south lawn that starts with no leaves close to it.
fn bare_spot() -> Vec2 {
  fallen = Yard(1).leaves
  bare = List.filled_by(grid.cell_count, cell => grid.center(cell)).filter(point => {
    var is_bare = true
    grid.each_cell_near(point, 3, cell => {
      if fallen.depth(cell) > 0 or not fallen.plan.is_lawn(cell) { is_bare = false }
    })

    is_bare
  })

  bare.min_by(point => (point - vec2(80, 80)).length()) else panic("the lawn has a bare spot")
}

test "the first screen has red and yellow leaves, grass, trees, buildings and a hedgehog" {
  set_time_limit(10m)
  tab = open_yard()
  wait(200ms)
  look(tab)
  expect count_near(tab, vec2(14, 14), is_red) >= 7
  expect count_near(tab, vec2(78, 30), is_yellow) >= 7
  expect count_near(tab, bare_spot(), is_grass) == 9
  expect count_near(tab, vec2(163, 6), is_stone) >= 7
  expect count_near(tab, vec2(64, 61), is_stone) >= 6
  expect count_near(tab, vec2(88.7, 93), is_white) >= 2
  expect count_near(tab, trees.trunk(3), is_white) >= 3
  expect count_near(tab, Yard(1).hedgehog.at, is_brown) >= 6
  expect is_orange(color_of(tab, lanterns.places[4] + vec2(1.2, -1)))
  expect tab.browser_messages() == []

  // The morning sun throws the gardener's shadow to the south-west.
  expect count_near(tab, vec2(81, 81), color => is_grass(color) and color.g < 90) >= 6
}

// How many of the birch's forty thinner boughs can be seen.
fn boughs_showing(tab: BrowserTab) -> Int {
  boughs = trees.Crown(3).limbs.filter(limb => 0.25 < limb.radius < 0.4)
  boughs.count(limb => is_white(color_of(tab, limb.from.mix(limb.to, 0.3))))
}

test "most of the birch's boughs are hidden by its leaves" {
  set_time_limit(10m)
  tab = open_yard()
  wait(200ms)
  look(tab)
  expect 0 < boughs_showing(tab) < 20
}

test "each crown is far brighter than the leaves just past its edge, even on its sunny side" {
  set_time_limit(10m)
  tab = open_yard()
  wait(200ms)
  look(tab)
  for tree, crown in trees.crowns() {
    // These are the outermost leaves toward the north-east, where the crown throws no shadow.
    perches = List.filled_by(1600, k => crown.perch(tree * 20_000 + k))
    ways = List.filled_by(12, k => direction(F32(k) * -0.13))
    edge = ways.filter_map(way => perches.max_by(perch => perch.dot(way)))
    on_crown = List.filled_by(12, k => edge[k] - ways[k] * 1.5)
    beyond = List.filled_by(12, k => edge[k] + ways[k] * 2.2)
    expect brightness(tab, on_crown) * 10 > brightness(tab, beyond) * 14
  }
}

test "the picture comes back after the GPU is lost, with the work that was done" {
  set_time_limit(10m)
  tab = open_yard()
  tab.click("Rake")
  drag(tab, vec2(20, 52), vec2(62, 52))
  tab.lose_gpu(missing_for: 1s)
  wait(1900ms)
  tab.set_gpu_drawing(true)
  wait(300ms)
  expect count_near(tab, vec2(38, 52), is_grass) >= 7 and count_near(tab, vec2(14, 14), is_red) >= 7
}

test "the page says so when there's no GPU" {
  expect test_tabs.open_tab("/").is_visible("This page needs WebGPU.")
}
