// What the GPU is told about the leaves in each frame. It's packed into plain words, since a page
// can send those far faster than it can records.
import math { tau }
import shading { Vec2, direction, random, vec2 }
import ../rules/bag { Bag }
import ../rules/drifts
import ../rules/grid
import ../rules/grip { Dampness }
import ../rules/leaves { Leaf, Leaves, leaf_count }
import ../rules/marks { Marks }
import ./mouth { Mouth }

// Leaves that are deeper in a stack than this can't be seen.
const visible_depth = 7
const highest_level = 127

// Where a leaf is. Its height is 0 if it's lying down, and its wetness runs from 0 to 1.
pub data Place { at: Vec2, height: F32, wetness: F32 }

// Points are kept to an eighth of a cell, and heights to a half. No leaf packs to 0.
fn pack(at: Vec2, height: F32, dampness: Dampness) -> u32 {
  x = u32((at.x * 8).to_int_clamped(1, 2047))
  y = u32((at.y * 8).to_int_clamped(0, 1023))
  halves = u32((height * 2).ceil().to_int_clamped(0, 31))
  x | (y << 11) | (halves << 21) | pack_dampness(dampness)
}

fn pack_dampness(dampness: Dampness) -> u32 { u32(dampness) << 26 }

fn unpack(word: u32) -> Place {
  Place {
    at: vec2(F32(word & 2047), F32((word >> 11) & 1023)) / 8,
    height: F32((word >> 21) & 31) / 2,
    wetness: F32(word >> 26) / F32(grip.sodden),
  }
}

// A lying leaf's word only has the middle of its cell. The rest is left to the GPU, since working
// it out for every leaf would be a third of the page's work in each frame.
pub fn place_of(leaf: Leaf, word: u32) -> Place {
  place = unpack(word)
  if place.height > 0 {
    place
  } else {
    Place { ..place, at: place.at + drifts.offset_in_cell(leaf) }
  }
}

// A word for each leaf, which is 0 unless it's in the yard or at the top of the open bag.
pub fn places(all: Leaves, open: Bag) -> List<u32> {
  var words = List.filled(leaf_count, u32(0))
  for cell in 0..grid.cell_count {
    in_cell = pack(grid.center(cell), 0, 0)
    for leaf in all.stacks[cell] { words[leaf] = in_cell | pack_dampness(all.dampness[leaf]) }
  }

  for flier in all.aloft {
    words[flier.leaf] = pack(flier.flight.at, flier.flight.height, all.dampness[flier.leaf])
  }

  spread = 1.5 + F32(bag.in_open_bag(all)) / F32(bag.capacity) * (bag.radius - 3.2)
  mouth = Mouth.of(all.plan, open)
  heart = mouth.heart()
  for leaf in top_of_bag(all) {
    offset = direction(random(leaf) * tau) * (random(leaf + 1).sqrt() * spread)
    words[leaf] = pack(open.at + mouth.squash(heart, offset), 0, 0)
  }

  words
}

fn top_of_bag(all: Leaves) -> [Leaf] {
  all.in_bags[all.in_bags.size - min(bag.in_open_bag(all), 400)..]
}

pub fn bagged(all: Leaves) -> List<u32> { top_of_bag(all).map(leaf => entry(leaf, 1)) }

// An entry in a list to draw has a leaf's number, and a count. That's usually how many
// others lie on top of it.
fn entry(leaf: Leaf, count: Int) -> u32 { u32(leaf + (count << 20)) }

pub fn leaf_of(word: u32) -> Leaf { min(Int(word & 0xfffff), leaf_count - 1) }

pub fn count_of(word: u32) -> F32 { F32(word >> 20) }

// The lying leaves that can be seen, from the lowest level to the highest. It's a counting sort.
pub fn lying(all: Leaves) -> List<u32> {
  var next = List.filled(highest_level + 1, 0), total = 0
  for stack in all.stacks {
    for level in max(stack.size - visible_depth, 0)..stack.size {
      next[min(level, highest_level)] += 1
    }
  }

  for edit count in next { total += replace(edit count, total) }

  var order = List.filled(total, u32(0))
  for stack in all.stacks {
    for level in max(stack.size - visible_depth, 0)..stack.size {
      order[next[min(level, highest_level)]] = entry(stack[level], stack.size - 1 - level)
      next[min(level, highest_level)] += 1
    }
  }

  order
}

pub fn flying(all: Leaves) -> List<u32> { all.aloft.map(flier => entry(flier.leaf, 0)) }

// The leaves that will fall last are innermost, so they're drawn first and are the most shaded.
pub fn hanging(all: Leaves) -> List<u32> {
  var order = List<u32>()
  for tree, count in all.hanging {
    for k in 0..count {
      order.push(entry(tree * leaves.leaves_per_tree + k, min((count - k) / 400, 4)))
    }
  }

  order
}

// A word for each cell, with the leaf that has left its print there, and for how many seconds.
pub fn prints(lawn: Marks) -> List<u32> { lawn.cells.map(mark => entry(mark.print, mark.covered)) }
