// Random numbers that a seed repeats. They're rolled thousands of times in each step, and these are
// much cheaper in a browser than the 64-bit ones of the random module.
import math { tau }
import shading { Vec2, direction, random }

pub type Dice { count: u32 }

pub fn Dice.new(seed: u32) -> Dice { Dice { count: seed *% 0x9e3779b9 } }

// At least 0, and less than 1.
pub fn Dice.roll(edit self) -> F32 {
  @count = @count +% 1
  random(@count)
}

pub fn Dice.chance(edit self, probability: F32) -> Bool { @roll() < probability }

pub fn Dice.between(edit self, low: F32, high: F32) -> F32 { low + @roll() * (high - low) }

pub fn Dice.below(edit self, limit: Int) -> Int {
  require limit > 0

  (@roll() * F32(limit)).to_int_clamped(0, limit - 1)
}

// An offset in any direction, from a bell curve of this width.
pub fn Dice.scatter(edit self, spread: F32) -> Vec2 {
  distance = (-2 * (1 - @roll()).ln()).sqrt() * spread
  direction(@roll() * tau) * distance
}
