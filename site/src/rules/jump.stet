// A jump into the leaves, and where one may land.

// In cells. The bag and the hedgehog have to be farther than this from a landing.
pub const reach: F32 = 6

pub table Refusal | reason: Str {
  off_lawn        | "A jump has to land on the lawn."
  by_bag          | "That's too close to the bag."
  by_hedgehog     | "That's too close to the hedgehog."
}
