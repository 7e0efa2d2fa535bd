// The arithmetic that the hash tables share.

// This is 2^64 over the golden ratio.
const golden: u64 = 0x9e37_79b9_7f4a_7c15

// Multiplies, and folds the upper half of the product into the lower.
pub inline fn mix(a: u64, b: u64) -> u64 { (a *% b) ^ a.mul_high(b) }

// The seed is drawn for each run, so that it's hard to prepare a text whose keys collide.
pub inline fn scramble(bits: u64, seed: u64) -> u64 { mix(mix(bits ^ seed, golden), golden) }

// Returns `a` if the condition holds and otherwise `b`, with no branch.
pub inline fn choose(condition: Bool, a: u64, b: u64) -> u64 {
  claim result == if condition { a } else { b }

  b ^ ((a ^ b) & (0 -% u64(Int(condition))))
}
