// The running signature that stands for all of a chain's results.

// Cores are compared on both words, and reports show just the sum.
pub data Signature {
  // All of the results, scrambled and added up. Two errors can cancel out here.
  sum: u64 = 0,
  // All that the sum has been, with a weight for each step. So it remembers an error that a later
  // one took out of the sum.
  trail: u64 = 0,
}

const first_multiplier: u64 = 0xbf58_476d_1ce4_e5b9
const second_multiplier: u64 = 0x94d0_49bb_1331_11eb

inline fn xorshift(word: u64, count: Int) -> u64 {
  require 0 < count < 64

  word ^ (word >> count)
}

// SplitMix64's finalizer. Every bit of the input affects every bit of the output.
pub inline fn scramble(word: u64) -> u64 {
  once = xorshift(word, 30) *% first_multiplier
  twice = xorshift(once, 27) *% second_multiplier
  xorshift(twice, 31)
}

// Folds one result into a signature. Each step has its own `salt`, so that the results' order
// matters. Only the additions wait for the step before.
pub inline fn fold(signature: Signature, value: u64, salt: u64) -> Signature {
  sum = signature.sum +% scramble(value ^ salt)
  Signature { sum, trail: signature.trail +% sum *% salt }
}

// A wrong result always changes the signature.
pub proof fn wrong_result_shows(signature: Signature, right: u64, wrong: u64, salt: u64) {
  require right != wrong

  claim fold(signature, right, salt) != fold(signature, wrong, salt)

  scramble_keeps_apart(right ^ salt, wrong ^ salt)
}

// Right results never hide an earlier difference.
pub proof fn difference_lasts(one: Signature, other: Signature, value: u64, salt: u64) {
  require one != other

  claim fold(one, value, salt) != fold(other, value, salt)
}

// Each of `scramble`'s five stages can be undone, so none of them merges two words.
proof fn scramble_keeps_apart(x: u64, y: u64) {
  require x != y

  claim scramble(x) != scramble(y)

  xorshift_keeps_apart(x, y)
  multipliers_keep_apart(xorshift(x, 30), xorshift(y, 30))
  x_once = xorshift(x, 30) *% first_multiplier
  y_once = xorshift(y, 30) *% first_multiplier
  xorshift_keeps_apart(x_once, y_once)
  multipliers_keep_apart(xorshift(x_once, 27), xorshift(y_once, 27))
  xorshift_keeps_apart(
    xorshift(x_once, 27) *% second_multiplier,
    xorshift(y_once, 27) *% second_multiplier,
  )
}

proof fn xorshift_keeps_apart(x: u64, y: u64) {
  require x != y

  claim xorshift(x, 30) != xorshift(y, 30)
  claim xorshift(x, 27) != xorshift(y, 27)
  claim xorshift(x, 31) != xorshift(y, 31)

  xorshift_has_inverse(x)
  xorshift_has_inverse(y)
}

proof fn xorshift_has_inverse(word: u64) {
  claim xorshift(xorshift(xorshift(word, 30), 30), 60) == word by bits
  claim xorshift(xorshift(xorshift(word, 27), 27), 54) == word by bits
  claim xorshift(xorshift(xorshift(word, 31), 31), 62) == word by bits
}

proof fn multipliers_keep_apart(x: u64, y: u64) {
  require x != y

  claim x *% first_multiplier != y *% first_multiplier
  claim x *% second_multiplier != y *% second_multiplier

  odd_keeps_apart(x, y, first_multiplier, 0x96de_1b17_3f11_9089)
  odd_keeps_apart(x, y, second_multiplier, 0x3196_42b2_d24d_8ec3)
}

proof fn odd_keeps_apart(x: u64, y: u64, factor: u64, inverse: u64) {
  require factor * inverse % pow2(64) == 1
  claim if x *% factor == y *% factor { x == y }

  if x *% factor == y *% factor {
    turns = x * factor / pow2(64) - y * factor / pow2(64)
    spare = factor * inverse / pow2(64)

    // The products differ by whole turns of 2^64.
    prove (x - y) * factor == turns * pow2(64)

    // Multiplying by the inverse takes the factor out again.
    multiply_both_sides(factor * inverse, spare * pow2(64) + 1, x - y)

    // So the two words differ by a multiple of 2^64, which can only be 0.
    prove x - y == (turns * inverse - spare * (x - y)) * pow2(64)
  }
}
