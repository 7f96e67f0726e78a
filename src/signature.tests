// These are SplitMix64's published first outputs for the seed 0.
test scramble {
  0x9e37_79b9_7f4a_7c15 => 0xe220_a839_7b1d_cdaf
  0x3c6e_f372_fe94_f82a => 0x6e78_9e6a_a1b9_65f4
}

// Two salts, as far apart as a chain's are.
const early: u64 = scramble(1)
const late: u64 = scramble(2)

fn sign(first: u64, second: u64) -> Signature {
  fold(fold(Signature {}, first, early), second, late)
}

test "results in the wrong order have another signature" { expect sign(32, 33) != sign(33, 32) }

test "two flipped bits don't cancel out" {
  for one in 0..64 {
    for other in 0..64 { expect sign(u64(1) << one, u64(1) << other) != sign(0, 0) }
  }
}
