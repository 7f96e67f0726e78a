test parse_bit_range {
  "3"    => 0b1000
  "1-2"  => 0b110
  "0-63" => 0xffff_ffff_ffff_ffff
  "64"   => none
  "2-1"  => none
  "2-"   => none
  ""     => none
}

test "the ranges of a word's bits add up to that word" (bits: u64) {
  var total: u64 = 0
  for range in bit_ranges(bits) {
    total += parse_bit_range(range) else panic("can't read {range}")
  }

  expect total == bits
}

test "a trigger needs all of its bits, and ignores the others" {
  var trigger = Trigger {}
  expect trigger.matches(5, 9)

  trigger.add(:a, 0b1000, true)
  trigger.add(:b, 0xff00, false)
  expect "{trigger}" == "a3=1,b8-15=0"
  expect trigger.bit_count() == 9
  expect trigger.matches(0b1000, 0)
  expect trigger.matches(0b1111, 0xff_00ff)
  expect not trigger.matches(0b0111, 0)
  expect not trigger.matches(0b1000, 0x8000)
}

test "only the conditions that the operands meet are true of them" {
  var trigger = Trigger {}
  trigger.add(:a, 0b0011, true)
  trigger.add(:b, 0b1100, false)
  expect trigger.true_of(0b1111, 0b0011) == trigger
  expect "{trigger.true_of(0b0110, 0b0110)}" == "a1=1,b3=0"
  expect trigger.true_of(0b1100, 0b1100) == Trigger {}
}
