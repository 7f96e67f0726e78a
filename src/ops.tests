const ones: u64 = u64.max_value()

test Op.compute {
  :add, ones, 2                            => 1
  :subtract, 1, 2                          => ones
  :multiply, ones, 3                       => 0xffff_ffff_ffff_fffd
  :multiply_high, ones, ones               => 0xffff_ffff_ffff_fffe
  :divide, 100, 0x5_0000_0007              => 14
  :divide, 100, 0x5_0000_0000              => ones
  :bit_and, 0b1100, 0b1010                 => 0b1000
  :bit_or, 0b1100, 0b1010                  => 0b1110
  :bit_xor, 0b1100, 0b1010                 => 0b0110
  :rotate, 0x8000_0000_0000_0001, 65       => 3
  :copy_word, 7, 9                         => 7
  :copy_low, 0x1111_1111_2222_2222, 0x3333_3333_4444_4444 => 0x3333_3333_2222_2222
  :copy_reversed, 0x0102_0304_0506_0708, 9 => 0x0807_0605_0403_0201
}

expect "{Operation { op: :multiply_high, a: 255, b: 0 }}" == "mulh:0xff:0x0"

test "an operation reads back as it's written" (operation: Operation) {
  expect Operation.parse("{operation}") == operation
}

expect Operation.parse("add:18446744073709551615:0xFF") == Operation { op: :add, a: ones, b: 255 }

test "a malformed operation is refused" {
  for text in ["", "add:1", "add:1:2:3", "sqrt:1:2", "add:-1:2", "add:0x:2", "add:1:0xg"] {
    expect Operation.parse(text) is none
  }

  expect Operation.parse("add:0x10000000000000000:0") is none
  expect Operation.parse("add:18446744073709551616:0") is none
}
