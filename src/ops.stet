// The operations that a core can do, and their right answers.

// Each takes the 64-bit words a and b, and gives one word. Arithmetic wraps, as a processor's does.
pub table Op    | mnemonic: Str {
  add           | "add"
  subtract      | "sub"
  multiply      | "mul"
  multiply_high | "mulh"
  divide        | "div"
  bit_and       | "and"
  bit_or        | "or"
  bit_xor       | "xor"
  rotate        | "rotl"
  copy_word     | "copy"
  copy_low      | "copylo"
  copy_reversed | "copyrev"
}

pub fn Op.parse(mnemonic: Str) -> Op? { Op.all.first_where(op => op.mnemonic == mnemonic) }

const low_half: u64 = 0xffff_ffff

// What a healthy core answers.
pub inline fn Op.compute(self, a: u64, b: u64) -> u64 {
  match self {
    :add => a +% b
    :subtract => a -% b
    :multiply => a *% b
    :multiply_high => a.mul_high(b)
    :divide => divide(a, b)
    :bit_and => a & b
    :bit_or => a | b
    :bit_xor => a ^ b
    :rotate => a.rotate_left(Int(b & 63))
    :copy_word => a
    :copy_low => (a & low_half) | (b & ~low_half)
    :copy_reversed => a.swap_bytes()
  }
}

// Only b's low half is the divisor, since two random words nearly always give a quotient of 0 or 1.
// Dividing by zero gives all ones, as on RISC-V.
inline fn divide(a: u64, b: u64) -> u64 {
  divisor = b & low_half
  if divisor == 0 { u64.max_value() } else { a / divisor }
}

// An op with its operands' values, so it means the same wherever it's run.
pub data Operation { op: Op, a: u64, b: u64 }

pub Operation is Shown {
  fn text(self) -> Text { "{@op.mnemonic}:0x{@a.hex(1)}:0x{@b.hex(1)}" }
}
