// The operations that a core can do, and their right answers.

// Each takes the 64-bit words a and b, and gives one word. Arithmetic wraps, as a processor's does.
pub table Op    | mnemonic: Str {
  add           | "add"
  subtract      | "sub"
  multiply      | "mul"
  multiply_high | "mulh"
  divide        | "div"
  bit_and       | "and"
  bit_or        | "or"
  bit_xor       | "xor"
  rotate        | "rotl"
  copy_word     | "copy"
  copy_low      | "copylo"
  copy_reversed | "copyrev"
}

pub fn Op.parse(mnemonic: Str) -> Op? { Op.all.first_where(op => op.mnemonic == mnemonic) }

const low_half: u64 = 0xffff_ffff

// What a healthy core answers.
pub inline fn Op.compute(self, a: u64, b: u64) -> u64 {
  match self {
    :add => a +% b
    :subtract => a -% b
    :multiply => a *% b
    :multiply_high => a.mul_high(b)
    :divide => divide(a, b)
    :bit_and => a & b
    :bit_or => a | b
    :bit_xor => a ^ b
    :rotate => a.rotate_left(Int(b & 63))
    :copy_word => a
    :copy_low => (a & low_half) | (b & ~low_half)
    :copy_reversed => a.swap_bytes()
  }
}

// Only b's low half is the divisor, since two random words nearly always give a quotient of 0 or 1.
// Dividing by zero gives all ones, as on RISC-V.
inline fn divide(a: u64, b: u64) -> u64 {
  divisor = b & low_half
  if divisor == 0 { u64.max_value() } else { a / divisor }
}

// An op with its operands' values, so it means the same wherever it's run.
pub data Operation { op: Op, a: u64, b: u64 }

pub Operation is Shown {
  fn text(self) -> Text { "{@op.mnemonic}:0x{@a.hex(1)}:0x{@b.hex(1)}" }
}

// Reads OP:A:B, where each operand is in decimal, or in hex after 0x.
pub fn Operation.parse(text: Str) -> Operation? {
  [op, a, b] = text.split(':').list() else return none
  Operation { op: try Op.parse(op), a: try parse_word(a), b: try parse_word(b) }
}

fn parse_word(text: Str) -> u64? {
  digits = text.strip_prefix("0x") else return text.to_u64()
  if digits.is_empty() { return none }

  var word: u64 = 0
  for digit in digits.bytes {
    word = (try word.checked_mul(16)) | u64(try digit.to_digit(16))
  }

  word
}
