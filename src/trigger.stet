// A condition on the bits of an operation's operands. A fault is planted with one, and the finder
// reports one, in the same notation: "a3=1,b8-15=0" says that a's bit 3 is set, and that b's bits 8
// to 15 are clear.

pub type Bit = Int where 0 <= it < 64
pub type Operand = a | b

// The words that have `values` in the bits of `mask`.
pub data Pattern { mask: u64 = 0, values: u64 = 0 }

pub data Trigger { a: Pattern = Pattern {}, b: Pattern = Pattern {} }

pub spec fn has_bit(word: u64, position: Bit) -> Bool { word & (u64(1) << position) != 0 }

// The value that the trigger asks of that bit, or none if it doesn't name the bit.
pub spec fn Trigger.level(self, operand: Operand, position: Bit) -> Bool? {
  pattern = if operand is :a { @a } else { @b }
  if has_bit(pattern.mask, position) { has_bit(pattern.values, position) } else { none }
}

pub inline fn Trigger.matches(self, a: u64, b: u64) -> Bool {
  claim result == (a & @a.mask == @a.values and b & @b.mask == @b.values)

  ((a & @a.mask) ^ @a.values) | ((b & @b.mask) ^ @b.values) == 0
}

pub fn Trigger.bit_count(self) -> Int { @a.mask.count_ones() + @b.mask.count_ones() }

pub fn Trigger.names_any(self, operand: Operand, bits: u64) -> Bool {
  pattern = match operand {
    :a => @a
    :b => @b
  }

  pattern.mask & bits != 0
}

// Adds the condition that these bits of the operand are all set, or all clear.
pub fn Trigger.add(edit self, operand: Operand, bits: u64, is_set: Bool) {
  claim every each: Operand {
    every position in 0..64 {
      is_added = each == operand and has_bit(bits, position)
      @level(each, position) == if is_added { is_set } else { (old self).level(each, position) }
    }
  }

  // Operands that meet the new condition still match.
  claim every a: u64 {
    every b: u64 {
      meets_it = (if operand is :a { a } else { b }) & bits == if is_set { bits } else { 0 }
      if (old self).matches(a, b) and meets_it { @matches(a, b) }
    }
  }

  edit pattern = match operand {
    :a => @a
    :b => @b
  }

  pattern.mask |= bits
  pattern.values = if is_set { pattern.values | bits } else { pattern.values & ~bits }
}

// Has the conditions of both. Where they name the same bit, this one's stands.
pub fn Trigger.joined(self, other: Trigger) -> Trigger {
  claim every operand: Operand {
    every position in 0..64 {
      result.level(operand, position)
        == (@level(operand, position) else other.level(operand, position))
    }
  }

  Trigger { a: @a.joined(other.a), b: @b.joined(other.b) }
}

fn Pattern.joined(self, other: Pattern) -> Pattern {
  Pattern { mask: @mask | other.mask, values: (@values & @mask) | (other.values & ~@mask) }
}

// Leaves out each condition that these operands don't meet.
pub fn Trigger.true_of(self, a: u64, b: u64) -> Trigger {
  claim result.matches(a, b)
  claim every operand: Operand {
    every position in 0..64 {
      level = has_bit(if operand is :a { a } else { b }, position)
      result.level(operand, position)
        == if @level(operand, position) == level { level } else { none }
    }
  }

  Trigger { a: @a.true_of(a), b: @b.true_of(b) }
}

fn Pattern.true_of(self, word: u64) -> Pattern {
  mask = @mask & ~(@values ^ word)
  Pattern { mask, values: word & mask }
}

pub Trigger is Shown {
  fn text(self) -> Text { (@a.terms("a") + @b.terms("b")).join(",") }
}

fn Pattern.terms(self, name: Str) -> List<Text> {
  ones = bit_ranges(@mask & @values).map(range => "{name}{range}=1")
  zeros = bit_ranges(@mask & ~@values).map(range => "{name}{range}=0")
  ones + zeros
}

// Names each run of set bits, as in ["3", "8-15"].
pub fn bit_ranges(bits: u64) -> List<Text> {
  var ranges = List<Text>(), left = bits
  while left != 0 {
    low = left.trailing_zeros()
    high = low + (~(left >> low)).trailing_zeros() - 1
    ranges.push(if low == high { "{low}" } else { "{low}-{high}" })
    left &= ~bits_between(low, high)
  }

  ranges
}

// Reads "3" or "8-15".
pub fn parse_bit_range(text: Str) -> u64? {
  (first, last) = text.cut('-')
  low = try parse_bit(first)
  high = try parse_bit(last else first)
  if low <= high { bits_between(low, high) } else { none }
}

fn parse_bit(text: Str) -> Bit? { Bit.of(try text.parse_digits(10)) }

fn bits_between(low: Bit, high: Bit) -> u64 {
  (u64.max_value() <<% low) & (u64.max_value() >> (63 - high))
}
