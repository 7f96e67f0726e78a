// Runs a chain on eight cores at once, one in each lane of a vector. Every core has its own
// registers and works out every result, but they share the cost of decoding a step.
must only panic explicitly

import cpu/simd512
import ./chain { Chain, register_count }
import ./fault { Fault }
import ./ops { Op }
import ./signature { Signature, fold }

pub const lane_count = 8

type Row = [u64; lane_count]

// The faults are filed by op, so that a step only looks at those that could strike it.
pub type Bank { faults: [List<Fault>; Op.all.size] }

pub fn Bank.healthy() -> Bank { Bank { faults: [[]; Op.all.size] } }

pub fn Bank.plant(edit self, fault: Fault) { @faults[Int(fault.op)].push(fault) }

pub simd fn Bank.signatures(self, chain: Chain) -> [Signature; lane_count] {
  claim never allocates

  simd512.enable()
  var registers = [[u64(0); lane_count]; register_count]
  for register, value in chain.first_registers() { registers[register] = [value; lane_count] }

  var signatures: Row = [0; lane_count], previous: Op? = none
  for position in 0..chain.length {
    step = chain.step(position)
    a = registers[step.left]
    var b = copy registers[step.right]
    for lane in 0..lane_count { b[lane] = step.operand_b(b[lane]) }

    var answers = compute(step.op, a, b)
    faults = @faults[Int(step.op)]
    if not faults.is_empty() { spoil(edit answers, faults, previous, a, b) }

    registers[step.target] = answers
    for lane in 0..lane_count {
      signatures[lane] = fold(signatures[lane], answers[lane], step.salt)
    }

    previous = step.op
  }

  signatures
}

// Each arm names its op, so that it compiles to that op's vector instructions and nothing else.
inline fn compute(op: Op, a: Row, b: Row) -> Row {
  match op {
    :add => in_each_lane(:add, a, b)
    :subtract => in_each_lane(:subtract, a, b)
    :multiply => in_each_lane(:multiply, a, b)
    :multiply_high => in_each_lane(:multiply_high, a, b)
    :divide => in_each_lane(:divide, a, b)
    :bit_and => in_each_lane(:bit_and, a, b)
    :bit_or => in_each_lane(:bit_or, a, b)
    :bit_xor => in_each_lane(:bit_xor, a, b)
    :rotate => in_each_lane(:rotate, a, b)
    :copy_word => in_each_lane(:copy_word, a, b)
    :copy_low => in_each_lane(:copy_low, a, b)
    :copy_reversed => in_each_lane(:copy_reversed, a, b)
  }
}

inline fn in_each_lane(op: Op, a: Row, b: Row) -> Row {
  var answers: Row = [0; lane_count]
  for lane in 0..lane_count { answers[lane] = op.compute(a[lane], b[lane]) }
  answers
}

inline fn spoil(edit answers: Row, faults: [Fault], previous: Op?, a: Row, b: Row) {
  var damage: Row = [0; lane_count]
  for fault in faults {
    lane = fault.core % lane_count
    damage[lane] |= fault.damage(previous, a[lane], b[lane])
  }

  for lane in 0..lane_count { answers[lane] ^= damage[lane] }
}
