// Runs a chain on eight cores at once, one in each lane of a vector. Every core has its own
// registers and works out every result, but they share the cost of decoding a step.
must only panic explicitly

import cpu/simd512
import ./chain { Chain, register_count }
import ./fault { Fault }
import ./model { answer_with, damage_by, final_signature, state_after }
import ./ops { Op, Operation }
import ./signature { Signature, fold }

pub const lane_count = 8

type Row = [u64; lane_count]

// The faults are filed by op, so that a step only looks at those that could strike it.
pub type Bank { faults: [List<Fault>; Op.all.size], planted: ProofOnly<List<Fault>> }
  claim every op: Op { @faults[Int(op)] == @planted.filter(fault => fault.op == op) }

spec fn in_lane(faults: [Fault], lane: Int) -> [Fault] {
  faults.filter(fault => fault.core % lane_count == lane)
}

pub spec fn Bank.faults_in(self, lane: Int) -> [Fault] { in_lane(@planted, lane) }

pub fn Bank.healthy() -> Bank { Bank { faults: [[]; Op.all.size], planted: proof_only([]) } }

pub fn Bank.plant(edit self, fault: Fault) {
  @faults[Int(fault.op)].push(fault)
  @planted = proof_only(@planted + [fault])
}

pub simd fn Bank.signatures(self, chain: Chain) -> [Signature; lane_count] {
  claim every lane in 0..lane_count { result[lane] == final_signature(@faults_in(lane), chain) }
  claim never allocates

  simd512.enable()
  var registers = [[u64(0); lane_count]; register_count]
  for register, value in chain.first_registers() { registers[register] = [value; lane_count] }

  // A row for each word of the signatures, since a row of pairs isn't a vector.
  var sums: Row = [0; lane_count], trails: Row = [0; lane_count], previous: Op? = none
  for position in 0..chain.length {
    invariant every lane in 0..lane_count {
      state = state_after(@faults_in(lane), chain, position)
      sums[lane] == state.signature.sum
        and trails[lane] == state.signature.trail
        and previous == state.previous
        and every register in 0..register_count {
          registers[register][lane] == state.registers[register]
        }
    }

    step = chain.step(position)
    a = registers[step.left]
    var b = copy registers[step.right]
    for lane in 0..lane_count { b[lane] = step.operand_b(b[lane]) }

    var answers = compute(step.op, a, b)
    faults = @faults[Int(step.op)]
    if not faults.is_empty() { spoil(edit answers, faults, previous, a, b) }

    prove every lane in 0..lane_count {
      answers[lane] == answer_with(@faults_in(lane), previous, Operation {
        op: step.op,
        a: a[lane],
        b: b[lane],
      })
    } by {
      other_ops_do_no_damage(@planted, lane, previous, Operation {
        op: step.op,
        a: a[lane],
        b: b[lane],
      })
    }

    registers[step.target] = answers
    for lane in 0..lane_count {
      folded = fold(Signature { sum: sums[lane], trail: trails[lane] }, answers[lane], step.salt)
      (sums[lane], trails[lane]) = (folded.sum, folded.trail)
    }

    previous = step.op
  }

  var signatures = [Signature {}; lane_count]
  for lane in 0..lane_count {
    signatures[lane] = Signature { sum: sums[lane], trail: trails[lane] }
  }

  signatures
}

pub fn Bank.is_struck(self, previous: Op?, operation: Operation) -> Bool {
  claim if not result {
    every lane in 0..lane_count { damage_by(@faults_in(lane), previous, operation) == 0 }
  }

  prove every lane in 0..lane_count {
    damage_by(@faults_in(lane), previous, operation)
      == lane_damage(@faults[Int(operation.op)], lane, previous, operation.a, operation.b)
  } by {
    other_ops_do_no_damage(@planted, lane, previous, operation)
  }

  @faults[Int(operation.op)].any(fault => fault.damage(previous, operation.a, operation.b) != 0)
}

// What each lane gives when they all have the same operation to do.
pub fn Bank.answers_to(self, previous: Op?, operation: Operation) -> [u64; lane_count] {
  claim every lane in 0..lane_count {
    result[lane] == answer_with(@faults_in(lane), previous, operation)
  } by {
    other_ops_do_no_damage(@planted, lane, previous, operation)
  }

  Operation { op, a, b } = operation
  var answers: Row = [op.compute(a, b); lane_count]
  spoil(edit answers, @faults[Int(op)], previous, [a; lane_count], [b; lane_count])
  answers
}

// Each arm names its op, so that it compiles to that op's vector instructions and nothing else.
inline fn compute(op: Op, a: Row, b: Row) -> Row {
  claim every lane in 0..lane_count { result[lane] == op.compute(a[lane], b[lane]) }

  match op {
    :add => in_each_lane(:add, a, b)
    :subtract => in_each_lane(:subtract, a, b)
    :multiply => in_each_lane(:multiply, a, b)
    :multiply_high => in_each_lane(:multiply_high, a, b)
    :divide => in_each_lane(:divide, a, b)
    :bit_and => in_each_lane(:bit_and, a, b)
    :bit_or => in_each_lane(:bit_or, a, b)
    :bit_xor => in_each_lane(:bit_xor, a, b)
    :rotate => in_each_lane(:rotate, a, b)
    :copy_word => in_each_lane(:copy_word, a, b)
    :copy_low => in_each_lane(:copy_low, a, b)
    :copy_reversed => in_each_lane(:copy_reversed, a, b)
  }
}

inline fn in_each_lane(op: Op, a: Row, b: Row) -> Row {
  var answers: Row = [0; lane_count]
  for lane in 0..lane_count { answers[lane] = op.compute(a[lane], b[lane]) }
  answers
}

inline fn spoil(edit answers: Row, faults: [Fault], previous: Op?, a: Row, b: Row) {
  claim every lane in 0..lane_count {
    answers[lane] == (old answers)[lane] ^ lane_damage(faults, lane, previous, a[lane], b[lane])
  }

  var damage: Row = [0; lane_count]
  for at, fault in faults {
    invariant every lane in 0..lane_count {
      damage[lane] == lane_damage(faults[..at], lane, previous, a[lane], b[lane])
    }

    lane = fault.core % lane_count
    damage[lane] |= fault.damage(previous, a[lane], b[lane])
  }

  for lane in 0..lane_count { answers[lane] ^= damage[lane] }
}

// The bits that one op's faults spoil in a lane.
spec fn lane_damage(faults: [Fault], lane: Int, previous: Op?, a: u64, b: u64) -> u64 {
  claim result == 0 or faults.any(fault => fault.damage(previous, a, b) != 0)

  last = faults.last() else return 0
  earlier = lane_damage(faults[..faults.size - 1], lane, previous, a, b)
  if last.core % lane_count == lane { earlier | last.damage(previous, a, b) } else { earlier }
}

proof fn other_ops_do_no_damage(planted: [Fault], lane: Int, previous: Op?, operation: Operation) {
  claim damage_by(in_lane(planted, lane), previous, operation) == lane_damage(
    planted.filter(fault => fault.op == operation.op),
    lane,
    previous,
    operation.a,
    operation.b,
  )
}
