// Makes a failing test as short and as simple as it can be while it still fails in the same way,
// and finds the bits that it depends on. It only learns about the fault by trying tests.
part proofs/shrink

import ./core { Core }
import ./fault { Fault }
import ./ops { Op, Operation }
import ./trial { FailingTest, Panel, fails_on, unanimous_witnesses_win }
import ./trigger { Bit, Operand, Pattern, Trigger, has_bit }

spec fn changes_error(panel: Panel, operations: [Operation], changed: [Operation]) -> Bool {
  panel.error_in(changed) != panel.error_in(operations)
}

// It no longer has the same wrong bits if an operation before its last is dropped, or if one bit is
// cleared.
pub spec fn is_minimal(panel: Panel, operations: [Operation]) -> Bool {
  (every at in 0..operations.size - 1 { changes_error(panel, operations, operations.without(at)) })
    and every position in 0..64 { needs_bits(panel, operations, u64(1) << position) }
}

// Clearing these bits in any one operand that has some of them changes the error.
spec fn needs_bits(panel: Panel, operations: [Operation], bits: u64) -> Bool {
  every at in 0..operations.size {
    needs_bits_at(panel, operations, at, :a, bits)
      and needs_bits_at(panel, operations, at, :b, bits)
  }
}

spec fn needs_bits_at(
  panel: Panel,
  operations: [Operation],
  at: Int,
  operand: Operand,
  bits: u64,
) -> Bool {
  operation = operations.get(at) else return true
  set_bits = (if operand is :a { operation.a } else { operation.b }) & bits
  set_bits == 0 or changes_error(panel, operations, with_flip(operations, at, operand, set_bits))
}

spec fn weight(operations: [Operation]) -> Int { operations.sum(each => 1 + each.a + each.b) }

pub fn shrink(panel: Panel, take failing: FailingTest) -> FailingTest {
  proved require fails_on(panel, failing)
  claim fails_on(panel, result) and result.wrong_bits() == (old failing).wrong_bits()
  claim is_minimal(panel, result.operations)
  claim terminates

  var best = failing
  while first_simpler(panel, best) is some(simpler) {
    invariant fails_on(panel, best) and best.wrong_bits() == (old failing).wrong_bits()
    decreases weight(best.operations)

    best = simpler
  }

  best
}

// Each candidate has fewer operations or fewer set bits than `test`, so shrinking ends. Bigger
// simplifications are tried first.
fn first_simpler(panel: Panel, test: FailingTest) -> FailingTest? {
  proved require fails_on(panel, test)
  claim if result is some(simpler) {
    fails_on(panel, simpler) and simpler.wrong_bits() == test.wrong_bits()
  }

  claim if result is some(simpler) { weight(simpler.operations) < weight(test.operations) }
  claim if result is none { is_minimal(panel, test.operations) }

  (operations, wrong_bits) = (test.operations, test.wrong_bits())
  for at in 0..operations.size - 1 {
    invariant every done in 0..at { changes_error(panel, operations, operations.without(done)) }

    dropped = operations[..at] + operations[at + 1..]
    if panel.try_to_repeat(dropped, wrong_bits) is some(shorter) { return shorter }
  }

  for tried, bits in clearing_masks {
    invariant every mask in clearing_masks[..tried] { needs_bits(panel, operations, mask) }

    for at, operation in operations {
      invariant every done in 0..at {
        needs_bits_at(panel, operations, done, :a, bits)
          and needs_bits_at(panel, operations, done, :b, bits)
      }

      for done, operand in Operand.all {
        invariant every each in Operand.all[..done] {
          needs_bits_at(panel, operations, at, each, bits)
        }

        set_bits = value_of(operation, operand) & bits
        if set_bits == 0 { continue }
        prove weight(with_flip(operations, at, operand, set_bits)) < weight(operations) by {
          clearing_lightens(operations, at, operand, bits)
        }

        cleared = flipped(operations, at, operand, set_bits)
        if panel.try_to_repeat(cleared, wrong_bits) is some(simpler) { return simpler }
      }
    }
  }

  prove every position in 0..64 { clearing_masks[9 + position] == u64(1) << position }
  none
}

// A whole word, then each byte, then each bit.
const clearing_masks: List<u64> = [u64.max_value()]
  + List.filled_by(8, byte => u64(0xff) << (8 * byte))
  + List.filled_by(64, bit => u64(1) << bit)

spec fn with_flip(operations: [Operation], at: Int, operand: Operand, bits: u64) -> [Operation] {
  Operation { op, a, b } = operations.get(at) else return operations
  operations.with_item_at(
    at,
    if operand is :a { Operation { op, a: a ^ bits, b } } else { Operation { op, a, b: b ^ bits } },
  )
}

// That bit's value in the last operation, if flipping it alone puts any of the wrong bits right.
pub spec fn triggering_level(
  panel: Panel,
  test: FailingTest,
  operand: Operand,
  position: Bit,
) -> Bool? {
  last = try test.operations.last()
  changed = with_flip(test.operations, test.operations.size - 1, operand, u64(1) << position)
  if not panel.is_right_in_any(changed, test.wrong_bits()) { return none }

  has_bit(if operand is :a { last.a } else { last.b }, position)
}

pub spec fn is_trigger_of(trigger: Trigger, panel: Panel, test: FailingTest) -> Bool {
  every operand: Operand {
    every position in 0..64 {
      trigger.level(operand, position) == triggering_level(panel, test, operand, position)
    }
  }
}

// The bits of the last operation that each put a wrong bit right when they alone are flipped.
// The test may still fail then, if the flip sets off another fault.
pub fn triggering_bits(panel: Panel, test: FailingTest) -> Trigger {
  claim is_trigger_of(result, panel, test)

  last = test.operations.size - 1
  var trigger = Trigger {}
  for done, operand in Operand.all {
    invariant every each: Operand {
      every at in 0..64 {
        trigger.level(each, at)
          == if Int(each) < done { triggering_level(panel, test, each, at) } else { none }
      }
    }

    for position in 0..64 {
      invariant every each: Operand {
        every at in 0..64 {
          is_done = Int(each) < Int(operand) or (each == operand and at < position)
          trigger.level(each, at)
            == if is_done { triggering_level(panel, test, each, at) } else { none }
        }
      }

      bit = u64(1) << position
      if panel.mends_any(flipped(test.operations, last, operand, bit), test.wrong_bits()) {
        trigger.add(operand, bit, value_of(test.operations[last], operand) & bit != 0)
      }
    }
  }

  trigger
}

fn value_of(operation: Operation, operand: Operand) -> u64 {
  match operand {
    :a => operation.a
    :b => operation.b
  }
}

fn flipped(operations: [Operation], at: Size, operand: Operand, bits: u64) -> List<Operation> {
  claim result == with_flip(operations, at, operand, bits)

  var changed = copy operations
  match operand {
    :a => changed[at].a ^= bits
    :b => changed[at].b ^= bits
  }

  changed
}

// The suspect has just this fault, and its witnesses have none.
pub spec fn has_one_fault(panel: Panel, fault: Fault) -> Bool {
  panel.suspect.planted() == [fault]
    and panel.witnesses.size >= 2
    and every witness in panel.witnesses { witness.planted().is_empty() }
}

// The test ends with the fault's op and has its wrong bits, and the trigger names its bits.
pub spec fn describes(fault: Fault, test: FailingTest, trigger: Trigger) -> Bool {
  test.operations[test.operations.size - 1].op == fault.op
    and test.suspect_answer ^ test.agreed_answer == fault.flips
    and every operand: Operand {
      every position in 0..64 {
        trigger.level(operand, position) == fault.trigger.level(operand, position)
      }
    }
}

pub proof fn one_fault_is_recovered(
  panel: Panel,
  fault: Fault,
  test: FailingTest,
  trigger: Trigger,
) {
  require has_one_fault(panel, fault), fails_on(panel, test)
  require is_trigger_of(trigger, panel, test)

  claim describes(fault, test, trigger)

  at = test.operations.size - 1
  last = test.operations[at]
  right = last.op.compute(last.a, last.b)
  one_fault_decides(panel, fault, test.operations)
  prove test.agreed_answer == right
  prove last.op == fault.op
    and fault.trigger.matches(last.a, last.b)
    and test.suspect_answer == right ^ fault.flips
  prove every operand: Operand {
    every position in 0..64 {
      trigger.level(operand, position) == fault.trigger.level(operand, position)
    }
  } by {
    one_fault_decides(panel, fault, with_flip(test.operations, at, operand, u64(1) << position))
    flip_breaks_match(fault.trigger.a, last.a, position)
    flip_breaks_match(fault.trigger.b, last.b, position)
  }
}
