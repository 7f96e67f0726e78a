// Makes a failing test as short and as simple as it can be while it still fails, and finds the bits
// that it depends on. It only learns about the fault by trying tests.
import ./ops { Operation }
import ./trial { FailingTest, Panel, fails_on }
import ./trigger { Bit, Operand, Trigger, has_bit }

// The result no longer fails if an operation before its last is dropped, or if one bit is cleared.
pub fn shrink(panel: Panel, take failing: FailingTest) -> FailingTest {
  proved require fails_on(panel, failing)
  claim fails_on(panel, result)

  var best = failing
  while first_simpler(panel, best) is some(simpler) { best = simpler }

  best
}

// Each candidate has fewer operations or fewer set bits than `test`, so shrinking ends. Bigger
// simplifications are tried first.
fn first_simpler(panel: Panel, test: FailingTest) -> FailingTest? {
  claim if result is some(simpler) { fails_on(panel, simpler) }

  operations = test.operations
  for at in 0..operations.size - 1 {
    if panel.try_test(operations[..at] + operations[at + 1..]) is some(shorter) { return shorter }
  }

  for bits in clearing_masks {
    for at, operation in operations {
      for operand in Operand.all {
        set_bits = value_of(operation, operand) & bits
        if set_bits == 0 { continue }
        if panel.try_test(flipped(operations, at, operand, set_bits)) is some(simpler) {
          return simpler
        }
      }
    }
  }

  none
}

// A whole word, then each byte, then each bit.
const clearing_masks: List<u64> = [u64.max_value()]
  + List.filled_by(8, byte => u64(0xff) << (8 * byte))
  + List.filled_by(64, bit => u64(1) << bit)

spec fn with_flip(operations: [Operation], at: Int, operand: Operand, bits: u64) -> [Operation] {
  Operation { op, a, b } = operations.get(at) else return operations
  operations.with_item_at(
    at,
    if operand is :a { Operation { op, a: a ^ bits, b } } else { Operation { op, a, b: b ^ bits } },
  )
}

// That bit's value in the last operation, if flipping it alone makes the suspect's answer win.
pub spec fn triggering_level(
  panel: Panel,
  operations: [Operation],
  operand: Operand,
  position: Bit,
) -> Bool? {
  last = try operations.last()
  if not panel.upholds_suspect(
    with_flip(operations, operations.size - 1, operand, u64(1) << position)
  ) {
    return none
  }

  has_bit(if operand is :a { last.a } else { last.b }, position)
}

pub spec fn is_trigger_of(trigger: Trigger, panel: Panel, operations: [Operation]) -> Bool {
  every operand: Operand {
    every position in 0..64 {
      trigger.level(operand, position) == triggering_level(panel, operations, operand, position)
    }
  }
}

// The bits of the last operation that each make the test pass when they alone are flipped.
pub fn triggering_bits(panel: Panel, test: FailingTest) -> Trigger {
  claim is_trigger_of(result, panel, test.operations)

  last = test.operations.size - 1
  var trigger = Trigger {}
  for done, operand in Operand.all {
    invariant every each: Operand {
      every at in 0..64 {
        trigger.level(each, at)
          == if Int(each) < done {
            triggering_level(panel, test.operations, each, at)
          } else {
            none
          }
      }
    }

    for position in 0..64 {
      invariant every each: Operand {
        every at in 0..64 {
          is_done = Int(each) < Int(operand) or (each == operand and at < position)
          trigger.level(each, at)
            == if is_done { triggering_level(panel, test.operations, each, at) } else { none }
        }
      }

      bit = u64(1) << position
      if panel.passes(flipped(test.operations, last, operand, bit)) {
        trigger.add(operand, bit, value_of(test.operations[last], operand) & bit != 0)
      }
    }
  }

  trigger
}

fn value_of(operation: Operation, operand: Operand) -> u64 {
  match operand {
    :a => operation.a
    :b => operation.b
  }
}

fn flipped(operations: [Operation], at: Size, operand: Operand, bits: u64) -> List<Operation> {
  claim result == with_flip(operations, at, operand, bits)

  var changed = copy operations
  match operand {
    :a => changed[at].a ^= bits
    :b => changed[at].b ^= bits
  }

  changed
}
