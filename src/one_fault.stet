// What a diagnosis finds when the suspect has one fault, and its witnesses have none.
import ./core { Core }
import ./fault { Fault }
import ./flipping { with_flip }
import ./ops { Op, Operation }
import ./trial { FailingTest, Panel, fails_on, unanimous_witnesses_win }
import ./trigger { Bit, Operand, Pattern, Trigger, has_bit }
import ./triggering { is_too_broad, is_trigger_of }

// The suspect has just this fault, and its witnesses have none.
pub spec fn has_one_fault(panel: Panel, fault: Fault) -> Bool {
  panel.suspect.planted() == [fault]
    and panel.witnesses.size >= 2
    and every witness in panel.witnesses { witness.planted().is_empty() }
}

// The test ends with the fault's op and has its wrong bits, and the trigger names its bits.
pub spec fn describes(fault: Fault, test: FailingTest, trigger: Trigger) -> Bool {
  test.operations[test.operations.size - 1].op == fault.op
    and test.suspect_answer ^ test.agreed_answer == fault.flips
    and every operand: Operand {
      every position in 0..64 {
        trigger.level(operand, position) == fault.trigger.level(operand, position)
      }
    }
}

pub proof fn one_fault_needs_no_caution(
  panel: Panel,
  fault: Fault,
  test: FailingTest,
  trigger: Trigger,
) {
  require has_one_fault(panel, fault), fails_on(panel, test), describes(fault, test, trigger)

  claim not is_too_broad(trigger, panel, test)

  at = test.operations.size - 1
  last = test.operations[at]
  other_bits_keep_match(fault.trigger.a, trigger.a.mask, last.a)
  other_bits_keep_match(fault.trigger.b, trigger.b.mask, last.b)
  one_fault_decides(panel, fault, test.operations)
  one_fault_decides(
    panel,
    fault,
    with_flip(with_flip(test.operations, at, :a, ~trigger.a.mask), at, :b, ~trigger.b.mask),
  )
}

pub proof fn one_fault_is_recovered(
  panel: Panel,
  fault: Fault,
  test: FailingTest,
  trigger: Trigger,
) {
  require has_one_fault(panel, fault), fails_on(panel, test)
  require is_trigger_of(trigger, panel, test)

  claim describes(fault, test, trigger)

  at = test.operations.size - 1
  last = test.operations[at]
  right = last.op.compute(last.a, last.b)
  one_fault_decides(panel, fault, test.operations)
  prove test.agreed_answer == right
  prove last.op == fault.op
    and fault.trigger.matches(last.a, last.b)
    and test.suspect_answer == right ^ fault.flips
  prove every operand: Operand {
    every position in 0..64 {
      trigger.level(operand, position) == fault.trigger.level(operand, position)
    }
  } by {
    one_fault_decides(panel, fault, with_flip(test.operations, at, operand, u64(1) << position))
    flip_breaks_match(fault.trigger.a, last.a, position)
    flip_breaks_match(fault.trigger.b, last.b, position)
  }
}

spec fn right_result(operations: [Operation]) -> u64 {
  last = operations.last() else return 0
  last.op.compute(last.a, last.b)
}

spec fn last_damage(fault: Fault, suspect: Core, operations: [Operation]) -> u64 {
  last = operations.last() else return 0
  previous: Op? = if operations.size > 1 {
    operations[operations.size - 2].op
  } else {
    suspect.last_op()
  }

  if last.op == fault.op { fault.damage(previous, last.a, last.b) } else { 0 }
}

proof fn one_fault_decides(panel: Panel, fault: Fault, operations: [Operation]) {
  require has_one_fault(panel, fault), operations.size > 0

  spec right = right_result(operations)
  spec damage = last_damage(fault, panel.suspect, operations)
  claim every witness in panel.witnesses { witness.last_result(operations) == right }
  claim panel.suspect.last_result(operations) == right ^ damage
  claim panel.error_in(operations) == damage

  unanimous_witnesses_win(panel, operations, right)
}

proof fn flip_breaks_match(pattern: Pattern, word: u64, position: Bit) {
  require word & pattern.mask == pattern.values

  claim ((word ^ (u64(1) << position)) & pattern.mask == pattern.values)
    == not has_bit(pattern.mask, position)
  claim if has_bit(pattern.mask, position) {
    has_bit(word, position) == has_bit(pattern.values, position)
  }
}

proof fn other_bits_keep_match(pattern: Pattern, mask: u64, word: u64) {
  require every position in 0..64 { has_bit(mask, position) == has_bit(pattern.mask, position) }

  claim (word ^ ~mask) & pattern.mask == word & pattern.mask
}
