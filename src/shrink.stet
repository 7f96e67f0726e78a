// Makes a failing test as short and as simple as it can be while it still fails in the same way,
// and finds the bits that it depends on. It only learns about the fault by trying tests.
part proofs/shrink

import ./core { Core }
import ./fault { Fault }
import ./ops { Op, Operation }
import ./trial { FailingTest, Panel, fails_on, unanimous_witnesses_win }
import ./trigger { Bit, Operand, Pattern, Trigger, has_bit }

// What marks out one error. A test that fails in other bits, or without the operand bits and the
// previous op that this error needed, has run into another fault, which may be a witness's.
pub data Symptom { wrong_bits: u64, trigger: Trigger, after: Op? }

fn op_before_last(operations: [Operation]) -> Op? { operations.get(operations.size - 2)?.op }

fn Symptom.has_its_conditions(self, operations: [Operation]) -> Bool {
  last = operations.last() else return false
  @trigger.matches(last.a, last.b) and (@after is none or @after == op_before_last(operations))
}

pub spec fn Symptom.is_of(self, panel: Panel, test: FailingTest) -> Bool {
  fails_alone = panel.error_in(test.operations.last_items(1)) == @wrong_bits
  @wrong_bits == test.wrong_bits()
    and is_trigger_of(@trigger, panel, test)
    and @after == if fails_alone { none } else { op_before_last(test.operations) }
}

pub spec fn Symptom.shows_in(self, panel: Panel, operations: [Operation]) -> Bool {
  panel.outvotes_suspect(operations)
    and panel.error_in(operations) == @wrong_bits
    and @has_its_conditions(operations)
}

pub fn Symptom.new(panel: Panel, test: FailingTest) -> Symptom {
  proved require fails_on(panel, test)
  claim result.is_of(panel, test) and result.shows_in(panel, test.operations)

  wrong_bits = test.wrong_bits()
  fails_alone = panel.wrong_bits_in(test.operations.last_items(1)) == wrong_bits
  after = if fails_alone { none } else { op_before_last(test.operations) }
  Symptom { wrong_bits, trigger: triggering_bits(panel, test), after }
}

fn Symptom.try_to_repeat(self, panel: Panel, operations: [Operation]) -> FailingTest? {
  require operations.size > 0

  claim if result is some(test) { test.operations == operations and fails_on(panel, test) }
  claim (result is not none) == @shows_in(panel, operations)

  if not @has_its_conditions(operations) { return none }
  test = try panel.try_test(operations)
  if test.wrong_bits() == @wrong_bits { test } else { none }
}

// The symptom goes if an operation before the last is dropped, or if one bit is cleared.
pub spec fn is_minimal(panel: Panel, symptom: Symptom, operations: [Operation]) -> Bool {
  (every at in 0..operations.size - 1 { not symptom.shows_in(panel, operations.without(at)) })
    and every position in 0..64 { needs_bits(panel, symptom, operations, u64(1) << position) }
}

// The symptom goes if these bits are cleared in any one operand that has some of them.
spec fn needs_bits(panel: Panel, symptom: Symptom, operations: [Operation], bits: u64) -> Bool {
  every at in 0..operations.size {
    needs_bits_at(panel, symptom, operations, at, :a, bits)
      and needs_bits_at(panel, symptom, operations, at, :b, bits)
  }
}

spec fn needs_bits_at(
  panel: Panel,
  symptom: Symptom,
  operations: [Operation],
  at: Int,
  operand: Operand,
  bits: u64,
) -> Bool {
  operation = operations.get(at) else return true
  set_bits = (if operand is :a { operation.a } else { operation.b }) & bits
  set_bits == 0 or not symptom.shows_in(panel, with_flip(operations, at, operand, set_bits))
}

spec fn weight(operations: [Operation]) -> Int { operations.sum(each => 1 + each.a + each.b) }

pub fn shrink(panel: Panel, symptom: Symptom, take failing: FailingTest) -> FailingTest {
  proved require fails_on(panel, failing) and symptom.shows_in(panel, failing.operations)
  claim fails_on(panel, result) and symptom.shows_in(panel, result.operations)
  claim is_minimal(panel, symptom, result.operations)
  claim terminates

  var best = failing
  while first_simpler(panel, symptom, best) is some(simpler) {
    decreases weight(best.operations)

    best = simpler
  }

  best
}

// Each candidate has fewer operations or fewer set bits than `test`, so shrinking ends. Bigger
// simplifications are tried first.
fn first_simpler(panel: Panel, symptom: Symptom, test: FailingTest) -> FailingTest? {
  claim if result is some(simpler) {
    fails_on(panel, simpler) and symptom.shows_in(panel, simpler.operations)
  }

  claim if result is some(simpler) { weight(simpler.operations) < weight(test.operations) }
  claim if result is none { is_minimal(panel, symptom, test.operations) }

  operations = test.operations
  for at in 0..operations.size - 1 {
    invariant every done in 0..at { not symptom.shows_in(panel, operations.without(done)) }

    dropped = operations[..at] + operations[at + 1..]
    if symptom.try_to_repeat(panel, dropped) is some(shorter) { return shorter }
  }

  for tried, bits in clearing_masks {
    invariant every mask in clearing_masks[..tried] { needs_bits(panel, symptom, operations, mask) }

    for at, operation in operations {
      invariant every done in 0..at {
        needs_bits_at(panel, symptom, operations, done, :a, bits)
          and needs_bits_at(panel, symptom, operations, done, :b, bits)
      }

      for done, operand in Operand.all {
        invariant every each in Operand.all[..done] {
          needs_bits_at(panel, symptom, operations, at, each, bits)
        }

        set_bits = value_of(operation, operand) & bits
        if set_bits == 0 { continue }
        prove weight(with_flip(operations, at, operand, set_bits)) < weight(operations) by {
          clearing_lightens(operations, at, operand, bits)
        }

        cleared = flipped(operations, at, operand, set_bits)
        if symptom.try_to_repeat(panel, cleared) is some(simpler) { return simpler }
      }
    }
  }

  prove every position in 0..64 { clearing_masks[9 + position] == u64(1) << position }
  none
}

// A whole word, then each byte, then each bit.
const clearing_masks: List<u64> = [u64.max_value()]
  + List.filled_by(8, byte => u64(0xff) << (8 * byte))
  + List.filled_by(64, bit => u64(1) << bit)

spec fn with_flip(operations: [Operation], at: Int, operand: Operand, bits: u64) -> [Operation] {
  Operation { op, a, b } = operations.get(at) else return operations
  operations.with_item_at(
    at,
    if operand is :a { Operation { op, a: a ^ bits, b } } else { Operation { op, a, b: b ^ bits } },
  )
}

// That bit's value in the last operation, if flipping it alone puts any of the wrong bits right.
pub spec fn triggering_level(
  panel: Panel,
  test: FailingTest,
  operand: Operand,
  position: Bit,
) -> Bool? {
  last = try test.operations.last()
  changed = with_flip(test.operations, test.operations.size - 1, operand, u64(1) << position)
  error = try panel.error_in(changed)
  if error & test.wrong_bits() == test.wrong_bits() { return none }

  has_bit(if operand is :a { last.a } else { last.b }, position)
}

pub spec fn is_trigger_of(trigger: Trigger, panel: Panel, test: FailingTest) -> Bool {
  every operand: Operand {
    every position in 0..64 {
      trigger.level(operand, position) == triggering_level(panel, test, operand, position)
    }
  }
}

// The bits of the last operation that each put a wrong bit right when they alone are flipped.
// The test may still fail then, if the flip sets off another fault.
pub fn triggering_bits(panel: Panel, test: FailingTest) -> Trigger {
  spec operation = test.operations[test.operations.size - 1]
  claim is_trigger_of(result, panel, test)
  claim result.matches(operation.a, operation.b)

  last = test.operations.size - 1
  var trigger = Trigger {}
  for done, operand in Operand.all {
    invariant trigger.matches(operation.a, operation.b)
    invariant every each: Operand {
      every at in 0..64 {
        trigger.level(each, at)
          == if Int(each) < done { triggering_level(panel, test, each, at) } else { none }
      }
    }

    for position in 0..64 {
      invariant trigger.matches(operation.a, operation.b)
      invariant every each: Operand {
        every at in 0..64 {
          is_done = Int(each) < Int(operand) or (each == operand and at < position)
          trigger.level(each, at)
            == if is_done { triggering_level(panel, test, each, at) } else { none }
        }
      }

      bit = u64(1) << position
      if panel.wrong_bits_in(flipped(test.operations, last, operand, bit)) is some(error)
          and error & test.wrong_bits() != test.wrong_bits() {
        proof bit_is_all_or_nothing(value_of(operation, operand), position)
        trigger.add(operand, bit, value_of(test.operations[last], operand) & bit != 0)
      }
    }
  }

  trigger
}

// A wrong bit comes right when all of the last operation's bits outside the trigger are flipped.
// Faults that strike together hide each other's triggers from any one flip, but seldom from this.
pub fn is_too_broad(trigger: Trigger, panel: Panel, test: FailingTest) -> Bool {
  last = test.operations.size - 1
  changed = flipped(flipped(test.operations, last, :a, ~trigger.a.mask), last, :b, ~trigger.b.mask)
  panel.wrong_bits_in(changed) is some(error) and error & test.wrong_bits() != test.wrong_bits()
}

fn value_of(operation: Operation, operand: Operand) -> u64 {
  match operand {
    :a => operation.a
    :b => operation.b
  }
}

fn flipped(operations: [Operation], at: Size, operand: Operand, bits: u64) -> List<Operation> {
  claim result == with_flip(operations, at, operand, bits)

  var changed = copy operations
  match operand {
    :a => changed[at].a ^= bits
    :b => changed[at].b ^= bits
  }

  changed
}

// The suspect has just this fault, and its witnesses have none.
pub spec fn has_one_fault(panel: Panel, fault: Fault) -> Bool {
  panel.suspect.planted() == [fault]
    and panel.witnesses.size >= 2
    and every witness in panel.witnesses { witness.planted().is_empty() }
}

// The test ends with the fault's op and has its wrong bits, and the trigger names its bits.
pub spec fn describes(fault: Fault, test: FailingTest, trigger: Trigger) -> Bool {
  test.operations[test.operations.size - 1].op == fault.op
    and test.suspect_answer ^ test.agreed_answer == fault.flips
    and every operand: Operand {
      every position in 0..64 {
        trigger.level(operand, position) == fault.trigger.level(operand, position)
      }
    }
}

pub proof fn one_fault_needs_no_caution(
  panel: Panel,
  fault: Fault,
  test: FailingTest,
  trigger: Trigger,
) {
  require has_one_fault(panel, fault), fails_on(panel, test), describes(fault, test, trigger)

  claim not is_too_broad(trigger, panel, test)

  at = test.operations.size - 1
  last = test.operations[at]
  other_bits_keep_match(fault.trigger.a, trigger.a.mask, last.a)
  other_bits_keep_match(fault.trigger.b, trigger.b.mask, last.b)
  one_fault_decides(panel, fault, test.operations)
  one_fault_decides(
    panel,
    fault,
    with_flip(with_flip(test.operations, at, :a, ~trigger.a.mask), at, :b, ~trigger.b.mask),
  )
}

pub proof fn one_fault_is_recovered(
  panel: Panel,
  fault: Fault,
  test: FailingTest,
  trigger: Trigger,
) {
  require has_one_fault(panel, fault), fails_on(panel, test)
  require is_trigger_of(trigger, panel, test)

  claim describes(fault, test, trigger)

  at = test.operations.size - 1
  last = test.operations[at]
  right = last.op.compute(last.a, last.b)
  one_fault_decides(panel, fault, test.operations)
  prove test.agreed_answer == right
  prove last.op == fault.op
    and fault.trigger.matches(last.a, last.b)
    and test.suspect_answer == right ^ fault.flips
  prove every operand: Operand {
    every position in 0..64 {
      trigger.level(operand, position) == fault.trigger.level(operand, position)
    }
  } by {
    one_fault_decides(panel, fault, with_flip(test.operations, at, operand, u64(1) << position))
    flip_breaks_match(fault.trigger.a, last.a, position)
    flip_breaks_match(fault.trigger.b, last.b, position)
  }
}
