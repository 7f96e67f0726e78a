// Makes a failing test as short and as simple as it can be while it still fails in the same way.
// It only learns about the fault by trying tests.
import ./flipping { flipped, value_of, with_flip }
import ./ops { Op, Operation }
import ./trial { FailingTest, Panel, fails_on }
import ./trigger { Operand, Trigger }
import ./triggering { is_trigger_of, triggering_bits }

// What marks out one error. A test that fails in other bits, or without the operand bits and the
// previous op that this error needed, has run into another fault, which may be a witness's.
pub data Symptom { wrong_bits: u64, trigger: Trigger, after: Op? }

fn op_before_last(operations: [Operation]) -> Op? { operations.get(operations.size - 2)?.op }

fn Symptom.has_its_conditions(self, operations: [Operation]) -> Bool {
  last = operations.last() else return false
  @trigger.matches(last.a, last.b) and (@after is none or @after == op_before_last(operations))
}

pub spec fn Symptom.is_of(self, panel: Panel, test: FailingTest) -> Bool {
  fails_alone = panel.error_in(test.operations.last_items(1)) == @wrong_bits
  @wrong_bits == test.wrong_bits()
    and is_trigger_of(@trigger, panel, test)
    and @after == if fails_alone { none } else { op_before_last(test.operations) }
}

pub spec fn Symptom.shows_in(self, panel: Panel, operations: [Operation]) -> Bool {
  panel.outvotes_suspect(operations)
    and panel.error_in(operations) == @wrong_bits
    and @has_its_conditions(operations)
}

pub fn Symptom.new(panel: Panel, test: FailingTest) -> Symptom {
  proved require fails_on(panel, test)
  claim result.is_of(panel, test) and result.shows_in(panel, test.operations)

  wrong_bits = test.wrong_bits()
  fails_alone = panel.wrong_bits_in(test.operations.last_items(1)) == wrong_bits
  after = if fails_alone { none } else { op_before_last(test.operations) }
  Symptom { wrong_bits, trigger: triggering_bits(panel, test), after }
}

fn Symptom.try_to_repeat(self, panel: Panel, operations: [Operation]) -> FailingTest? {
  require operations.size > 0

  claim if result is some(test) { test.operations == operations and fails_on(panel, test) }
  claim (result is not none) == @shows_in(panel, operations)

  if not @has_its_conditions(operations) { return none }
  test = try panel.try_test(operations)
  if test.wrong_bits() == @wrong_bits { test } else { none }
}

// The symptom goes if an operation before the last is dropped, or if one bit is cleared.
pub spec fn is_minimal(panel: Panel, symptom: Symptom, operations: [Operation]) -> Bool {
  (every at in 0..operations.size - 1 { not symptom.shows_in(panel, operations.without(at)) })
    and every position in 0..64 { needs_bits(panel, symptom, operations, u64(1) << position) }
}

// The symptom goes if these bits are cleared in any one operand that has some of them.
spec fn needs_bits(panel: Panel, symptom: Symptom, operations: [Operation], bits: u64) -> Bool {
  every at in 0..operations.size {
    needs_bits_at(panel, symptom, operations, at, :a, bits)
      and needs_bits_at(panel, symptom, operations, at, :b, bits)
  }
}

spec fn needs_bits_at(
  panel: Panel,
  symptom: Symptom,
  operations: [Operation],
  at: Int,
  operand: Operand,
  bits: u64,
) -> Bool {
  operation = operations.get(at) else return true
  set_bits = (if operand is :a { operation.a } else { operation.b }) & bits
  set_bits == 0 or not symptom.shows_in(panel, with_flip(operations, at, operand, set_bits))
}

spec fn weight(operations: [Operation]) -> Int { operations.sum(each => 1 + each.a + each.b) }

pub fn shrink(panel: Panel, symptom: Symptom, take failing: FailingTest) -> FailingTest {
  proved require fails_on(panel, failing) and symptom.shows_in(panel, failing.operations)
  claim fails_on(panel, result) and symptom.shows_in(panel, result.operations)
  claim is_minimal(panel, symptom, result.operations)
  claim terminates

  var best = failing
  while first_simpler(panel, symptom, best) is some(simpler) {
    decreases weight(best.operations)

    best = simpler
  }

  best
}

// Each candidate has fewer operations or fewer set bits than `test`, so shrinking ends. Bigger
// simplifications are tried first.
fn first_simpler(panel: Panel, symptom: Symptom, test: FailingTest) -> FailingTest? {
  claim if result is some(simpler) {
    fails_on(panel, simpler) and symptom.shows_in(panel, simpler.operations)
  }

  claim if result is some(simpler) { weight(simpler.operations) < weight(test.operations) }
  claim if result is none { is_minimal(panel, symptom, test.operations) }

  operations = test.operations
  for at in 0..operations.size - 1 {
    invariant every done in 0..at { not symptom.shows_in(panel, operations.without(done)) }

    dropped = operations[..at] + operations[at + 1..]
    if symptom.try_to_repeat(panel, dropped) is some(shorter) { return shorter }
  }

  for tried, bits in clearing_masks {
    invariant every mask in clearing_masks[..tried] { needs_bits(panel, symptom, operations, mask) }

    for at, operation in operations {
      invariant every done in 0..at {
        needs_bits_at(panel, symptom, operations, done, :a, bits)
          and needs_bits_at(panel, symptom, operations, done, :b, bits)
      }

      for done, operand in Operand.all {
        invariant every each in Operand.all[..done] {
          needs_bits_at(panel, symptom, operations, at, each, bits)
        }

        set_bits = value_of(operation, operand) & bits
        if set_bits == 0 { continue }
        prove weight(with_flip(operations, at, operand, set_bits)) < weight(operations) by {
          clearing_lightens(operations, at, operand, bits)
        }

        cleared = flipped(operations, at, operand, set_bits)
        if symptom.try_to_repeat(panel, cleared) is some(simpler) { return simpler }
      }
    }
  }

  // Each single bit has been tried, since their masks follow the wide ones.
  prove every position in 0..64 {
    clearing_masks[wide_masks.size + position] == u64(1) << position
  }

  none
}

// A whole word, and then each byte.
const wide_masks: List<u64> = [u64.max_value()] + List.filled_by(8, byte => u64(0xff) << (8 * byte))
const clearing_masks: List<u64> = wide_masks + List.filled_by(64, bit => u64(1) << bit)

proof fn clearing_lightens(operations: [Operation], at: Size, operand: Operand, bits: u64) {
  require at < operations.size

  spec value = if operand is :a { operations[at].a } else { operations[at].b }
  claim if value & bits != 0 {
    weight(with_flip(operations, at, operand, value & bits)) < weight(operations)
  }

  prove value & bits == 0 or value ^ (value & bits) < value by bits
}
