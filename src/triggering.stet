// Finds the operand bits that a failing test depends on, by flipping them and trying it again.
import ./flipping { flipped, value_of, with_flip }
import ./ops { Operation }
import ./trial { FailingTest, Panel }
import ./trigger { Bit, Operand, Trigger, has_bit }

// That bit's value in the last operation, if flipping it alone puts any of the wrong bits right.
pub spec fn triggering_level(
  panel: Panel,
  test: FailingTest,
  operand: Operand,
  position: Bit,
) -> Bool? {
  last = try test.operations.last()
  changed = with_flip(test.operations, test.operations.size - 1, operand, u64(1) << position)
  error = try panel.error_in(changed)
  if error & test.wrong_bits() == test.wrong_bits() { return none }

  has_bit(if operand is :a { last.a } else { last.b }, position)
}

pub spec fn is_trigger_of(trigger: Trigger, panel: Panel, test: FailingTest) -> Bool {
  every operand: Operand {
    every position in 0..64 {
      trigger.level(operand, position) == triggering_level(panel, test, operand, position)
    }
  }
}

// The bits of the last operation that each put a wrong bit right when they alone are flipped.
// The test may still fail then, if the flip sets off another fault.
pub fn triggering_bits(panel: Panel, test: FailingTest) -> Trigger {
  spec operation = test.operations[test.operations.size - 1]
  claim is_trigger_of(result, panel, test)
  claim result.matches(operation.a, operation.b)

  last = test.operations.size - 1
  var trigger = Trigger {}
  for operand in Operand.all {
    for position in 0..64 {
      invariant every each: Operand {
        every at in 0..64 {
          is_done = Int(each) < Int(operand) or (each == operand and at < position)
          trigger.level(each, at)
            == if is_done { triggering_level(panel, test, each, at) } else { none }
        }
      }

      bit = u64(1) << position
      if puts_a_wrong_bit_right(panel, test, flipped(test.operations, last, operand, bit)) {
        proof bit_is_all_or_nothing(value_of(operation, operand), position)
        trigger.add(operand, bit, value_of(test.operations[last], operand) & bit != 0)
      }
    }
  }

  trigger
}

// A wrong bit comes right when all of the last operation's bits outside the trigger are flipped.
// Faults that strike together hide each other's triggers from any one flip, but seldom from this.
pub fn is_too_broad(trigger: Trigger, panel: Panel, test: FailingTest) -> Bool {
  last = test.operations.size - 1
  changed = flipped(flipped(test.operations, last, :a, ~trigger.a.mask), last, :b, ~trigger.b.mask)
  puts_a_wrong_bit_right(panel, test, changed)
}

// On the changed operations, the suspect agrees with the winner in a bit that the test gets wrong.
// Being inline lets the prover see that `is_too_broad` returns.
inline fn puts_a_wrong_bit_right(panel: Panel, test: FailingTest, changed: [Operation]) -> Bool {
  panel.wrong_bits_in(changed) is some(error) and error & test.wrong_bits() != test.wrong_bits()
}

proof fn bit_is_all_or_nothing(word: u64, position: Bit) {
  claim word & (u64(1) << position) == 0 or word & (u64(1) << position) == u64(1) << position
}
