// What a core with given faults does on a chain, in the plainest terms. None of this is built. It's
// what the claims compare the real code with, so it mustn't be merged with that code.
import ./chain { Chain, Registers }
import ./fault { Fault }
import ./ops { Op, Operation }
import ./signature { Signature, fold }

// The bits of an operation's result that any of the faults spoils.
pub spec fn damage_by(faults: [Fault], previous: Op?, operation: Operation) -> u64 {
  last = faults.last() else return 0
  earlier = damage_by(faults[..faults.size - 1], previous, operation)
  if last.op != operation.op { return earlier }
  earlier | last.damage(previous, operation.a, operation.b)
}

pub spec fn answer_with(faults: [Fault], previous: Op?, operation: Operation) -> u64 {
  operation.op.compute(operation.a, operation.b) ^ damage_by(faults, previous, operation)
}

pub data State { registers: Registers, previous: Op?, signature: Signature }

// A core's state after the chain's first steps.
pub spec fn state_after(faults: [Fault], chain: Chain, steps: Int) -> State {
  require steps <= Int.max_value()
  decreases steps

  if steps <= 0 {
    return State { registers: chain.first_registers(), previous: none, signature: 0 }
  }

  var state = state_after(faults, chain, steps - 1)
  step = chain.step(steps - 1)
  answer = answer_with(faults, state.previous, step.operation(state.registers))
  state.registers[step.target] = answer
  state.previous = step.op
  state.signature = fold(state.signature, answer, step.salt)
  state
}

pub spec fn final_signature(faults: [Fault], chain: Chain) -> Signature {
  state_after(faults, chain, chain.length).signature
}

pub spec fn healthy_signature(chain: Chain) -> Signature { final_signature([], chain) }
