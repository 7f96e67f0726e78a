// What a core with given faults does on a chain, in the plainest terms. None of this is built. It's
// what the claims compare the real code with, so it mustn't be merged with that code.
import ./chain { Chain, Count, Registers }
import ./fault { Fault }
import ./ops { Op, Operation }
import ./signature { Signature, fold }

// The bits of an operation's result that any of the faults spoils.
pub spec fn damage_by(faults: [Fault], previous: Op?, operation: Operation) -> u64 {
  last = faults.last() else return 0
  earlier = damage_by(faults[..faults.size - 1], previous, operation)
  if last.op != operation.op { return earlier }
  earlier | last.damage(previous, operation.a, operation.b)
}

pub spec fn answer_with(faults: [Fault], previous: Op?, operation: Operation) -> u64 {
  operation.op.compute(operation.a, operation.b) ^ damage_by(faults, previous, operation)
}

pub data State { registers: Registers, previous: Op?, signature: Signature }

// A core's state after the chain's first steps.
pub spec fn state_after(faults: [Fault], chain: Chain, steps: Int) -> State {
  require steps <= Int.max_value()
  decreases steps

  if steps <= 0 {
    return State { registers: chain.first_registers(), previous: none, signature: Signature {} }
  }

  var state = state_after(faults, chain, steps - 1)
  step = chain.step(steps - 1)
  answer = answer_with(faults, state.previous, step.operation(state.registers))
  state.registers[step.target] = answer
  state.previous = step.op
  state.signature = fold(state.signature, answer, step.salt)
  state
}

pub spec fn signature_after(faults: [Fault], chain: Chain, steps: Count) -> Signature {
  state_after(faults, chain, steps).signature
}

// The operation that the core is given at that position. Its operands come from earlier results.
pub spec fn operation_at(faults: [Fault], chain: Chain, position: Count) -> Operation {
  chain.step(position).operation(state_after(faults, chain, position).registers)
}

pub spec fn result_at(faults: [Fault], chain: Chain, position: Count) -> u64 {
  previous = state_after(faults, chain, position).previous
  answer_with(faults, previous, operation_at(faults, chain, position))
}

// Two cores give the same results in the chain's first steps.
pub spec fn agree_for(one: [Fault], other: [Fault], chain: Chain, steps: Count) -> Bool {
  every position in 0..steps {
    result_at(one, chain, position) == result_at(other, chain, position)
  }
}

// Once their results have differed, their signatures never happen to match again.
pub spec fn never_coincide(one: [Fault], other: [Fault], chain: Chain) -> Bool {
  every steps in 0..=chain.length {
    if signature_after(one, chain, steps) == signature_after(other, chain, steps) {
      agree_for(one, other, chain, steps)
    }
  }
}

pub spec fn final_signature(faults: [Fault], chain: Chain) -> Signature {
  state_after(faults, chain, chain.length).signature
}

pub spec fn healthy_signature(chain: Chain) -> Signature { final_signature([], chain) }

pub proof fn same_results_same_state(one: [Fault], other: [Fault], chain: Chain, steps: Count) {
  require agree_for(one, other, chain, steps)
  decreases steps

  claim state_after(one, chain, steps) == state_after(other, chain, steps)

  if steps > 0 { same_results_same_state(one, other, chain, steps - 1) }
}

pub proof fn step_folds_its_result(faults: [Fault], chain: Chain, position: Count) {
  require position < chain.length

  claim signature_after(faults, chain, position + 1) == fold(
    signature_after(faults, chain, position),
    result_at(faults, chain, position),
    chain.step(position).salt,
  )
}
