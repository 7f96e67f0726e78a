// What happens when the cores vote on every step, in the plainest terms. As with model.stet, none
// of this is built, and it mustn't be merged with the code that the claims compare it with.
import ./chain { Chain, Count }
import ./cluster { Cluster }
import ./fault { CoreId }
import ./lockstep { Error, Place }
import ./model { State, answer_with }
import ./signature { Signature, fold }
import ./vote { winner_of }

// The cores' state after the chain's first steps, or none if one of those had no winner.
pub spec fn voted_state(cluster: Cluster, chain: Chain, steps: Count) -> State? {
  decreases steps

  if steps == 0 {
    return State { registers: chain.first_registers(), previous: none, signature: Signature {} }
  }

  var state = try voted_state(cluster, chain, steps - 1)
  step = chain.step(steps - 1)
  winner = try winner_of(cluster.all_answers(state.previous, step.operation(state.registers)))
  state.registers[step.target] = winner
  state.previous = step.op
  state.signature = fold(state.signature, winner, step.salt)
  state
}

// The core's error at that step, if it has one.
pub spec fn errors_at(cluster: Cluster, chain: Chain, position: Count, core: CoreId) -> [Error] {
  state = voted_state(cluster, chain, position) else return []
  (previous, operation) = (state.previous, chain.step(position).operation(state.registers))
  winner = winner_of(cluster.all_answers(previous, operation)) else return []
  answer = answer_with(cluster.faults_of(core), previous, operation)
  if core >= cluster.size or answer == winner { return [] }

  place = Place { chain: chain.number, step: position }
  [Error { core, place, previous, operation, wrong_bits: answer ^ winner }]
}
