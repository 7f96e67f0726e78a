// When a wrong result shows in a chain's signature. It doesn't always, since later wrong results
// can be crafted to cancel it out. detection.tests has such a pair.
import ./chain { Chain, Count }
import ./fault { Fault }
import ./model {
  agree_for, final_signature, healthy_signature, operation_at, result_at, same_results_same_state,
  signature_after, step_folds_its_result,
}
import ./signature { wrong_result_shows }

// The core's result isn't the right one for the operands that it had.
pub spec fn is_wrong_at(faults: [Fault], chain: Chain, position: Count) -> Bool {
  operation = operation_at(faults, chain, position)
  result_at(faults, chain, position) != operation.op.compute(operation.a, operation.b)
}

pub spec fn is_right_for(faults: [Fault], chain: Chain, steps: Count) -> Bool {
  every position in 0..steps { not is_wrong_at(faults, chain, position) }
}

// There are no false alarms: a core whose faults never strike gives the healthy signature.
pub proof fn right_results_look_healthy(faults: [Fault], chain: Chain) {
  require is_right_for(faults, chain, chain.length)

  claim final_signature(faults, chain) == healthy_signature(chain)

  right_results_agree(faults, chain, chain.length)
  same_results_same_state(faults, [], chain, chain.length)
}

// The first wrong result always changes the running signature.
pub proof fn first_error_shows(faults: [Fault], chain: Chain, position: Count) {
  require position < chain.length
  require is_right_for(faults, chain, position), is_wrong_at(faults, chain, position)

  claim signature_after(faults, chain, position + 1) != signature_after([], chain, position + 1)

  right_results_agree(faults, chain, position)
  same_results_same_state(faults, [], chain, position)
  wrong_result_shows(
    signature_after([], chain, position),
    result_at([], chain, position),
    result_at(faults, chain, position),
    chain.step(position).salt,
  )
}

// It changes the chain's signature too, if no later result differs from a healthy core's.
pub proof fn lone_error_shows(faults: [Fault], chain: Chain, position: Count) {
  require position < chain.length
  require is_right_for(faults, chain, position), is_wrong_at(faults, chain, position)
  require every later in position + 1..chain.length {
    result_at(faults, chain, later) == result_at([], chain, later)
  }

  claim final_signature(faults, chain) != healthy_signature(chain)

  first_error_shows(faults, chain, position)
  prove every steps in position + 1..=chain.length {
    signature_after(faults, chain, steps) != signature_after([], chain, steps)
  } by {
    step_folds_its_result(faults, chain, steps - 1)
    step_folds_its_result([], chain, steps - 1)
  }
}

proof fn right_results_agree(faults: [Fault], chain: Chain, steps: Count) {
  require is_right_for(faults, chain, steps)
  decreases steps

  claim agree_for(faults, [], chain, steps)

  if steps > 0 {
    right_results_agree(faults, chain, steps - 1)
    same_results_same_state(faults, [], chain, steps - 1)
  }
}
