// What happens when the cores vote on every step, in the plainest terms. As with model.stet, none
// of this is built, and it mustn't be merged with the code that the claims compare it with.
import ./chain { Chain, Count }
import ./cluster { Cluster }
import ./fault { CoreId }
import ./lockstep { Error, Place }
import ./model { State, answer_with }
import ./signature { Signature, fold }
import ./vote { winner_of }
import ./workload { Job, Stretch, Workload }

// The cores' state after the chain's first steps, or none if one of those had no winner.
pub spec fn voted_state(cluster: Cluster, chain: Chain, steps: Count) -> State? {
  decreases steps

  if steps == 0 {
    return State { registers: chain.first_registers(), previous: none, signature: Signature {} }
  }

  var state = try voted_state(cluster, chain, steps - 1)
  step = chain.step(steps - 1)
  winner = try winner_of(cluster.all_answers(state.previous, step.operation(state.registers)))
  state.registers[step.target] = winner
  state.previous = step.op
  state.signature = fold(state.signature, winner, step.salt)
  state
}

// The core's error at that step, if it has one.
pub spec fn errors_at(cluster: Cluster, chain: Chain, position: Count, core: CoreId) -> [Error] {
  state = voted_state(cluster, chain, position) else return []
  (previous, operation) = (state.previous, chain.step(position).operation(state.registers))
  winner = winner_of(cluster.all_answers(previous, operation)) else return []
  answer = answer_with(cluster.faults_of(core), previous, operation)
  if core >= cluster.size or answer == winner { return [] }

  place = Place { chain: chain.number, step: position }
  [Error { core, place, previous, operation, wrong_bits: answer ^ winner }]
}

// The core's errors in the chain's first steps, in order.
pub spec fn chain_errors(cluster: Cluster, chain: Chain, steps: Count, core: CoreId) -> [Error] {
  decreases steps

  if steps == 0 { return [] }
  chain_errors(cluster, chain, steps - 1, core) + errors_at(cluster, chain, steps - 1, core)
}

// The one of the chain's first steps that had no winner, if any.
pub spec fn chain_splits(cluster: Cluster, chain: Chain, steps: Count) -> [Place] {
  decreases steps
  claim result.is_empty() == (voted_state(cluster, chain, steps) is not none)

  if voted_state(cluster, chain, steps) is not none { return [] }
  earlier = chain_splits(cluster, chain, steps - 1)
  if earlier.is_empty() { [Place { chain: chain.number, step: steps - 1 }] } else { earlier }
}

pub spec fn chain_sum(cluster: Cluster, chain: Chain) -> u64 {
  voted_state(cluster, chain, chain.length)?.signature.sum else 0
}

// The core's errors on a stretch of chains, in order of chain and step.
pub spec fn errors_in(stretch: Stretch, core: CoreId) -> [Error] {
  Stretch { job, start, end } = stretch
  range_list(start, end)
    .flat_map(number => chain_errors(job.cluster, job.chain(number), job.steps, core))
}

spec fn has_error(job: Job, number: Count) -> Bool {
  any core: CoreId {
    chain_errors(job.cluster, job.chain(number), job.steps, core).size > 0
  }
}

pub spec fn has_no_error(stretch: Stretch) -> Bool {
  every number in stretch.start..stretch.end { not has_error(stretch.job, number) }
}

// It reaches the limit, unless the run stops early. It then ends with the first chain that has an
// error, if there is one before the limit.
pub spec fn ends_audit(stretch: Stretch, workload: Workload, limit: Count) -> Bool {
  Stretch { job, start, end } = stretch
  if not workload.stops_early { return end == limit }
  (end == limit or (start < end < limit and has_error(job, end - 1)))
    and every number in start..end - 1 { not has_error(job, number) }
}

pub spec fn splits_in(stretch: Stretch) -> [Place] {
  Stretch { job, start, end } = stretch
  range_list(start, end).flat_map(number => chain_splits(job.cluster, job.chain(number), job.steps))
}

pub spec fn sum_in(stretch: Stretch) -> Int {
  Stretch { job, start, end } = stretch
  range_list(start, end).sum(number => chain_sum(job.cluster, job.chain(number)))
}

// Nothing happens after a step with no winner.
pub proof fn split_ends_chain(cluster: Cluster, chain: Chain, position: Count, steps: Count) {
  require position < steps
  require voted_state(cluster, chain, position) is not none
  require voted_state(cluster, chain, position + 1) is none
  decreases steps

  claim voted_state(cluster, chain, steps) is none
  claim chain_splits(cluster, chain, steps) == [Place { chain: chain.number, step: position }]
  claim every core: CoreId {
    chain_errors(cluster, chain, steps, core) == chain_errors(cluster, chain, position, core)
  }

  if steps > position + 1 { split_ends_chain(cluster, chain, position, steps - 1) }
}

pub proof fn errors_stand(
  cluster: Cluster,
  chain: Chain,
  position: Count,
  steps: Count,
  core: CoreId,
) {
  require position < steps
  decreases steps

  claim chain_errors(cluster, chain, steps, core).size
    >= errors_at(cluster, chain, position, core).size

  if steps > position + 1 { errors_stand(cluster, chain, position, steps - 1, core) }
}

pub proof fn stretches_join(earlier: Stretch, later: Stretch) {
  require later.follows(earlier)

  spec both = Stretch { ..earlier, end: later.end }
  claim sum_in(both) == sum_in(earlier) + sum_in(later)
  claim splits_in(both) == splits_in(earlier) + splits_in(later)
  claim every core: CoreId {
    errors_in(both, core) == errors_in(earlier, core) + errors_in(later, core)
  }

  range_list_join(earlier.start, earlier.end, later.end)
}

// The next chain is a stretch of its own.
pub proof fn next_chain_joins(earlier: Stretch) {
  require earlier.start <= earlier.end < Int.max_value()

  spec cluster = earlier.job.cluster
  spec chain = earlier.job.chain(earlier.end)
  spec both = Stretch { ..earlier, end: earlier.end + 1 }
  claim sum_in(both) == sum_in(earlier) + chain_sum(cluster, chain)
  claim splits_in(both) == splits_in(earlier) + chain_splits(cluster, chain, chain.length)
  claim every core: CoreId {
    errors_in(both, core)
      == errors_in(earlier, core) + chain_errors(cluster, chain, chain.length, core)
  }

  stretches_join(earlier, Stretch { job: earlier.job, start: earlier.end, end: earlier.end + 1 })
}

pub proof fn errors_come_from_chains(stretch: Stretch) {
  require stretch.start <= stretch.end
  decreases stretch.end

  claim has_no_error(stretch) == every core: CoreId { errors_in(stretch, core).is_empty() }

  if stretch.start < stretch.end {
    earlier = Stretch { ..stretch, end: stretch.end - 1 }
    errors_come_from_chains(earlier)
  }
}
