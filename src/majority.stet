// What an audit finds while most of the cores give each step's right result.
import ./chain { Chain, Count }
import ./cluster { Cluster }
import ./fault { CoreId }
import ./model { healthy_signature, operation_at, result_at, state_after }
import ./survey { Survey }
import ./vote { votes_for, winner_of }
import ./voted { chain_errors, errors_in, next_chain_joins, splits_in, sum_in, voted_state }
import ./workload { Stretch, Workload }

// What each core gives at that step, on a healthy core's operands.
spec fn answers_at(cluster: Cluster, chain: Chain, position: Count) -> [u64] {
  cluster.all_answers(state_after([], chain, position).previous, operation_at([], chain, position))
}

pub spec fn most_are_always_right(cluster: Cluster, chain: Chain) -> Bool {
  cluster.size >= 3 and every position in 0..chain.length {
    2 * votes_for(answers_at(cluster, chain, position), result_at([], chain, position))
      > cluster.size
  }
}

// How many of the core's results aren't the right ones, in the chain's first steps.
pub spec fn wrong_results(cluster: Cluster, chain: Chain, steps: Count, core: CoreId) -> Int {
  range_list(0, steps).count(position => {
    answers_at(cluster, chain, position).get(core) is some(answer)
      and answer != result_at([], chain, position)
  })
}

// The suspects are just the cores that gave a wrong result, and each such result is counted. No
// vote is split, and the signature is the one that a healthy scan gives.
pub proof fn right_majorities_decide_an_audit(
  cluster: Cluster,
  workload: Workload,
  survey: Survey,
) {
  require survey.covers(cluster, workload, 0, workload.chains)
  require every number in 0..workload.chains {
    most_are_always_right(cluster, workload.chain(number))
  }

  claim every core: CoreId {
    wrong = range_list(0, workload.chains)
      .sum(number => wrong_results(cluster, workload.chain(number), workload.steps, core))
    survey.suspects.has(core) == (wrong > 0) and (survey.suspects.get(core)?.errors else 0) == wrong
  }

  claim survey.splits.count == 0 and survey.splits.first is none
  claim survey.signature
    == range_list(0, workload.chains).sum(number => healthy_signature(workload.chain(number)).sum)
      % pow2(64)

  right_results_win_every_chain(survey.stretch)
}

proof fn right_results_win_every_chain(stretch: Stretch) {
  require stretch.start == 0
  require every number in 0..stretch.end {
    most_are_always_right(stretch.job.cluster, stretch.job.chain(number))
  }

  decreases stretch.end

  spec cluster = stretch.job.cluster
  spec job = stretch.job
  claim splits_in(stretch).is_empty()
  claim sum_in(stretch)
    == range_list(0, stretch.end).sum(number => healthy_signature(job.chain(number)).sum)
  claim every core: CoreId {
    errors_in(stretch, core).size == range_list(0, stretch.end)
      .sum(number => wrong_results(cluster, job.chain(number), job.steps, core))
  }

  if stretch.end > 0 {
    earlier = Stretch { ..stretch, end: stretch.end - 1 }
    right_results_win_every_chain(earlier)
    next_chain_joins(earlier)
    right_results_win(cluster, job.chain(earlier.end), job.steps)
  }
}

proof fn right_results_win(cluster: Cluster, chain: Chain, steps: Count) {
  require most_are_always_right(cluster, chain), steps <= chain.length
  decreases steps

  claim voted_state(cluster, chain, steps) == state_after([], chain, steps)
  claim every core: CoreId {
    chain_errors(cluster, chain, steps, core).size == wrong_results(cluster, chain, steps, core)
  }

  if steps > 0 {
    right_results_win(cluster, chain, steps - 1)
    prove winner_of(answers_at(cluster, chain, steps - 1)) == result_at([], chain, steps - 1)
  }
}
