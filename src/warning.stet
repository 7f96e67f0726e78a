// When a run has so many suspects that its votes can't be trusted.
import ./blame { all_signatures }
import ./chain { Count }
import ./cluster { Cluster }
import ./fault { CoreId }
import ./model { answer_with, healthy_signature }
import ./survey { Survey, losers_are_suspects }
import ./tally { Tally, loses }
import ./vote { votes_for, winner_of }
import ./voted { errors_at, voted_state }
import ./workload { Workload }

// Whoever loses a vote is a suspect. So with fewer, every winner had more than half of the cores.
pub fn needs_warning(suspects: Size, core_count: Size) -> Bool { 2 * suspects >= core_count }

// With no warning, a healthy core only loses a chain to a wrong signature that most cores gave.
pub proof fn only_a_wrong_majority_misleads_a_scan(
  cluster: Cluster,
  workload: Workload,
  tally: Tally,
  number: Count,
  core: CoreId,
) {
  require tally.covers(cluster, workload, 0, tally.chains), number < tally.chains
  require not needs_warning(tally.suspects.size, cluster.size)
  require cluster.faults_of(core).is_empty(), loses(tally.stretch.job, core, number)

  spec signatures = all_signatures(cluster, workload.chain(number))
  claim winner_of(signatures) is some(winner)
    and winner != healthy_signature(workload.chain(number))
    and 2 * votes_for(signatures, winner) > cluster.size

  if winner_of(signatures) is some(winner) {
    prove every id in 0..cluster.size {
      signatures[id] == winner or (loses(tally.stretch.job, id, number) and tally.suspects.has(id))
    }

    the_rest_agree(signatures, winner, tally.suspects.keys())
  }
}

// Likewise, it only loses a step to a wrong result that most cores gave.
pub proof fn only_a_wrong_majority_misleads_an_audit(
  cluster: Cluster,
  workload: Workload,
  survey: Survey,
  number: Count,
  position: Count,
  core: CoreId,
) {
  require survey.covers(cluster, workload, 0, survey.chains)
  require number < survey.chains, position < workload.steps
  require not needs_warning(survey.suspects.size, cluster.size)

  spec chain = workload.chain(number)

  require cluster.faults_of(core).is_empty(), errors_at(cluster, chain, position, core).size > 0

  claim voted_state(cluster, chain, position) is some(state) and {
    operation = chain.step(position).operation(state.registers)
    answers = cluster.all_answers(state.previous, operation)
    winner_of(answers) is some(winner)
      and winner != operation.op.compute(operation.a, operation.b)
      and 2 * votes_for(answers, winner) > cluster.size
  }

  if voted_state(cluster, chain, position) is some(state) {
    operation = chain.step(position).operation(state.registers)
    answers = cluster.all_answers(state.previous, operation)
    if winner_of(answers) is some(winner) {
      prove answer_with(cluster.faults_of(core), state.previous, operation)
        == operation.op.compute(operation.a, operation.b)
      prove every id in 0..cluster.size { answers[id] == winner or survey.suspects.has(id) } by {
        losers_are_suspects(survey, number, position, id)
      }

      the_rest_agree(answers, winner, survey.suspects.keys())
    }
  }
}

proof fn the_rest_agree<T: Equal + Copy>(answers: [T], winner: T, suspects: [CoreId]) {
  require every id in 0..answers.size {
    answers[id] == winner or any suspect in suspects { suspect == id }
  }

  claim votes_for(answers, winner) + suspects.size >= answers.size

  losers = range_list(0, answers.size).filter(id => answers[id] != winner)

  pigeonhole(losers, id => id, suspects.map(id => Int(id)))
}
