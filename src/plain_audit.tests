// A plain model of an audit, from the rules in NOTES.md. It runs each core by itself, keeps every
// error, and takes them one by one. It shares only the diagnosis with the real audit, and mustn't
// be merged with it.
import sim
import ./audit { Audit, audit }
import ./chain { Chain }
import ./cluster { Cluster }
import ./finding { Finding }
import ./lockstep { Error, Place }
import ./ops { Op }
import ./sightings { Sightings }
import ./signature { Signature, fold }
import ./workload { Workload }

data PlainVotes { errors: List<Error> = [], splits: List<Place> = [], signature: u64 = 0 }

fn plain_winner(answers: [u64]) -> u64? {
  group_sizes = answers.map(answer => answers.count(other => other == answer))
  largest = try group_sizes.max()
  if largest < 2 or group_sizes.count(size => size == largest) > largest { return none }
  answers[try group_sizes.find(largest)]
}

fn PlainVotes.add_chain(edit self, cluster: Cluster, chain: Chain) {
  var cores = List.filled_by(cluster.size, id => cluster.core(id))
  var registers = chain.first_registers(), signature = Signature {}
  for position in 0..chain.length {
    (step, place) = (chain.step(position), Place { chain: chain.number, step: position })
    operation = step.operation(registers)
    var answers = List<u64>()
    for edit core in cores { answers.push(core.execute(operation)) }
    winner = plain_winner(answers) else {
      @splits.push(place)
      return
    }

    previous: Op? = if position > 0 { chain.step(position - 1).op } else { none }
    for core, answer in answers {
      wrong_bits = answer ^ winner
      if wrong_bits != 0 {
        @errors.push(Error { core, place, previous, operation, wrong_bits })
      }
    }

    registers[step.target] = winner
    signature = fold(signature, winner, step.salt)
  }

  @signature = @signature +% signature.sum
}

// It goes by what the report prints, so it takes the ops and the wrong bits from the short test.
fn plainly_fits(finding: Finding, error: Error) -> Bool {
  ops = finding.diagnosis.test.operations.map(operation => operation.op)
  (ops == [error.operation.op] or (error.previous is some(op) and ops == [op, error.operation.op]))
    and finding.diagnosis.trigger.matches(error.operation.a, error.operation.b)
    and finding.diagnosis.test.wrong_bits() & ~error.wrong_bits == 0
}

fn plainly_explain(findings: [Finding], error: Error) -> Bool {
  var left = error.wrong_bits
  for finding in findings {
    if plainly_fits(finding, error) { left &= ~finding.diagnosis.test.wrong_bits() }
  }

  left == 0
}

fn plain_findings(cluster: Cluster, errors: [Error]) -> List<Finding> {
  var found = List<Finding>()
  for error in errors {
    if found.size < 8 and not plainly_explain(found, error) { found.push(Finding(cluster, error)) }
  }

  loop {
    narrowest = plain_narrowest(errors.filter(error => not plainly_explain(found, error)))
    if narrowest.is_empty() or settled_count(found, narrowest) >= 8 { break }
    found.append(narrowest.map(error => Finding(cluster, error)))
    if settled_count(found, narrowest) >= 8 { break }
  }

  kept = plainly_kept(found)
  errors.flat_map(error => kept.filter(finding => finding.diagnosed == error)).first_items(8)
}

fn plainly_kept(found: [Finding]) -> List<Finding> {
  found.filter(finding => {
    bit_count = finding.diagnosis.test.wrong_bits().count_ones()
    smaller = found.filter(other => other.diagnosis.test.wrong_bits().count_ones() < bit_count)
    not plainly_explain(smaller, finding.diagnosed)
  })
}

fn settled_count(found: [Finding], narrowest: [Error]) -> Int {
  plainly_kept(found)
    .count(finding => not narrowest.any(error => is_part(error, finding.diagnosed)))
}

fn plain_narrowest(errors: [Error]) -> List<Error> {
  var narrowest = List<Error>()
  for _, of_op in errors.group_by(error => error.operation.op) {
    for bit in 0..64 {
      with_bit = of_op.filter(error => error.wrong_bits & (u64(1) << bit) != 0)
      if with_bit.min_by(error => error.wrong_bits.count_ones()) is some(error) {
        narrowest.push_unique(error)
      }
    }
  }

  narrowest
}

fn is_part(part: Error, whole: Error) -> Bool {
  part.operation.op == whole.operation.op
    and part.wrong_bits | whole.wrong_bits == whole.wrong_bits
    and part.wrong_bits < whole.wrong_bits
}

fn sightings_of<T: Plain>(items: [T]) -> Sightings<T> {
  Sightings { first: items.first(), count: items.size }
}

// The real audit, on any number of threads, has to give just what the model does.
pub fn expect_plain_audit(cluster: Cluster, workload: Workload) {
  var votes = PlainVotes {}, chains_run = 0
  for number in 0..workload.chains {
    votes.add_chain(cluster, workload.chain(number))
    chains_run += 1
    if workload.stops_early and not votes.errors.is_empty() { break }
  }

  Audit { findings, survey } = audit(cluster, workload, sim.one_of([1, 3, 4, 256]))
  expect survey.chains == chains_run
  expect survey.splits == sightings_of(votes.splits)
  if votes.splits.is_empty() { expect survey.signature == votes.signature }
  expect survey.suspects.keys().sorted()
    == Set.of(votes.errors.map(error => error.core)).keys().sorted()

  for core, record in survey.suspects {
    errors = votes.errors.filter(error => error.core == core)
    listed = plain_findings(cluster, errors)
    expect findings[core] == listed
    expect record.errors == errors.size
    expect record.unexplained
      == sightings_of(errors.filter(error => not plainly_explain(listed, error)))
    expect record.strikes == listed.map(finding => {
      sightings_of(errors.filter(error => plainly_fits(finding, error)).map(error => error.place))
    })

    for finding in listed {
      expect plainly_fits(finding, finding.diagnosed)
      test = finding.diagnosis.test
      answers = List.filled_by(cluster.size, id => cluster.core(id).answer_to(test.operations))
      expect plain_winner(answers) == test.agreed_answer
      expect answers[core] != test.agreed_answer
      expect finding.votes == answers.count(answer => answer == test.agreed_answer)
    }
  }
}
