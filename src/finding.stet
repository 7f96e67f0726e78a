// A fault that an audit has found, and which errors it accounts for.
import ./chain { Count }
import ./cluster { Cluster }
import ./diagnose { Diagnosis, diagnose_excerpt }
import ./fault { CoreId, Fault }
import ./lockstep { Error }
import ./ops { Operation }
import ./trial { Panel, everyone_votes_as_in_replay }
import ./trigger { has_bit }
import ./vote { votes_for, winner_of }

pub data Finding {
  diagnosed: Error,
  diagnosis: Diagnosis,
  // How many cores gave the winning answer to its short test.
  votes: Count,
}

// When every core runs the test, that core is outvoted, with the results and votes that it gives.
pub spec fn Finding.blames(self, cluster: Cluster, core: CoreId) -> Bool {
  test = @diagnosis.test
  answers = cluster.last_results(test.operations)
  winner_of(answers) == test.agreed_answer
    and answers.get(core) == test.suspect_answer
    and test.suspect_answer != test.agreed_answer
    and @votes == votes_for(answers, test.agreed_answer)
}

// Diagnoses the error, with every core voting on each short test.
pub fn Finding.new(cluster: Cluster, error: Error) -> Finding {
  claim result.diagnosed == error and fits(result.fault(), error)
  claim result.blames(cluster, error.core)

  // A core only remembers the op that it did last, so that's all of the chain that's needed.
  var excerpt = List<Operation>()
  if error.previous is some(op) { excerpt.push(Operation { op, a: 0, b: 0 }) }
  excerpt.push(error.operation)

  panel = Panel.of_everyone(cluster, error.core)
  diagnosis = diagnose_excerpt(panel, error.place.step, excerpt)
    else panic("the same cores should vote the same way on the same operations")

  test = diagnosis.test
  proof everyone_votes_as_in_replay(panel, cluster, error.core, test.operations)
  votes = cluster.replay(test.operations).count(answer => answer == test.agreed_answer)
  Finding { diagnosed: error, diagnosis, votes }
}

// The fault that the diagnosis describes.
pub fn Finding.fault(self) -> Fault {
  Fault {
    core: @diagnosed.core,
    op: @diagnosed.operation.op,
    trigger: @diagnosis.trigger,
    flips: @diagnosed.wrong_bits,
    after: if @diagnosis.test.operations.size > 1 { @diagnosed.previous } else { none },
  }
}

pub fn fits(fault: Fault, error: Error) -> Bool {
  fault.op == error.operation.op
    and (fault.after is none or fault.after == error.previous)
    and fault.trigger.matches(error.operation.a, error.operation.b)
    and error.wrong_bits & fault.flips == fault.flips
}

// Those of the faults that fit the error have all of its wrong bits between them.
pub spec fn is_explained(faults: [Fault], error: Error) -> Bool {
  every position in 0..64 {
    if has_bit(error.wrong_bits, position) {
      any fault in faults { fits(fault, error) and has_bit(fault.flips, position) }
    }
  }
}

pub fn explain(faults: [Fault], error: Error) -> Bool {
  claim result == is_explained(faults, error)

  var covered: u64 = 0
  for at, fault in faults {
    invariant every position in 0..64 {
      has_bit(covered, position)
        == any each in faults[..at] { fits(each, error) and has_bit(each.flips, position) }
    }

    if fits(fault, error) { covered |= fault.flips }
  }

  covered == error.wrong_bits
}
