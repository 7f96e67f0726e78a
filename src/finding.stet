// A fault that an audit has found, and which errors it accounts for.
import ./chain { Count }
import ./cluster { Cluster }
import ./diagnose { diagnose_excerpt }
import ./fault { Fault }
import ./lockstep { Error }
import ./ops { Operation }
import ./trial { FailingTest, Panel }

pub data Finding {
  diagnosed: Error,
  fault: Fault,
  test: FailingTest,
  // How many cores gave the winning answer to the test.
  votes: Count,
}

// Diagnoses the error, with every core voting on each short test.
pub fn Finding.new(cluster: Cluster, error: Error) -> Finding {
  // A core only remembers the op that it did last, so that's all of the chain that's needed.
  var excerpt = List<Operation>()
  if error.previous is some(op) { excerpt.push(Operation { op, a: 0, b: 0 }) }
  excerpt.push(error.operation)

  panel = Panel.of_everyone(cluster, error.core)
  diagnosis = diagnose_excerpt(panel, error.place.step, excerpt)
    else panic("the same cores should vote the same way on the same operations")

  test = diagnosis.test
  fault = Fault {
    core: error.core,
    op: error.operation.op,
    trigger: diagnosis.trigger,
    flips: error.wrong_bits,
    after: if test.operations.size > 1 { error.previous } else { none },
  }

  votes = panel.witnesses.count(core => core.answer_to(test.operations) == test.agreed_answer)
  Finding { diagnosed: error, fault, test, votes }
}

pub fn fits(fault: Fault, error: Error) -> Bool {
  fault.op == error.operation.op
    and (fault.after is none or fault.after == error.previous)
    and fault.trigger.matches(error.operation.a, error.operation.b)
    and error.wrong_bits & fault.flips == fault.flips
}

// Those of the faults that fit the error have all of its wrong bits between them.
pub fn explain(faults: [Fault], error: Error) -> Bool {
  var covered: u64 = 0
  for fault in faults {
    if fits(fault, error) { covered |= fault.flips }
  }

  covered == error.wrong_bits
}
