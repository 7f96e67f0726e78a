// Turns a blame into a short test: bisect, cut out the failing step, and shrink it.
import ./bisect { first_wrong_step }
import ./blame { Blame }
import ./chain { Chain, Count }
import ./cluster { Cluster }
import ./core { Core, Run }
import ./fault { Fault }
import ./model { agree_for, never_coincide, operation_at, result_at, same_results_same_state }
import ./one_fault { describes, has_one_fault, one_fault_is_recovered, one_fault_needs_no_caution }
import ./ops { Operation }
import ./shrink { Symptom, is_minimal, shrink }
import ./trial { FailingTest, Panel, fails_on, unanimous_witnesses_win }
import ./trigger { Operand, Trigger, has_bit }
import ./triggering { is_too_broad, triggering_bits, triggering_level }

// A fault may depend on what the core did just before, so the test starts with this many steps.
const excerpt_size = 8

pub data Diagnosis { step: Count, test: FailingTest, trigger: Trigger, needs_caution: Bool }

// What the test was shrunk from. This is only for the claims.
pub data Origin { excerpt: FailingTest, symptom: Symptom }

// The test is a simplest one with the excerpt's symptom. The trigger has the bits of both, apart
// from any that aren't true of the excerpt's last operation.
pub spec fn Diagnosis.is_simplest_for(self, panel: Panel, origin: Origin) -> Bool {
  (excerpt, symptom) = (origin.excerpt, origin.symptom)
  error = excerpt.operations[excerpt.operations.size - 1]
  fails_on(panel, excerpt)
    and symptom.is_of(panel, excerpt)
    and symptom.shows_in(panel, @test.operations)
    and is_minimal(panel, symptom, @test.operations)
    and every operand: Operand {
      every position in 0..64 {
        actual = has_bit(if operand is :a { error.a } else { error.b }, position)
        level = triggering_level(panel, excerpt, operand, position)
          else triggering_level(panel, @test, operand, position)
        @trigger.level(operand, position) == if level == actual { level } else { none }
      }
    }
}

// The first witness's signature never matches the suspect's, or another witness's, by coincidence.
pub spec fn has_no_coincidence(cluster: Cluster, blame: Blame) -> Bool {
  first = blame.witness_faults(cluster, 0)
  never_coincide(cluster.faults_of(blame.suspect), first, blame.chain)
    and every at in 0..blame.witnesses.size {
      never_coincide(blame.witness_faults(cluster, at), first, blame.chain)
    }
}

pub spec fn is_first_difference(cluster: Cluster, blame: Blame, step: Count) -> Bool {
  (suspect, witness) = (cluster.faults_of(blame.suspect), blame.witness_faults(cluster, 0))
  step < blame.chain.length
    and agree_for(suspect, witness, blame.chain, step)
    and result_at(suspect, blame.chain, step) != result_at(witness, blame.chain, step)
}

pub spec fn wrong_bits_at(cluster: Cluster, blame: Blame, step: Count) -> u64 {
  result_at(cluster.faults_of(blame.suspect), blame.chain, step)
    ^ result_at(blame.witness_faults(cluster, 0), blame.chain, step)
}

pub spec fn lone_fault(cluster: Cluster, blame: Blame) -> Fault? {
  [fault] = cluster.faults_of(blame.suspect) else return none
  are_witnesses_sound = every id in blame.witnesses { cluster.faults_of(id).is_empty() }
  if blame.witnesses.size >= 2 and are_witnesses_sound { fault } else { none }
}

// Returns none if the step that bisecting finds doesn't fail when it's cut out. With the faults
// that can be planted, that takes two different runs with the same signature.
pub fn diagnose(cluster: Cluster, blame: Blame) -> Diagnosis? {
  claim terminates
  claim if result is some(diagnosis) { fails_on(Panel(cluster, blame), diagnosis.test) }

  // It's shrunk from an excerpt that ends at that step.
  claim if result is some(diagnosis) {
    any origin: Origin {
      excerpt = origin.excerpt.operations
      ends_at(excerpt, cluster.faults_of(blame.suspect), blame.chain, diagnosis.step)
        and diagnosis.is_simplest_for(Panel(cluster, blame), origin)
    }
  }

  // The trigger is true of the operands that the suspect had at that step.
  claim if result is some(diagnosis) {
    error = operation_at(cluster.faults_of(blame.suspect), blame.chain, diagnosis.step)
    diagnosis.trigger.matches(error.a, error.b)
  }

  // There is a test, and the step is the first whose result differs from the witnesses'.
  claim if blame.holds_in(cluster) and has_no_coincidence(cluster, blame) {
    result is some(diagnosis) and is_first_difference(cluster, blame, diagnosis.step)
  }

  // The test goes wrong in just the bits that that step did.
  claim if result is some(diagnosis)
      and blame.holds_in(cluster)
      and has_no_coincidence(cluster, blame) {
    diagnosis.test.suspect_answer ^ diagnosis.test.agreed_answer
      == wrong_bits_at(cluster, blame, diagnosis.step)
  }

  // If the suspect has one fault and its witnesses have none, that's the fault that's described.
  claim if result is some(diagnosis) and lone_fault(cluster, blame) is some(fault) {
    describes(fault, diagnosis.test, diagnosis.trigger) and not diagnosis.needs_caution
  }

  step = first_wrong_step(cluster, blame)
  panel = Panel(cluster, blame)
  excerpt = excerpt_ending_at(step, panel.suspect, blame.chain)
  prove if blame.holds_in(cluster) and has_no_coincidence(cluster, blame) {
    panel.outvotes_suspect(excerpt)
      and panel.error_in(excerpt) == wrong_bits_at(cluster, blame, step)
  } by {
    excerpt_fails(cluster, blame, panel, step, excerpt)
  }

  diagnose_excerpt(panel, step, excerpt)
}

// The excerpt ends with the operation that went wrong at `step`. Returns none if it doesn't fail.
pub fn diagnose_excerpt(panel: Panel, step: Count, excerpt: [Operation]) -> Diagnosis? {
  require excerpt.size > 0

  spec last = excerpt[excerpt.size - 1]
  claim terminates
  claim (result is not none) == panel.outvotes_suspect(excerpt)
  claim if result is some(diagnosis) {
    diagnosis.step == step
      and (any origin: Origin {
        origin.excerpt.operations == excerpt and diagnosis.is_simplest_for(panel, origin)
      })
      and fails_on(panel, diagnosis.test)
      and panel.error_in(excerpt) == diagnosis.test.wrong_bits()
      and diagnosis.trigger.matches(last.a, last.b)
  }

  claim if result is some(diagnosis) {
    every fault: Fault {
      if has_one_fault(panel, fault) {
        describes(fault, diagnosis.test, diagnosis.trigger) and not diagnosis.needs_caution
      }
    }
  }

  long_test = try panel.try_test(excerpt)
  symptom = Symptom(panel, long_test)
  spec shrunk_from = Origin { excerpt: long_test, symptom }
  test = shrink(panel, symptom, long_test)

  // Either can miss a bit, if another fault spoils the same result when that bit is flipped. And
  // the test can depend on a bit that shrinking cleared, which the error then didn't need.
  test_trigger = triggering_bits(panel, test)
  error = excerpt[excerpt.size - 1]
  trigger = symptom.trigger.joined(test_trigger).true_of(error.a, error.b)
  needs_caution = is_too_broad(trigger, panel, test)
  prove every fault: Fault {
    if has_one_fault(panel, fault) { describes(fault, test, trigger) and not needs_caution }
  } by {
    if has_one_fault(panel, fault) {
      one_fault_is_recovered(panel, fault, shrunk_from.excerpt, symptom.trigger)
      one_fault_is_recovered(panel, fault, test, test_trigger)
      one_fault_needs_no_caution(panel, fault, test, trigger)
    }
  }

  diagnosis = Diagnosis { step, test, trigger, needs_caution }
  prove diagnosis.is_simplest_for(panel, shrunk_from)
  diagnosis
}

// No operations were kept, so this runs the chain again to see their operands.
fn excerpt_ending_at(step: Count, core: Core, chain: Chain) -> List<Operation> {
  proved require core.last_op() is none
  claim ends_at(result, core.planted(), chain, step)

  start = max(step + 1 - excerpt_size, 0)
  var run = Run(core, chain).resumed_to(start), excerpt = List<Operation>()
  while run.position <= step {
    invariant run.is_of(core.planted(), chain) and run.position == start + excerpt.size <= step + 1
    invariant every at, operation in excerpt {
      operation == operation_at(core.planted(), chain, start + at)
    }

    excerpt.push(run.step().0)
  }

  excerpt
}

// The excerpt ends with that step's operation, and the op before it is the chain's too.
spec fn ends_at(excerpt: [Operation], faults: [Fault], chain: Chain, step: Count) -> Bool {
  excerpt.last() == operation_at(faults, chain, step)
    and if step == 0 {
      excerpt.size == 1
    } else {
      excerpt.size > 1 and excerpt[excerpt.size - 2].op == chain.step(step - 1).op
    }
}

// A core that had the suspect's results until then gives the result that it gave in the chain.
proof fn excerpt_repeats(
  core: Core,
  suspect: [Fault],
  chain: Chain,
  step: Count,
  excerpt: [Operation],
) {
  require core.last_op() is none, ends_at(excerpt, suspect, chain, step)
  require agree_for(suspect, core.planted(), chain, step)

  claim core.last_result(excerpt) == result_at(core.planted(), chain, step)

  same_results_same_state(suspect, core.planted(), chain, step)
}

proof fn excerpt_fails(
  cluster: Cluster,
  blame: Blame,
  panel: Panel,
  step: Count,
  excerpt: [Operation],
) {
  require blame.holds_in(cluster), has_no_coincidence(cluster, blame), panel.is_for(cluster, blame)
  require is_first_difference(cluster, blame, step)
  require ends_at(excerpt, cluster.faults_of(blame.suspect), blame.chain, step)

  claim panel.outvotes_suspect(excerpt)
  claim panel.error_in(excerpt) == wrong_bits_at(cluster, blame, step)

  (suspect, first) = (cluster.faults_of(blame.suspect), blame.witness_faults(cluster, 0))
  answer = result_at(first, blame.chain, step)
  excerpt_repeats(panel.suspect, suspect, blame.chain, step, excerpt)
  prove every at, core in panel.witnesses { core.last_result(excerpt) == answer } by {
    prove agree_for(blame.witness_faults(cluster, at), first, blame.chain, blame.chain.length)
    excerpt_repeats(core, suspect, blame.chain, step, excerpt)
  }

  unanimous_witnesses_win(panel, excerpt, answer)
}
