// Turns a blame into a short test: bisect, cut out the failing step, and shrink it.
import ./bisect { first_wrong_step }
import ./blame { Blame }
import ./chain { Count }
import ./cluster { Cluster }
import ./core { Run }
import ./ops { Operation }
import ./shrink { shrink, triggering_bits }
import ./trial { FailingTest, Panel, fails_on }
import ./trigger { Trigger }

// A fault may depend on what the core did just before, so the test starts with this many steps.
const excerpt_size = 8

pub data Diagnosis { step: Count, test: FailingTest, trigger: Trigger }

// Returns none if the step that bisecting finds doesn't fail when it's cut out. With the faults
// that can be planted, that takes two different runs with the same signature.
pub fn diagnose(cluster: Cluster, blame: Blame) -> Diagnosis? {
  claim if result is some(diagnosis) { fails_on(Panel(cluster, blame), diagnosis.test) }

  step = first_wrong_step(cluster, blame)
  panel = Panel(cluster, blame)
  test = shrink(panel, try panel.try_test(excerpt_ending_at(step, Run(panel.suspect, blame.chain))))
  Diagnosis { step, test, trigger: triggering_bits(panel, test) }
}

// No operations were kept, so this runs the chain again to see their operands.
fn excerpt_ending_at(step: Count, start: Run) -> List<Operation> {
  var run = start.resumed_to(max(step + 1 - excerpt_size, 0)), excerpt = List<Operation>()
  while run.position <= step { excerpt.push(run.step().0) }
  excerpt
}
