import ./core { Core }
import ./fault { Fault }
import ./helpers { core_with }
import ./trigger { Pattern }

fn panel_for(suspect: Core) -> Panel {
  Panel { suspect, witnesses: [Core.healthy(), Core.healthy()] }
}

type Clutter = List<Operation> where it.size <= 6

test "any fault shrinks to exactly what was planted" (
  clutter: Clutter,
  before: Operation,
  failing: Operation,
  masks: (u64, u64),
  needs_before: Bool,
) {
  trigger = Trigger {
    a: Pattern { mask: masks.0, values: failing.a & masks.0 },
    b: Pattern { mask: masks.1, values: failing.b & masks.1 },
  }

  after: Op? = if needs_before { before.op } else { none }
  panel = panel_for(Core([Fault { core: 0, op: failing.op, trigger, flips: 4, after }]))
  long = panel.try_test(clutter + [before, failing]) else panic("the fault should strike")
  short = shrink(panel, Symptom(panel, long), long)

  var expected = List<Operation>()
  if needs_before { expected.push(Operation { op: before.op, a: 0, b: 0 }) }
  expected.push(Operation { op: failing.op, a: trigger.a.values, b: trigger.b.values })
  expect short.operations == expected
  expect short.suspect_answer ^ short.agreed_answer == 4
  expect triggering_bits(panel, short) == trigger
}

test "if two faults struck together, it keeps both" {
  panel = panel_for(core_with(["core=0,op=add,a0=1,flip=8", "core=0,op=add,b1=1,flip=9"]))
  long = panel.try_test([Operation { op: :add, a: 255, b: 255 }]) else panic("both should strike")
  short = shrink(panel, Symptom(panel, long), long)
  expect short.operations == [Operation { op: :add, a: 1, b: 2 }]
  expect "{triggering_bits(panel, short)}" == "a0=1,b1=1"
}

test "a witness's own fault isn't taken for part of the trigger" {
  panel = Panel {
    suspect: core_with(["core=0,op=add,b1=1,flip=8"]),
    witnesses: [Core.healthy(), core_with(["core=2,op=add,a0-63=0,flip=9"])],
  }

  long = panel.try_test([Operation { op: :add, a: 255, b: 255 }]) else panic("it should strike")
  expect "{triggering_bits(panel, shrink(panel, Symptom(panel, long), long))}" == "b1=1"
}
