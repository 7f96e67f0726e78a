import sim
import ./blame { compare }
import ./chain { Chain }
import ./helpers { cluster_with, draw_after, draw_trigger, strikers_by_step }
import ./ops { Op }
import ./trigger { Operand }

fn first_blame(cluster: Cluster, chain: Chain) -> Blame {
  compare(cluster, chain).blames.first() else panic("the fault should strike")
}

test "a planted fault is recovered from its signature alone" {
  op = each(Op.all)
  cluster = cluster_with(3, ["core=2,op={op.mnemonic},a63=1,b4-5=0,flip=7"])
  diagnosis = diagnose(cluster, first_blame(cluster, Chain(5, 0, 1000))) else panic("no test")
  expect diagnosis.test.operations == [Operation { op, a: 1 << 63, b: 0 }]
  expect "{diagnosis.trigger}" == "a63=1,b4-5=0"
}

test "a fault on a chain's very first step has a test" {
  cluster = cluster_with(3, ["core=0,op=rotl,flip=0"])
  diagnosis = diagnose(cluster, first_blame(cluster, Chain(1, 0, 1))) else panic("no test")
  expect diagnosis.step == 0
  expect diagnosis.test.operations == [Operation { op: :rotate, a: 0, b: 0 }]
}

test "no test is made up for a failure that doesn't repeat" {
  blame = first_blame(cluster_with(3, ["core=0,op=add,flip=0"]), Chain(1, 0, 100))
  expect diagnose(cluster_with(3, []), blame) is none
}

test "shrinking doesn't swap the first error for a fault that never struck" {
  cluster = cluster_with(3, ["core=1,op=mul,a3=1,flip=12", "core=1,op=mul,a0-63=0,b0-63=0,flip=40"])
  diagnosis = diagnose(cluster, first_blame(cluster, Chain(1, 0, 100))) else panic("no test")
  expect diagnosis.test.suspect_answer ^ diagnosis.test.agreed_answer == 1 << 12
  expect diagnosis.test.operations == [Operation { op: :multiply, a: 8, b: 0 }]
  expect "{diagnosis.trigger}" == "a3=1"
}

test "shrinking doesn't swap the suspect's error for one that its witnesses share" {
  shared_faults = [0, 1, 2].map(core => Fault.parse("core={core},op=mul,a0-63=0,b0-63=0,flip=40"))
  cluster = Cluster(100, shared_faults + [Fault.parse("core=50,op=mul,a3=1,flip=12")])
  diagnosis = diagnose(cluster, first_blame(cluster, Chain(1, 0, 100))) else panic("no test")
  expect diagnosis.test.operations == [Operation { op: :multiply, a: 8, b: 0 }]
  expect "{diagnosis.trigger}" == "a3=1"
}

test "shrinking doesn't swap the first error for a fault in any core that flips the same bit" {
  decoys = each([50][..], [0, 1, 2][..], [0, 1, 2, 3][..])
    .map(core => { Fault.parse("core={core},op=mul,a0-63=0,b0-63=0,flip=12") })

  cluster = Cluster(100, decoys + [Fault.parse("core=50,op=mul,a3=1,flip=12")])
  diagnosis = diagnose(cluster, first_blame(cluster, Chain(1, 0, 100))) else panic("no test")
  expect diagnosis.test.operations == [Operation { op: :multiply, a: 8, b: 0 }]
  expect "{diagnosis.trigger}" == "a3=1"
}

// Its few triggering bits are low ones, so that faults overlap, and shrinking runs into others.
fn crowded_fault(core: Size, flips: u64) -> Fault {
  trigger = draw_trigger(1 + Sim.below(5), low_bits: 4, set_one_in: 3)
  Fault { core, op: :add, trigger, flips, after: draw_after(one_in: 4) }
}

// Each fault flips a bit of its own. Cores 0 to 2 share one, and are witnesses if it doesn't
// strike.
test "a diagnosis describes just the faults that made the first error" (seed: u64) {
  own = List.filled_by(1 + Sim.below(4), bit => crowded_fault(8, u64(1) << bit))
  others = crowded_fault(0, 1 << 63)
  cluster = Cluster(9, own + List.filled_by(3, core => Fault { ..others, core }))
  for number in 0..20 {
    chain = Chain(seed, number, 40)
    blame = compare(cluster, chain).blames.first_where(each => each.suspect == 8) else continue
    diagnosis = diagnose(cluster, blame) else panic("no test")

    var flips: u64 = 0, trigger = Trigger {}
    struck = strikers_by_step(own, chain).first_where(faults => not faults.is_empty())
      else panic("a fault should strike")
    for fault in struck {
      flips |= fault.flips
      for (operand, pattern) in [(Operand.a, fault.trigger.a), (Operand.b, fault.trigger.b)] {
        trigger.add(operand, pattern.values, true)
        trigger.add(operand, pattern.mask & ~pattern.values, false)
      }
    }

    expect diagnosis.test.suspect_answer ^ diagnosis.test.agreed_answer == flips
    expect diagnosis.trigger == trigger
    expect (diagnosis.test.operations.size == 2) == struck.any(fault => fault.after is not none)
  }
}

// The decoy flips the same bit on small operands, which shrinking heads for. It's in the suspect,
// or in some or all of its witnesses.
test "a short test keeps the first error's trigger, whatever it passes on the way" (seed: u64) {
  fault = crowded_fault(8, 1)
  decoy = Fault.parse("core=0,op=add,a{Sim.below(32)}-63=0,b{Sim.below(32)}-63=0,flip=0")
  decoy_cores = each([8][..], [0, 1][..], [0, 1, 2][..], [0, 1, 2, 3][..])
  cluster = Cluster(9, decoy_cores.map(core => Fault { ..decoy, core }) + [fault])
  for number in 0..20 {
    chain = Chain(seed, number, 40)
    blame = compare(cluster, chain).blames.first_where(each => each.suspect == 8) else continue
    diagnosis = diagnose(cluster, blame) else panic("no test")

    // If the first error's own operands are within a bit of the decoy's, it's fairly involved.
    first = Run(Core.healthy(), chain).resumed_to(diagnosis.step).step().0
    ones =
      (first.a & decoy.trigger.a.mask).count_ones() + (first.b & decoy.trigger.b.mask).count_ones()
    if ones <= 1 { continue }

    last = diagnosis.test.operations.last() else panic("an empty test")
    expect fault.trigger.matches(last.a, last.b)
    expect diagnosis.test.agreed_answer == last.op.compute(last.a, last.b)
    expect diagnosis.trigger.a.mask & fault.trigger.a.mask == fault.trigger.a.mask
    expect diagnosis.trigger.b.mask & fault.trigger.b.mask == fault.trigger.b.mask
    if decoy_cores == [8] { expect diagnosis.trigger == fault.trigger }
  }
}

// Flipping every bit of add:0:0 turns the first two faults off, and the others on.
test "a known gap: a trigger that's too broad has no caution if the flipped test fails or ties" {
  (others, needs_caution) = each(
    (["core=1,op=add,a0-63=1,flip=4"][..], true),
    (["core=1,op=add,a0-63=1,flip=3"][..], false),
    (["core=0,op=add,a0-63=1,flip=4", "core=2,op=add,a0-63=1,flip=5"][..], false),
  )

  cluster = cluster_with(3, ["core=1,op=add,a0=0,flip=3", "core=1,op=add,b0=0,flip=3"] + others)
  diagnosis = diagnose(cluster, first_blame(cluster, Chain(9, 0, 16))) else panic("no test")
  expect diagnosis.trigger == Trigger {}
  expect diagnosis.needs_caution == needs_caution
}

// It's kept as the evidence for the limit on a scan's witnesses that README.md states.
test "a known gap: witnesses that share a fault on the suspect's wrong bit mislead a diagnosis" {
  (shared_trigger, found) = each(("a32-63=0", "a3=1,a63=1"), ("a3=0", ""))
  shared_faults = [0, 1, 2].map(core => Fault.parse("core={core},op=mul,{shared_trigger},flip=12"))
  cluster = Cluster(100, shared_faults + [Fault.parse("core=50,op=mul,a3=1,flip=12")])
  diagnosis = diagnose(cluster, first_blame(cluster, Chain(1, 0, 18))) else panic("no test")
  expect "{diagnosis.trigger}" == found
}
