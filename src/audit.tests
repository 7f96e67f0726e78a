import sim
import tasks
import ./chain { Chain }
import ./core { Core, Run }
import ./fault { Fault }
import ./helpers { cluster_with, draw_after, draw_trigger, fault_on, strikers_by_step }
import ./lockstep { Place }
import ./ops { Op }
import ./plain_audit { expect_plain_audit }
import ./sightings { Sightings }

fn listed_faults(found: Audit, core: CoreId) -> List<Text> {
  found.findings[core].map(finding => "{finding.fault()}")
}

// The first chain's first add has a0=1 and b0=1, so both of these strike it.
const overlapping_pair: [Str] = ["core=1,op=add,a0=1,flip=8", "core=1,op=add,b0=1,flip=9"]

test "two faults that first strike together are listed apart, once each has struck alone" {
  found = audit(cluster_with(3, overlapping_pair), Workload { seed: 1, chains: 1, steps: 500 }, 1)
  expect listed_faults(found, 1).sorted() == overlapping_pair.map(text => "{text}")

  record = found.survey.suspects[1]
  expect record.unexplained == Sightings {}
  expect record.strikes.all(strikes => strikes.first == Place { chain: 0, step: 9 })
}

test "two faults that have only ever struck together are listed as one" {
  found = audit(cluster_with(3, overlapping_pair), Workload { seed: 1, chains: 1, steps: 10 }, 1)
  expect listed_faults(found, 1) == ["core=1,op=add,a0=1,b0=1,flip=8-9"]
}

test "an audit that stops early still leaves out a fault that was others striking together" {
  workload = Workload { seed: 1, chains: 9, steps: 500, stops_early: true }
  found = audit(cluster_with(3, overlapping_pair), workload, 4)
  expect found.survey.chains == 1
  expect listed_faults(found, 1).sorted() == overlapping_pair.map(text => "{text}")
}

// Those of the faults that ever strike alone, in the order that they first do.
fn lone_strikers(faults: [Fault], workload: Workload) -> List<Fault> {
  var strikers = List<Fault>()
  for number in 0..workload.chains {
    for struck in strikers_by_step(faults, workload.chain(number)) {
      if struck is [fault] { strikers.push_unique(fault) }
    }
  }

  strikers
}

// Each flips some of its own five bits. The triggers are short, so they mostly strike together.
fn faults_with_own_bits(core: CoreId, count: Size) -> List<Fault> {
  List.filled_by(count, at => {
    trigger = draw_trigger(1 + Sim.below(3), low_bits: 64, set_one_in: 2)
    op: Op = if Sim.below(8) == 0 { :bit_xor } else { :add }
    after = draw_after(one_in: 8)
    Fault { core, op, trigger, flips: u64(1 + Sim.below(31)) << (5 * at), after }
  })
}

test "the first eight faults to strike alone are the ones listed, if they flip different bits" (
  seed: u64,
) {
  workload = Workload { seed, chains: 1 + Sim.below(70), steps: 80 }
  size = 3 + Sim.below(7)
  core = Sim.below(size)
  planted = lone_strikers(faults_with_own_bits(core, 1 + Sim.below(12)), workload)
  if planted.is_empty() { return }

  found = audit(Cluster(size, planted), workload, 1)
  expect found.findings[core].map(finding => finding.fault())
    == lone_strikers(planted, workload).first_items(8)
  expect (found.survey.suspects[core].unexplained.count == 0) == (planted.size <= 8)
}

// Goes on for some steps, and returns a fault in core 0 that strikes just the last of them.
fn fault_further_on(edit run: Run, chain: Chain) -> Fault {
  for _ in 0..Sim.below(sim.one_of([2, 300])) { _ = run.step() }

  // Once b has fresh bits, no other step has the same operands.
  while chain.step(run.position).constant != chain.step(run.position).salt { _ = run.step() }
  fault_on(run.step().0, core: 0, flips: 1)
}

// Ties end the chains up to the one with the error. Those after it would take centuries.
test "an audit that stops early is as quick as the chains that it ran, on any threads" (seed: u64) {
  endless = Int.max_value()
  workload = Workload { seed, chains: endless, steps: endless, stops_early: true }
  last = Sim.below(sim.one_of([4, 60]))
  var faults = List<Fault>()
  for number in 0..=last {
    chain = workload.chain(number)
    var run = Run(Core.healthy(), chain)
    if number == last { faults.push(fault_further_on(edit run, chain)) }
    tie = fault_further_on(edit run, chain)
    faults.append([tie, Fault { ..tie, core: 2, flips: 2 }])
  }

  (cluster, threads) = (Cluster(3, faults), sim.one_of([1, 2, 3, 4, 32, 256]))
  limits = tasks.Limits { cpu: :total(5s) }
  survey = tasks.isolated(limits, () => audit(cluster, workload, threads).survey)
  expect survey.chains == last + 1 and survey.splits.count == last + 1
  expect survey.suspects[0].errors == 1
}

// The ops, triggers and flips are so few that faults overlap, and twins and ties come up.
fn overlapping_fault(core: CoreId) -> Fault {
  trigger = draw_trigger(Sim.below(4), low_bits: 3, set_one_in: 2)
  after = draw_after(one_in: 4)
  flips = u64(1 + Sim.below(3)) << Sim.below(5)
  Fault { core, op: sim.one_of([Op.add, :bit_xor]), trigger, flips, after }
}

test "an audit matches the plain model, with faults in any of the cores" (seed: u64) {
  size = 2 + Sim.below(9)
  faults = List.filled_by(Sim.below(2 * size), _ => overlapping_fault(Sim.below(size)))
  expect_plain_audit(Cluster(size, faults), Workload { seed, chains: Sim.below(70), steps: 12 })
}

test "an audit matches the plain model, with many faults in one core" (seed: u64) {
  faults = List.filled_by(Sim.below(14), _ => overlapping_fault(1))
  expect_plain_audit(Cluster(3, faults), Workload { seed, chains: Sim.below(70), steps: 30 })
}

// The faults are rarer here, so the first error may come in any round, after ties, or never.
test "an audit that stops early matches the plain model" (seed: u64) {
  size = 2 + Sim.below(4)
  faults = List.filled_by(Sim.below(4 * size), _ => {
    var fault = overlapping_fault(Sim.below(size))
    fault.trigger.add(:a, 0x3f00, true)
    fault
  })

  workload = Workload { seed, chains: Sim.below(400), steps: 12, stops_early: true }
  expect_plain_audit(Cluster(size, faults), workload)
}
