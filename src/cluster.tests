import sim
import ./core { Run }
import ./ops { Op }
import ./trigger { Pattern, Trigger }

// The plain version, which runs one core at a time.
fn plain_signatures(cluster: Cluster, chain: Chain) -> List<Signature> {
  List.filled_by(
    cluster.size,
    id => Run(cluster.core(id), chain).resumed_to(chain.length).signature,
  )
}

// It names at most one bit, so that a short chain triggers it.
fn likely_pattern() -> Pattern {
  mask = u64(Sim.below(2)) << Sim.below(64)
  Pattern { mask, values: mask * u64(Sim.below(2)) }
}

fn likely_fault(core_count: Size) -> Fault {
  Fault {
    core: Sim.below(core_count),
    op: sim.one_of(Op.all),
    trigger: Trigger { a: likely_pattern(), b: likely_pattern() },
    flips: u64(1) << Sim.below(64),
    after: if Sim.below(3) == 0 { sim.one_of(Op.all) } else { none },
  }
}

test "cores in banks give the signatures that they give alone" (seed: u64, length: u8) {
  size = 1 + Sim.below(20)
  cluster = Cluster(size, List.filled_by(Sim.below(30), _ => likely_fault(size)))
  chain = Chain(seed, 0, length)
  expect cluster.signatures(chain) == plain_signatures(cluster, chain)
}

test "in a bank too, faults on one bit don't mend each other" {
  cluster = Cluster(3, ["core=0,op=add,flip=0-1", "core=0,op=add,flip=1-2"].map(Fault.parse))
  expect cluster.signatures(Chain(1, 0, 99)) == plain_signatures(cluster, Chain(1, 0, 99))
}

test "a fault needs a core to be in" {
  expect Cluster(3, [Fault.parse("core=3,op=add,flip=0")]) fails NoSuchCore { core: 3 }
}
