import sim
import ./core { Core, Run }
import ./fault { Fault }
import ./helpers { cluster_with }
import ./sightings { Sightings }
import ./signature { Signature }

fn final_signature(core: Core, chain: Chain) -> Signature {
  Run(core, chain).resumed_to(chain.length).signature
}

// With more than 256 chains, the parts hold several each.
test "a scan matches going through the chains one at a time" (seed: u64) {
  cluster = cluster_with(5, ["core=1,op=add,a0-2=1,flip=9", "core=4,op=copy,b7-9=0,flip=63"])
  workload = Workload { seed, chains: each(0, 1, 300), steps: 12 }
  tally = scan(cluster, workload, 4)

  chains = List.filled_by(workload.chains, number => Chain(seed, number, workload.steps))
  var healthy: u64 = 0
  for chain in chains {
    healthy = healthy +% final_signature(Core.healthy(), chain).sum
  }

  expect tally.chains == workload.chains
  expect tally.signature == healthy
  expect tally.splits == Sightings {}

  for id in 0..5 {
    lost = chains.filter(chain => {
      final_signature(cluster.core(id), chain) != final_signature(Core.healthy(), chain)
    })

    suspect = tally.suspects.get(id)
    expect (suspect?.chains_lost else 0) == lost.size
    expect suspect?.first.chain == lost.first()
  }
}

test "two cores only show which chains they differ on" {
  fault = "core=1,op=add,a0-2=1,flip=9"
  workload = Workload { seed: 1, chains: 300, steps: 12 }
  pair = scan(cluster_with(2, [fault]), workload, 4)
  suspect = scan(cluster_with(3, [fault]), workload, 4).suspects[1]

  expect pair.suspects.is_empty()
  expect pair.splits == Sightings { first: suspect.first.chain.number, count: suspect.chains_lost }
}

// The plain vote: the cores of the largest group, unless it's a lone core or there's a tie.
fn winning_cores(signatures: [Signature]) -> List<Int> {
  group_sizes = signatures.map(signature => signatures.count(other => other == signature))
  largest = group_sizes.max() else 0
  ids = List.filled_by(signatures.size, id => id).filter(id => group_sizes[id] == largest)
  if largest >= 2 and ids.size == largest { ids } else { [] }
}

// Cores draw from so few faults that twins, ties and wrong winners all come up.
fn overlapping_faults(core_count: Size) -> List<Text> {
  List.filled_by(Sim.below(2 * core_count), _ => {
    "core={Sim.below(core_count)},op={sim.one_of(["add", "xor"])},a0=1,flip={Sim.below(2)}"
  })
}

test "blames and ties together match a plain vote on each chain" (seed: u64) {
  size = 2 + Sim.below(8)
  cluster = Cluster(size, overlapping_faults(size).map(text => Fault.parse(text)))
  workload = Workload { seed, chains: Sim.below(600), steps: 8 }
  tally = scan(cluster, workload, 1 + Sim.below(256))

  winners = List.filled_by(workload.chains, number => {
    chain = Chain(seed, number, workload.steps)
    winning_cores(List.filled_by(size, id => final_signature(cluster.core(id), chain)))
  })

  expect tally.splits.first == winners.find_where(ids => ids.is_empty())
  expect tally.splits.count == winners.count(ids => ids.is_empty())
  for id in 0..size {
    losses = winners.map(ids => not ids.is_empty() and not ids.has(id))
    suspect = tally.suspects.get(id)
    expect suspect?.first.chain.number == losses.find(true)
    expect (suspect?.chains_lost else 0) == losses.count(has_lost => has_lost)
    if suspect is some(found) {
      expect found.first.witnesses == winners[found.first.chain.number].first_items(4)
    }
  }
}

// The faults are rarer here, so the first suspect may come in any round, after ties, or never.
test "a scan that stops early matches one that asks for the chains up to its first suspect" (
  seed: u64,
) {
  size = 2 + Sim.below(8)
  faults = overlapping_faults(size).map(text => Fault.parse("{text},b0-{Sim.below(3)}=1,b8-11=0"))
  cluster = Cluster(size, faults)
  workload = Workload { seed, chains: Sim.below(600), steps: 8 }
  stopped = scan(cluster, Workload { ..workload, stops_early: true }, sim.one_of([1, 3, 4, 256]))

  ends = scan(cluster, workload, 1).suspects.map((_, suspect) => suspect.first.chain.number + 1)
  expect stopped.chains == (ends.min() else workload.chains)

  asked = scan(cluster, Workload { ..workload, chains: stopped.chains }, 1)
  expect (stopped.signature, stopped.splits) == (asked.signature, asked.splits)
  expect stopped.suspects == asked.suspects
}
