import ./chain { Chain }
import ./core { Core, Run }
import ./helpers { cluster_with }
import ./signature { Signature }
import ./tally { Splits }

fn final_signature(core: Core, chain: Chain) -> Signature {
  Run(core, chain).resumed_to(chain.length).signature
}

// With more than 256 chains, the parts hold several each.
test "a scan matches going through the chains one at a time" (seed: u64) {
  cluster = cluster_with(5, ["core=1,op=add,a0-2=1,flip=9", "core=4,op=copy,b7-9=0,flip=63"])
  workload = Workload { seed, chains: each(0, 1, 300), steps: 12 }
  tally = scan(cluster, workload)

  chains = List.filled_by(workload.chains, number => Chain(seed, number, workload.steps))
  var healthy: Signature = 0
  for chain in chains { healthy = healthy +% final_signature(Core.healthy(), chain) }
  expect tally.signature == healthy
  expect tally.splits is none

  for id in 0..5 {
    lost = chains.filter(chain => {
      final_signature(cluster.core(id), chain) != final_signature(Core.healthy(), chain)
    })

    suspect = tally.suspects.get(id)
    expect (suspect?.chains_lost else 0) == lost.size
    expect suspect?.first.chain == lost.first()
  }
}

test "two cores only show which chains they differ on" {
  fault = "core=1,op=add,a0-2=1,flip=9"
  workload = Workload { seed: 1, chains: 300, steps: 12 }
  pair = scan(cluster_with(2, [fault]), workload)
  suspect = scan(cluster_with(3, [fault]), workload).suspects[1]

  expect pair.suspects.is_empty()
  expect pair.splits
    == Splits { first_chain: suspect.first.chain.number, count: suspect.chains_lost }
}
