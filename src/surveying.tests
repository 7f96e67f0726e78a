import ./helpers { cluster_with }
import ./lockstep { Place }
import ./scan { scan }
import ./sightings { Sightings }

// With more than 32 chains, the parts hold several each.
test "while the right results win, a survey has a healthy scan's signature" (seed: u64) {
  workload = Workload { seed, chains: each(0, 1, 70), steps: 30 }
  cluster = cluster_with(3, ["core=0,op=add,flip=0", "core=1,op=xor,flip=0"])
  found = survey_chains(cluster, workload, Map(), 1)
  expect found.signature == scan(cluster_with(3, []), workload, 1).signature
  expect found.splits == Sightings {}
  expect not found.suspects.has(2)
}

test "a step with no winner ends its chain, and earlier errors stand" {
  faults = ["core=0,op=add,a0-1=1,flip=1", "core=2,op=add,b0-2=1,flip=2"]
  found =
    survey_chains(cluster_with(3, faults), Workload { seed: 1, chains: 5, steps: 300 }, Map(), 1)
  expect found.splits == Sightings { first: Place { chain: 0, step: 170 }, count: 2 }
  expect found.suspects.map((core, record) => (core, record.errors)).sorted() == [(0, 18), (2, 19)]
}
