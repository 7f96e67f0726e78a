import ./helpers { cluster_with }
import ./lockstep { Place }
import ./sightings { Sightings }

fn listed_faults(found: Audit, core: CoreId) -> List<Text> {
  found.findings[core].map(finding => "{finding.fault}")
}

// The first chain's first add has a0=1 and b0=1, so both of these strike it.
const overlapping_pair: [Str] = ["core=1,op=add,a0=1,flip=8", "core=1,op=add,b0=1,flip=9"]

test "two faults that first strike together are listed apart, once each has struck alone" {
  found = audit(cluster_with(3, overlapping_pair), Workload { seed: 1, chains: 1, steps: 500 })
  expect listed_faults(found, 1).sorted() == overlapping_pair.map(text => "{text}")

  record = found.survey.suspects[1]
  expect record.unexplained == Sightings {}
  expect record.strikes.all(strikes => strikes.first == Place { chain: 0, step: 9 })
}

test "until then, they're listed as one" {
  found = audit(cluster_with(3, overlapping_pair), Workload { seed: 1, chains: 1, steps: 10 })
  expect listed_faults(found, 1) == ["core=1,op=add,a0=1,b0=1,flip=8-9"]
}
