// Compares the cores on all of a seed's chains, which the threads share out.
import parallel
import ./chain { Count }
import ./cluster { Cluster }
import ./tally { Tally, Workload }

// This is fixed, so that the work is divided in the same way on every machine.
const part_count = 256

pub fn scan(cluster: Cluster, workload: Workload) -> Tally {
  claim result.covers(cluster, workload, 0, workload.chains)

  chains = workload.chains
  parts = parallel.filled_by(part_count, part => {
    Tally.of(cluster, workload, part_start(chains, part), part_start(chains, part + 1))
  })

  var tally = Tally.of(cluster, workload, 0, 0)
  for done, part in parts {
    invariant tally.covers(cluster, workload, 0, part_start(chains, done))

    tally.append(part)
  }

  tally
}

// The first parts each take one of the chains that are left over.
fn part_start(chains: Count, part: Count) -> Count {
  require part <= part_count

  chains / part_count * part + min(part, chains % part_count)
}
