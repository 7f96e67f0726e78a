// Adds up the votes on every step of a seed's chains. It keeps counts, and not the errors.
import parallel
import ./chain { Chain, Count }
import ./cluster { Cluster }
import ./fault { CoreId }
import ./lockstep { Lockstep, Place }
import ./scan { part_start }
import ./sightings { Sightings }
import ./tally { Workload }

pub data Survey {
  // The sums of the chains' signatures, added up. It's only of use if there were no splits.
  signature: u64 = 0,
  // The steps that had no winner, each of which ended its chain.
  splits: Sightings<Place> = Sightings {},
  // How many errors each suspect made.
  suspects: Map<CoreId, Count> = Map(),
}

// The chains are cut up in the same way for any number of threads, so that can't change a survey.
// Each part is kept to the end and may name nearly every core, so there are only a few.
const part_count = 32

pub fn survey(cluster: Cluster, workload: Workload) -> Survey {
  parts = parallel.filled_by(part_count, part => {
    start = part_start(workload.chains, part_count, part)
    Survey.of(cluster, workload, start, part_start(workload.chains, part_count, part + 1))
  })

  var total = Survey {}
  for part in parts { total.append(part) }
  total
}

// Runs the chains from `start` up to `end`, in order.
fn Survey.of(cluster: Cluster, workload: Workload, start: Count, end: Count) -> Survey {
  var part = Survey {}
  for number in start..end { part.add_chain(cluster, workload.chain(number)) }
  part
}

fn Survey.add_chain(edit self, cluster: Cluster, chain: Chain) {
  var lockstep = Lockstep(chain)
  while lockstep.position < chain.length {
    errors = lockstep.step(cluster) else {
      @splits.add(lockstep.place())
      return
    }

    for error in errors { @suspects.get_or_insert(error.core, 0) += 1 }
  }

  @signature = @signature +% lockstep.signature.sum
}

fn Survey.append(edit self, later: Survey) {
  @signature = @signature +% later.signature
  @splits.append(later.splits)
  for core, errors in later.suspects { @suspects.get_or_insert(core, 0) += errors }
}
