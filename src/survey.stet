// Adds up the votes on every step of a seed's chains. It keeps counts, and not the errors.
import parallel
import ./chain { Chain, Count }
import ./cluster { Cluster }
import ./fault { CoreId, Fault }
import ./finding { explain, fits }
import ./lockstep { Error, Lockstep, Place }
import ./scan { part_start }
import ./sightings { Sightings }
import ./tally { Workload }

// The faults that have been found so far in each core.
pub type KnownFaults = Map<CoreId, List<Fault>>

fn faults_for(known: KnownFaults, core: CoreId) -> [Fault] {
  if known.get(core) is some(faults) { faults } else { [] }
}

// One core's errors, set against its known faults.
pub data Record {
  errors: Count = 0,
  unexplained: Sightings<Error> = Sightings {},
  // For each of the faults, the errors that it fits.
  strikes: List<Sightings<Place>>,
}

fn Record.new(faults: [Fault]) -> Record {
  Record { strikes: List.filled(faults.size, Sightings {}) }
}

fn Record.add(edit self, faults: [Fault], error: Error) {
  @errors += 1
  if not explain(faults, error) { @unexplained.add(error) }
  for at, fault in faults {
    if fits(fault, error) { @strikes[at].add(error.place) }
  }
}

fn Record.append(edit self, later: Record) {
  @errors += later.errors
  @unexplained.append(later.unexplained)
  for at, strikes in later.strikes { @strikes[at].append(strikes) }
}

pub data Survey {
  // The sums of the chains' signatures, added up. It's only of use if there were no splits.
  signature: u64 = 0,
  // The steps that had no winner, each of which ended its chain.
  splits: Sightings<Place> = Sightings {},
  suspects: Map<CoreId, Record> = Map(),
}

// The chains are cut up in the same way for any number of threads, so that can't change a survey.
// Each part is kept to the end and may name nearly every core, so there are only a few.
const part_count = 32

pub fn survey(cluster: Cluster, workload: Workload, known: KnownFaults) -> Survey {
  parts = parallel.filled_by(part_count, part => {
    start = part_start(workload.chains, part_count, part)
    Survey.of(cluster, workload, known, start, part_start(workload.chains, part_count, part + 1))
  })

  var total = Survey {}
  for part in parts { total.append(part) }
  total
}

// Runs the chains from `start` up to `end`, in order.
fn Survey.of(
  cluster: Cluster,
  workload: Workload,
  known: KnownFaults,
  start: Count,
  end: Count,
) -> Survey {
  var part = Survey {}
  for number in start..end { part.add_chain(cluster, workload.chain(number), known) }
  part
}

fn Survey.add_chain(edit self, cluster: Cluster, chain: Chain, known: KnownFaults) {
  var lockstep = Lockstep(chain)
  while lockstep.position < chain.length {
    errors = lockstep.step(cluster) else {
      @splits.add(lockstep.place())
      return
    }

    for error in errors {
      faults = faults_for(known, error.core)
      @suspects.get_or_insert_by(error.core, () => Record(faults)).add(faults, error)
    }
  }

  @signature = @signature +% lockstep.signature.sum
}

fn Survey.append(edit self, later: Survey) {
  @signature = @signature +% later.signature
  @splits.append(later.splits)
  for core, record in later.suspects {
    if edit @suspects.get(core) is some(earlier) {
      earlier.append(record)
    } else {
      @suspects[core] = record
    }
  }
}
