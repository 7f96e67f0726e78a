// Compares the cores on all of a seed's chains, which the threads share out.
import parallel
import ./blame { Blame, compare }
import ./chain { Chain, Count }
import ./cluster { Cluster }
import ./fault { CoreId }
import ./signature { Signature }

pub data Workload { seed: u64, chains: Count, steps: Count }

// A core that was outvoted. Only the evidence from the first such chain is kept.
pub data Suspect { first: Blame, chains_lost: Count }

// The chains on which no signature won.
pub data Splits { first_chain: Count, count: Count }

// What a stretch of chains showed. Its size doesn't depend on how many there were.
pub data Tally {
  // The sum of the winning signatures. A sum can be made in parts, on any number of threads.
  signature: Signature = 0,
  suspects: Map<CoreId, Suspect> = Map(),
  splits: Splits? = none,
}

// This is fixed, so that the work is divided in the same way on every machine.
const part_count = 256

pub fn scan(cluster: Cluster, workload: Workload) -> Tally {
  parallel.fold(
    workload.chains,
    part_count,
    Tally {},
    (edit tally, number) => tally.add_chain(cluster, Chain(workload.seed, number, workload.steps)),
    (edit tally, take later) => tally.append(later),
  )
}

fn Tally.add_chain(edit self, cluster: Cluster, chain: Chain) {
  comparison = compare(cluster, chain)
  match comparison.verdict {
    :agreed(winner) => @signature = @signature +% winner
    :split => @add_splits(Splits { first_chain: chain.number, count: 1 })
  }

  for blame in comparison.blames { @add_suspect(Suspect { first: blame, chains_lost: 1 }) }
}

fn Tally.append(edit self, later: Tally) {
  @signature = @signature +% later.signature
  if later.splits is some(splits) { @add_splits(splits) }
  for _, suspect in later.suspects { @add_suspect(suspect) }
}

fn Tally.add_splits(edit self, later: Splits) {
  if edit @splits is some(splits) { splits.count += later.count } else { @splits = later }
}

fn Tally.add_suspect(edit self, later: Suspect) {
  if edit @suspects.get(later.first.suspect) is some(suspect) {
    suspect.chains_lost += later.chains_lost
  } else {
    @suspects[later.first.suspect] = later
  }
}
