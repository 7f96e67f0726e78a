// Adds up the votes on a stretch of a seed's chains.
part proofs/tally

import ./blame { Blame, compare, is_outvoted, winner_on }
import ./chain { Chain, Count }
import ./cluster { Cluster }
import ./fault { CoreId }
import ./signature { Signature }

pub data Workload {
  seed: u64,
  chains: Count,
  steps: Count,
  // The run ends with the first chain in which a core is outvoted, so `chains` is only a limit.
  stops_early: Bool = false,
}

pub fn Workload.chain(self, number: Count) -> Chain { Chain(@seed, number, @steps) }

// The workload that asks for just that many chains, and runs them all.
pub fn Workload.cut_to(self, chains: Count) -> Workload {
  Workload { seed: @seed, chains, steps: @steps }
}

// A core that was outvoted. Only the evidence from the first such chain is kept.
pub data Suspect { first: Blame, chains_lost: Count }

// The chains on which no signature won.
pub data Splits { first_chain: Count, count: Count }

// These two only say what a tally is about, for its claims. They leave out how many chains were
// asked for, since that changes no vote.
pub data Job { cluster: Cluster, seed: u64, steps: Count }
pub data Stretch { job: Job, start: Count, end: Count }

pub spec fn Job.of(cluster: Cluster, workload: Workload) -> Job {
  Job { cluster, seed: workload.seed, steps: workload.steps }
}

pub spec fn Job.chain(self, number: Count) -> Chain { Chain(@seed, number, @steps) }

// What a stretch of chains showed. Its size doesn't depend on how many there were.
pub type Tally {
  pub readonly chains: Count = 0,
  // The winning signatures' sums, added up. That can be done in parts, on any number of threads.
  pub readonly signature: u64 = 0,
  pub readonly suspects: Map<CoreId, Suspect> = Map(),
  pub readonly splits: Splits? = none,
  pub readonly stretch: ProofOnly<Stretch>,
}
  claim @chains == @stretch.end - @stretch.start
  claim @signature == @stretch.winning_sum() % pow2(64)
  claim @stretch.has_splits(@splits)
  claim every id: CoreId { @stretch.has_suspect(id, @suspects.get(id)) }

pub spec fn Tally.covers(
  self,
  cluster: Cluster,
  workload: Workload,
  start: Count,
  end: Count,
) -> Bool {
  identical(@stretch, Stretch { job: Job.of(cluster, workload), start, end })
}

pub spec fn Job.winner(self, number: Count) -> Signature? { winner_on(@cluster, @chain(number)) }

pub spec fn Job.loses(self, id: CoreId, number: Count) -> Bool {
  is_outvoted(@cluster, @chain(number), id)
}

pub spec fn Job.has_loser(self, number: Count) -> Bool {
  any id: CoreId { @loses(id, number) }
}

pub spec fn Stretch.has_no_loser(self) -> Bool {
  every number in @start..@end { not @job.has_loser(number) }
}

// It reaches the limit, unless the run stops early. It then ends with the first chain that any core
// lost, if there is one before the limit.
pub spec fn Stretch.ends_scan(self, workload: Workload, limit: Count) -> Bool {
  if not workload.stops_early { return @end == limit }
  (@end == limit or (@start < @end < limit and @job.has_loser(@end - 1)))
    and every number in @start..@end - 1 { not @job.has_loser(number) }
}

pub spec fn Stretch.winning_sum(self) -> Int {
  Stretch { job, start, end } = self
  range_list(start, end).sum(number => job.winner(number)?.sum else 0)
}

// Splits are reported just when there were some, with the first of them and their number.
pub spec fn Stretch.has_splits(self, reported: Splits?) -> Bool {
  Stretch { job, start, end } = self
  splits = reported else return every number in start..end { job.winner(number) is not none }
  start <= splits.first_chain < end
    and job.winner(splits.first_chain) is none
    and (every number in start..splits.first_chain { job.winner(number) is not none })
    and splits.count == range_list(start, end).count(number => job.winner(number) is none)
}

// A core is reported just when it lost a vote, with the first that it lost and their number.
pub spec fn Stretch.has_suspect(self, id: CoreId, reported: Suspect?) -> Bool {
  Stretch { job, start, end } = self
  suspect = reported else return every number in start..end { not job.loses(id, number) }
  blame = suspect.first
  blame.suspect == id
    and blame.holds_in(job.cluster)
    and start <= blame.chain.number < end
    and blame.chain == job.chain(blame.chain.number)
    and (every number in start..blame.chain.number { not job.loses(id, number) })
    and suspect.chains_lost == range_list(start, end).count(number => job.loses(id, number))
}

// Runs the chains from `start` up to `end`, in order, or until one of them stops the run.
pub fn Tally.of(cluster: Cluster, workload: Workload, start: Count, end: Count) -> Tally {
  require start <= end
  claim result.covers(cluster, workload, start, start + result.chains)
  claim result.stretch.ends_scan(workload, end)

  var tally = Tally {
    stretch: proof_only(Stretch { job: Job.of(cluster, workload), start, end: start }),
  }

  for number in start..end {
    invariant tally.covers(cluster, workload, start, number)
    invariant not workload.stops_early or tally.stretch.has_no_loser()

    tally.add_chain(cluster, workload.chain(number))
    if tally.stops(workload) { break }
  }

  tally
}

pub fn Tally.stops(self, workload: Workload) -> Bool {
  claim result == (workload.stops_early and not @stretch.has_no_loser())

  proof suspects_have_lost(self)
  workload.stops_early and not @suspects.is_empty()
}

fn Tally.add_chain(edit self, cluster: Cluster, chain: Chain) {
  proved require identical(cluster, @stretch.job.cluster)
  proved require @stretch.end < Int.max_value() and chain == @stretch.job.chain(@stretch.end)
  claim identical(@stretch, Stretch { ..old @stretch, end: old @stretch.end + 1 })

  comparison = compare(cluster, chain)
  spec before = self
  match comparison.verdict {
    :agreed(winner) => @signature = @signature +% winner.sum
    :split => add_splits(edit @splits, Splits { first_chain: chain.number, count: 1 })
  }

  for at, blame in comparison.blames {
    invariant has_added_blames(@suspects, before, comparison.blames[..at])

    add_suspect(edit @suspects, Suspect { first: blame, chains_lost: 1 })
  }

  proof chain_adds_up(before, comparison.blames, @splits, @suspects)
  @chains += 1
  @stretch = proof_only(Stretch { ..@stretch, end: chain.number + 1 })
}

pub fn Tally.append(edit self, later: Tally) {
  proved require later.stretch.follows(@stretch)
  claim identical(@stretch, Stretch { ..old @stretch, end: later.stretch.end })

  spec before = self
  @signature = @signature +% later.signature
  if later.splits is some(splits) { add_splits(edit @splits, splits) }
  for _, suspect in later.suspects {
    invariant every id: CoreId {
      added = if _rest.has(id) { none } else { later.suspects.get(id) }
      is_suspect_sum(@suspects.get(id), before.suspects.get(id), added)
    }

    add_suspect(edit @suspects, suspect)
  }

  proof tallies_add_up(before, later, @splits, @suspects)
  @chains += later.chains
  @stretch = proof_only(Stretch { ..@stretch, end: later.stretch.end })
}

pub fn Tally.suspects_in_order(self) -> List<Suspect> {
  claim result.size == @suspects.size
  claim every suspect in result { @suspects.get(suspect.first.suspect) == suspect }
  claim every _, suspect in @suspects { result.has(suspect) }

  @suspects.values().sorted_by(suspect => suspect.first.suspect)
}

fn add_splits(edit total: Splits?, later: Splits) {
  if edit total is some(splits) { splits.count += later.count } else { total = later }
}

fn add_suspect(edit suspects: Map<CoreId, Suspect>, later: Suspect) {
  if edit suspects.get(later.first.suspect) is some(suspect) {
    suspect.chains_lost += later.chains_lost
  } else {
    suspects[later.first.suspect] = later
  }
}

pub spec fn Stretch.follows(self, earlier: Stretch) -> Bool {
  identical(@job, earlier.job)
    and earlier.start <= earlier.end
    and earlier.end == @start
    and @start <= @end
}
