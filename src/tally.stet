// Adds up the votes on a stretch of a seed's chains.
part proofs/tally

import ./blame { Blame, compare, is_outvoted, winner_on }
import ./chain { Chain, Count }
import ./cluster { Cluster }
import ./fault { CoreId }
import ./sightings { Sightings }
import ./signature { Signature }
import ./workload { Job, Stretch, Workload }

// A core that was outvoted. Only the evidence from the first such chain is kept.
pub data Suspect { first: Blame, chains_lost: Count }

// What a stretch of chains showed. Its size doesn't depend on how many there were.
pub type Tally {
  pub readonly chains: Count = 0,
  // The winning signatures' sums, added up. That can be done in parts, on any number of threads.
  pub readonly signature: u64 = 0,
  pub readonly suspects: Map<CoreId, Suspect> = Map(),
  // The chains on which no signature won.
  pub readonly splits: Sightings<Count> = Sightings {},
  pub readonly stretch: ProofOnly<Stretch>,
}
  claim @chains == @stretch.end - @stretch.start
  claim @signature == winning_sum(@stretch) % pow2(64)
  claim @splits.is_of(split_chains(@stretch))
  claim every id: CoreId { has_suspect(@stretch, id, @suspects.get(id)) }

pub spec fn Tally.covers(
  self,
  cluster: Cluster,
  workload: Workload,
  start: Count,
  end: Count,
) -> Bool {
  identical(@stretch, Stretch { job: Job.of(cluster, workload), start, end })
}

pub spec fn winner_in(job: Job, number: Count) -> Signature? {
  winner_on(job.cluster, job.chain(number))
}

pub spec fn loses(job: Job, id: CoreId, number: Count) -> Bool {
  is_outvoted(job.cluster, job.chain(number), id)
}

spec fn has_loser(job: Job, number: Count) -> Bool {
  any id: CoreId { loses(job, id, number) }
}

pub spec fn has_no_loser(stretch: Stretch) -> Bool {
  every number in stretch.start..stretch.end { not has_loser(stretch.job, number) }
}

// It reaches the limit, unless the run stops early. It then ends with the first chain that any core
// lost, if there is one before the limit.
pub spec fn ends_scan(stretch: Stretch, workload: Workload, limit: Count) -> Bool {
  Stretch { job, start, end } = stretch
  if not workload.stops_early { return end == limit }
  (end == limit or (start < end < limit and has_loser(job, end - 1)))
    and every number in start..end - 1 { not has_loser(job, number) }
}

spec fn winning_sum(stretch: Stretch) -> Int {
  Stretch { job, start, end } = stretch
  range_list(start, end).sum(number => winner_in(job, number)?.sum else 0)
}

spec fn split_chains(stretch: Stretch) -> [Count] {
  Stretch { job, start, end } = stretch
  range_list(start, end)
    .filter(number => winner_in(job, number) is none)
    .map(number => Count(number))
}

// A core is reported just when it lost a vote, with the first that it lost and their number.
spec fn has_suspect(stretch: Stretch, id: CoreId, reported: Suspect?) -> Bool {
  Stretch { job, start, end } = stretch
  suspect = reported else return every number in start..end { not loses(job, id, number) }
  blame = suspect.first
  blame.suspect == id
    and blame.holds_in(job.cluster)
    and start <= blame.chain.number < end
    and blame.chain == job.chain(blame.chain.number)
    and (every number in start..blame.chain.number { not loses(job, id, number) })
    and suspect.chains_lost == range_list(start, end).count(number => loses(job, id, number))
}

// Runs the chains from `start` up to `end`, in order, or until one of them stops the run.
pub fn Tally.of(cluster: Cluster, workload: Workload, start: Count, end: Count) -> Tally {
  require start <= end
  claim result.covers(cluster, workload, start, start + result.chains)
  claim ends_scan(result.stretch, workload, end)

  var tally = Tally {
    stretch: proof_only(Stretch { job: Job.of(cluster, workload), start, end: start }),
  }

  for number in start..end {
    invariant tally.covers(cluster, workload, start, number)
    invariant not workload.stops_early or has_no_loser(tally.stretch)

    tally.add_chain(cluster, workload.chain(number))
    if tally.stops(workload) { break }
  }

  tally
}

pub fn Tally.stops(self, workload: Workload) -> Bool {
  claim result == (workload.stops_early and not has_no_loser(@stretch))

  proof suspects_have_lost(self)
  workload.stops_early and not @suspects.is_empty()
}

fn Tally.add_chain(edit self, cluster: Cluster, chain: Chain) {
  proved require identical(cluster, @stretch.job.cluster)
  proved require @stretch.end < Int.max_value() and chain == @stretch.job.chain(@stretch.end)
  claim identical(@stretch, Stretch { ..old @stretch, end: old @stretch.end + 1 })

  comparison = compare(cluster, chain)
  spec before = self
  match comparison.verdict {
    :agreed(winner) => @signature = @signature +% winner.sum
    :split => @splits.add(chain.number)
  }

  for at, blame in comparison.blames {
    invariant has_added_blames(@suspects, before, comparison.blames[..at])

    add_suspect(edit @suspects, Suspect { first: blame, chains_lost: 1 })
  }

  proof chain_adds_up(before, comparison.blames, @suspects)
  @chains += 1
  @stretch = proof_only(Stretch { ..@stretch, end: chain.number + 1 })
}

pub fn Tally.append(edit self, later: Tally) {
  proved require later.stretch.follows(@stretch)
  claim identical(@stretch, Stretch { ..old @stretch, end: later.stretch.end })

  spec before = self
  @signature = @signature +% later.signature
  @splits.append(later.splits)
  for _, suspect in later.suspects {
    invariant every id: CoreId {
      added = if _rest.has(id) { none } else { later.suspects.get(id) }
      is_suspect_sum(@suspects.get(id), before.suspects.get(id), added)
    }

    add_suspect(edit @suspects, suspect)
  }

  proof tallies_add_up(before, later, @suspects)
  @chains += later.chains
  @stretch = proof_only(Stretch { ..@stretch, end: later.stretch.end })
}

pub fn Tally.suspects_in_order(self) -> List<Suspect> {
  claim result.size == @suspects.size
  claim every suspect in result { @suspects.get(suspect.first.suspect) == suspect }
  claim every _, suspect in @suspects { result.has(suspect) }

  @suspects.values().sorted_by(suspect => suspect.first.suspect)
}

fn add_suspect(edit suspects: Map<CoreId, Suspect>, later: Suspect) {
  if edit suspects.get(later.first.suspect) is some(suspect) {
    suspect.chains_lost += later.chains_lost
  } else {
    suspects[later.first.suspect] = later
  }
}
