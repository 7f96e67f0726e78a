// Adds up the votes on every step of a stretch of a seed's chains.
import ./chain { Chain, Count }
import ./cluster { Cluster }
import ./fault { CoreId }
import ./lockstep { Place }
import ./record { KnownFaults, Suspects, append_records, are_set_against, history_of }
import ./recording { Ending, has_recorded, record_chain }
import ./sightings { Sightings }
import ./voted {
  errors_at, errors_come_from_chains, errors_in, errors_stand, has_no_error, next_chain_joins,
  splits_in, stretches_join, sum_in,
}
import ./workload { Job, Stretch, Workload }

// What a stretch of chains showed. Its size doesn't depend on their number, length or errors.
pub type Survey {
  pub readonly chains: Count = 0,
  // The sums of the chains' signatures, added up. It's only of use if there were no splits.
  pub readonly signature: u64 = 0,
  // The steps that had no winner, each of which ended its chain.
  pub readonly splits: Sightings<Place> = Sightings {},
  pub readonly suspects: Suspects = Map(),
  pub readonly stretch: ProofOnly<Stretch>,
  pub readonly known: ProofOnly<KnownFaults>,
}
  claim @chains == @stretch.end - @stretch.start
  claim @signature == sum_in(@stretch) % pow2(64)
  claim @splits.is_of(splits_in(@stretch))
  claim every core: CoreId { history_of(@suspects, core) == errors_in(@stretch, core) }
  claim are_set_against(@suspects, @known)

pub spec fn Survey.covers(
  self,
  cluster: Cluster,
  workload: Workload,
  start: Count,
  end: Count,
) -> Bool {
  identical(@stretch, Stretch { job: Job.of(cluster, workload), start, end })
}

// It has no chains yet, and its first will be `start`.
pub fn Survey.new(
  cluster: Cluster,
  workload: Workload,
  known: KnownFaults,
  start: Count,
) -> Survey {
  Survey {
    stretch: proof_only(Stretch { job: Job.of(cluster, workload), start, end: start }),
    known: proof_only(known),
  }
}

// Runs all of the chains from `start` up to `end`.
pub fn Survey.of(
  cluster: Cluster,
  workload: Workload,
  known: KnownFaults,
  start: Count,
  end: Count,
) -> Survey {
  require start <= end
  claim result.covers(cluster, workload, start, end) and identical(result.known, known)

  var survey = Survey(cluster, workload, known, start)
  for number in start..end {
    invariant survey.covers(cluster, workload, start, number) and identical(survey.known, known)

    survey.run_chain(cluster, workload.chain(number), known)
  }

  survey
}

pub fn Survey.has_error(self) -> Bool {
  claim result == not has_no_error(@stretch)

  proof suspects_have_erred(self)
  not @suspects.is_empty()
}

// The errors go straight into the survey's records. Making new ones for each chain, as `add_chain`
// needs, would be slow for short chains.
fn Survey.run_chain(edit self, cluster: Cluster, chain: Chain, known: KnownFaults) {
  proved require identical(cluster, @stretch.job.cluster) and identical(known, @known)
  proved require @stretch.end < Int.max_value() and chain == @stretch.job.chain(@stretch.end)
  claim identical(@stretch, Stretch { ..old @stretch, end: old @stretch.end + 1 })
  claim identical(@known, known)

  proof next_chain_joins(@stretch)
  ending = record_chain(edit @suspects, cluster, chain, known)
  add_ending(edit @signature, edit @splits, ending)
  @chains += 1
  @stretch = proof_only(Stretch { ..@stretch, end: chain.number + 1 })
}

// Adds the next chain, which was run elsewhere, and had that ending and those suspects.
pub fn Survey.add_chain(edit self, ending: Ending, suspects: Suspects) {
  spec cluster = (old @stretch).job.cluster
  spec chain = (old @stretch).job.chain(old @stretch.end)
  proved require @stretch.end < Int.max_value() and ending.is_of(cluster, chain)
  proved require has_recorded(suspects, Map(), cluster, chain, chain.length)
  proved require are_set_against(suspects, @known)
  claim identical(@stretch, Stretch { ..old @stretch, end: old @stretch.end + 1 })
  claim identical(@known, old @known)
  claim every core, _ in suspects { @suspects.has(core) }

  proof next_chain_joins(@stretch)
  if not suspects.is_empty() { append_records(edit @suspects, suspects, @known) }
  add_ending(edit @signature, edit @splits, ending)
  @chains += 1
  @stretch = proof_only(Stretch { ..@stretch, end: chain.number + 1 })
}

fn add_ending(edit signature: u64, edit splits: Sightings<Place>, ending: Ending) {
  match ending {
    :finished(sum) => signature = signature +% sum
    :split(place) => splits.add(place)
  }
}

pub fn Survey.append(edit self, later: Survey) {
  proved require later.stretch.follows(@stretch) and identical(later.known, @known)
  claim identical(@stretch, Stretch { ..old @stretch, end: later.stretch.end })
  claim identical(@known, old @known)

  proof stretches_join(@stretch, later.stretch)
  @stretch = proof_only(Stretch { ..@stretch, end: later.stretch.end })
  @chains += later.chains
  @signature = @signature +% later.signature
  @splits.append(later.splits)
  append_records(edit @suspects, later.suspects, @known)
}

pub proof fn suspects_have_erred(found: Survey) {
  claim found.suspects.is_empty() == has_no_error(found.stretch)

  errors_come_from_chains(found.stretch)
  prove every core, _ in found.suspects { errors_in(found.stretch, core).size > 0 }
}

pub proof fn losers_are_suspects(found: Survey, number: Count, position: Count, core: CoreId) {
  spec job = found.stretch.job

  require found.stretch.start <= number < found.stretch.end, position < job.steps

  claim errors_at(job.cluster, job.chain(number), position, core).is_empty()
    or found.suspects.has(core)

  errors_stand(job.cluster, job.chain(number), position, job.steps, core)
  earlier = Stretch { ..found.stretch, end: number }
  next_chain_joins(earlier)
  stretches_join(
    Stretch { ..earlier, end: number + 1 },
    Stretch { ..found.stretch, start: number + 1 },
  )
}
