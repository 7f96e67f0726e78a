// Adds up the votes on every step of a seed's chains. It keeps counts, and not the errors.
import parallel
import ./chain { Chain, Count }
import ./cluster { Cluster }
import ./fault { CoreId }
import ./lockstep { Error, Lockstep, Place }
import ./record { KnownFaults, Suspects, add_errors, append_records, are_set_against, history_of }
import ./sharing { ThreadCount, part_start, round_size }
import ./sightings { Sightings }
import ./voted {
  chain_errors, chain_sum, ends_audit, errors_come_from_chains, errors_at, errors_in, errors_stand,
  has_no_error, next_chain_joins, split_ends_chain, splits_in, stretches_join, sum_in,
}
import ./workload { Job, Stretch, Workload }

// What a stretch of chains showed. Its size doesn't depend on their number, length or errors.
pub type Survey {
  pub readonly chains: Count = 0,
  // The sums of the chains' signatures, added up. It's only of use if there were no splits.
  pub readonly signature: u64 = 0,
  // The steps that had no winner, each of which ended its chain.
  pub readonly splits: Sightings<Place> = Sightings {},
  pub readonly suspects: Suspects = Map(),
  // The next chain, if it's partway through. Its errors so far are already in `suspects`.
  paused: Lockstep? = none,
  pub readonly stretch: ProofOnly<Stretch>,
  pub readonly known: ProofOnly<KnownFaults>,
}
  claim @chains == @stretch.end - @stretch.start
  claim @signature == sum_in(@stretch) % pow2(64)
  claim @splits.is_of(splits_in(@stretch))
  claim if @paused is some(lockstep) {
    @stretch.end < Int.max_value()
      and lockstep.is_of(@stretch.job.cluster, @stretch.job.chain(@stretch.end))
      and lockstep.position <= @stretch.job.steps
  }

  claim every core: CoreId {
    history_of(@suspects, core)
      == errors_in(@stretch, core) + errors_so_far(@stretch, @paused, core)
  }

  claim are_set_against(@suspects, @known)

spec fn errors_so_far(stretch: Stretch, paused: Lockstep?, core: CoreId) -> [Error] {
  lockstep = paused else return []
  chain_errors(stretch.job.cluster, stretch.job.chain(stretch.end), lockstep.position, core)
}

pub spec fn Survey.covers(
  self,
  cluster: Cluster,
  workload: Workload,
  start: Count,
  end: Count,
) -> Bool {
  identical(@stretch, Stretch { job: Job.of(cluster, workload), start, end }) and @is_whole()
}

// It has no chain that's partway through.
pub fn Survey.is_whole(self) -> Bool { @paused is none }

pub proof fn suspects_have_erred(found: Survey) {
  require found.is_whole()

  claim found.suspects.is_empty() == has_no_error(found.stretch)

  errors_come_from_chains(found.stretch)
  prove every core, _ in found.suspects { errors_in(found.stretch, core).size > 0 }
}

pub proof fn losers_are_suspects(found: Survey, number: Count, position: Count, core: CoreId) {
  spec job = found.stretch.job

  require found.stretch.start <= number < found.stretch.end, position < job.steps

  claim errors_at(job.cluster, job.chain(number), position, core).is_empty()
    or found.suspects.has(core)

  errors_stand(job.cluster, job.chain(number), position, job.steps, core)
  earlier = Stretch { ..found.stretch, end: number }
  next_chain_joins(earlier)
  stretches_join(
    Stretch { ..earlier, end: number + 1 },
    Stretch { ..found.stretch, start: number + 1 },
  )
}

// Each part is kept to its round's end and may name nearly every core, so there are only a few.
const max_parts = 32

// `threads` only affects how the work is cut up. The survey is the same for any number.
//
// A tie can end one chain at once while the next takes hours, and threads can't be called back. So
// in a run that may stop, each part has its own thread, and they all pause after a turn of some
// steps. A turn only grows with the steps of a part that's needed, so little of the last is wasted.
pub fn survey(
  cluster: Cluster,
  workload: Workload,
  known: KnownFaults,
  threads: ThreadCount,
) -> Survey {
  claim result.covers(cluster, workload, 0, result.chains) and identical(result.known, known)
  claim ends_audit(result.stretch, workload, workload.chains)

  count = if workload.stops_early { min(threads, max_parts) } else { max_parts }
  var turn = if workload.stops_early { 1 } else { Int.max_value() }
  var total = Survey(cluster, workload, known, 0)
  while total.chains < workload.chains {
    first = total.chains
    size = round_size(workload, first, count)
    var parts = List.filled_by(count, at => {
      (start, end) = (first + part_start(size, count, at), first + part_start(size, count, at + 1))
      Part { survey: Survey(cluster, workload, known, start), start, end }
    })

    for at in 0..count {
      invariant total.covers(cluster, workload, 0, first + part_start(size, count, at))
      invariant not workload.stops_early or has_no_error(total.stretch)
      invariant are_shares(parts, first, size, count)
      invariant every part in parts { part.is_under_way(cluster, workload, known) }

      while not parts[at].is_done(workload) {
        invariant are_shares(parts, first, size, count)
        invariant every part in parts { part.is_under_way(cluster, workload, known) }

        parts = parallel.map(parts, part => part.resumed_for(turn, cluster, workload, known))
        if not parts[at].is_done(workload) { turn += turn / 8 + 1 }
      }

      total.append(parts[at].survey)
      if total.stops(workload) { return total }
    }
  }

  total
}

// The chains from `start` up to `end`, which run in order, or until one of them stops the run.
data Part { survey: Survey, start: Count, end: Count }

spec fn are_shares(parts: [Part], first: Count, size: Count, count: Int) -> Bool {
  count > 0 and parts.size == count and every at, part in parts {
    part.start == first + part_start(size, count, at)
      and part.end == first + part_start(size, count, at + 1)
  }
}

// Its survey has got some way through those chains, and hasn't gone past one that stops the run.
spec fn Part.is_under_way(self, cluster: Cluster, workload: Workload, known: KnownFaults) -> Bool {
  stretch = @survey.stretch
  identical(stretch.job, Job.of(cluster, workload))
    and identical(@survey.known, known)
    and stretch.start == @start
    and stretch.end <= @end
    and ends_audit(stretch, workload, stretch.end)
    and (@survey.is_whole()
      or (stretch.end < @end and (not workload.stops_early or has_no_error(stretch))))
}

fn Part.is_done(self, workload: Workload) -> Bool {
  @survey.is_whole() and (@start + @survey.chains == @end or @survey.stops(workload))
}

// Returns the part after at most that many more steps. It works on a copy, since threads that edit
// neighbors in a list slow each other down.
fn Part.resumed_for(
  self,
  steps: Count,
  cluster: Cluster,
  workload: Workload,
  known: KnownFaults,
) -> Part {
  proved require @is_under_way(cluster, workload, known)
  claim result.is_under_way(cluster, workload, known)
    and result.start == @start
    and result.end == @end

  var part = self, left = steps
  while left > 0 and not part.is_done(workload) {
    invariant part.is_under_way(cluster, workload, known)
      and part.start == @start
      and part.end == @end

    left -= part.survey.run_chain(cluster, workload.chain(@start + part.survey.chains), known, left)
  }

  part
}

// It has no chains yet, and its first will be `start`.
fn Survey.new(cluster: Cluster, workload: Workload, known: KnownFaults, start: Count) -> Survey {
  Survey {
    stretch: proof_only(Stretch { job: Job.of(cluster, workload), start, end: start }),
    known: proof_only(known),
  }
}

fn Survey.stops(self, workload: Workload) -> Bool {
  proved require @is_whole()
  claim result == (workload.stops_early and not has_no_error(@stretch))

  proof suspects_have_erred(self)
  workload.stops_early and not @suspects.is_empty()
}

// Begins or resumes the next chain, and pauses it if it outlasts `max_steps`. Returns how many
// steps it voted on.
fn Survey.run_chain(
  edit self,
  cluster: Cluster,
  chain: Chain,
  known: KnownFaults,
  max_steps: Count,
) -> Count {
  proved require identical(cluster, @stretch.job.cluster) and identical(known, @known)
  proved require @stretch.end < Int.max_value() and chain == @stretch.job.chain(@stretch.end)
  claim identical(@stretch, Stretch { ..old @stretch, end: old @stretch.end + Int(@is_whole()) })
  claim identical(@known, known)

  proof next_chain_joins(@stretch)
  var lockstep = @paused.take() else Lockstep(chain), has_tied = false
  start = lockstep.position
  end = start + min(max_steps, chain.length - start)
  while lockstep.position < end {
    invariant lockstep.is_of(cluster, chain) and start <= lockstep.position <= end and not has_tied
    invariant are_set_against(@suspects, known)
    invariant every core: CoreId {
      history_of(@suspects, core)
        == errors_in(@stretch, core) + chain_errors(cluster, chain, lockstep.position, core)
    }

    errors = lockstep.step(cluster) else {
      proof split_ends_chain(cluster, chain, lockstep.position, chain.length)
      has_tied = true
      break
    }

    add_errors(edit @suspects, errors, known)
  }

  if has_tied {
    prove chain_sum(cluster, chain) == 0
    @splits.add(lockstep.place())
  } else if end == chain.length {
    prove chain_sum(cluster, chain) == lockstep.signature.sum
    @signature = @signature +% lockstep.signature.sum
  } else {
    @paused = lockstep
    return max_steps
  }

  prove @signature == (sum_in(@stretch) + chain_sum(cluster, chain)) % pow2(64)
  @stretch = proof_only(Stretch { ..@stretch, end: chain.number + 1 })
  @chains += 1
  lockstep.position - start + Int(has_tied)
}

fn Survey.append(edit self, later: Survey) {
  proved require later.stretch.follows(@stretch) and identical(later.known, @known)
  proved require @is_whole() and later.is_whole()
  claim identical(@stretch, Stretch { ..old @stretch, end: later.stretch.end })
  claim identical(@known, old @known) and @is_whole()

  proof stretches_join(@stretch, later.stretch)
  @stretch = proof_only(Stretch { ..@stretch, end: later.stretch.end })
  @chains += later.chains
  @signature = @signature +% later.signature
  @splits.append(later.splits)
  append_records(edit @suspects, later.suspects, @known)
}
