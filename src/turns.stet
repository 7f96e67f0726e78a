// Surveys a seed's chains up to the first that has an error, for an audit that stops early.
//
// A tie can end one chain at once while the next takes hours, and threads can't be called back. So
// each part of a round has its own thread, and they all pause after a turn of some steps. A turn
// only grows with the steps of a part that's needed, so little of the last is wasted.
import parallel
import ./chain { Count }
import ./cluster { Cluster }
import ./record { KnownFaults }
import ./recording { OpenChain }
import ./sharing { ThreadCount, part_start, round_size }
import ./survey { Survey }
import ./voted { ends_audit, has_no_error }
import ./workload { Workload }

pub fn survey_in_turns(
  cluster: Cluster,
  workload: Workload,
  known: KnownFaults,
  threads: ThreadCount,
) -> Survey {
  proved require workload.stops_early
  claim result.covers(cluster, workload, 0, result.chains) and identical(result.known, known)
  claim ends_audit(result.stretch, workload, workload.chains)

  var total = Survey(cluster, workload, known, 0), turn = 1
  while total.chains < workload.chains {
    first = total.chains
    size = round_size(workload, first, threads)
    var parts = List.filled_by(threads, at => {
      start = first + part_start(size, threads, at)
      Part(cluster, workload, known, start, first + part_start(size, threads, at + 1))
    })

    for at in 0..threads {
      invariant total.covers(cluster, workload, 0, first + part_start(size, threads, at))
      invariant has_no_error(total.stretch)
      invariant are_shares(parts, first, size, threads)
      invariant every part in parts { part.is_under_way(cluster, workload, known) }

      while not parts[at].is_done() {
        invariant are_shares(parts, first, size, threads)
        invariant every part in parts { part.is_under_way(cluster, workload, known) }

        parts = parallel.map(parts, part => part.resumed_for(turn, cluster, workload, known))
        if not parts[at].is_done() { turn += turn / 8 + 1 }
      }

      total.append(parts[at].survey)
      if total.has_error() { return total }
    }
  }

  total
}

// The chains from `start` up to `end`, which run in order, or until one of them has an error. The
// survey has those that have ended, and the next one is open, unless the part is done.
data Part { survey: Survey, open: OpenChain?, start: Count, end: Count }

spec fn are_shares(parts: [Part], first: Count, size: Count, count: Int) -> Bool {
  count > 0 and parts.size == count and every at, part in parts {
    part.start == first + part_start(size, count, at)
      and part.end == first + part_start(size, count, at + 1)
  }
}

// It has got some way through those chains, and hasn't gone past one that has an error.
spec fn Part.is_under_way(self, cluster: Cluster, workload: Workload, known: KnownFaults) -> Bool {
  stretch = @survey.stretch
  @survey.covers(cluster, workload, @start, stretch.end)
    and identical(@survey.known, known)
    and stretch.end <= @end
    and if @open is some(open) {
      stretch.end < @end
        and has_no_error(stretch)
        and open.is_of(cluster, workload.chain(stretch.end), known)
    } else {
      ends_audit(stretch, workload, @end)
    }
}

fn Part.new(
  cluster: Cluster,
  workload: Workload,
  known: KnownFaults,
  start: Count,
  end: Count,
) -> Part {
  require start <= end
  claim result.is_under_way(cluster, workload, known)
    and result.start == start
    and result.end == end

  open: OpenChain? = if start < end { OpenChain(workload.chain(start)) } else { none }
  Part { survey: Survey(cluster, workload, known, start), open, start, end }
}

fn Part.is_done(self) -> Bool { @open is none }

// Returns the part after at most that many more steps. It works on a copy, since threads that edit
// neighbors in a list slow each other down.
fn Part.resumed_for(
  self,
  steps: Count,
  cluster: Cluster,
  workload: Workload,
  known: KnownFaults,
) -> Part {
  proved require workload.stops_early and @is_under_way(cluster, workload, known)
  claim result.is_under_way(cluster, workload, known)
    and result.start == @start
    and result.end == @end

  var part = self, steps_left: Count = steps
  while edit part.open is some(open) {
    invariant part.is_under_way(cluster, workload, known)
      and part.start == @start
      and part.end == @end

    ending = open.resume(edit steps_left, cluster, known) else break
    part.survey.add_chain(ending, open.suspects)
    next = @start + part.survey.chains
    if next == @end or part.survey.has_error() {
      part.open = none
    } else {
      open.start_over(workload.chain(next))
    }
  }

  part
}
