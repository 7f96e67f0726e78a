// Surveys a seed's chains, which the threads share out.
import parallel
import ./cluster { Cluster }
import ./record { KnownFaults }
import ./sharing { ThreadCount, part_start }
import ./survey { Survey }
import ./turns { survey_in_turns }
import ./voted { ends_audit }
import ./workload { Workload }

// Each part is kept until all are done, and may name nearly every core, so there are only a few.
const max_parts = 32

// `threads` only affects how the work is cut up. The survey is the same for any number.
pub fn survey_chains(
  cluster: Cluster,
  workload: Workload,
  known: KnownFaults,
  threads: ThreadCount,
) -> Survey {
  claim result.covers(cluster, workload, 0, result.chains) and identical(result.known, known)
  claim ends_audit(result.stretch, workload, workload.chains)

  if workload.stops_early {
    survey_in_turns(cluster, workload, known, min(threads, max_parts))
  } else {
    survey_all(cluster, workload, known)
  }
}

fn survey_all(cluster: Cluster, workload: Workload, known: KnownFaults) -> Survey {
  claim result.covers(cluster, workload, 0, workload.chains) and identical(result.known, known)

  parts = parallel.filled_by(max_parts, part => {
    start = part_start(workload.chains, max_parts, part)
    Survey.of(cluster, workload, known, start, part_start(workload.chains, max_parts, part + 1))
  })

  var total = Survey(cluster, workload, known, 0)
  for done, part in parts {
    invariant total.covers(cluster, workload, 0, part_start(workload.chains, max_parts, done))

    total.append(part)
  }

  total
}
