// The work that a scan or an audit is asked to do.
import ./chain { Chain, Count }
import ./cluster { Cluster }

pub data Workload {
  seed: u64,
  chains: Count,
  steps: Count,
  // The run ends with the first chain in which a core is outvoted, so `chains` is only a limit.
  stops_early: Bool = false,
}

pub fn Workload.chain(self, number: Count) -> Chain { Chain(@seed, number, @steps) }

// The workload that asks for just that many chains, and runs them all.
pub fn Workload.cut_to(self, chains: Count) -> Workload {
  Workload { seed: @seed, chains, steps: @steps }
}

// These two only say what a tally or a survey is about, for its claims. They leave out how many
// chains were asked for, since that changes no vote.
pub data Job { cluster: Cluster, seed: u64, steps: Count }
pub data Stretch { job: Job, start: Count, end: Count }

pub spec fn Job.of(cluster: Cluster, workload: Workload) -> Job {
  Job { cluster, seed: workload.seed, steps: workload.steps }
}

pub spec fn Job.chain(self, number: Count) -> Chain { Chain(@seed, number, @steps) }

pub spec fn Stretch.follows(self, earlier: Stretch) -> Bool {
  identical(@job, earlier.job)
    and earlier.start <= earlier.end
    and earlier.end == @start
    and @start <= @end
}

pub spec fn Stretch.joined(self, later: Stretch) -> Stretch { Stretch { ..self, end: later.end } }

pub spec fn Stretch.next_chain(self) -> Stretch {
  require @end < Int.max_value()

  Stretch { job: @job, start: @end, end: @end + 1 }
}
