// Compares the cores on all of a seed's chains, which the threads share out.
import parallel
import ./blame { all_signatures, most_are_right, right_majority_wins }
import ./chain { Chain }
import ./cluster { Cluster }
import ./fault { CoreId }
import ./model { healthy_signature }
import ./sharing { ThreadCount, part_start, round_size }
import ./tally { Tally, ends_scan, has_no_loser, suspects_have_lost, winner_in }
import ./vote { votes_for }
import ./workload { Workload }

// `threads` only affects how the work is cut up. The tally is the same for any number.
pub fn scan(cluster: Cluster, workload: Workload, threads: ThreadCount) -> Tally {
  claim result.covers(cluster, workload, 0, result.chains)
  claim ends_scan(result.stretch, workload, workload.chains)

  count = part_count(cluster.size, threads)
  var tally = Tally.of(cluster, workload, 0, 0)
  while tally.chains < workload.chains {
    first = tally.chains
    size = round_size(workload, first, threads)
    parts = parallel.filled_by(count, part => {
      start = first + part_start(size, count, part)
      Tally.of(cluster, workload, start, first + part_start(size, count, part + 1))
    })

    for done, part in parts {
      invariant tally.covers(cluster, workload, 0, first + part_start(size, count, done))
      invariant not workload.stops_early or has_no_loser(tally.stretch)

      tally.append(part)
      if tally.stops(workload) { return tally }
    }
  }

  tally
}

// Many parts keep every thread busy to the end. But each part's tally is kept until then, and may
// name nearly every core, so a large cluster gets only a few parts for each thread.
fn part_count(core_count: Size, threads: ThreadCount) -> Int {
  claim result >= threads
  claim result <= 4 * threads or result * core_count <= 16_384

  max(4 * threads, 16_384 / max(core_count, 64))
}

// While most cores are right on every chain, the suspects are just the cores that were ever wrong,
// no vote is split, and the signature is one that depends on the workload alone.
pub proof fn right_majorities_decide(cluster: Cluster, workload: Workload, tally: Tally) {
  require tally.covers(cluster, workload, 0, workload.chains)
  require every number in 0..workload.chains { most_are_right(cluster, workload.chain(number)) }

  claim every id in 0..cluster.size {
    tally.suspects.has(id) == any number in 0..workload.chains {
      cluster.signature_of(id, workload.chain(number)) != healthy_signature(workload.chain(number))
    }
  }

  claim tally.splits.count == 0 and tally.splits.first is none
  claim tally.signature
    == range_list(0, workload.chains).sum(number => healthy_signature(workload.chain(number)).sum)
      % pow2(64)

  prove every number in 0..workload.chains {
    winner_in(tally.stretch.job, number) == healthy_signature(workload.chain(number))
  } by {
    right_majority_wins(cluster, workload.chain(number))
  }
}

pub spec fn sound_count(cluster: Cluster) -> Int {
  range_list(0, cluster.size).count(id => cluster.faults_of(id).is_empty())
}

// While most cores have no fault, none of those is ever named, whatever the rest do.
pub proof fn sound_cores_are_safe(cluster: Cluster, workload: Workload, tally: Tally) {
  require tally.covers(cluster, workload, 0, workload.chains)
  require 2 * sound_count(cluster) > cluster.size

  claim every id, _ in tally.suspects { id < cluster.size and not cluster.faults_of(id).is_empty() }

  prove every id, suspect in tally.suspects {
    suspect.first.holds_in(cluster) and suspect.first.suspect == id
  }

  prove every id, _ in tally.suspects { id < cluster.size and cluster.size >= 3 }

  if cluster.size >= 3 {
    prove every number in 0..workload.chains {
      most_are_right(cluster, workload.chain(number))
    } by {
      sound_cores_are_right(cluster, workload.chain(number))
    }

    right_majorities_decide(cluster, workload, tally)
  }
}

proof fn sound_cores_are_right(cluster: Cluster, chain: Chain) {
  claim sound_count(cluster) <= votes_for(all_signatures(cluster, chain), healthy_signature(chain))

  signatures = all_signatures(cluster, chain)
  prove every n in 0..=cluster.size {
    range_list(0, n).count(id => cluster.faults_of(id).is_empty())
      <= votes_for(signatures[..n], healthy_signature(chain))
  }
}

// However the chains were shared out, there's only one tally that they can add up to.
pub proof fn tally_is_unique(one: Tally, other: Tally) {
  require identical(one.stretch, other.stretch)

  claim one.signature == other.signature and one.splits == other.splits
  claim every id: CoreId { one.suspects.get(id) == other.suspects.get(id) }
}

pub proof fn threads_change_nothing(
  cluster: Cluster,
  workload: Workload,
  few: ThreadCount,
  many: ThreadCount,
) {
  spec one = scan(cluster, workload, few)
  spec other = scan(cluster, workload, many)
  claim one.chains == other.chains
  claim one.signature == other.signature and one.splits == other.splits
  claim every id: CoreId { one.suspects.get(id) == other.suspects.get(id) }

  tally_is_unique(one, other)  // Both end with the same chain.
}

// A scan that stops early finds a suspect just when the whole scan does, and its tally is that of
// one that asks for the chains that it ran.
pub proof fn stopping_a_scan_only_shortens_it(
  cluster: Cluster,
  workload: Workload,
  few: ThreadCount,
  many: ThreadCount,
) {
  require not workload.stops_early

  spec stopped = scan(cluster, Workload { ..workload, stops_early: true }, few)
  spec whole = scan(cluster, workload, many)
  spec asked = scan(cluster, Workload { ..workload, chains: stopped.chains }, many)
  claim stopped.suspects.is_empty() == whole.suspects.is_empty()
  claim stopped.signature == asked.signature and stopped.splits == asked.splits
  claim every id: CoreId { stopped.suspects.get(id) == asked.suspects.get(id) }

  suspects_have_lost(stopped)
  suspects_have_lost(whole)
  tally_is_unique(stopped, asked)  // Both cover the chains that ran.
}

// However many chains it covers, a tally has at most one suspect for each core, with four
// witnesses.
pub proof fn tally_is_small(tally: Tally) {
  claim tally.suspects.size <= tally.stretch.job.cluster.size
  claim every _, suspect in tally.suspects { suspect.first.witnesses.size <= 4 }

  prove every id, suspect in tally.suspects {
    suspect.first.holds_in(tally.stretch.job.cluster) and suspect.first.suspect == id
  }

  pigeonhole_in_range(tally.suspects.keys(), id => id, 0, tally.stretch.job.cluster.size)
}
