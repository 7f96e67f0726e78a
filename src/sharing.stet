// How a scan or an audit shares out its chains: in rounds, each of which is cut into parts.
import ./chain { Count }
import ./workload { Workload }

pub type ThreadCount = Int where 1 <= it <= 256

// How many chains to share out next. Threads can't be called back once one of them finds a suspect,
// so a run that may stop goes in rounds. Each adds about an eighth to the chains that are done, so
// there are few rounds and little of the last is wasted. Every thread gets as many chains.
pub fn round_size(workload: Workload, done: Count, threads: ThreadCount) -> Count {
  require done < workload.chains

  left = workload.chains - done
  if workload.stops_early { min(left, (done / 8 + 1).round_up(threads)) } else { left }
}

// The first parts each take one of the chains that are left over.
pub fn part_start(chains: Count, count: Int, part: Count) -> Count {
  require 0 < count, part <= count

  chains / count * part + min(part, chains % count)
}
