// corefinder: finds a simulated core that quietly miscalculates.
import cli
import cores
import io
import parallel
import system
import ./audit { Audit, audit }
import ./chain { Chain, Count }
import ./cluster { Cluster, NoSuchCore }
import ./core { Core, Run }
import ./diagnose { diagnose }
import ./fault { Fault }
import ./ops { Operation }
import ./planting { random_faults }
import ./report { Summary }
import ./scan { scan }
import ./vote { vote }
import ./warning { needs_warning }
import ./workload { Workload }

// Finds a simulated core that quietly miscalculates.
// A FAULT is like core=5,op=mul,a3=1,b8-15=0,flip=12, and may have after=OP too.
// The ops are add sub mul mulh div and or xor rotl copy copylo copyrev.
type Command =
  | scan(RunOptions)   // compare the cores, and name any that are outvoted
  | audit(RunOptions)  // vote on every step, and list each suspect's faults
  // run a short test, such as mul:0x8:0x0, on every core
  | replay(operations: TestWords, ReplayOptions)
  | list(ListOptions)  // print a chain's operations, with a healthy core's results

type Positive = Int where it >= 1
type CoreCount = Int where 2 <= it <= 1 << 32

data RunOptions {
  cores: CoreCount = 8,       // how many cores to simulate
  faults: List<Text>,         // plant this fault
  plant: Count = 0,           // plant a random fault in this many cores
  seed: u64 = 1,              // chooses the operations and the random faults
  chains: Positive = 1000,    // how many chains each core runs, or the most with --stop
  steps: Positive = 100_000,  // how many operations a chain has
  stop: Bool,                 // end after the first chain in which a core is outvoted
  threads: Positive?,         // use at most this many real threads
} where plant <= cores, "--plant is above --cores"

type TestWords = List<Text> where it.size > 0

data ReplayOptions {
  cores: CoreCount = 8,  // how many cores to simulate
  faults: List<Text>,    // plant this fault
}

data ListOptions {
  seed: u64 = 1,      // chooses the operations
  chain: Count = 0,   // which of the seed's chains
  steps: Count = 20,  // how many operations to print
}

Command is cli.Cli
RunOptions is cli.Cli { faults as "-f --fault FAULT" }
ReplayOptions is cli.Cli { faults as "-f --fault FAULT" }

const usage_exit_code: u8 = 2
const lost_output_exit_code: u8 = 101
const closed_pipe_exit_code: u8 = 141

table exit_code(is_anyone_blamed: Bool, is_any_vote_split: Bool) -> u8 {
  true  | _     => 1
  false | true  => 3
  false | false => 0
}

fn exit_code_for(summary: Summary) -> u8 {
  exit_code(summary.suspects > 0, summary.splits.count > 0)
}

type UsageError { message: Text }

fn parse_faults(texts: [Text]) -> List<Fault> {
  texts.map(text => {
    Fault.parse(text) catch mistake {
      fail UsageError { message: "--fault {text}: {mistake.message}" }
    }
  })
}

fn make_cluster(size: CoreCount, faults: [Fault]) -> Cluster {
  Cluster(size, faults) catch NoSuchCore { core } {
    fail UsageError { message: "there's no core {core}: they go from 0 to {size - 1}" }
  }
}

spec fn RunOptions.workload(self) -> Workload {
  Workload { seed: @seed, chains: @chains, steps: @steps, stops_early: @stop }
}

// Plants the faults, says which were made up, and limits the threads.
fn set_up(options: RunOptions) -> (Cluster, Workload) {
  claim if succeeds {
    result.0.size == options.cores and result.1 == options.workload()
  }

  planted = random_faults(options.seed, options.cores, options.plant)
  cluster = make_cluster(options.cores, parse_faults(options.faults) + planted)
  for fault in planted { Console.print("Planted --fault {fault}") }
  if options.threads is some(threads) { cores.at_most(threads) }

  RunOptions { seed, chains, steps, stop, .. } = options
  (cluster, Workload { seed, chains, steps, stops_early: stop })
}

fn print_summary(core_count: Size, workload: Workload, summary: Summary) {
  Summary { chains, suspects, .. } = summary
  Console.print(report.workload_line(core_count, workload.cut_to(chains)))
  Console.print(report.outcome_line(summary))
  if chains < workload.chains { Console.print(report.stopped_line(workload.chains - chains)) }
  if needs_warning(suspects, core_count) {
    Console.print(report.warning_line(suspects, core_count))
  }
}

fn run_scan(options: RunOptions) -> u8 {
  // Each suspect that's reported is the tally's, and comes with its own diagnosis.
  claim before report.suspect_lines(suspect, diagnosis) {
    any scan(cluster, _, _) returned tally {
      tally.suspects.get(suspect.first.suspect) == suspect
        and diagnosis == diagnose(cluster, suspect.first)
    }
  }

  // The scan is the one that was asked for, and the exit code says what it found.
  claim if succeeds {
    any scan(cluster, workload, _) returned tally {
      cluster.size == options.cores
        and workload == options.workload()
        and report.suspect_lines.calls.size == tally.suspects.size
        and (report.warning_line called) == (2 * tally.suspects.size >= cluster.size)
        and (result == 1) == (tally.suspects.size > 0)
        and (result == 0) == (tally.suspects.size == 0 and tally.splits.count == 0)
    }
  }

  (cluster, workload) = set_up(options)
  tally = scan(cluster, workload, cores.count())
  summary = Summary.of_scan(tally)
  print_summary(cluster.size, workload, summary)

  suspects = tally.suspects_in_order()
  diagnoses = parallel.map(suspects, suspect => diagnose(cluster, suspect.first))
  for at, suspect in suspects {
    invariant report.suspect_lines.calls.size == at

    Console.print("\n" + report.suspect_lines(suspect, diagnoses[at]).join("\n"))
  }

  exit_code_for(summary)
}

fn run_audit(options: RunOptions) -> u8 {
  // Each suspect that's reported is the audit's, and comes with its own record and findings.
  claim before report.audit_suspect_lines(core, record, own) {
    any audit(_, _, _) returned found {
      found.survey.suspects.get(core) == record
        and found.findings.get(core) is some(listed)
        and listed == own
    }
  }

  // The audit is the one that was asked for, and the exit code says what it found.
  claim if succeeds {
    any audit(cluster, workload, _) returned found {
      cluster.size == options.cores
        and workload == options.workload()
        and report.audit_suspect_lines.calls.size == found.survey.suspects.size
        and (report.warning_line called) == (2 * found.survey.suspects.size >= cluster.size)
        and (result == 1) == (found.survey.suspects.size > 0)
        and (result == 0) == (found.survey.suspects.size == 0 and found.survey.splits.count == 0)
    }
  }

  (cluster, workload) = set_up(options)
  Audit { findings, survey } = audit(cluster, workload, cores.count())
  summary = Summary.of_audit(survey)
  print_summary(cluster.size, workload, summary)
  for at, core in survey.suspects.keys().sorted() {
    invariant report.audit_suspect_lines.calls.size == at

    lines = report.audit_suspect_lines(core, survey.suspects[core], findings[core])
    Console.print("\n" + lines.join("\n"))
  }

  exit_code_for(summary)
}

fn run_replay(words: TestWords, options: ReplayOptions) -> u8 {
  cluster = make_cluster(options.cores, parse_faults(options.faults))
  operations = words.map(word => {
    Operation.parse(word) else fail UsageError { message: "{word} isn't OP:A:B, as in mul:0x8:0" }
  })

  answers = cluster.replay(operations)
  verdict = vote(answers)
  for line in report.replay_lines(answers, verdict) { Console.print(line) }
  exit_code(answers.any(answer => verdict.blames(answer)), verdict is :split)
}

fn run_list(options: ListOptions) -> u8 {
  var run = Run(Core.healthy(), Chain(options.seed, options.chain, options.steps))
  Console.print(report.listing_heading)
  for position in 0..options.steps {
    (operation, answer) = run.step()
    Console.print(report.listing_row(position, operation, answer, run.signature))
  }

  0
}

fn dispatch(command: Command) -> u8 {
  match command {
    :scan(options) => run_scan(options)
    :audit(options) => run_audit(options)
    :replay(words, options) => run_replay(words, options)
    :list(options) => run_list(options)
  }
}

fn run_command_line() -> u8 {
  command = cli.read<Command>("corefinder") catch e { return cli.report(e) }
  dispatch(command) catch UsageError { message } {
    io.report(usage_exit_code, "corefinder: {system.unquoted_line(message)}")
  }
}

fn main() -> u8 {
  // Whatever a command found, it exits with 101 unless all that it printed was written, or the
  // reader of its pipe has gone.
  claim after Console.print(_) returned _ {
    Stdout.flush returned :done or Stdout.flush returned :failed(:closed) or result == 101
  }

  // Otherwise, the exit code is the command's.
  claim run_command_line.calls.size == 1
  claim after run_command_line() returned found {
    Stdout.flush returned :failed(_) or result == found
  }

  code = run_command_line()

  // The runtime would only report lost output in place of an exit code of 0.
  match Stdout.flush() {
    :done => code
    :failed(:closed) => closed_pipe_exit_code
    :failed(_) =>
      io.report(lost_output_exit_code, "The program couldn't write its standard output.")
  }
}
