// Votes on every step of a seed's chains, and finds the faults that explain each suspect's errors.
//
// There can be far too many errors to keep. So it surveys the chains with the faults that it knows,
// diagnoses each core's first error that they don't explain, and surveys them again. A new fault
// never takes an explanation away, so that finds the same faults as taking the errors one by one.
//
// A core's first eight may only be other faults striking together, and eight faults have 247 such
// combinations. So from then on it diagnoses the errors with the fewest wrong bits, many at a time.
import parallel
import ./cluster { Cluster }
import ./fault { CoreId }
import ./finding { Finding, explain }
import ./lockstep { Error }
import ./record { KnownFaults, Record, faults_for }
import ./sharing { ThreadCount }
import ./survey { Survey, suspects_have_erred }
import ./surveying { survey_chains }
import ./voted { ends_audit }
import ./workload { Workload }

const max_faults_per_core = 8

// A trial run takes one in this many of the chains.
const trial_divisor = 32

// Each suspect's faults.
pub type Findings = Map<CoreId, List<Finding>>

// The survey is the one that was made with these findings' faults.
pub data Audit { findings: Findings, survey: Survey }

// Each finding's short test gets the core that it's filed under outvoted.
pub spec fn all_blame_their_cores(findings: Findings, cluster: Cluster) -> Bool {
  every core, own in findings {
    every finding in own { finding.blames(cluster, core) }
  }
}

spec fn are_faults_of(known: KnownFaults, findings: Findings) -> Bool {
  every core, own in findings {
    faults_for(known, core) == own.map(finding => finding.fault())
  }
}

// It covers the workload's chains, up to where the run should end.
spec fn is_audit_of(found: Survey, cluster: Cluster, workload: Workload) -> Bool {
  found.covers(cluster, workload, 0, found.chains)
    and ends_audit(found.stretch, workload, workload.chains)
}

pub fn audit(cluster: Cluster, workload: Workload, threads: ThreadCount) -> Audit {
  claim is_audit_of(result.survey, cluster, workload)
  claim are_faults_of(result.survey.known, result.findings)
  claim all_blame_their_cores(result.findings, cluster)

  early = trial_findings(cluster, workload, threads)
  first = find_first_faults(early, cluster, workload, threads)
  ran = workload.cut_to(first.survey.chains)
  listed = listed_by_core(find_narrowest_faults(first, cluster, ran, threads))
  if listed == first.findings { return first }

  // The counts have to be for the listed faults, which may explain more errors or fewer.
  Audit { findings: listed, survey: survey_chains(cluster, ran, faults_in(listed), threads) }
}

// Most faults show in the first chains, and finding them there saves surveying all of the rest.
// But a run that stops early only has errors in its last chain.
fn trial_findings(cluster: Cluster, workload: Workload, threads: ThreadCount) -> Findings {
  claim all_blame_their_cores(result, cluster)

  if workload.stops_early { return Findings() }
  trial = workload.cut_to(workload.chains / trial_divisor)
  find_first_faults(Findings(), cluster, trial, threads).findings
}

// Adds to the earlier findings until each core has eight, or has no error that they don't explain.
fn find_first_faults(
  take earlier: Findings,
  cluster: Cluster,
  workload: Workload,
  threads: ThreadCount,
) -> Audit {
  proved require all_blame_their_cores(earlier, cluster)
  claim is_audit_of(result.survey, cluster, workload)
  claim are_faults_of(result.survey.known, result.findings)
  claim all_blame_their_cores(result.findings, cluster)

  var findings = earlier
  var latest = survey_chains(cluster, workload, faults_in(findings), threads)
  ran = workload.cut_to(latest.chains)  // Only the first survey has to look for where to stop.
  loop {
    errors = errors_to_diagnose(latest)
    if errors.is_empty() { return Audit { findings, survey: latest } }

    add_findings(edit findings, cluster, errors)
    latest = survey_chains(cluster, ran, faults_in(findings), threads)
  }
}

fn errors_to_diagnose(latest: Survey) -> List<Error> {
  latest.suspects.filter_map((_, record) => {
    if record.strikes.size < max_faults_per_core { record.unexplained.first } else { none }
  })
}

// Returns the first findings, and those of the rounds that follow them. In each round, a core's
// very narrowest error settles one more fault for good, so there are at most eight rounds.
fn find_narrowest_faults(
  first: Audit,
  cluster: Cluster,
  ran: Workload,
  threads: ThreadCount,
) -> Findings {
  proved require all_blame_their_cores(first.findings, cluster)
  claim all_blame_their_cores(result, cluster)

  var findings = first.findings
  var cores = diagnose_narrowest(edit findings, first.findings.keys(), cluster, first.survey)
  while not cores.is_empty() {
    latest = survey_chains(cluster, ran, faults_in(findings), threads)
    cores = diagnose_narrowest(edit findings, cores, cluster, latest)
  }

  findings
}

// Does one round for those of the cores that need it, and returns those that may need another.
fn diagnose_narrowest(
  edit findings: Findings,
  cores: [CoreId],
  cluster: Cluster,
  latest: Survey,
) -> List<CoreId> {
  proved require all_blame_their_cores(findings, cluster)
  claim all_blame_their_cores(findings, cluster)

  unfinished = cores.filter(core => needs_more_faults(findings[core], latest.suspects[core]))
  errors = unfinished.flat_map(core => latest.suspects[core].narrowest_unexplained.errors())
  add_findings(edit findings, cluster, errors)

  // The new findings may have settled a core's eighth fault, and then it needs no further survey.
  unfinished.filter(core => needs_more_faults(findings[core], latest.suspects[core]))
}

// A fault isn't settled while it may yet turn out to be others striking together.
fn needs_more_faults(findings: [Finding], record: Record) -> Bool {
  if record.unexplained.count == 0 { return false }

  settled = without_combinations(findings)
    .count(finding => not record.narrowest_unexplained.has_part_of(finding.diagnosed))
  settled < max_faults_per_core
}

fn add_findings(edit findings: Findings, cluster: Cluster, errors: [Error]) {
  proved require all_blame_their_cores(findings, cluster)
  claim all_blame_their_cores(findings, cluster)

  for finding in parallel.map(errors, error => Finding(cluster, error)) {
    findings.get_or_insert(finding.diagnosed.core, []).push(finding)
  }
}

fn listed_by_core(findings: Findings) -> Findings {
  claim every core, own in result {
    every finding in own { findings.get(core) is some(all) and all.has(finding) }
  }

  var listed = Findings()
  for core, own in findings { listed[core] = faults_to_list(own) }
  listed
}

fn faults_to_list(findings: [Finding]) -> List<Finding> {
  claim every finding in result { findings.has(finding) }
  claim result.size <= max_faults_per_core

  var listed = without_combinations(findings)
  listed.sort_by(finding => (finding.diagnosed.place.chain, finding.diagnosed.place.step))
  listed.truncate(max_faults_per_core)
  listed
}

// Leaves out each fault that was only others striking together.
fn without_combinations(findings: [Finding]) -> List<Finding> {
  claim every finding in result { findings.has(finding) }

  faults = findings.map(finding => finding.fault())
  findings.filter(finding => {
    width = finding.diagnosed.wrong_bits.count_ones()
    smaller = faults.filter(fault => fault.flips.count_ones() < width)
    not explain(smaller, finding.diagnosed)
  })
}

fn faults_in(findings: Findings) -> KnownFaults {
  claim are_faults_of(result, findings)

  Map.of_pairs(findings.map((core, own) => (core, own.map(finding => finding.fault()))))
}

// An audit that stops early finds a suspect just when the whole audit does, and its votes are those
// of one that asks for the chains that it ran.
pub proof fn stopping_an_audit_only_shortens_it(
  cluster: Cluster,
  workload: Workload,
  stopped: Survey,
  whole: Survey,
  asked: Survey,
) {
  require not workload.stops_early, is_audit_of(whole, cluster, workload)
  require is_audit_of(stopped, cluster, Workload { ..workload, stops_early: true })
  require is_audit_of(asked, cluster, Workload { ..workload, chains: stopped.chains })

  claim stopped.suspects.is_empty() == whole.suspects.is_empty()
  claim stopped.signature == asked.signature and stopped.splits == asked.splits
  claim every core: CoreId {
    stopped.suspects.get(core)?.errors == asked.suspects.get(core)?.errors
  }

  suspects_have_erred(stopped)
  suspects_have_erred(whole)
}
