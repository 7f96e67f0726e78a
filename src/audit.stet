// Votes on every step of a seed's chains, and finds the faults that explain each suspect's errors.
//
// There can be far too many errors to keep. So it surveys the chains with the faults that it knows,
// diagnoses each core's first error that they don't explain, and surveys them again. A new fault
// never takes an explanation away, so that finds the same faults as taking the errors one by one.
import parallel
import ./cluster { Cluster }
import ./fault { CoreId }
import ./finding { Finding, explain }
import ./lockstep { Error }
import ./scan { ThreadCount }
import ./survey { KnownFaults, Survey, faults_for, survey }
import ./tally { Workload }

const max_faults_per_core = 8

// Each suspect's, in the order found.
pub type Findings = Map<CoreId, List<Finding>>

// The survey is the one that was made with these findings' faults.
pub data Audit { findings: Findings, survey: Survey }

// Each finding's short test gets the core that it's filed under outvoted.
pub spec fn all_blame_their_cores(findings: Findings, cluster: Cluster) -> Bool {
  every core, own in findings {
    every finding in own { finding.blames(cluster, core) }
  }
}

spec fn are_faults_of(known: KnownFaults, findings: Findings) -> Bool {
  every core, own in findings { faults_for(known, core) == own.map(finding => finding.fault) }
}

pub fn audit(cluster: Cluster, workload: Workload, threads: ThreadCount) -> Audit {
  claim result.survey.covers(cluster, workload, 0, result.survey.chains)
  claim workload.stops_early or result.survey.chains == workload.chains
  claim are_faults_of(result.survey.known, result.findings)
  claim all_blame_their_cores(result.findings, cluster)

  var findings = Findings()

  // Most faults show in the first chains, and finding them there saves surveying all of the rest.
  // But a run that stops early only has errors in its last chain.
  if not workload.stops_early {
    _ = find_faults(edit findings, cluster, workload.cut_to(workload.chains / 32), threads)
  }

  last_survey = find_faults(edit findings, cluster, workload, threads)

  var listed = Findings()
  for core, own in findings { listed[core] = without_combinations(own) }
  if listed == findings { return Audit { findings, survey: last_survey } }

  // A fault that's left out may have been the only one to explain some errors.
  ran = workload.cut_to(last_survey.chains)
  Audit { findings: listed, survey: survey(cluster, ran, faults_in(listed), threads) }
}

// Adds to the findings until a survey has nothing more to diagnose, and returns that survey.
fn find_faults(
  edit findings: Findings,
  cluster: Cluster,
  workload: Workload,
  threads: ThreadCount,
) -> Survey {
  proved require all_blame_their_cores(findings, cluster)
  claim all_blame_their_cores(findings, cluster)
  claim result.covers(cluster, workload, 0, result.chains) and are_faults_of(result.known, findings)
  claim workload.stops_early or result.chains == workload.chains

  var latest = survey(cluster, workload, faults_in(findings), threads)
  ran = workload.cut_to(latest.chains)  // Only the first survey has to look for where to stop.
  loop {
    errors = errors_to_diagnose(latest)
    if errors.is_empty() { return latest }

    for finding in parallel.map(errors, error => Finding(cluster, error)) {
      findings.get_or_insert(finding.diagnosed.core, []).push(finding)
    }

    latest = survey(cluster, ran, faults_in(findings), threads)
  }
}

fn errors_to_diagnose(latest: Survey) -> List<Error> {
  latest.suspects.filter_map((_, record) => {
    if record.strikes.size < max_faults_per_core { record.unexplained.first } else { none }
  })
}

// Leaves out each fault that was only others striking together.
fn without_combinations(findings: [Finding]) -> List<Finding> {
  claim every finding in result { findings.has(finding) }

  faults = findings.map(finding => finding.fault)
  findings.filter(finding => {
    smaller = faults.filter(fault => fault.flips.count_ones() < finding.fault.flips.count_ones())
    not explain(smaller, finding.diagnosed)
  })
}

fn faults_in(findings: Findings) -> KnownFaults {
  claim are_faults_of(result, findings)

  Map.of_pairs(findings.map((core, own) => (core, own.map(finding => finding.fault))))
}
