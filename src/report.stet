// The words and layout of what the commands print.
import ./chain { Count }
import ./diagnose { Diagnosis }
import ./fault { CoreId }
import ./finding { Finding }
import ./lockstep { Place }
import ./ops { Operation }
import ./record { Record }
import ./sightings { Sightings }
import ./signature { Signature }
import ./survey { Survey }
import ./tally { Suspect, Tally }
import ./trigger { bit_ranges }
import ./vote { Verdict }
import ./workload { Workload }

fn word(value: u64) -> Text { value.hex(16) }

pub const listing_heading =
  "  step  op       a                 b                 " + "result            signature"

pub fn listing_row(
  position: Count,
  operation: Operation,
  answer: u64,
  signature: Signature,
) -> Text {
  words = [operation.a, operation.b, answer, signature.sum].map(word).join("  ")
  "{"{position}".pad_start(6)}  {operation.op.mnemonic.pad_end(7)}  {words}"
}

pub fn workload_line(core_count: Size, workload: Workload) -> Text {
  "{core_count.with_noun("core", "cores")} each ran {workload.chains.with_noun("chain", "chains")} "
    + "of {workload.steps.with_noun("operation", "operations")}, from seed {workload.seed}."
}

// What a scan or an audit found, in the terms that they share. A split is given by where it was.
pub data Summary { chains: Count, suspects: Size, signature: u64, splits: Sightings<Text> }

pub fn Summary.of_scan(tally: Tally) -> Summary {
  splits = tally.splits.map(number => "chain {number}")
  Summary {
    chains: tally.chains,
    suspects: tally.suspects.size,
    signature: tally.signature,
    splits,
  }
}

pub fn Summary.of_audit(survey: Survey) -> Summary {
  splits = survey.splits.map(place_text)
  Summary {
    chains: survey.chains,
    suspects: survey.suspects.size,
    signature: survey.signature,
    splits,
  }
}

// A chain that had no winner leaves a hole in the signature, which then isn't shown.
pub fn outcome_line(summary: Summary) -> Text {
  Summary { suspects, signature, splits, .. } = summary
  if splits.first is some(first) {
    return "The cores disagreed with no winner on {splits.count.with_noun("chain", "chains")}, "
      + "first on {first}. Nobody is blamed for that."
  }

  if suspects == 0 { return "All agree on signature {word(signature)}." }

  "Found {suspects.with_noun("suspect", "suspects")}. "
    + "The cores that won the votes give signature {word(signature)}."
}

pub fn stopped_line(chains_left: Count) -> Text {
  "Stopped early, with {chains_left.with_noun("chain", "chains")} not run."
}

pub fn warning_line(suspects: Size, core_count: Size) -> Text {
  "Warning: {suspects.with_commas()} of {core_count.with_commas()} cores are suspects, "
    + "so a wrong answer may have won a vote."
}

pub fn suspect_lines(suspect: Suspect, diagnosis: Diagnosis?) -> List<Text> {
  blame = suspect.first
  var lines: List<Text> = [
    "Suspect: core {blame.suspect}",
    field("outvoted", "on {suspect.chains_lost.with_noun("chain", "chains")}"),
    field("witnesses", core_list(blame.witnesses)),
  ]

  if diagnosis is some(found) {
    lines.push(field("first error", "chain {blame.chain.number}, step {found.step}"))
    winner = "the witnesses' 0x{found.test.agreed_answer.hex(1)}"
    lines.append(diagnosis_lines(found, winner))
  } else {
    lines.push(field("first error", "chain {blame.chain.number}"))
    lines.push(field("short test", "none, since the error didn't repeat outside its chain"))
  }

  lines
}

fn diagnosis_lines(diagnosis: Diagnosis, winner: Str) -> List<Text> {
  Diagnosis { test, trigger, needs_caution, .. } = diagnosis
  latest_first = test.operations.reversed().map(operation => operation.op.mnemonic)
  var lines: List<Text> = [
    field("operation", latest_first.join(", right after ")),
    field("trigger", if trigger.bit_count() > 0 { "{trigger}" } else { "no single bit matters" }),
  ]

  if needs_caution {
    lines.push(field("caution", "the trigger is too broad, so this may be several faults"))
  }

  lines + [
    field("wrong bits", bit_ranges(test.wrong_bits()).join(",")),
    field("short test", test.operations.map(operation => "{operation}").join(" ")),
    field("its result", "0x{test.suspect_answer.hex(1)}, against {winner}"),
  ]
}

pub fn audit_suspect_lines(core: CoreId, record: Record, findings: [Finding]) -> List<Text> {
  var lines: List<Text> = ["Suspect: core {core}", field("outvoted", "on {steps(record.errors)}")]
  if record.unexplained.count > 0 {
    lines.push(field("unexplained", steps(record.unexplained.count)))
  }

  for at, finding in findings {
    lines.append(["", "Fault {at + 1} of core {core}"])
    lines.append(finding_lines(finding, record.strikes[at]))
  }

  lines
}

fn finding_lines(finding: Finding, strikes: Sightings<Place>) -> List<Text> {
  first = strikes.first else panic("a fault should fit the error that was diagnosed")
  answer = finding.diagnosis.test.agreed_answer
  winner = "0x{answer.hex(1)} from {finding.votes.with_noun("core", "cores")}"
  var lines: List<Text> = [
    field("struck", "on {steps(strikes.count)}"),
    field("first error", place_text(first)),
  ]

  lines.append(diagnosis_lines(finding.diagnosis, winner))
  lines
}

// After a split vote, it lists every core's answer.
pub fn replay_lines(answers: [u64], verdict: Verdict<u64>) -> List<Text> {
  var lines: List<Text> = match verdict {
    :agreed(winner) => {
      [
        "{answers.count(answer => answer == winner)} of {answers.size} cores give 0x{winner.hex(1)}.",
      ]
    }
    :split => ["The cores disagree with no winner, so nobody is blamed."]
  }

  for id, answer in answers {
    if verdict != :agreed(answer) { lines.push("Core {id} gives 0x{answer.hex(1)}.") }
  }

  lines
}

fn field(name: Str, value: Str) -> Text { "  {name.pad_end(12)} {value}" }

fn steps(count: Count) -> Text { count.with_noun("step", "steps") }

fn place_text(place: Place) -> Text { "chain {place.chain}, step {place.step}" }

fn core_list(ids: [CoreId]) -> Text { "cores {ids.map(id => "{id}").join(", ")}" }
