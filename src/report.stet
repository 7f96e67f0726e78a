// The words and layout of what the commands print.
import ./chain { Count }
import ./fault { CoreId }
import ./ops { Operation }
import ./scan { Suspect, Tally, Workload }
import ./signature { Signature }

fn word(value: u64) -> Text { value.hex(16) }

pub const listing_heading =
  "  step  op       a                 b                 " + "result            signature"

pub fn listing_row(
  position: Count,
  operation: Operation,
  answer: u64,
  signature: Signature,
) -> Text {
  words = [operation.a, operation.b, answer, signature].map(word).join("  ")
  "{"{position}".pad_start(6)}  {operation.op.mnemonic.pad_end(7)}  {words}"
}

pub fn workload_line(core_count: Size, workload: Workload) -> Text {
  "{core_count.with_noun("core", "cores")} each ran {workload.chains.with_noun("chain", "chains")} "
    + "of {workload.steps.with_noun("operation", "operations")}, from seed {workload.seed}."
}

// A chain that had no winner leaves a hole in the signature, which then isn't shown.
pub fn outcome_line(tally: Tally) -> Text {
  if tally.splits is some(splits) {
    "The cores disagreed with no winner on {splits.count.with_noun("chain", "chains")}, "
      + "first on chain {splits.first_chain}. Nobody is blamed for that."
  } else if tally.suspects.is_empty() {
    "All agree on signature {word(tally.signature)}."
  } else {
    "Found {tally.suspects.size.with_noun("suspect", "suspects")}. "
      + "The cores that won the votes give signature {word(tally.signature)}."
  }
}

pub fn suspect_lines(suspect: Suspect, step: Count) -> List<Text> {
  blame = suspect.first
  [
    "Suspect: core {blame.suspect}",
    field("outvoted", "on {suspect.chains_lost.with_noun("chain", "chains")}"),
    field("first error", "chain {blame.chain.number}, step {step}"),
    field("witnesses", core_list(blame.witnesses)),
  ]
}

fn field(name: Str, value: Str) -> Text { "  {name.pad_end(12)} {value}" }

fn core_list(ids: [CoreId]) -> Text { "cores {ids.map(id => "{id}").join(", ")}" }
