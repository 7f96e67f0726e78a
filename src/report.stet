// The words and layout of what the commands print.
import ./chain { Count }
import ./ops { Operation }
import ./signature { Signature }

fn word(value: u64) -> Text { value.hex(16) }

pub const listing_heading =
  "  step  op       a                 b                 " + "result            signature"

pub fn listing_row(
  position: Count,
  operation: Operation,
  answer: u64,
  signature: Signature,
) -> Text {
  words = [operation.a, operation.b, answer, signature].map(word).join("  ")
  "{"{position}".pad_start(6)}  {operation.op.mnemonic.pad_end(7)}  {words}"
}
