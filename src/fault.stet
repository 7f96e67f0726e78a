// A planted fault, and how one is written: "core=5,op=mul,a3=1,b8-15=0,flip=12,after=copy".
import ./ops { Op }
import ./trigger { Operand, Trigger, bit_ranges, parse_bit_range }

pub type CoreId = Int where it >= 0

// When this core does `op` on operands that match the trigger, the result has the bits of `flips`
// wrong. With `after`, that only happens if the core's previous operation was that op.
pub data Fault { core: CoreId, op: Op, trigger: Trigger, flips: u64, after: Op? = none }

// The bits that this fault spoils in one of its op's results.
pub inline fn Fault.damage(self, previous: Op?, a: u64, b: u64) -> u64 {
  if @trigger.matches(a, b) and (@after is none or @after == previous) { @flips } else { 0 }
}

pub Fault is Shown {
  fn text(self) -> Text {
    var terms: List<Text> = ["core={@core}", "op={@op.mnemonic}"]
    if @trigger.bit_count() > 0 { terms.push("{@trigger}") }
    for range in bit_ranges(@flips) { terms.push("flip={range}") }
    if @after is some(op) { terms.push("after={op.mnemonic}") }
    terms.join(",")
  }
}

pub table Mistake | message: Str {
  unknown_term    | "each term is core=N, op=OP, aBITS=0|1, bBITS=0|1, flip=BITS or after=OP"
  bad_core        | "a core is a number, from 0"
  unknown_op      | "there's no such op (--help lists them)"
  bad_bits        | "bits go from 0 to 63, as in 3 or 8-15"
  bad_level       | "an operand's bits are =0 or =1"
  repeated        | "it names something twice"
  incomplete      | "it needs a core, an op and a bit to flip"
}

pub fn Fault.parse(text: Str) -> Fault {
  var core: CoreId? = none, op: Op? = none, after: Op? = none
  var trigger = Trigger {}, flips: u64 = 0
  for term in text.split(',') {
    (key, some(value)) = term.cut('=') else fail Mistake.unknown_term
    match key {
      "core" => set_once(edit core, value.parse_digits(10) else fail Mistake.bad_core)
      "op" => set_once(edit op, Op.parse(value) else fail Mistake.unknown_op)
      "after" => set_once(edit after, Op.parse(value) else fail Mistake.unknown_op)
      "flip" => {
        bits = parse_bit_range(value) else fail Mistake.bad_bits
        if flips & bits != 0 { fail Mistake.repeated }
        flips |= bits
      }
      else => add_condition(edit trigger, key, value)
    }
  }

  (some(faulty_core), some(faulty_op)) = (core, op) else fail Mistake.incomplete
  if flips == 0 { fail Mistake.incomplete }
  Fault { core: faulty_core, op: faulty_op, trigger, flips, after }
}

fn set_once<T>(edit slot: T?, take value: T) {
  if slot is not none { fail Mistake.repeated }
  slot = value
}

fn add_condition(edit trigger: Trigger, key: Str, level: Str) {
  operand = Operand.from_name(key.first_bytes(1)) else fail Mistake.unknown_term
  bits = parse_bit_range(key.trim_prefix(operand.name)) else fail Mistake.bad_bits
  if level != "0" and level != "1" { fail Mistake.bad_level }
  if trigger.names_any(operand, bits) { fail Mistake.repeated }
  trigger.add(operand, bits, level == "1")
}
