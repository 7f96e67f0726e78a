// For each op and each bit, the first error with the fewest wrong bits that has that bit wrong. If
// just one fault flips that bit, and it ever strikes alone, that's the first time that it did.
import ./lockstep { Error }
import ./ops { Op }

// Each op has at most 64, in order of width and then of place.
pub type Narrowest { by_op: Map<Op, List<Error>> }

pub fn Narrowest.new() -> Narrowest { Narrowest { by_op: Map() } }

pub fn Narrowest.errors(self) -> List<Error> { @by_op.values().flatten() }

// Errors of the same width have to be added in order of place.
pub fn Narrowest.add(edit self, error: Error) {
  edit kept = @by_op.get_or_insert(error.operation.op, [])
  at = kept.partition_point(each => each.wrong_bits.count_ones() <= error.wrong_bits.count_ones())
  if not has_new_bit(error, kept[..at]) { return }

  wider = kept.split_off(at)
  kept.push(error)
  for each in wider {
    if has_new_bit(each, kept) { kept.push(each) }
  }
}

pub fn Narrowest.append(edit self, later: Narrowest) {
  for error in later.errors() { @add(error) }
}

// One of them has the error's op, and only some of its wrong bits.
pub fn Narrowest.has_part_of(self, error: Error) -> Bool {
  kept = @by_op.get(error.operation.op) else return false
  kept.any(each => each.wrong_bits != error.wrong_bits and each.wrong_bits & ~error.wrong_bits == 0)
}

fn has_new_bit(error: Error, others: [Error]) -> Bool {
  var new_bits = error.wrong_bits
  for other in others { new_bits &= ~other.wrong_bits }
  new_bits != 0
}
