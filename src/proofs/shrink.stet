// Lemmas for shrinking.
part of shrink

proof fn clearing_lightens(operations: [Operation], at: Size, operand: Operand, bits: u64) {
  require at < operations.size

  spec value = if operand is :a { operations[at].a } else { operations[at].b }
  claim if value & bits != 0 {
    weight(with_flip(operations, at, operand, value & bits)) < weight(operations)
  }

  prove value & bits == 0 or value ^ (value & bits) < value by bits
}

spec fn right_result(operations: [Operation]) -> u64 {
  last = operations.last() else return 0
  last.op.compute(last.a, last.b)
}

spec fn last_damage(fault: Fault, suspect: Core, operations: [Operation]) -> u64 {
  last = operations.last() else return 0
  previous: Op? = if operations.size > 1 {
    operations[operations.size - 2].op
  } else {
    suspect.last_op()
  }

  if last.op == fault.op { fault.damage(previous, last.a, last.b) } else { 0 }
}

proof fn one_fault_decides(panel: Panel, fault: Fault, operations: [Operation]) {
  require has_one_fault(panel, fault), operations.size > 0

  spec right = right_result(operations)
  spec damage = last_damage(fault, panel.suspect, operations)
  claim every witness in panel.witnesses { witness.last_result(operations) == right }
  claim panel.suspect.last_result(operations) == right ^ damage
  claim panel.error_in(operations) == damage

  unanimous_witnesses_win(panel, operations, right)
}

proof fn flip_breaks_match(pattern: Pattern, word: u64, position: Bit) {
  require word & pattern.mask == pattern.values

  claim ((word ^ (u64(1) << position)) & pattern.mask == pattern.values)
    == not has_bit(pattern.mask, position)
  claim if has_bit(pattern.mask, position) {
    has_bit(word, position) == has_bit(pattern.values, position)
  }
}

proof fn other_bits_keep_match(pattern: Pattern, mask: u64, word: u64) {
  require every position in 0..64 { has_bit(mask, position) == has_bit(pattern.mask, position) }

  claim (word ^ ~mask) & pattern.mask == word & pattern.mask
}

proof fn bit_is_all_or_nothing(word: u64, position: Bit) {
  claim word & (u64(1) << position) == 0 or word & (u64(1) << position) == u64(1) << position
}
