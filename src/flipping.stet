// Changes some of the bits in one of a test's operands.
import ./ops { Operation }
import ./trigger { Operand }

pub spec fn with_flip(
  operations: [Operation],
  at: Int,
  operand: Operand,
  bits: u64,
) -> [Operation] {
  Operation { op, a, b } = operations.get(at) else return operations
  operations.with_item_at(
    at,
    if operand is :a { Operation { op, a: a ^ bits, b } } else { Operation { op, a, b: b ^ bits } },
  )
}

pub fn value_of(operation: Operation, operand: Operand) -> u64 {
  match operand {
    :a => operation.a
    :b => operation.b
  }
}

pub fn flipped(operations: [Operation], at: Size, operand: Operand, bits: u64) -> List<Operation> {
  claim result == with_flip(operations, at, operand, bits)

  var changed = copy operations
  match operand {
    :a => changed[at].a ^= bits
    :b => changed[at].b ^= bits
  }

  changed
}
