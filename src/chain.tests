// The operations that a healthy core sees.
fn operations(chain: Chain) -> List<Operation> {
  var registers = chain.first_registers(), seen = List<Operation>()
  for position in 0..chain.length {
    step = chain.step(position)
    operation = step.operation(registers)
    registers[step.target] = operation.op.compute(operation.a, operation.b)
    seen.push(operation)
  }

  seen
}

test "a longer chain begins with the same operations" (seed: u64, number: Count, length: u8) {
  expect operations(Chain(seed, number, 300))[..length] == operations(Chain(seed, number, length))
}

test "neighboring seeds don't share chains" {
  var keys = Set<u64>()
  for seed in 0..30 {
    for number in 0..30 { keys.add(Chain(u64(seed), number, 1).key) }
  }

  expect keys.size == 900
}

test "late in a chain, every op still sees each operand bit both ways" {
  late = copy operations(Chain(each(0, 1, u64.max_value()), 0, 12_000))[6000..]
  for op in Op.all {
    uses_of_op = late.filter(operation => operation.op == op)
    expect 400 < uses_of_op.size < 600
    for bit in 0..64 {
      expect 100 < uses_of_op.count(operation => (operation.a >> bit) & 1 == 1) < 400
      expect 100 < uses_of_op.count(operation => (operation.b >> bit) & 1 == 1) < 400
    }
  }
}

test "edge values come up" {
  seen = operations(Chain(1, 0, 12_000))
  for edge in [0, 1, u64.max_value()] {
    expect seen.any(operation => operation.a == edge)
    expect seen.any(operation => operation.b == edge)
  }
}
