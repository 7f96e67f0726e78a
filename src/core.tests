import ./helpers { core_with }

test "a faulty core is only wrong on its op and its data" {
  var core = core_with(["core=0,op=add,a0=1,flip=4"])
  expect core.execute(Operation { op: :add, a: 1, b: 2 }) == 19
  expect core.execute(Operation { op: :add, a: 2, b: 2 }) == 4
  expect core.execute(Operation { op: :multiply, a: 1, b: 2 }) == 2
}

test "a core remembers just its previous op" {
  var core = core_with(["core=0,op=copy,flip=0,after=mul"])
  ops: List<Op> = [:copy_word, :multiply, :copy_word, :copy_word]
  expect ops.map(op => core.execute(Operation { op, a: 0, b: 0 })) == [0, 0, 1, 0]
}

test "two faults on one bit don't mend each other" {
  var core = core_with(["core=0,op=copy,flip=0-1", "core=0,op=copy,flip=1-2"])
  expect core.execute(Operation { op: :copy_word, a: 0, b: 0 }) == 0b111
}

test "resuming from a checkpoint is the same as never stopping" (seed: u64, stop: u8) {
  start = Run(core_with(["core=0,op=add,a0=1,flip=4,after=mul"]), Chain(seed, 0, 300))
  expect start.resumed_to(stop).resumed_to(300) == start.resumed_to(300)
}
