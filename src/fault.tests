import ./trigger { Pattern }

test "a fault reads back as it's written" (core: CoreId, op: Op, after: Op?, words: [u64; 5]) {
  trigger = Trigger {
    a: Pattern { mask: words[0], values: words[0] & words[1] },
    b: Pattern { mask: words[2], values: words[2] & words[3] },
  }

  fault = Fault { core, op, trigger, flips: max(words[4], 1), after }
  expect Fault.parse("{fault}") == fault
}

test "terms may come in any order" {
  expect "{Fault.parse("after=copy,flip=12,b8-15=0,a3=1,flip=0-1,op=mul,core=5")}"
    == "core=5,op=mul,a3=1,b8-15=0,flip=0-1,flip=12,after=copy"
}

test "mistakes are refused" {
  expect Fault.parse("") fails :unknown_term
  expect Fault.parse("core=1,op=add,flip=0,é3=1") fails :unknown_term
  expect Fault.parse("core=-1,op=add,flip=0") fails :bad_core
  expect Fault.parse("core=1,op=sqrt,flip=0") fails :unknown_op
  expect Fault.parse("core=1,op=add,flip=64") fails :bad_bits
  expect Fault.parse("core=1,op=add,flip=0,a3=2") fails :bad_level
  expect Fault.parse("core=1,op=add,flip=0,a3=1,a0-7=0") fails :repeated
  expect Fault.parse("core=1,op=add,flip=0,flip=0") fails :repeated
  expect Fault.parse("core=1,core=2,op=add,flip=0") fails :repeated
  expect Fault.parse(each("op=add,flip=0", "core=1,flip=0", "core=1,op=add")) fails :incomplete
}

test "a fault only strikes on its data, after its op" {
  fault = Fault.parse("core=0,op=add,a0=1,flip=4,after=mul")
  expect fault.damage(:multiply, 1, 0) == 16
  expect fault.damage(:multiply, 2, 0) == 0
  expect fault.damage(:add, 1, 0) == 0
  expect fault.damage(none, 1, 0) == 0
}
