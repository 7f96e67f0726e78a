// The caution that a trigger is too broad.
import sim
import server/scenarios { CommandResult, run_command }
import ../chain { Chain }
import ../core { Core, Run }
import ../fault { Fault }
import ../main { fault_options, with_tool }
import ../ops { Operation }
import ../trigger { Operand, Trigger }

test "a scan cautions that a trigger is too broad, for just that suspect" with scenarios {
  with_tool(() => {
    faults = fault_options([
      "core=1,op=xor,a7=1,a0=0,flip=9",
      "core=1,op=xor,a7=1,b2=0,flip=9",
      "core=3,op=sub,a1=1,b5=0,flip=40-41",
    ])

    command = "scan --cores 5 --seed 2 --chains 3 --steps 400 {faults}"
    expect run_command(command) == CommandResult {
      exit_code: 1,
      stdout: """
        5 cores each ran 3 chains of 400 operations, from seed 2.
        Found 2 suspects. The cores that won the votes give signature a14b6414b88f601b.

        Suspect: core 1
          outvoted     on 3 chains
          witnesses    cores 0, 2, 4
          first error  chain 0, step 13
          operation    xor
          trigger      a7=1
          caution      the trigger is too broad, so this may be several faults
          wrong bits   9
          short test   xor:0x80:0x0
          its result   0x280, against the witnesses' 0x80

        Suspect: core 3
          outvoted     on 3 chains
          witnesses    cores 0, 2, 4
          first error  chain 0, step 0
          operation    sub
          trigger      a1=1,b5=0
          wrong bits   40-41
          short test   sub:0x2:0x0
          its result   0x30000000002, against the witnesses' 0x2

        """,
    }
  })
}

test "an audit cautions that a trigger is too broad" with scenarios {
  with_tool(() => {
    faults = fault_options([
      "core=5,op=add,a0=0,flip=3",
      "core=5,op=add,b0=0,flip=3",
    ])

    command = "audit --seed 9 --chains 2 --steps 1000 {faults}"
    expect run_command(command) == CommandResult {
      exit_code: 1,
      stdout: """
        8 cores each ran 2 chains of 1,000 operations, from seed 9.
        Found 1 suspect. The cores that won the votes give signature 2fad2e655203ba67.

        Suspect: core 5
          outvoted     on 135 steps

        Fault 1 of core 5
          struck       on 135 steps
          first error  chain 0, step 15
          operation    add
          trigger      no single bit matters
          caution      the trigger is too broad, so this may be several faults
          wrong bits   3
          short test   add:0x0:0x0
          its result   0x8, against 0x0 from 7 cores

        """,
    }
  })
}

// Each holds for that operation, and names a few of its low bits.
fn triggers_true_of(operation: Operation) -> List<Trigger> {
  List.filled_by(1 + Sim.below(2), _ => {
    var trigger = Trigger {}
    for _ in 0..1 + Sim.below(3) {
      (operand, bit) = (sim.one_of(Operand.all), u64(1) << Sim.below(3))
      trigger.add(operand, bit, (if operand is :a { operation.a } else { operation.b }) & bit != 0)
    }

    trigger
  })
}

// One or two faults flip the same bit in the chain's only step.
test "a trigger has a caution just when it isn't enough to set off a fault" with scenarios {
  with_tool(() => {
    for seed in 0..40 {
      operation = Run(Core.healthy(), Chain(u64(seed), 0, 1)).step().0
      fault = "core=1,op={operation.op.mnemonic},flip=3"
      planted = triggers_true_of(operation)
      faults = fault_options(planted.map(trigger => "{fault},{trigger}"))
      command = "{sim.one_of(["scan", "audit"])} --seed {seed} --chains 1 --steps 1 {faults}"
      lines = run_command(command).stdout.lines()

      at = lines.find_where(line => line.starts_with("  trigger ")) else panic("no trigger")
      terms = lines[at].trim_prefix("  trigger").trim().split(',').filter(term => term.has('='))
      printed = Fault.parse(fault + terms.map(term => ",{term}").join("")).trigger
      is_enough = planted.any(trigger => printed.joined(trigger) == printed)
      expect lines[at + 1].starts_with("  caution ") == not is_enough
    }
  })
}
