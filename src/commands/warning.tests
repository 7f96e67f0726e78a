// The warning that a wrong answer may have won a vote.
import sim
import server/scenarios { CommandResult, run_command }
import ../main { fault_options, with_tool }

test "exactly half of the cores are enough for a warning" with scenarios {
  with_tool(() => {
    faults = fault_options([
      "core=0,op=or,a4=1,flip=2",
      "core=3,op=rotl,b0-1=1,flip=63",
    ])

    command = "scan --cores 4 --chains 5 --steps 300 {faults}"
    expect run_command(command) == CommandResult {
      exit_code: 1,
      stdout: """
        4 cores each ran 5 chains of 300 operations, from seed 1.
        Found 2 suspects. The cores that won the votes give signature d4cae72849a3f47d.
        Warning: 2 of 4 cores are suspects, so a wrong answer may have won a vote.

        Suspect: core 0
          outvoted     on 5 chains
          witnesses    cores 1, 2
          first error  chain 0, step 12
          operation    or
          trigger      a4=1
          wrong bits   2
          short test   or:0x10:0x0
          its result   0x14, against the witnesses' 0x10

        Suspect: core 3
          outvoted     on 5 chains
          witnesses    cores 1, 2
          first error  chain 0, step 34
          operation    rotl
          trigger      b0-1=1
          wrong bits   63
          short test   rotl:0x0:0x3
          its result   0x8000000000000000, against the witnesses' 0x0

        """,
    }
  })
}

test "the warning comes after the chains that weren't run" with scenarios {
  with_tool(() => {
    faults = fault_options([
      "core=0,op=add,flip=0",
      "core=1,op=add,flip=0",
      "core=2,op=add,flip=0",
      "core=3,op=add,flip=1",
      "core=4,op=add,flip=2",
      "core=5,op=add,flip=3",
    ])

    command = "scan --stop --steps 100 {faults}"
    expect run_command(command) == CommandResult {
      exit_code: 1,
      stdout: """
        8 cores each ran 1 chain of 100 operations, from seed 1.
        Found 5 suspects. The cores that won the votes give signature 30476b6a698b1df4.
        Stopped early, with 999 chains not run.
        Warning: 5 of 8 cores are suspects, so a wrong answer may have won a vote.

        Suspect: core 3
          outvoted     on 1 chain
          witnesses    cores 0, 1, 2
          first error  chain 0, step 9
          operation    add
          trigger      no single bit matters
          wrong bits   0-1
          short test   add:0x0:0x0
          its result   0x2, against the witnesses' 0x1

        Suspect: core 4
          outvoted     on 1 chain
          witnesses    cores 0, 1, 2
          first error  chain 0, step 9
          operation    add
          trigger      no single bit matters
          wrong bits   0,2
          short test   add:0x0:0x0
          its result   0x4, against the witnesses' 0x1

        Suspect: core 5
          outvoted     on 1 chain
          witnesses    cores 0, 1, 2
          first error  chain 0, step 9
          operation    add
          trigger      no single bit matters
          wrong bits   0,3
          short test   add:0x0:0x0
          its result   0x8, against the witnesses' 0x1

        Suspect: core 6
          outvoted     on 1 chain
          witnesses    cores 0, 1, 2
          first error  chain 0, step 9
          operation    add
          trigger      no single bit matters
          wrong bits   0
          short test   add:0x0:0x0
          its result   0x0, against the witnesses' 0x1

        Suspect: core 7
          outvoted     on 1 chain
          witnesses    cores 0, 1, 2
          first error  chain 0, step 9
          operation    add
          trigger      no single bit matters
          wrong bits   0
          short test   add:0x0:0x0
          its result   0x0, against the witnesses' 0x1

        """,
    }
  })
}

test "an audit that blames healthy cores comes with a warning" with scenarios {
  with_tool(() => {
    faults = fault_options([
      "core=0,op=mul,a1=0,a6=0,flip=3",
      "core=2,op=mul,b3=1,flip=3",
      "core=4,op=mul,b7=0,flip=3",
    ])

    command = "audit --cores 5 --chains 1 --steps 1200 {faults}"
    expect run_command(command) == CommandResult {
      exit_code: 1,
      stdout: """
        5 cores each ran 1 chain of 1,200 operations, from seed 1.
        Found 5 suspects. The cores that won the votes give signature 9b72bc098ae43597.
        Warning: 5 of 5 cores are suspects, so a wrong answer may have won a vote.

        Suspect: core 0
          outvoted     on 33 steps

        Fault 1 of core 0
          struck       on 25 steps
          first error  chain 0, step 27
          operation    mul
          trigger      a1=0,a6=0,b3=0
          wrong bits   3
          short test   mul:0x0:0x0
          its result   0x8, against 0x0 from 3 cores

        Fault 2 of core 0
          struck       on 18 steps
          first error  chain 0, step 27
          operation    mul
          trigger      a1=0,a6=0,b7=1
          wrong bits   3
          short test   mul:0x0:0x80
          its result   0x8, against 0x0 from 4 cores

        Suspect: core 1
          outvoted     on 2 steps

        Fault 1 of core 1
          struck       on 2 steps
          first error  chain 0, step 1127
          operation    mul
          trigger      a1=0,a6=0,b3=1,b7=0
          wrong bits   3
          short test   mul:0x0:0x8
          its result   0x0, against 0x8 from 3 cores

        Suspect: core 2
          outvoted     on 38 steps

        Fault 1 of core 2
          struck       on 24 steps
          first error  chain 0, step 73
          operation    mul
          trigger      a1=1,b3=1
          wrong bits   3
          short test   mul:0x2:0x8
          its result   0x18, against 0x10 from 3 cores

        Fault 2 of core 2
          struck       on 26 steps
          first error  chain 0, step 97
          operation    mul
          trigger      b3=1,b7=1
          wrong bits   3
          short test   mul:0x0:0x88
          its result   0x8, against 0x0 from 3 cores

        Fault 3 of core 2
          struck       on 17 steps
          first error  chain 0, step 143
          operation    mul
          trigger      a6=1,b3=1
          wrong bits   3
          short test   mul:0x40:0x8
          its result   0x208, against 0x200 from 3 cores

        Suspect: core 3
          outvoted     on 2 steps

        Fault 1 of core 3
          struck       on 2 steps
          first error  chain 0, step 1127
          operation    mul
          trigger      a1=0,a6=0,b3=1,b7=0
          wrong bits   3
          short test   mul:0x0:0x8
          its result   0x0, against 0x8 from 3 cores

        Suspect: core 4
          outvoted     on 50 steps

        Fault 1 of core 4
          struck       on 38 steps
          first error  chain 0, step 63
          operation    mul
          trigger      b3=0,b7=0
          wrong bits   3
          short test   mul:0x0:0x0
          its result   0x8, against 0x0 from 3 cores

        Fault 2 of core 4
          struck       on 26 steps
          first error  chain 0, step 63
          operation    mul
          trigger      a1=1,b7=0
          wrong bits   3
          short test   mul:0x2:0x0
          its result   0x8, against 0x0 from 4 cores

        Fault 3 of core 4
          struck       on 25 steps
          first error  chain 0, step 115
          operation    mul
          trigger      a6=1,b7=0
          wrong bits   3
          short test   mul:0x40:0x0
          its result   0x8, against 0x0 from 4 cores

        """,
    }
  })
}

// Each core gets every add wrong in one of three ways, or is healthy, which is way 0.
test "a healthy core is only blamed with no warning if most cores share a wrong answer"
    with scenarios {
  with_tool(() => {
    for _ in 0..40 {
      ways = List.filled_by(2 + Sim.below(9), _ => sim.one_of([0, 0, 1, 1, 1, 2, 3]))
      var command = "{sim.one_of(["scan", "audit"])} --cores {ways.size} --chains 2 --steps 20"
      if Sim.below(2) == 0 { command.add(" --stop") }
      var faults = List<Text>()
      for core, way in ways {
        if way > 0 { faults.push("core={core},op=add,flip={way}") }
      }

      lines = run_command("{command} {fault_options(faults)}").stdout.lines()
      suspects = lines.filter_map(line => line.strip_prefix("Suspect: core ")?.to_int())
      has_warning = lines.any(line => line.starts_with("Warning: "))
      if suspects.any(core => ways[core] == 0) and not has_warning {
        expect [1, 2, 3].any(wrong => 2 * ways.count(way => way == wrong) > ways.size)
      }

      expect has_warning == (2 * suspects.size >= ways.size)
    }
  })
}
