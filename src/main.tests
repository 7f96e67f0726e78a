// These tests run the real main on a simulated machine.
import sim
import server/scenarios { CommandResult, run_command, start_command }
import ./helpers { canceling_pair }
import ./trigger { Operand, Trigger }

fn with_tool(scene: fn()) { scenarios.run(main, autostart: false, scene) }

fn fault_options<T: Shown>(faults: [T]) -> Text { faults.map(fault => "-f {fault}").join(" ") }

// People keep seeds and signatures, so these values must never change.
test "a seed's operations are fixed" with scenarios {
  with_tool(() => {
    expect run_command("list --steps 2").stdout.lines() == [
      "  step  op       a                 b                 result            signature",
      "     0  rotl     e43130601dfc93db  00000003ff000000  e43130601dfc93db  58c179fdeb5c5151",
      "     1  copyrev  5374dcf7692f4e1c  80000007ffffffff  1c4e2f69f7dc7453  a3ba0ed9d037623e",
    ]

    expect run_command("list --steps 5000").stdout.ends_with("80b09650de47e125\n")
  })
}

const small_scan = "scan --chains 40 --steps 500"

test "a scan of healthy cores gives the seed's fixed signature" with scenarios {
  with_tool(() => {
    expect run_command("{small_scan} --cores 3") == CommandResult {
      stdout: "3 cores each ran 40 chains of 500 operations, from seed 1.\n"
        + "All agree on signature 56e017be67a354e8.\n",
    }
  })
}

const two_faults = "--cores 5 "
  + fault_options(["core=3,op=mul,a3=1,b8-15=0,flip=12", "core=0,op=copy,after=div,flip=0-7"])

test "a scan diagnoses faulty cores, and its signature is still the healthy one" with scenarios {
  with_tool(() => {
    expect run_command("{small_scan} {two_faults}") == CommandResult {
      exit_code: 1,
      stdout: """
        5 cores each ran 40 chains of 500 operations, from seed 1.
        Found 2 suspects. The cores that won the votes give signature 56e017be67a354e8.

        Suspect: core 0
          outvoted     on 40 chains
          witnesses    cores 1, 2, 4
          first error  chain 0, step 135
          operation    copy, right after div
          trigger      no single bit matters
          wrong bits   0-7
          short test   div:0x0:0x0 copy:0x0:0x0
          its result   0xff, against the witnesses' 0x0

        Suspect: core 3
          outvoted     on 35 chains
          witnesses    cores 1, 2, 4
          first error  chain 0, step 214
          operation    mul
          trigger      a3=1,b8-15=0
          wrong bits   12
          short test   mul:0x8:0x0
          its result   0x1000, against the witnesses' 0x0

        """,
    }
  })
}

test "a scan reports a tie, and blames nobody for it" with scenarios {
  with_tool(() => {
    expect run_command("{small_scan} --cores 2 -f core=1,op=mul,flip=0") == CommandResult {
      exit_code: 3,
      stdout: "2 cores each ran 40 chains of 500 operations, from seed 1.\n"
        + "The cores disagreed with no winner on 40 chains, first on chain 0. "
        + "Nobody is blamed for that.\n",
    }
  })
}

// Where both faults strike, the three cores give three signatures.
test "a scan with both a blame and a tie reports both, and exits with 1" with scenarios {
  with_tool(() => {
    faults = fault_options(["core=1,op=mul,a0-5=1,flip=0", "core=2,op=add,a0-3=1,b0-3=0,flip=7"])
    expect run_command("{small_scan} --cores 3 {faults}") == CommandResult {
      exit_code: 1,
      stdout: """
        3 cores each ran 40 chains of 500 operations, from seed 1.
        The cores disagreed with no winner on 13 chains, first on chain 0. Nobody is blamed for that.
        Warning: 2 of 3 cores are suspects, so a wrong answer may have won a vote.

        Suspect: core 1
          outvoted     on 20 chains
          witnesses    cores 0, 2
          first error  chain 1, step 88
          operation    mul
          trigger      a0-5=1
          wrong bits   0
          short test   mul:0x3f:0x0
          its result   0x1, against the witnesses' 0x0

        Suspect: core 2
          outvoted     on 4 chains
          witnesses    cores 0, 1
          first error  chain 5, step 258
          operation    add
          trigger      a0-3=1,b0-3=0
          wrong bits   7
          short test   add:0xf:0x0
          its result   0x8f, against the witnesses' 0xf

        """,
    }
  })
}

// In this seed's first chain, the fault spoils steps 5 and 9, whose changes to a sum are opposite.
const opposite_errors = "scan --seed 2076449 --chains 1 -f core=1,op=xor,flip=0"

test "two errors don't hide each other, from the vote or from bisecting" with scenarios {
  with_tool(() => {
    for steps in [10, 20] {
      outcome = run_command("{opposite_errors} --steps {steps}")
      expect outcome.exit_code == 1
      expect outcome.stdout.contains("first error  chain 0, step 5\n")
    }
  })
}

// It strikes at step 122, and is crafted so that the sum is right again from step 128 until step
// 132, which reads a wrong register. Bisecting 260 steps looks in between.
const misleading_fault =
  "core=1,op=or,a3=1,a13=1,a16=1,a20=1,a0-2=0,a4-12=0,a14-15=0,a17-19=0,a21-63=0,flip=2,"
    + "flip=6,flip=9,flip=11,flip=13-16,flip=19-21,flip=23-26,flip=28-29,flip=31-35,flip=39,"
    + "flip=41,flip=43-44,flip=46-47,flip=49,flip=51-52,flip=54-55"

test "bisecting isn't misled by a sum that's right for a while" with scenarios {
  with_tool(() => {
    outcome = run_command("scan --cores 3 --chains 1 --steps 260 -f {misleading_fault}")
    expect outcome.exit_code == 1
    expect outcome.stdout.contains("first error  chain 0, step 122\n")
    expect outcome.stdout.contains("short test   or:0x112008:0x0\n")
  })
}

// Bisecting four steps looks just after the pair, and goes on to a step that read a wrong register.
test "if bisecting is misled, the core is still named, with no short test" with scenarios {
  with_tool(() => {
    faults = fault_options(canceling_pair)
    expect run_command("scan --cores 3 --seed 11 --chains 1 --steps 4 {faults}") == CommandResult {
      exit_code: 1,
      stdout: """
        3 cores each ran 1 chain of 4 operations, from seed 11.
        Found 1 suspect. The cores that won the votes give signature 04b62b24fa981745.

        Suspect: core 1
          outvoted     on 1 chain
          witnesses    cores 0, 2
          first error  chain 0
          short test   none, since the error didn't repeat outside its chain

        """,
    }
  })
}

// Core 1's fault only joins in when b1 is set. It's clear in the short test, but not in the error.
test "a trigger leaves out a bit that isn't true of the first error" with scenarios {
  with_tool(() => {
    faults = fault_options(["core=0,op=copyrev,flip=0", "core=1,op=copyrev,a3=0,b1=1,b3=0,flip=0"])
    expect run_command("scan --cores 3 --seed 0 --chains 1 --steps 7 {faults}") == CommandResult {
      exit_code: 1,
      stdout: """
        3 cores each ran 1 chain of 7 operations, from seed 0.
        Found 1 suspect. The cores that won the votes give signature f2be526acbb9a878.

        Suspect: core 0
          outvoted     on 1 chain
          witnesses    cores 1, 2
          first error  chain 0, step 1
          operation    copyrev
          trigger      no single bit matters
          wrong bits   0
          short test   copyrev:0x0:0x0
          its result   0x1, against the witnesses' 0x0

        """,
    }
  })
}

test "replay fails a scan's short tests again, and also reports agreement and ties" with scenarios {
  with_tool(() => {
    expect run_command("replay {two_faults} div:0x0:0x0 copy:0x0:0x0")
      == CommandResult { exit_code: 1, stdout: "4 of 5 cores give 0x0.\nCore 0 gives 0xff.\n" }
    expect run_command("replay {two_faults} mul:0x8:0x0")
      == CommandResult { exit_code: 1, stdout: "4 of 5 cores give 0x0.\nCore 3 gives 0x1000.\n" }
    expect run_command("replay {two_faults} copy:0x0:0x0")
      == CommandResult { stdout: "5 of 5 cores give 0x0.\n" }
    expect run_command("replay --cores 2 -f core=1,op=add,flip=0 add:2:2") == CommandResult {
      exit_code: 3,
      stdout: "The cores disagree with no winner, so nobody is blamed.\n"
        + "Core 0 gives 0x4.\nCore 1 gives 0x5.\n",
    }
  })
}

test "an audit of healthy cores gives the seed's fixed signature" with scenarios {
  with_tool(() => {
    expect run_command("audit --cores 5 --seed 7 --chains 20 --steps 1000 --threads 3")
      == CommandResult {
        stdout: "5 cores each ran 20 chains of 1,000 operations, from seed 7.\n"
          + "All agree on signature eaf6650236424ea8.\n",
      }
  })
}

test "an audit gives the step of the first tie, and blames nobody for it" with scenarios {
  with_tool(() => {
    expect run_command("audit --cores 2 --chains 6 --steps 100 -f core=1,op=div,a0-2=1,flip=5")
      == CommandResult {
        exit_code: 3,
        stdout: "2 cores each ran 6 chains of 100 operations, from seed 1.\n"
          + "The cores disagreed with no winner on 3 chains, first on chain 0, step 10. "
          + "Nobody is blamed for that.\n",
      }
  })
}

test "an audit names two faulty cores of three, from the steps before their ties" with scenarios {
  with_tool(() => {
    faults = fault_options([
      "core=0,op=add,a0-1=1,flip=1",
      "core=2,op=add,b0-2=1,flip=2",
    ])

    expect run_command("audit --cores 3 --chains 5 --steps 300 {faults}") == CommandResult {
      exit_code: 1,
      stdout: """
        3 cores each ran 5 chains of 300 operations, from seed 1.
        The cores disagreed with no winner on 2 chains, first on chain 0, step 170. Nobody is blamed for that.
        Warning: 2 of 3 cores are suspects, so a wrong answer may have won a vote.

        Suspect: core 0
          outvoted     on 18 steps

        Fault 1 of core 0
          struck       on 18 steps
          first error  chain 0, step 15
          operation    add
          trigger      a0-1=1
          wrong bits   1
          short test   add:0x3:0x0
          its result   0x1, against 0x3 from 2 cores

        Suspect: core 2
          outvoted     on 19 steps

        Fault 1 of core 2
          struck       on 19 steps
          first error  chain 0, step 9
          operation    add
          trigger      b0-2=1
          wrong bits   2
          short test   add:0x0:0x7
          its result   0x3, against 0x7 from 2 cores

        """,
    }
  })
}

test "an audit lists at most eight faults of a core, and counts the errors that are left"
    with scenarios {
  with_tool(() => {
    faults = fault_options([
      "core=1,op=add,a0=1,flip=0",
      "core=1,op=sub,a0=1,flip=1",
      "core=1,op=mul,a0=1,flip=2",
      "core=1,op=mulh,a0=1,flip=3",
      "core=1,op=div,a0=1,flip=4",
      "core=1,op=and,a0=1,flip=5",
      "core=1,op=or,a0=1,flip=6",
      "core=1,op=xor,a0=1,flip=7",
      "core=1,op=rotl,a0=1,flip=8",
      "core=1,op=copy,a0=1,flip=9",
    ])

    expect run_command("audit --cores 3 --chains 2 --steps 200 {faults}") == CommandResult {
      exit_code: 1,
      stdout: """
        3 cores each ran 2 chains of 200 operations, from seed 1.
        Found 1 suspect. The cores that won the votes give signature 5496909717fa37d8.

        Suspect: core 1
          outvoted     on 141 steps
          unexplained  30 steps

        Fault 1 of core 1
          struck       on 16 steps
          first error  chain 0, step 0
          operation    rotl
          trigger      a0=1
          wrong bits   8
          short test   rotl:0x1:0x0
          its result   0x101, against 0x1 from 2 cores

        Fault 2 of core 1
          struck       on 15 steps
          first error  chain 0, step 2
          operation    and
          trigger      a0=1
          wrong bits   5
          short test   and:0x1:0x0
          its result   0x20, against 0x0 from 2 cores

        Fault 3 of core 1
          struck       on 12 steps
          first error  chain 0, step 4
          operation    div
          trigger      a0=1
          wrong bits   4
          short test   div:0x1:0x0
          its result   0xffffffffffffffef, against 0xffffffffffffffff from 2 cores

        Fault 4 of core 1
          struck       on 15 steps
          first error  chain 0, step 6
          operation    copy
          trigger      a0=1
          wrong bits   9
          short test   copy:0x1:0x0
          its result   0x201, against 0x1 from 2 cores

        Fault 5 of core 1
          struck       on 15 steps
          first error  chain 0, step 9
          operation    add
          trigger      a0=1
          wrong bits   0
          short test   add:0x1:0x0
          its result   0x0, against 0x1 from 2 cores

        Fault 6 of core 1
          struck       on 9 steps
          first error  chain 0, step 11
          operation    mulh
          trigger      a0=1
          wrong bits   3
          short test   mulh:0x1:0x0
          its result   0x8, against 0x0 from 2 cores

        Fault 7 of core 1
          struck       on 17 steps
          first error  chain 0, step 17
          operation    mul
          trigger      a0=1
          wrong bits   2
          short test   mul:0x1:0x0
          its result   0x4, against 0x0 from 2 cores

        Fault 8 of core 1
          struck       on 12 steps
          first error  chain 0, step 28
          operation    xor
          trigger      a0=1
          wrong bits   7
          short test   xor:0x1:0x0
          its result   0x81, against 0x1 from 2 cores

        """,
    }
  })
}

test "an audit doesn't miss errors that are crafted to cancel out" with scenarios {
  with_tool(() => {
    faults = fault_options(canceling_pair)
    expect run_command("audit --seed 11 --chains 1 --steps 2 {faults}") == CommandResult {
      exit_code: 1,
      stdout: """
        8 cores each ran 1 chain of 2 operations, from seed 11.
        Found 1 suspect. The cores that won the votes give signature 2a01a47b38ce7af0.

        Suspect: core 1
          outvoted     on 2 steps

        Fault 1 of core 1
          struck       on 1 step
          first error  chain 0, step 0
          operation    mul
          trigger      no single bit matters
          wrong bits   1,5-6,10-11,13-14,22,24-25,28-29,31-33,39,41-42,45-47,50-51,53,55-57,59,62
          short test   mul:0x0:0x0
          its result   0x4bace683b3406c62, against 0x0 from 7 cores

        Fault 2 of core 1
          struck       on 1 step
          first error  chain 0, step 1
          operation    xor
          trigger      no single bit matters
          wrong bits   2,7-9,11-12,14-15,17,20-22,24,27,29,31,34,37,39,42,46,51,54-55,57,60-63
          short test   xor:0x0:0x0
          its result   0xf2c844a4a972db84, against 0x0 from 7 cores

        """,
    }
  })
}

test "an audit lists each of a core's faults, and counts an error for each that fits it"
    with scenarios {
  with_tool(() => {
    faults = fault_options([
      "core=5,op=mul,a0-3=1,flip=12",
      "core=5,op=mul,b8-10=1,flip=40",
      "core=5,op=copy,a60-63=1,flip=3,after=div",
    ])

    expect run_command("audit --chains 10 --steps 5000 {faults}") == CommandResult {
      exit_code: 1,
      stdout: """
        8 cores each ran 10 chains of 5,000 operations, from seed 1.
        Found 1 suspect. The cores that won the votes give signature 10638c6631fb44e7.

        Suspect: core 5
          outvoted     on 1,292 steps

        Fault 1 of core 5
          struck       on 941 steps
          first error  chain 0, step 151
          operation    mul
          trigger      b8-10=1
          wrong bits   40
          short test   mul:0x0:0x700
          its result   0x10000000000, against 0x0 from 7 cores

        Fault 2 of core 5
          struck       on 409 steps
          first error  chain 0, step 161
          operation    mul
          trigger      a0-3=1
          wrong bits   12
          short test   mul:0xf:0x0
          its result   0x1000, against 0x0 from 7 cores

        Fault 3 of core 5
          struck       on 30 steps
          first error  chain 0, step 1265
          operation    copy, right after div
          trigger      a60-63=1
          wrong bits   3
          short test   div:0x0:0x0 copy:0xf000000000000000:0x0
          its result   0xf000000000000008, against 0xf000000000000000 from 7 cores

        """,
    }
  })
}

test "an audit diagnoses six faulty cores of eight, though three of them share a fault"
    with scenarios {
  with_tool(() => {
    faults = fault_options([
      "core=0,op=mul,a3=0,flip=12",
      "core=1,op=mul,a3=0,flip=12",
      "core=2,op=mul,a3=0,flip=12",
      "core=3,op=mul,a3=1,flip=12",
      "core=4,op=add,b0=1,flip=0",
      "core=5,op=sub,flip=62-63",
    ])

    expect run_command("audit --chains 2 --steps 500 {faults}") == CommandResult {
      exit_code: 1,
      stdout: """
        8 cores each ran 2 chains of 500 operations, from seed 1.
        Found 6 suspects. The cores that won the votes give signature d5f4df726006cee0.
        Warning: 6 of 8 cores are suspects, so a wrong answer may have won a vote.

        Suspect: core 0
          outvoted     on 38 steps

        Fault 1 of core 0
          struck       on 38 steps
          first error  chain 0, step 63
          operation    mul
          trigger      a3=0
          wrong bits   12
          short test   mul:0x0:0x0
          its result   0x1000, against 0x0 from 5 cores

        Suspect: core 1
          outvoted     on 38 steps

        Fault 1 of core 1
          struck       on 38 steps
          first error  chain 0, step 63
          operation    mul
          trigger      a3=0
          wrong bits   12
          short test   mul:0x0:0x0
          its result   0x1000, against 0x0 from 5 cores

        Suspect: core 2
          outvoted     on 38 steps

        Fault 1 of core 2
          struck       on 38 steps
          first error  chain 0, step 63
          operation    mul
          trigger      a3=0
          wrong bits   12
          short test   mul:0x0:0x0
          its result   0x1000, against 0x0 from 5 cores

        Suspect: core 3
          outvoted     on 39 steps

        Fault 1 of core 3
          struck       on 39 steps
          first error  chain 0, step 17
          operation    mul
          trigger      a3=1
          wrong bits   12
          short test   mul:0x8:0x0
          its result   0x1000, against 0x0 from 7 cores

        Suspect: core 4
          outvoted     on 46 steps

        Fault 1 of core 4
          struck       on 46 steps
          first error  chain 0, step 9
          operation    add
          trigger      b0=1
          wrong bits   0
          short test   add:0x0:0x1
          its result   0x0, against 0x1 from 7 cores

        Suspect: core 5
          outvoted     on 95 steps

        Fault 1 of core 5
          struck       on 95 steps
          first error  chain 0, step 8
          operation    sub
          trigger      no single bit matters
          wrong bits   62-63
          short test   sub:0x0:0x0
          its result   0xc000000000000000, against 0x0 from 7 cores

        """,
    }
  })
}

test "a scan stops at its first suspect, and doesn't name a later one" with scenarios {
  with_tool(() => {
    faults = fault_options([
      "core=5,op=mul,a0-3=1,a8-11=0,b4=1,b9=0,flip=12",
      "core=6,op=add,a0-5=1,a6-11=0,flip=3",
    ])
    command = "scan --stop --chains 200 --steps 500 --threads 1 {faults}"
    expect run_command(command) == CommandResult {
      exit_code: 1,
      stdout: """
        8 cores each ran 28 chains of 500 operations, from seed 1.
        Found 1 suspect. The cores that won the votes give signature 8c9ec2c53f8a73cd.
        Stopped early, with 172 chains not run.

        Suspect: core 5
          outvoted     on 1 chain
          witnesses    cores 0, 1, 2, 3
          first error  chain 27, step 277
          operation    mul
          trigger      a0-3=1,a8-11=0,b4=1,b9=0
          wrong bits   12
          short test   mul:0xf:0x10
          its result   0x10f0, against the witnesses' 0xf0

        """,
    }
  })
}

test "an audit finishes the chain that it stops in" with scenarios {
  with_tool(() => {
    faults = fault_options([
      "core=1,op=sub,a0-3=1,a8-10=0,flip=7",
      "core=4,op=rotl,a60-63=1,a0-2=0,flip=0-1",
    ])
    command = "audit --stop --seed 136 --chains 50 --steps 400 --threads 1 {faults}"
    expect run_command(command) == CommandResult {
      exit_code: 1,
      stdout: """
        8 cores each ran 9 chains of 400 operations, from seed 136.
        Found 2 suspects. The cores that won the votes give signature 63f7ab255330fba5.
        Stopped early, with 41 chains not run.

        Suspect: core 1
          outvoted     on 2 steps

        Fault 1 of core 1
          struck       on 2 steps
          first error  chain 8, step 286
          operation    sub
          trigger      a0-3=1,a8-10=0
          wrong bits   7
          short test   sub:0xf:0x0
          its result   0x8f, against 0xf from 7 cores

        Suspect: core 4
          outvoted     on 1 step

        Fault 1 of core 4
          struck       on 1 step
          first error  chain 8, step 154
          operation    rotl
          trigger      a60-63=1,a0-2=0
          wrong bits   0-1
          short test   rotl:0xf000000000000000:0x0
          its result   0xf000000000000003, against 0xf000000000000000 from 7 cores

        """,
    }
  })
}

test "a scan that finds no suspect doesn't stop early" with scenarios {
  with_tool(() => {
    expect run_command("scan --stop --cores 5 --seed 7 --chains 20 --steps 1000") == CommandResult {
      stdout: """
        5 cores each ran 20 chains of 1,000 operations, from seed 7.
        All agree on signature eaf6650236424ea8.

        """,
    }
  })
}

test "a run that stops in its last chain doesn't say that it stopped early" with scenarios {
  with_tool(() => {
    faults = fault_options(["core=2,op=div,a0-3=1,a20-23=0,b1=1,flip=40"])
    command = "audit --stop --chains 12 --steps 300 {faults}"
    expect run_command(command) == CommandResult {
      exit_code: 1,
      stdout: """
        8 cores each ran 12 chains of 300 operations, from seed 1.
        Found 1 suspect. The cores that won the votes give signature d3b695d5f3073e11.

        Suspect: core 2
          outvoted     on 1 step

        Fault 1 of core 2
          struck       on 1 step
          first error  chain 11, step 166
          operation    div
          trigger      a0-3=1,a20-23=0,b1=1
          wrong bits   40
          short test   div:0xf:0x2
          its result   0x10000000007, against 0x7 from 7 cores

        """,
    }
  })
}

test "a run that stops with one chain left says so in the singular" with scenarios {
  with_tool(() => {
    faults = fault_options(["core=2,op=div,a0-3=1,a20-23=0,b1=1,flip=40"])
    command = "scan --stop --chains 13 --threads 1 --steps 300 {faults}"
    expect run_command(command) == CommandResult {
      exit_code: 1,
      stdout: """
        8 cores each ran 12 chains of 300 operations, from seed 1.
        Found 1 suspect. The cores that won the votes give signature d3b695d5f3073e11.
        Stopped early, with 1 chain not run.

        Suspect: core 2
          outvoted     on 1 chain
          witnesses    cores 0, 1, 3, 4
          first error  chain 11, step 166
          operation    div
          trigger      a0-3=1,a20-23=0,b1=1
          wrong bits   40
          short test   div:0xf:0x2
          its result   0x10000000007, against the witnesses' 0x7

        """,
    }
  })
}

test "an audit goes on past a tie, and stops at a suspect" with scenarios {
  with_tool(() => {
    faults = fault_options(["core=0,op=xor,a0-2=1,flip=1", "core=2,op=xor,a0-2=1,b0=1,flip=2"])
    command = "audit --stop --cores 3 --seed 5 --chains 100 --steps 60 --threads 1 {faults}"
    expect run_command(command) == CommandResult {
      exit_code: 1,
      stdout: """
        3 cores each ran 11 chains of 60 operations, from seed 5.
        The cores disagreed with no winner on 2 chains, first on chain 0, step 55. Nobody is blamed for that.
        Stopped early, with 89 chains not run.

        Suspect: core 0
          outvoted     on 2 steps

        Fault 1 of core 0
          struck       on 2 steps
          first error  chain 10, step 38
          operation    xor
          trigger      a0-2=1
          wrong bits   1
          short test   xor:0x7:0x0
          its result   0x5, against 0x7 from 2 cores

        """,
    }
  })
}

test "ties alone don't stop a scan" with scenarios {
  with_tool(() => {
    faults = fault_options(["core=1,op=div,a0-2=1,flip=5"])
    command = "scan --stop --cores 2 --chains 6 --steps 100 {faults}"
    expect run_command(command) == CommandResult {
      exit_code: 3,
      stdout: """
        2 cores each ran 6 chains of 100 operations, from seed 1.
        The cores disagreed with no winner on 3 chains, first on chain 0. Nobody is blamed for that.

        """,
    }
  })
}

test "a scan stops at its first suspect, however many chains it may run" with scenarios {
  with_tool(() => {
    faults = fault_options(["core=7,op=copylo,a0-5=1,a6-11=0,b40=1,b44=0,flip=63"])
    command = "scan --stop --chains 1000000000000 --steps 100 --threads 1 {faults}"
    expect run_command(command) == CommandResult {
      exit_code: 1,
      stdout: """
        8 cores each ran 201 chains of 100 operations, from seed 1.
        Found 1 suspect. The cores that won the votes give signature 1cb74f0767f27435.
        Stopped early, with 999,999,999,799 chains not run.

        Suspect: core 7
          outvoted     on 1 chain
          witnesses    cores 0, 1, 2, 3
          first error  chain 200, step 21
          operation    copylo
          trigger      a0-5=1,a6-11=0,b40=1,b44=0
          wrong bits   63
          short test   copylo:0x3f:0x10000000000
          its result   0x800001000000003f, against the witnesses' 0x1000000003f

        """,
    }
  })
}

test "an audit that blames healthy cores comes with a warning" with scenarios {
  with_tool(() => {
    faults = fault_options([
      "core=0,op=mul,a1=0,a6=0,flip=3",
      "core=2,op=mul,b3=1,flip=3",
      "core=4,op=mul,b7=0,flip=3",
    ])

    command = "audit --cores 5 --chains 1 --steps 1200 {faults}"
    expect run_command(command) == CommandResult {
      exit_code: 1,
      stdout: """
        5 cores each ran 1 chain of 1,200 operations, from seed 1.
        Found 5 suspects. The cores that won the votes give signature 9b72bc098ae43597.
        Warning: 5 of 5 cores are suspects, so a wrong answer may have won a vote.

        Suspect: core 0
          outvoted     on 33 steps

        Fault 1 of core 0
          struck       on 25 steps
          first error  chain 0, step 27
          operation    mul
          trigger      a1=0,a6=0,b3=0
          wrong bits   3
          short test   mul:0x0:0x0
          its result   0x8, against 0x0 from 3 cores

        Fault 2 of core 0
          struck       on 18 steps
          first error  chain 0, step 27
          operation    mul
          trigger      a1=0,a6=0,b7=1
          wrong bits   3
          short test   mul:0x0:0x80
          its result   0x8, against 0x0 from 4 cores

        Suspect: core 1
          outvoted     on 2 steps

        Fault 1 of core 1
          struck       on 2 steps
          first error  chain 0, step 1127
          operation    mul
          trigger      a1=0,a6=0,b3=1,b7=0
          wrong bits   3
          short test   mul:0x0:0x8
          its result   0x0, against 0x8 from 3 cores

        Suspect: core 2
          outvoted     on 38 steps

        Fault 1 of core 2
          struck       on 24 steps
          first error  chain 0, step 73
          operation    mul
          trigger      a1=1,b3=1
          wrong bits   3
          short test   mul:0x2:0x8
          its result   0x18, against 0x10 from 3 cores

        Fault 2 of core 2
          struck       on 26 steps
          first error  chain 0, step 97
          operation    mul
          trigger      b3=1,b7=1
          wrong bits   3
          short test   mul:0x0:0x88
          its result   0x8, against 0x0 from 3 cores

        Fault 3 of core 2
          struck       on 17 steps
          first error  chain 0, step 143
          operation    mul
          trigger      a6=1,b3=1
          wrong bits   3
          short test   mul:0x40:0x8
          its result   0x208, against 0x200 from 3 cores

        Suspect: core 3
          outvoted     on 2 steps

        Fault 1 of core 3
          struck       on 2 steps
          first error  chain 0, step 1127
          operation    mul
          trigger      a1=0,a6=0,b3=1,b7=0
          wrong bits   3
          short test   mul:0x0:0x8
          its result   0x0, against 0x8 from 3 cores

        Suspect: core 4
          outvoted     on 50 steps

        Fault 1 of core 4
          struck       on 38 steps
          first error  chain 0, step 63
          operation    mul
          trigger      b3=0,b7=0
          wrong bits   3
          short test   mul:0x0:0x0
          its result   0x8, against 0x0 from 3 cores

        Fault 2 of core 4
          struck       on 26 steps
          first error  chain 0, step 63
          operation    mul
          trigger      a1=1,b7=0
          wrong bits   3
          short test   mul:0x2:0x0
          its result   0x8, against 0x0 from 4 cores

        Fault 3 of core 4
          struck       on 25 steps
          first error  chain 0, step 115
          operation    mul
          trigger      a6=1,b7=0
          wrong bits   3
          short test   mul:0x40:0x0
          its result   0x8, against 0x0 from 4 cores

        """,
    }
  })
}

test "the warning comes after the chains that weren't run" with scenarios {
  with_tool(() => {
    faults = fault_options([
      "core=0,op=add,flip=0",
      "core=1,op=add,flip=0",
      "core=2,op=add,flip=0",
      "core=3,op=add,flip=1",
      "core=4,op=add,flip=2",
      "core=5,op=add,flip=3",
    ])

    command = "scan --stop --steps 100 {faults}"
    expect run_command(command) == CommandResult {
      exit_code: 1,
      stdout: """
        8 cores each ran 1 chain of 100 operations, from seed 1.
        Found 5 suspects. The cores that won the votes give signature 30476b6a698b1df4.
        Stopped early, with 999 chains not run.
        Warning: 5 of 8 cores are suspects, so a wrong answer may have won a vote.

        Suspect: core 3
          outvoted     on 1 chain
          witnesses    cores 0, 1, 2
          first error  chain 0, step 9
          operation    add
          trigger      no single bit matters
          wrong bits   0-1
          short test   add:0x0:0x0
          its result   0x2, against the witnesses' 0x1

        Suspect: core 4
          outvoted     on 1 chain
          witnesses    cores 0, 1, 2
          first error  chain 0, step 9
          operation    add
          trigger      no single bit matters
          wrong bits   0,2
          short test   add:0x0:0x0
          its result   0x4, against the witnesses' 0x1

        Suspect: core 5
          outvoted     on 1 chain
          witnesses    cores 0, 1, 2
          first error  chain 0, step 9
          operation    add
          trigger      no single bit matters
          wrong bits   0,3
          short test   add:0x0:0x0
          its result   0x8, against the witnesses' 0x1

        Suspect: core 6
          outvoted     on 1 chain
          witnesses    cores 0, 1, 2
          first error  chain 0, step 9
          operation    add
          trigger      no single bit matters
          wrong bits   0
          short test   add:0x0:0x0
          its result   0x0, against the witnesses' 0x1

        Suspect: core 7
          outvoted     on 1 chain
          witnesses    cores 0, 1, 2
          first error  chain 0, step 9
          operation    add
          trigger      no single bit matters
          wrong bits   0
          short test   add:0x0:0x0
          its result   0x0, against the witnesses' 0x1

        """,
    }
  })
}

test "exactly half of the cores are enough for a warning" with scenarios {
  with_tool(() => {
    faults = fault_options([
      "core=0,op=or,a4=1,flip=2",
      "core=3,op=rotl,b0-1=1,flip=63",
    ])

    command = "scan --cores 4 --chains 5 --steps 300 {faults}"
    expect run_command(command) == CommandResult {
      exit_code: 1,
      stdout: """
        4 cores each ran 5 chains of 300 operations, from seed 1.
        Found 2 suspects. The cores that won the votes give signature d4cae72849a3f47d.
        Warning: 2 of 4 cores are suspects, so a wrong answer may have won a vote.

        Suspect: core 0
          outvoted     on 5 chains
          witnesses    cores 1, 2
          first error  chain 0, step 12
          operation    or
          trigger      a4=1
          wrong bits   2
          short test   or:0x10:0x0
          its result   0x14, against the witnesses' 0x10

        Suspect: core 3
          outvoted     on 5 chains
          witnesses    cores 1, 2
          first error  chain 0, step 34
          operation    rotl
          trigger      b0-1=1
          wrong bits   63
          short test   rotl:0x0:0x3
          its result   0x8000000000000000, against the witnesses' 0x0

        """,
    }
  })
}

// Each core gets every add wrong in one of three ways, or is healthy, which is way 0.
test "a healthy core is only blamed with no warning if most cores share a wrong answer"
    with scenarios {
  with_tool(() => {
    for _ in 0..40 {
      ways = List.filled_by(2 + Sim.below(9), _ => sim.one_of([0, 0, 1, 1, 1, 2, 3]))
      var command = "{sim.one_of(["scan", "audit"])} --cores {ways.size} --chains 2 --steps 20"
      if Sim.below(2) == 0 { command.add(" --stop") }
      var faults = List<Text>()
      for core, way in ways {
        if way > 0 { faults.push("core={core},op=add,flip={way}") }
      }

      lines = run_command("{command} {fault_options(faults)}").stdout.lines()
      suspects = lines.filter_map(line => line.strip_prefix("Suspect: core ")?.to_int())
      has_warning = lines.any(line => line.starts_with("Warning: "))
      if suspects.any(core => ways[core] == 0) and not has_warning {
        expect [1, 2, 3].any(wrong => 2 * ways.count(way => way == wrong) > ways.size)
      }

      expect has_warning == (2 * suspects.size >= ways.size)
    }
  })
}

test "an audit lists four faults in one op, and none of their combinations" with scenarios {
  with_tool(() => {
    faults = fault_options([
      "core=5,op=mul,a0=1,flip=0",
      "core=5,op=mul,a1=1,flip=8",
      "core=5,op=mul,a2=1,flip=16",
      "core=5,op=mul,a3=1,flip=24",
    ])

    command = "audit --chains 2 --steps 5000 {faults}"
    expect run_command(command) == CommandResult {
      exit_code: 1,
      stdout: """
        8 cores each ran 2 chains of 5,000 operations, from seed 1.
        Found 1 suspect. The cores that won the votes give signature b3195ffd80766ef1.

        Suspect: core 5
          outvoted     on 641 steps

        Fault 1 of core 5
          struck       on 338 steps
          first error  chain 0, step 17
          operation    mul
          trigger      a1=1
          wrong bits   8
          short test   mul:0x2:0x0
          its result   0x100, against 0x0 from 7 cores

        Fault 2 of core 5
          struck       on 377 steps
          first error  chain 0, step 27
          operation    mul
          trigger      a2=1
          wrong bits   16
          short test   mul:0x4:0x0
          its result   0x10000, against 0x0 from 7 cores

        Fault 3 of core 5
          struck       on 344 steps
          first error  chain 0, step 17
          operation    mul
          trigger      a0=1
          wrong bits   0
          short test   mul:0x1:0x0
          its result   0x1, against 0x0 from 7 cores

        Fault 4 of core 5
          struck       on 364 steps
          first error  chain 0, step 17
          operation    mul
          trigger      a3=1
          wrong bits   24
          short test   mul:0x8:0x0
          its result   0x1000000, against 0x0 from 7 cores

        """,
    }
  })
}

test "an audit lists eight faults in one op, in the order that they first strike alone"
    with scenarios {
  with_tool(() => {
    faults = fault_options([
      "core=1,op=sub,a0=1,b9=1,flip=0-4",
      "core=1,op=sub,a11=1,a40=1,flip=8",
      "core=1,op=sub,a22=1,b33=1,flip=16-17",
      "core=1,op=sub,a3=1,a55=1,flip=24",
      "core=1,op=sub,b14=1,b60=1,flip=32",
      "core=1,op=sub,a35=1,b5=1,flip=40,flip=42,flip=44",
      "core=1,op=sub,a46=1,flip=48,after=xor",
      "core=1,op=sub,a17=1,b27=1,flip=63",
    ])

    command = "audit --cores 3 --seed 2 --chains 40 --steps 500 {faults}"
    expect run_command(command) == CommandResult {
      exit_code: 1,
      stdout: """
        3 cores each ran 40 chains of 500 operations, from seed 2.
        Found 1 suspect. The cores that won the votes give signature 687d17420920c511.

        Suspect: core 1
          outvoted     on 1,281 steps

        Fault 1 of core 1
          struck       on 386 steps
          first error  chain 0, step 0
          operation    sub
          trigger      a22=1,b33=1
          wrong bits   16-17
          short test   sub:0x400000:0x200000000
          its result   0xfffffffe00430000, against 0xfffffffe00400000 from 2 cores

        Fault 2 of core 1
          struck       on 345 steps
          first error  chain 0, step 22
          operation    sub
          trigger      a17=1,b27=1
          wrong bits   63
          short test   sub:0x20000:0x8000000
          its result   0x7ffffffff8020000, against 0xfffffffff8020000 from 2 cores

        Fault 3 of core 1
          struck       on 394 steps
          first error  chain 0, step 78
          operation    sub
          trigger      a0=1,b9=1
          wrong bits   0-4
          short test   sub:0x1:0x200
          its result   0xfffffffffffffe1e, against 0xfffffffffffffe01 from 2 cores

        Fault 4 of core 1
          struck       on 403 steps
          first error  chain 0, step 47
          operation    sub
          trigger      b14=1,b60=1
          wrong bits   32
          short test   sub:0x0:0x1000000000004000
          its result   0xeffffffeffffc000, against 0xefffffffffffc000 from 2 cores

        Fault 5 of core 1
          struck       on 379 steps
          first error  chain 0, step 228
          operation    sub
          trigger      a11=1,a40=1
          wrong bits   8
          short test   sub:0x10000000800:0x0
          its result   0x10000000900, against 0x10000000800 from 2 cores

        Fault 6 of core 1
          struck       on 361 steps
          first error  chain 0, step 130
          operation    sub
          trigger      a35=1,b5=1
          wrong bits   40,42,44
          short test   sub:0x800000000:0x20
          its result   0x1507ffffffe0, against 0x7ffffffe0 from 2 cores

        Fault 7 of core 1
          struck       on 341 steps
          first error  chain 0, step 0
          operation    sub
          trigger      a3=1,a55=1
          wrong bits   24
          short test   sub:0x80000000000008:0x0
          its result   0x80000001000008, against 0x80000000000008 from 2 cores

        Fault 8 of core 1
          struck       on 60 steps
          first error  chain 1, step 75
          operation    sub, right after xor
          trigger      a46=1
          wrong bits   48
          short test   xor:0x0:0x0 sub:0x400000000000:0x0
          its result   0x1400000000000, against 0x400000000000 from 2 cores

        """,
    }
  })
}

test "an audit cautions that a trigger is too broad" with scenarios {
  with_tool(() => {
    faults = fault_options([
      "core=5,op=add,a0=0,flip=3",
      "core=5,op=add,b0=0,flip=3",
    ])

    command = "audit --seed 9 --chains 2 --steps 1000 {faults}"
    expect run_command(command) == CommandResult {
      exit_code: 1,
      stdout: """
        8 cores each ran 2 chains of 1,000 operations, from seed 9.
        Found 1 suspect. The cores that won the votes give signature 2fad2e655203ba67.

        Suspect: core 5
          outvoted     on 135 steps

        Fault 1 of core 5
          struck       on 135 steps
          first error  chain 0, step 15
          operation    add
          trigger      no single bit matters
          caution      the trigger is too broad, so this may be several faults
          wrong bits   3
          short test   add:0x0:0x0
          its result   0x8, against 0x0 from 7 cores

        """,
    }
  })
}

test "a scan cautions that a trigger is too broad, for just that suspect" with scenarios {
  with_tool(() => {
    faults = fault_options([
      "core=1,op=xor,a7=1,a0=0,flip=9",
      "core=1,op=xor,a7=1,b2=0,flip=9",
      "core=3,op=sub,a1=1,b5=0,flip=40-41",
    ])

    command = "scan --cores 5 --seed 2 --chains 3 --steps 400 {faults}"
    expect run_command(command) == CommandResult {
      exit_code: 1,
      stdout: """
        5 cores each ran 3 chains of 400 operations, from seed 2.
        Found 2 suspects. The cores that won the votes give signature a14b6414b88f601b.

        Suspect: core 1
          outvoted     on 3 chains
          witnesses    cores 0, 2, 4
          first error  chain 0, step 13
          operation    xor
          trigger      a7=1
          caution      the trigger is too broad, so this may be several faults
          wrong bits   9
          short test   xor:0x80:0x0
          its result   0x280, against the witnesses' 0x80

        Suspect: core 3
          outvoted     on 3 chains
          witnesses    cores 0, 2, 4
          first error  chain 0, step 0
          operation    sub
          trigger      a1=1,b5=0
          wrong bits   40-41
          short test   sub:0x2:0x0
          its result   0x30000000002, against the witnesses' 0x2

        """,
    }
  })
}

// Each holds for that operation, and names a few of its low bits.
fn triggers_true_of(operation: Operation) -> List<Trigger> {
  List.filled_by(1 + Sim.below(2), _ => {
    var trigger = Trigger {}
    for _ in 0..1 + Sim.below(3) {
      (operand, bit) = (sim.one_of(Operand.all), u64(1) << Sim.below(3))
      trigger.add(operand, bit, (if operand is :a { operation.a } else { operation.b }) & bit != 0)
    }

    trigger
  })
}

// One or two faults flip the same bit in the chain's only step.
test "a trigger has a caution just when it isn't enough to set off a fault" with scenarios {
  with_tool(() => {
    for seed in 0..40 {
      operation = Run(Core.healthy(), Chain(u64(seed), 0, 1)).step().0
      fault = "core=1,op={operation.op.mnemonic},flip=3"
      planted = triggers_true_of(operation)
      faults = fault_options(planted.map(trigger => "{fault},{trigger}"))
      command = "{sim.one_of(["scan", "audit"])} --seed {seed} --chains 1 --steps 1 {faults}"
      lines = run_command(command).stdout.lines()

      at = lines.find_where(line => line.starts_with("  trigger ")) else panic("no trigger")
      terms = lines[at].trim_prefix("  trigger").trim().split(',').filter(term => term.has('='))
      printed = Fault.parse(fault + terms.map(term => ",{term}").join("")).trigger
      is_enough = planted.any(trigger => printed.joined(trigger) == printed)
      expect lines[at + 1].starts_with("  caution ") == not is_enough
    }
  })
}

test "an audit stops in a long chain that a tie cuts short" with scenarios {
  with_tool(() => {
    faults = fault_options([
      "core=0,op=mul,flip=0",
      "core=2,op=mul,a2-4=1,a9-11=1,a14=1,a16-19=1,a21=1,a24=1,a27=1,a29-30=1,a32-34=1,"
        + "a36-39=1,a0-1=0,a5-8=0,a12-13=0,a15=0,a20=0,a22-23=0,a25-26=0,a28=0,a31=0,a35=0,flip=1",
    ])

    command = "audit --stop --cores 3 --steps 10000000000 {faults}"
    expect run_command(command) == CommandResult {
      exit_code: 1,
      stdout: """
        3 cores each ran 1 chain of 10,000,000,000 operations, from seed 1.
        The cores disagreed with no winner on 1 chain, first on chain 0, step 27. Nobody is blamed for that.
        Stopped early, with 999 chains not run.

        Suspect: core 0
          outvoted     on 1 step

        Fault 1 of core 0
          struck       on 1 step
          first error  chain 0, step 17
          operation    mul
          trigger      no single bit matters
          wrong bits   0
          short test   mul:0x0:0x0
          its result   0x1, against 0x0 from 2 cores

        """,
    }
  })
}

test "only scan and audit take --stop, and it takes no value" with scenarios {
  with_tool(() => {
    expect run_command("{each("scan", "audit")} --help").stdout.contains("  --stop  ")
    for command in ["list --stop", "replay --stop mul:8:0", "scan --stop 5", "audit --stop=5"] {
      expect run_command(command).exit_code == 2
    }
  })
}

fn refusal(message: Str) -> CommandResult {
  CommandResult { exit_code: 2, stderr: "corefinder: {message}\n" }
}

test "a wrong command line is refused" with scenarios {
  with_tool(() => {
    command = each("scan", "audit")
    expect run_command("{command} -f core=8,op=mul,flip=0")
      == refusal("there's no core 8: they go from 0 to 7")
    expect run_command("{command} -f core=0,op=mul")
      == refusal("--fault core=0,op=mul: it needs a core, an op and a bit to flip")
    expect run_command("replay mul:8") == refusal("mul:8 isn't OP:A:B, as in mul:0x8:0")
    expect run_command("replay").exit_code == 2
    for option in [
      "--cores 1", "--chains 0", "--steps 0", "--threads 0", "--seed -1", "--plant 9",
    ] {
      expect run_command("{command} {option}").exit_code == 2
    }
  })
}

test "a reader that goes away ends the tool with 141" with scenarios {
  with_tool(() => {
    process = start_command("list")
    process.close_output()
    expect process.wait_for_exit(1m) == 141
  })
}
