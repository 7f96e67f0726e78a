// What `scan` prints.
import server/scenarios { CommandResult, run_command }
import ../helpers { canceling_pair }
import ../main { fault_options, with_tool }

const small_scan = "scan --chains 40 --steps 500"

test "a scan of healthy cores gives the seed's fixed signature" with scenarios {
  with_tool(() => {
    expect run_command("{small_scan} --cores 3") == CommandResult {
      stdout: "3 cores each ran 40 chains of 500 operations, from seed 1.\n"
        + "All agree on signature 56e017be67a354e8.\n",
    }
  })
}

pub const two_faults = "--cores 5 "
  + fault_options(["core=3,op=mul,a3=1,b8-15=0,flip=12", "core=0,op=copy,after=div,flip=0-7"])

test "a scan diagnoses faulty cores, and its signature is still the healthy one" with scenarios {
  with_tool(() => {
    expect run_command("{small_scan} {two_faults}") == CommandResult {
      exit_code: 1,
      stdout: """
        5 cores each ran 40 chains of 500 operations, from seed 1.
        Found 2 suspects. The cores that won the votes give signature 56e017be67a354e8.

        Suspect: core 0
          outvoted     on 40 chains
          witnesses    cores 1, 2, 4
          first error  chain 0, step 135
          operation    copy, right after div
          trigger      no single bit matters
          wrong bits   0-7
          short test   div:0x0:0x0 copy:0x0:0x0
          its result   0xff, against the witnesses' 0x0

        Suspect: core 3
          outvoted     on 35 chains
          witnesses    cores 1, 2, 4
          first error  chain 0, step 214
          operation    mul
          trigger      a3=1,b8-15=0
          wrong bits   12
          short test   mul:0x8:0x0
          its result   0x1000, against the witnesses' 0x0

        """,
    }
  })
}

test "a scan reports a tie, and blames nobody for it" with scenarios {
  with_tool(() => {
    expect run_command("{small_scan} --cores 2 -f core=1,op=mul,flip=0") == CommandResult {
      exit_code: 3,
      stdout: "2 cores each ran 40 chains of 500 operations, from seed 1.\n"
        + "The cores disagreed with no winner on 40 chains, first on chain 0. "
        + "Nobody is blamed for that.\n",
    }
  })
}

// Where both faults strike, the three cores give three signatures.
test "a scan with both a blame and a tie reports both, and exits with 1" with scenarios {
  with_tool(() => {
    faults = fault_options(["core=1,op=mul,a0-5=1,flip=0", "core=2,op=add,a0-3=1,b0-3=0,flip=7"])
    expect run_command("{small_scan} --cores 3 {faults}") == CommandResult {
      exit_code: 1,
      stdout: """
        3 cores each ran 40 chains of 500 operations, from seed 1.
        The cores disagreed with no winner on 13 chains, first on chain 0. Nobody is blamed for that.
        Warning: 2 of 3 cores are suspects, so a wrong answer may have won a vote.

        Suspect: core 1
          outvoted     on 20 chains
          witnesses    cores 0, 2
          first error  chain 1, step 88
          operation    mul
          trigger      a0-5=1
          wrong bits   0
          short test   mul:0x3f:0x0
          its result   0x1, against the witnesses' 0x0

        Suspect: core 2
          outvoted     on 4 chains
          witnesses    cores 0, 1
          first error  chain 5, step 258
          operation    add
          trigger      a0-3=1,b0-3=0
          wrong bits   7
          short test   add:0xf:0x0
          its result   0x8f, against the witnesses' 0xf

        """,
    }
  })
}

// In this seed's first chain, the fault spoils steps 5 and 9, whose changes to a sum are opposite.
const opposite_errors = "scan --seed 2076449 --chains 1 -f core=1,op=xor,flip=0"

test "two errors don't hide each other, from the vote or from bisecting" with scenarios {
  with_tool(() => {
    for steps in [10, 20] {
      outcome = run_command("{opposite_errors} --steps {steps}")
      expect outcome.exit_code == 1
      expect outcome.stdout.contains("first error  chain 0, step 5\n")
    }
  })
}

// It strikes at step 122, and is crafted so that the sum is right again from step 128 until step
// 132, which reads a wrong register. Bisecting 260 steps looks in between.
const misleading_fault =
  "core=1,op=or,a3=1,a13=1,a16=1,a20=1,a0-2=0,a4-12=0,a14-15=0,a17-19=0,a21-63=0,flip=2,"
    + "flip=6,flip=9,flip=11,flip=13-16,flip=19-21,flip=23-26,flip=28-29,flip=31-35,flip=39,"
    + "flip=41,flip=43-44,flip=46-47,flip=49,flip=51-52,flip=54-55"

test "bisecting isn't misled by a sum that's right for a while" with scenarios {
  with_tool(() => {
    outcome = run_command("scan --cores 3 --chains 1 --steps 260 -f {misleading_fault}")
    expect outcome.exit_code == 1
    expect outcome.stdout.contains("first error  chain 0, step 122\n")
    expect outcome.stdout.contains("short test   or:0x112008:0x0\n")
  })
}

// Bisecting four steps looks just after the pair, and goes on to a step that read a wrong register.
test "if bisecting is misled, the core is still named, with no short test" with scenarios {
  with_tool(() => {
    faults = fault_options(canceling_pair)
    expect run_command("scan --cores 3 --seed 11 --chains 1 --steps 4 {faults}") == CommandResult {
      exit_code: 1,
      stdout: """
        3 cores each ran 1 chain of 4 operations, from seed 11.
        Found 1 suspect. The cores that won the votes give signature 04b62b24fa981745.

        Suspect: core 1
          outvoted     on 1 chain
          witnesses    cores 0, 2
          first error  chain 0
          short test   none, since the error didn't repeat outside its chain

        """,
    }
  })
}

// Core 1's fault only joins in when b1 is set. It's clear in the short test, but not in the error.
test "a trigger leaves out a bit that isn't true of the first error" with scenarios {
  with_tool(() => {
    faults = fault_options(["core=0,op=copyrev,flip=0", "core=1,op=copyrev,a3=0,b1=1,b3=0,flip=0"])
    expect run_command("scan --cores 3 --seed 0 --chains 1 --steps 7 {faults}") == CommandResult {
      exit_code: 1,
      stdout: """
        3 cores each ran 1 chain of 7 operations, from seed 0.
        Found 1 suspect. The cores that won the votes give signature f2be526acbb9a878.

        Suspect: core 0
          outvoted     on 1 chain
          witnesses    cores 1, 2
          first error  chain 0, step 1
          operation    copyrev
          trigger      no single bit matters
          wrong bits   0
          short test   copyrev:0x0:0x0
          its result   0x1, against the witnesses' 0x0

        """,
    }
  })
}
