// How `--stop` ends a scan or an audit.
import server/scenarios { CommandResult, run_command }
import ../main { fault_options, with_tool }

test "a scan stops at its first suspect, and doesn't name a later one" with scenarios {
  with_tool(() => {
    faults = fault_options([
      "core=5,op=mul,a0-3=1,a8-11=0,b4=1,b9=0,flip=12",
      "core=6,op=add,a0-5=1,a6-11=0,flip=3",
    ])
    command = "scan --stop --chains 200 --steps 500 --threads 1 {faults}"
    expect run_command(command) == CommandResult {
      exit_code: 1,
      stdout: """
        8 cores each ran 28 chains of 500 operations, from seed 1.
        Found 1 suspect. The cores that won the votes give signature 8c9ec2c53f8a73cd.
        Stopped early, with 172 chains not run.

        Suspect: core 5
          outvoted     on 1 chain
          witnesses    cores 0, 1, 2, 3
          first error  chain 27, step 277
          operation    mul
          trigger      a0-3=1,a8-11=0,b4=1,b9=0
          wrong bits   12
          short test   mul:0xf:0x10
          its result   0x10f0, against the witnesses' 0xf0

        """,
    }
  })
}

test "a scan stops at its first suspect, however many chains it may run" with scenarios {
  with_tool(() => {
    faults = fault_options(["core=7,op=copylo,a0-5=1,a6-11=0,b40=1,b44=0,flip=63"])
    command = "scan --stop --chains 1000000000000 --steps 100 --threads 1 {faults}"
    expect run_command(command) == CommandResult {
      exit_code: 1,
      stdout: """
        8 cores each ran 201 chains of 100 operations, from seed 1.
        Found 1 suspect. The cores that won the votes give signature 1cb74f0767f27435.
        Stopped early, with 999,999,999,799 chains not run.

        Suspect: core 7
          outvoted     on 1 chain
          witnesses    cores 0, 1, 2, 3
          first error  chain 200, step 21
          operation    copylo
          trigger      a0-5=1,a6-11=0,b40=1,b44=0
          wrong bits   63
          short test   copylo:0x3f:0x10000000000
          its result   0x800001000000003f, against the witnesses' 0x1000000003f

        """,
    }
  })
}

test "a scan that finds no suspect doesn't stop early" with scenarios {
  with_tool(() => {
    expect run_command("scan --stop --cores 5 --seed 7 --chains 20 --steps 1000") == CommandResult {
      stdout: """
        5 cores each ran 20 chains of 1,000 operations, from seed 7.
        All agree on signature eaf6650236424ea8.

        """,
    }
  })
}

test "ties alone don't stop a scan" with scenarios {
  with_tool(() => {
    faults = fault_options(["core=1,op=div,a0-2=1,flip=5"])
    command = "scan --stop --cores 2 --chains 6 --steps 100 {faults}"
    expect run_command(command) == CommandResult {
      exit_code: 3,
      stdout: """
        2 cores each ran 6 chains of 100 operations, from seed 1.
        The cores disagreed with no winner on 3 chains, first on chain 0. Nobody is blamed for that.

        """,
    }
  })
}

test "a run that stops with one chain left says so in the singular" with scenarios {
  with_tool(() => {
    faults = fault_options(["core=2,op=div,a0-3=1,a20-23=0,b1=1,flip=40"])
    command = "scan --stop --chains 13 --threads 1 --steps 300 {faults}"
    expect run_command(command) == CommandResult {
      exit_code: 1,
      stdout: """
        8 cores each ran 12 chains of 300 operations, from seed 1.
        Found 1 suspect. The cores that won the votes give signature d3b695d5f3073e11.
        Stopped early, with 1 chain not run.

        Suspect: core 2
          outvoted     on 1 chain
          witnesses    cores 0, 1, 3, 4
          first error  chain 11, step 166
          operation    div
          trigger      a0-3=1,a20-23=0,b1=1
          wrong bits   40
          short test   div:0xf:0x2
          its result   0x10000000007, against the witnesses' 0x7

        """,
    }
  })
}

test "a run that stops in its last chain doesn't say that it stopped early" with scenarios {
  with_tool(() => {
    faults = fault_options(["core=2,op=div,a0-3=1,a20-23=0,b1=1,flip=40"])
    command = "audit --stop --chains 12 --steps 300 {faults}"
    expect run_command(command) == CommandResult {
      exit_code: 1,
      stdout: """
        8 cores each ran 12 chains of 300 operations, from seed 1.
        Found 1 suspect. The cores that won the votes give signature d3b695d5f3073e11.

        Suspect: core 2
          outvoted     on 1 step

        Fault 1 of core 2
          struck       on 1 step
          first error  chain 11, step 166
          operation    div
          trigger      a0-3=1,a20-23=0,b1=1
          wrong bits   40
          short test   div:0xf:0x2
          its result   0x10000000007, against 0x7 from 7 cores

        """,
    }
  })
}

test "an audit finishes the chain that it stops in" with scenarios {
  with_tool(() => {
    faults = fault_options([
      "core=1,op=sub,a0-3=1,a8-10=0,flip=7",
      "core=4,op=rotl,a60-63=1,a0-2=0,flip=0-1",
    ])
    command = "audit --stop --seed 136 --chains 50 --steps 400 --threads 1 {faults}"
    expect run_command(command) == CommandResult {
      exit_code: 1,
      stdout: """
        8 cores each ran 9 chains of 400 operations, from seed 136.
        Found 2 suspects. The cores that won the votes give signature 63f7ab255330fba5.
        Stopped early, with 41 chains not run.

        Suspect: core 1
          outvoted     on 2 steps

        Fault 1 of core 1
          struck       on 2 steps
          first error  chain 8, step 286
          operation    sub
          trigger      a0-3=1,a8-10=0
          wrong bits   7
          short test   sub:0xf:0x0
          its result   0x8f, against 0xf from 7 cores

        Suspect: core 4
          outvoted     on 1 step

        Fault 1 of core 4
          struck       on 1 step
          first error  chain 8, step 154
          operation    rotl
          trigger      a60-63=1,a0-2=0
          wrong bits   0-1
          short test   rotl:0xf000000000000000:0x0
          its result   0xf000000000000003, against 0xf000000000000000 from 7 cores

        """,
    }
  })
}

test "an audit goes on past a tie, and stops at a suspect" with scenarios {
  with_tool(() => {
    faults = fault_options(["core=0,op=xor,a0-2=1,flip=1", "core=2,op=xor,a0-2=1,b0=1,flip=2"])
    command = "audit --stop --cores 3 --seed 5 --chains 100 --steps 60 --threads 1 {faults}"
    expect run_command(command) == CommandResult {
      exit_code: 1,
      stdout: """
        3 cores each ran 11 chains of 60 operations, from seed 5.
        The cores disagreed with no winner on 2 chains, first on chain 0, step 55. Nobody is blamed for that.
        Stopped early, with 89 chains not run.

        Suspect: core 0
          outvoted     on 2 steps

        Fault 1 of core 0
          struck       on 2 steps
          first error  chain 10, step 38
          operation    xor
          trigger      a0-2=1
          wrong bits   1
          short test   xor:0x7:0x0
          its result   0x5, against 0x7 from 2 cores

        """,
    }
  })
}

test "an audit on three threads stops at a suspect, after ties have cut most chains short"
    with scenarios {
  with_tool(() => {
    faults = fault_options([
      "core=0,op=sub,a0=1,a9=1,a20=0,a33=1,b4=1,b41=0,flip=1",
      "core=2,op=sub,a0=1,a9=1,a20=0,a33=1,b4=1,b41=0,flip=2",
      "core=1,op=or,a1=1,a12=0,a23=1,a34=0,a45=1,b2=1,b13=0,b24=1,b35=0,b46=1,flip=9",
    ])

    command = "audit --stop --cores 3 --seed 6 --chains 500 --steps 3000 --threads 3 {faults}"
    expect run_command(command) == CommandResult {
      exit_code: 1,
      stdout: """
        3 cores each ran 31 chains of 3,000 operations, from seed 6.
        The cores disagreed with no winner on 29 chains, first on chain 0, step 491. Nobody is blamed for that.
        Stopped early, with 469 chains not run.

        Suspect: core 1
          outvoted     on 1 step

        Fault 1 of core 1
          struck       on 1 step
          first error  chain 30, step 54
          operation    or
          trigger      a1=1,a23=1,a45=1,a12=0,a34=0,b2=1,b24=1,b46=1,b13=0,b35=0
          wrong bits   9
          short test   or:0x200000800002:0x400001000004
          its result   0x600001800206, against 0x600001800006 from 2 cores

        """,
    }
  })
}

test "an audit stops in a long chain that a tie cuts short" with scenarios {
  with_tool(() => {
    faults = fault_options([
      "core=0,op=mul,flip=0",
      "core=2,op=mul,a2-4=1,a9-11=1,a14=1,a16-19=1,a21=1,a24=1,a27=1,a29-30=1,a32-34=1,"
        + "a36-39=1,a0-1=0,a5-8=0,a12-13=0,a15=0,a20=0,a22-23=0,a25-26=0,a28=0,a31=0,a35=0,flip=1",
    ])

    command = "audit --stop --cores 3 --steps 10000000000 {faults}"
    expect run_command(command) == CommandResult {
      exit_code: 1,
      stdout: """
        3 cores each ran 1 chain of 10,000,000,000 operations, from seed 1.
        The cores disagreed with no winner on 1 chain, first on chain 0, step 27. Nobody is blamed for that.
        Stopped early, with 999 chains not run.

        Suspect: core 0
          outvoted     on 1 step

        Fault 1 of core 0
          struck       on 1 step
          first error  chain 0, step 17
          operation    mul
          trigger      no single bit matters
          wrong bits   0
          short test   mul:0x0:0x0
          its result   0x1, against 0x0 from 2 cores

        """,
    }
  })
}

test "only scan and audit take --stop, and it takes no value" with scenarios {
  with_tool(() => {
    expect run_command("{each("scan", "audit")} --help").stdout.contains("  --stop  ")
    for command in ["list --stop", "replay --stop mul:8:0", "scan --stop 5", "audit --stop=5"] {
      expect run_command(command).exit_code == 2
    }
  })
}
