// What `audit` prints about its votes and its suspects.
import server/scenarios { CommandResult, run_command }
import ../helpers { canceling_pair }
import ../main { fault_options, with_tool }

test "an audit of healthy cores gives the seed's fixed signature" with scenarios {
  with_tool(() => {
    expect run_command("audit --cores 5 --seed 7 --chains 20 --steps 1000 --threads 3")
      == CommandResult {
        stdout: "5 cores each ran 20 chains of 1,000 operations, from seed 7.\n"
          + "All agree on signature eaf6650236424ea8.\n",
      }
  })
}

test "an audit gives the step of the first tie, and blames nobody for it" with scenarios {
  with_tool(() => {
    expect run_command("audit --cores 2 --chains 6 --steps 100 -f core=1,op=div,a0-2=1,flip=5")
      == CommandResult {
        exit_code: 3,
        stdout: "2 cores each ran 6 chains of 100 operations, from seed 1.\n"
          + "The cores disagreed with no winner on 3 chains, first on chain 0, step 10. "
          + "Nobody is blamed for that.\n",
      }
  })
}

test "an audit names two faulty cores of three, from the steps before their ties" with scenarios {
  with_tool(() => {
    faults = fault_options([
      "core=0,op=add,a0-1=1,flip=1",
      "core=2,op=add,b0-2=1,flip=2",
    ])

    expect run_command("audit --cores 3 --chains 5 --steps 300 {faults}") == CommandResult {
      exit_code: 1,
      stdout: """
        3 cores each ran 5 chains of 300 operations, from seed 1.
        The cores disagreed with no winner on 2 chains, first on chain 0, step 170. Nobody is blamed for that.
        Warning: 2 of 3 cores are suspects, so a wrong answer may have won a vote.

        Suspect: core 0
          outvoted     on 18 steps

        Fault 1 of core 0
          struck       on 18 steps
          first error  chain 0, step 15
          operation    add
          trigger      a0-1=1
          wrong bits   1
          short test   add:0x3:0x0
          its result   0x1, against 0x3 from 2 cores

        Suspect: core 2
          outvoted     on 19 steps

        Fault 1 of core 2
          struck       on 19 steps
          first error  chain 0, step 9
          operation    add
          trigger      b0-2=1
          wrong bits   2
          short test   add:0x0:0x7
          its result   0x3, against 0x7 from 2 cores

        """,
    }
  })
}

test "an audit diagnoses six faulty cores of eight, though three of them share a fault"
    with scenarios {
  with_tool(() => {
    faults = fault_options([
      "core=0,op=mul,a3=0,flip=12",
      "core=1,op=mul,a3=0,flip=12",
      "core=2,op=mul,a3=0,flip=12",
      "core=3,op=mul,a3=1,flip=12",
      "core=4,op=add,b0=1,flip=0",
      "core=5,op=sub,flip=62-63",
    ])

    expect run_command("audit --chains 2 --steps 500 {faults}") == CommandResult {
      exit_code: 1,
      stdout: """
        8 cores each ran 2 chains of 500 operations, from seed 1.
        Found 6 suspects. The cores that won the votes give signature d5f4df726006cee0.
        Warning: 6 of 8 cores are suspects, so a wrong answer may have won a vote.

        Suspect: core 0
          outvoted     on 38 steps

        Fault 1 of core 0
          struck       on 38 steps
          first error  chain 0, step 63
          operation    mul
          trigger      a3=0
          wrong bits   12
          short test   mul:0x0:0x0
          its result   0x1000, against 0x0 from 5 cores

        Suspect: core 1
          outvoted     on 38 steps

        Fault 1 of core 1
          struck       on 38 steps
          first error  chain 0, step 63
          operation    mul
          trigger      a3=0
          wrong bits   12
          short test   mul:0x0:0x0
          its result   0x1000, against 0x0 from 5 cores

        Suspect: core 2
          outvoted     on 38 steps

        Fault 1 of core 2
          struck       on 38 steps
          first error  chain 0, step 63
          operation    mul
          trigger      a3=0
          wrong bits   12
          short test   mul:0x0:0x0
          its result   0x1000, against 0x0 from 5 cores

        Suspect: core 3
          outvoted     on 39 steps

        Fault 1 of core 3
          struck       on 39 steps
          first error  chain 0, step 17
          operation    mul
          trigger      a3=1
          wrong bits   12
          short test   mul:0x8:0x0
          its result   0x1000, against 0x0 from 7 cores

        Suspect: core 4
          outvoted     on 46 steps

        Fault 1 of core 4
          struck       on 46 steps
          first error  chain 0, step 9
          operation    add
          trigger      b0=1
          wrong bits   0
          short test   add:0x0:0x1
          its result   0x0, against 0x1 from 7 cores

        Suspect: core 5
          outvoted     on 95 steps

        Fault 1 of core 5
          struck       on 95 steps
          first error  chain 0, step 8
          operation    sub
          trigger      no single bit matters
          wrong bits   62-63
          short test   sub:0x0:0x0
          its result   0xc000000000000000, against 0x0 from 7 cores

        """,
    }
  })
}

test "an audit doesn't miss errors that are crafted to cancel out" with scenarios {
  with_tool(() => {
    faults = fault_options(canceling_pair)
    expect run_command("audit --seed 11 --chains 1 --steps 2 {faults}") == CommandResult {
      exit_code: 1,
      stdout: """
        8 cores each ran 1 chain of 2 operations, from seed 11.
        Found 1 suspect. The cores that won the votes give signature 2a01a47b38ce7af0.

        Suspect: core 1
          outvoted     on 2 steps

        Fault 1 of core 1
          struck       on 1 step
          first error  chain 0, step 0
          operation    mul
          trigger      no single bit matters
          wrong bits   1,5-6,10-11,13-14,22,24-25,28-29,31-33,39,41-42,45-47,50-51,53,55-57,59,62
          short test   mul:0x0:0x0
          its result   0x4bace683b3406c62, against 0x0 from 7 cores

        Fault 2 of core 1
          struck       on 1 step
          first error  chain 0, step 1
          operation    xor
          trigger      no single bit matters
          wrong bits   2,7-9,11-12,14-15,17,20-22,24,27,29,31,34,37,39,42,46,51,54-55,57,60-63
          short test   xor:0x0:0x0
          its result   0xf2c844a4a972db84, against 0x0 from 7 cores

        """,
    }
  })
}

test "an audit prints the faults that --plant made up, and then finds them" with scenarios {
  with_tool(() => {
    command = "audit --plant 2 --seed 7 --chains 5 --steps 10000"
    expect run_command(command) == CommandResult {
      exit_code: 1,
      stdout: """
        Planted --fault core=2,op=copylo,a2=1,a10=1,a52=1,a25=0,a29-30=0,a42=0,b13=1,b17=1,b28=1,b46=1,b58=1,b27=0,b55=0,flip=47
        Planted --fault core=5,op=copy,a32=1,a2=0,a44=0,b6=1,b39=1,b42=1,b17=0,b19=0,b48=0,b50=0,b53=0,b59=0,flip=32,after=mulh
        8 cores each ran 5 chains of 10,000 operations, from seed 7.
        Found 2 suspects. The cores that won the votes give signature 527aa0bb698cdf5d.

        Suspect: core 2
          outvoted     on 1 step

        Fault 1 of core 2
          struck       on 1 step
          first error  chain 4, step 6099
          operation    copylo
          trigger      a2=1,a10=1,a52=1,a25=0,a29-30=0,a42=0,b13=1,b17=1,b28=1,b46=1,b58=1,b27=0,b55=0
          wrong bits   47
          short test   copylo:0x10000000000404:0x400400010022000
          its result   0x400c00000000404, against 0x400400000000404 from 7 cores

        Suspect: core 5
          outvoted     on 1 step

        Fault 1 of core 5
          struck       on 1 step
          first error  chain 0, step 2689
          operation    copy, right after mulh
          trigger      a32=1,a2=0,a44=0,b6=1,b39=1,b42=1,b17=0,b19=0,b48=0,b50=0,b53=0,b59=0
          wrong bits   32
          short test   mulh:0x0:0x0 copy:0x100000000:0x48000000040
          its result   0x0, against 0x100000000 from 7 cores

        """,
    }
  })
}
