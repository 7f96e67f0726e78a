// What `replay` prints.
import server/scenarios { CommandResult, run_command }
import ../main { fault_options, with_tool }
import ./scan { two_faults }

test "replay fails a scan's short tests again, and also reports agreement and ties" with scenarios {
  with_tool(() => {
    expect run_command("replay {two_faults} div:0x0:0x0 copy:0x0:0x0")
      == CommandResult { exit_code: 1, stdout: "4 of 5 cores give 0x0.\nCore 0 gives 0xff.\n" }
    expect run_command("replay {two_faults} mul:0x8:0x0")
      == CommandResult { exit_code: 1, stdout: "4 of 5 cores give 0x0.\nCore 3 gives 0x1000.\n" }
    expect run_command("replay {two_faults} copy:0x0:0x0")
      == CommandResult { stdout: "5 of 5 cores give 0x0.\n" }
    expect run_command("replay --cores 2 -f core=1,op=add,flip=0 add:2:2") == CommandResult {
      exit_code: 3,
      stdout: "The cores disagree with no winner, so nobody is blamed.\n"
        + "Core 0 gives 0x4.\nCore 1 gives 0x5.\n",
    }
  })
}

test "replay names each core that's wrong, and a fault with `after` needs that op first"
    with scenarios {
  with_tool(() => {
    faults = fault_options([
      "core=3,op=div,b0-31=0,flip=0-3,after=copyrev",
      "core=0,op=div,a2=1,flip=63",
      "core=4,op=div,flip=1,after=add",
    ])

    command = "replay --cores 5 {faults} copyrev:1:2 div:100:0x500000000"
    expect run_command(command) == CommandResult {
      exit_code: 1,
      stdout: """
        3 of 5 cores give 0xffffffffffffffff.
        Core 0 gives 0x7fffffffffffffff.
        Core 3 gives 0xfffffffffffffff0.

        """,
    }
  })
}
