// What `replay` prints.
import server/scenarios { CommandResult, run_command }
import ../main { with_tool }
import ./scan { two_faults }

test "replay fails a scan's short tests again, and also reports agreement and ties" with scenarios {
  with_tool(() => {
    expect run_command("replay {two_faults} div:0x0:0x0 copy:0x0:0x0")
      == CommandResult { exit_code: 1, stdout: "4 of 5 cores give 0x0.\nCore 0 gives 0xff.\n" }
    expect run_command("replay {two_faults} mul:0x8:0x0")
      == CommandResult { exit_code: 1, stdout: "4 of 5 cores give 0x0.\nCore 3 gives 0x1000.\n" }
    expect run_command("replay {two_faults} copy:0x0:0x0")
      == CommandResult { stdout: "5 of 5 cores give 0x0.\n" }
    expect run_command("replay --cores 2 -f core=1,op=add,flip=0 add:2:2") == CommandResult {
      exit_code: 3,
      stdout: "The cores disagree with no winner, so nobody is blamed.\n"
        + "Core 0 gives 0x4.\nCore 1 gives 0x5.\n",
    }
  })
}
