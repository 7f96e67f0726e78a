// These tests run the real main on a simulated machine, and so do those in commands/, which has a
// file for each command or rule. This one has their helpers, and the refusals that commands share.
import server/scenarios { CommandResult, run_command, start_command }

pub fn with_tool(scene: fn()) { scenarios.run(main, autostart: false, scene) }

pub fn fault_options<T: Shown>(faults: [T]) -> Text { faults.map(fault => "-f {fault}").join(" ") }

fn refusal(message: Str) -> CommandResult {
  CommandResult { exit_code: 2, stderr: "corefinder: {message}\n" }
}

test "a wrong command line is refused" with scenarios {
  with_tool(() => {
    command = each("scan", "audit")
    expect run_command("{command} -f core=8,op=mul,flip=0")
      == refusal("there's no core 8: they go from 0 to 7")
    expect run_command("{command} -f core=0,op=mul")
      == refusal("--fault core=0,op=mul: it needs a core, an op and a bit to flip")
    expect run_command("replay --cores 4 -f core=4,op=mul,flip=0 mul:8:0")
      == refusal("there's no core 4: they go from 0 to 3")
    expect run_command("replay mul:8") == refusal("mul:8 isn't OP:A:B, as in mul:0x8:0")
    expect run_command("replay").exit_code == 2
    for option in [
      "--cores 1", "--chains 0", "--steps 0", "--threads 0", "--seed -1", "--plant 9",
    ] {
      expect run_command("{command} {option}").exit_code == 2
    }
  })
}

test "a reader that goes away ends the tool with 141" with scenarios {
  with_tool(() => {
    process = start_command("list")
    process.close_output()
    expect process.wait_for_exit(1m) == 141
  })
}
