// Runs the real main on a simulated machine. The tests of each command are in commands/.
import server/scenarios { CommandResult, run_command, start_command }
import ./commands/networks { pair }

// Runs the scene on a machine that has the tool, and a file named `pair`.
pub fn with_tool(scene: fn()) {
  scenarios.run(main, autostart: false, files: [("pair", pair)], scene)
}

pub fn refused(message: Str) -> CommandResult {
  CommandResult { exit_code: 2, stderr: "loopflow: {message}\n" }
}

test "bad input is refused" with scenarios {
  with_tool(() => {
    expect run_command("solve x") == refused("\"x\": no such file or folder")
    expect run_command("solve -", input: [0xff]) == refused("-: the file isn't UTF-8 text")
    expect run_command("solve -") == refused("-: there are no junctions or reservoirs")
    expect run_command("solve -", input: "\nreservoir R")
      == refused("-:2: expected: reservoir NAME LEVEL")
    expect run_command("solve pair --head-tolerance 0")
      == refused("--head-tolerance: has to be above 0 (see --help)")
  })
}

test "a reader that goes away ends the tool with 141" with scenarios {
  with_tool(() => {
    process = start_command("solve pair")
    process.close_output()
    expect process.wait_for_exit(1m) == 141
  })
}
