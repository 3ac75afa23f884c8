// Runs the real main on a simulated machine, for main.tests and each command_*.tests.
import server/scenarios { CommandResult, run_command }
import ./main

// The machine starts with two files: `good` passes, and `bad` is malformed.
pub fn with_tool(scene: fn()) {
  scenarios.run(
    main.main,
    autostart: false,
    files: [("good", "S*E\n"), ("bad", "\nSE\n#?\n")],
    scene,
  )
}

pub fn check_level(level: Str, options: Str = "") -> CommandResult {
  scenarios.write_file("level.txt", level)
  run_command("check {options} level.txt")
}

pub const legend =
  ". reachable   * gem   ! unreachable gem   X trap   $ gem in a trap   s start in a trap"

pub const key_legend = "a-d key   A-D door   ? unreachable key"
