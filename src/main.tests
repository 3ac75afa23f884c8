// These tests run the real main on a simulated machine.
import server/scenarios { CommandResult, run_command }

fn with_tool(scene: fn()) {
  scenarios.run(main, autostart: false, files: [("good", "S*E\n"), ("bad", "\nSE\n#?\n")], scene)
}

test "levels come from files or standard input" with scenarios {
  with_tool(() => {
    expect run_command("check good") == CommandResult { stdout: "good:1: 3 x 1\n" }
    expect run_command("check", input: "SE") == CommandResult { stdout: "stdin:1: 2 x 1\n" }
    expect run_command("check -", input: "SE") == CommandResult { stdout: "stdin:1: 2 x 1\n" }
  })
}

test "bad input is reported, and the other levels are still checked" with scenarios {
  with_tool(() => {
    result = run_command("check bad missing - good", input: "; empty\n")
    expect result.exit_code == 2
    expect result.stdout == run_command("check good").stdout
    expect result.stderr.lines() == [
      "ledges: bad:3:2: a tile has to be one of . # = * S E",
      "ledges: \"missing\": no such file or folder",
      "ledges: stdin: there's no level in it",
    ]
  })
}
