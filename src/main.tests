// How a run reads its inputs and prints in order, and what it does if either fails. Each
// command_*.tests has the tests of one kind of thing that's printed.
import system { FakeLog }
import server/scenarios { CommandResult, run_command, start_command }
import ./command { with_tool }
import ./input { Label }
import ./plain_check
import ./random_maps

test "levels come from files or standard input" with scenarios {
  with_tool(() => {
    verdict = "1: ok: 3 x 1, 1 of 1 gem reachable, 0 traps\n"
    expect run_command("check -m off good") == CommandResult { stdout: "good:{verdict}" }
    expect run_command("check -m off", input: "S*E") == CommandResult { stdout: "stdin:{verdict}" }
    expect run_command("check -m off -", input: "S*E")
      == CommandResult { stdout: "stdin:{verdict}" }
  })
}

// Long comments make a file of many pieces that's still quick to check.
test "long files and streams are printed in order, with the right lines" with scenarios {
  set_time_limit(120s)
  filler = "\n;{"-".repeat(70_000)}\n".bytes.repeat(2)
  files =
    [0, 6].map(first => List.filled_by(6, n => random_maps.file(u64(first + n)) + filler).flatten())
  options = plain_check.Options {}
  (first, second) =
    (plain_check.check("a", files[0], options), plain_check.check("stdin", files[1], options))
  with_tool(() => {
    scenarios.write_file("a", files[0])
    expect run_command("check a - a", input: files[1].utf8_lossy()) == CommandResult {
      stdout: first.stdout + second.stdout + first.stdout,
      stderr: first.stderr + second.stderr + first.stderr,
      exit_code: max(first.exit_code, second.exit_code),
    }
  })
}

// The top half of each tall level would pass, and its bottom row has a gem that's walled in.
test "whatever fails, and in whatever order cores finish, only whole levels are reported"
    with scenarios {
  set_time_limit(120s)
  tall = "SE{".".repeat(98)}\n" + "{"#".repeat(100)}\n".repeat(350) + "*{"#".repeat(99)}\n"
  file = "{tall}\nSE\n\n".repeat(5)
  whole = plain_check.check("a", file, plain_check.Options { map: "off" })
  with_tool(() => {
    scenarios.write_file("a", file)
    simulate(() => {
      result = run_command("check -m off a")
      expect whole.stdout.starts_with(result.stdout)
      is_killed = result.exit_code == 137 and result.stderr == ""
      if result != whole and not is_killed {
        [message] = result.stderr.lines() else panic("a run that stops early gives one message")
        is_output_lost = message.starts_with("ledges: the output is incomplete: ")
        expect is_output_lost or message.starts_with(`ledges: "a": `)
        expect result.exit_code == if is_output_lost { 3 } else { 2 }
      }
    })
  })
}

test "bad input is reported, and the other levels are still checked" with scenarios {
  with_tool(() => {
    result = run_command("check bad missing - good", input: "; empty\n")
    expect result.exit_code == 2
    expect result.stdout == run_command("check good").stdout
    expect result.stderr.lines() == [
      "ledges: bad:3:2: a tile has to be one of . # = * S E a b c d A B C D",
      "ledges: \"missing\": no such file or folder",
      "ledges: stdin: there's no level in it",
    ]
  })
}

test "bad input outranks a failed level in the exit code" with scenarios {
  stdout = """
    good:1: ok: 3 x 1, 1 of 1 gem reachable, 0 traps
    stdin:1:4: unreachable gem
    stdin:1: FAILED: 4 x 1, 0 of 1 gem reachable, 0 traps

    """
  stderr = """
    ledges: "missing": no such file or folder
    ledges: empty: there's no level in it

    """
  with_tool(() => {
    scenarios.write_file("empty", "; nothing yet\n")
    expect run_command("check -m off good missing empty -", input: "SE#*")
      == CommandResult { stdout, stderr, exit_code: 2 }
  })
}

test "an input gets one message if it can't be read, and the rest of it is left out"
    with Log = FakeLog.new() {
  var run = Run {}
  lost = check.Result.unreadable(io.Error { path: "a", reason: :other })
  malformed = check.Result.checked(Checked {
    parts: [:complaint("a flaw")],
    has_level: true,
    has_failed_level: false,
  })

  for number, result in [lost, malformed, lost, malformed] {
    label = Label { name: "a", number, is_first: number is 0 | 3, is_last: number >= 2 }
    run.print_piece(check.Done { label, result })
    expect Log.line.calls.size == if number < 3 { 1 } else { 2 }
  }

  expect run.outcome is :bad_input
}

test "a report that can't be written doesn't pass" with scenarios {
  with_tool(() => {
    process = start_command("check good")
    process.close_output()
    expect process.wait_for_exit(1m) == 3
  })
}
