// What `check` says of a malformed level.
import server/scenarios { CommandResult, run_command }
import ./command { check_level, with_tool }

const stray = "a tile has to be one of . # = * S E a b c d A B C D"

test "a stray character is reported where it is, unless an earlier row is uneven" with scenarios {
  (level, message) = each(
    ("S.×.E\n#####\n", "1:3: {stray}"),
    ("S...E \n#####\n", "1:6: {stray}"),
    ("S.E\n####x\n", "2:5: {stray}"),
    ("S...E\n####\n#×###\n", "2:5: this row isn't as wide as the level's first"),
  )
  with_tool(() => {
    expect check_level(level)
      == CommandResult { stderr: "ledges: level.txt:{message}\n", exit_code: 2 }
  })
}

test "a no-break space is reported where it is, and the next level is checked" with scenarios {
  level = "; café\nS...E\n#\u{a0}###\n\nS.*.E\n"
  stdout = "level.txt:5: ok: 5 x 1, 1 of 1 gem reachable, 0 traps\n"
  stderr = "ledges: level.txt:3:2: {stray}\n"
  with_tool(() => {
    expect check_level(level, "--map off") == CommandResult { stdout, stderr, exit_code: 2 }
  })
}

test "a door with no key is refused, and the other levels are checked" with scenarios {
  level = "SaAB.CE\n\nS.*.E\n\nS.b.E\n"
  stdout = """
    level.txt:3: ok: 5 x 1, 1 of 1 gem reachable, 0 traps
    level.txt:5: ok: 5 x 1, 0 of 0 gems reachable, 1 of 1 key reachable, 0 traps

    """
  stderr = "ledges: level.txt:1:4: door B has no key\n"
  with_tool(() => {
    expect check_level(level, "--map off") == CommandResult { stdout, stderr, exit_code: 2 }
  })
}

test "a damaged map is either checked or refused" (position: u8, new_byte: u8?) with scenarios {
  var input = copy "; one\r\nS.*E\r\n#=.#\r\n\nES\n".bytes
  index = Int(position) % input.size
  if new_byte is some(byte) { input[index] = byte } else { input.truncate(index) }
  with_tool(() => {
    scenarios.write_file("damaged", input)
    result = run_command("check damaged")
    expected = if result.stderr != "" {
      2
    } else if result.stdout.contains("FAILED") {
      1
    } else {
      0
    }

    expect result.exit_code == expected
    expect result.stderr.lines().all(line => line.starts_with("ledges: damaged:"))
  })
}
