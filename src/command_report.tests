// Worked examples of the report, the marked map and the moves.
import server/scenarios { CommandResult, run_command }
import ./command { check_level, key_legend, legend, with_tool }

test "each problem is given with its line and column, and one failed level fails the run"
    with scenarios {
  with_tool(() => {
    result = run_command(
      "check --map off --jump 1",
      input: "; pit\nSE...#*\n##..###\n##..###\n\nS#E\n\nSE",
    )
    expect result.exit_code == 1 and result.stderr == ""
    expect result.stdout.lines() == [
      "stdin:2:7: unreachable gem",
      "stdin:4:3: trap, 2 tiles wide",
      "stdin:2: FAILED: 7 x 3, 0 of 1 gem reachable, 1 trap",
      "stdin:6:1: no exit can be reached from the start",
      "stdin:6:1: trap, 1 tile wide",
      "stdin:6: FAILED: 3 x 1, 0 of 0 gems reachable, 1 trap",
      "stdin:8: ok: 2 x 1, 0 of 0 gems reachable, 0 traps",
    ]
  })
}

test "the marked map comes before the verdict" with scenarios {
  with_tool(() => {
    lines =
      run_command("check --columns 10", input: "S*........#E").stdout.lines().map(line => copy line)
    expect lines[..6] == ["   1", "1 |s$XXXXXXXX|", "", "   11", "1 |#E|", ""]
    expect lines.last() == "stdin:1: FAILED: 12 x 1, 1 of 1 gem reachable, 1 trap"
  })
}

test "large counts are grouped by commas" with scenarios {
  with_tool(() => {
    expect run_command("check -m off", input: "SE" + "a".repeat(1000)).stdout
      == "stdin:1: ok: 1002 x 1, 0 of 0 gems reachable, 1,000 of 1,000 keys reachable, 0 traps\n"
    expect run_command("check -m off", input: "SE" + "*".repeat(1000)).stdout
      == "stdin:1: ok: 1002 x 1, 1,000 of 1,000 gems reachable, 0 traps\n"
  })
}

test "a jump is three rows high, unless another height is given" with scenarios {
  with_tool(() => {
    expect run_command("check", input: ".E\n.#\n.#\nS#").exit_code == 0
    expect run_command("check", input: ".E\n.#\n.#\n.#\nS#").exit_code == 1
    expect run_command("check -j 4", input: ".E\n.#\n.#\n.#\nS#").exit_code == 0
    expect run_command("check -j 0 good").exit_code == 2
    expect run_command("check -j 65 good").exit_code == 2
  })
}

// test/winding.py times large towers.
test "towers are climbed and wound down with the highest jump" with scenarios {
  level = """
    ##########...........#...........##
    ##########=#.#.#.#.#.#=#.#.#.#.#.##
    ##########=#########.#=#########.##
    ##########=#.........#=#.........##
    ####*#####=#.#.#.#.#.#=#.#.#*#.#.##
    ##########=#.#########=#.##########
    ##########=#.........#=#.........##
    ##########=#.#.#.#.#.#=#.#.#.#.#.##
    ##########=#########.#=#########.##
    ..a.b.c.d.=#.........#=#.........##
    S.........=#..........=#..........E

    """
  stdout = """
        1         11        21        31
     1 |##########...........#...........##|
     2 |##########=#.#.#.#.#.#=#.#.#.#.#.##|
     3 |##########=#########.#=#########.##|
     4 |##########=#.........#=#.........##|
     5 |####!#####=#.#.#.#.#.#=#.#.#*#.#.##|
     6 |##########=#.#########=#.##########|
     7 |##########=#.........#=#.........##|
     8 |##########=#.#.#.#.#.#=#.#.#.#.#.##|
     9 |##########=#########.#=#########.##|
    10 |..a.b.c.d.=#.........#=#.........##|
    11 |S.........=#..........=#..........E|

    {legend}
    {key_legend}
    level.txt:5:5: unreachable gem
    level.txt:1: FAILED: 35 x 11, 1 of 2 gems reachable, 4 of 4 keys reachable, 0 traps

    """
  with_tool(() => {
    expect check_level(level, "--jump 64") == CommandResult { stdout, exit_code: 1 }
  })
}

test "a fall ends on a platform, in a file with a byte order mark and CR LF" with scenarios {
  input = "\u{feff}; a fall onto a platform\r\nS..#.\r\n...#.\r\n..E#E\r\n===##\r\n.*.##\r\n"
  stdout = """
       1
    2 |S..# |
    3 |...# |
    4 |..E#E|
    5 |===##|
    6 | ! ##|

    {legend}
    stdin:6:2: unreachable gem
    stdin:2: FAILED: 5 x 5, 0 of 1 gem reachable, 0 traps

    """
  with_tool(() => {
    expect run_command("check", input) == CommandResult { stdout, exit_code: 1 }
  })
}

// A jump of 8 is the highest that jumpers.stet counts as low.
test "jumps of 8 and 9 each climb a wall of their own height, and no higher" with scenarios {
  walls = [8, 9, 10].map(height => ".E\n{".#\n".repeat(height - 1)}S#\n").join("\n")
  with_8 = """
    level.txt:1: ok: 2 x 9, 0 of 0 gems reachable, 0 traps
    level.txt:20:1: no exit can be reached from the start
    level.txt:20:1: trap, 1 tile wide
    level.txt:11: FAILED: 2 x 10, 0 of 0 gems reachable, 1 trap
    level.txt:32:1: no exit can be reached from the start
    level.txt:32:1: trap, 1 tile wide
    level.txt:22: FAILED: 2 x 11, 0 of 0 gems reachable, 1 trap

    """
  with_9 = """
    level.txt:1: ok: 2 x 9, 0 of 0 gems reachable, 0 traps
    level.txt:11: ok: 2 x 10, 0 of 0 gems reachable, 0 traps
    level.txt:32:1: no exit can be reached from the start
    level.txt:32:1: trap, 1 tile wide
    level.txt:22: FAILED: 2 x 11, 0 of 0 gems reachable, 1 trap

    """
  with_tool(() => {
    expect check_level(walls, "--jump 8 --map off")
      == CommandResult { stdout: with_8, exit_code: 1 }
    expect check_level(walls, "--jump 9 --map off")
      == CommandResult { stdout: with_9, exit_code: 1 }
  })
}

test "a gap of five is cleared, and a gap of six isn't" with scenarios {
  gaps = [5, 6].map(width => {
    air = ".".repeat(width)
    ".{air}.\n".repeat(3) + "S{air}E\n" + "#{air}#\n".repeat(4)
  })

  stdout = """
    level.txt:8:2: trap, 5 tiles wide
    level.txt:1: FAILED: 7 x 8, 0 of 0 gems reachable, 1 trap
    level.txt:13:1: no exit can be reached from the start
    level.txt:13:1: trap, 1 tile wide
    level.txt:17:2: trap, 6 tiles wide
    level.txt:10: FAILED: 8 x 8, 0 of 0 gems reachable, 2 traps

    """
  with_tool(() => {
    expect check_level(gaps.join("\n"), "--map off") == CommandResult { stdout, exit_code: 1 }
  })
}
