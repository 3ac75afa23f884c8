// What `--only` shows, and what it leaves to the whole level.
import random
import server/scenarios { CommandResult, run_command }
import ./command { check_level, key_legend, legend, with_tool }
import ./random_maps

test "a bad range is refused, with the option's name" with scenarios {
  command = each("check good", "generate --check")
  only = each("--only 9-3", "--only 0-3", "--only 3", "--only -1-3", "--only=", "--only")
  with_tool(() => {
    result = run_command("{command} {only}")
    expect result.exit_code == 2 and result.stdout == "" and result.stderr.contains("--only")
  })
}

const two_pits = """
  ..*.............*.............
  ..............................
  ..............................
  ..............................
  .S..........*.............*..E
  ######..##########...#########
  ######..##########...#########
  ######..##########...#########
  ######..##########.*.#########
  ##############################

  """

test "the report and the map show just the range" with scenarios {
  stdout = """
        11        21
     1 |      !       |
     2 |..............|
     3 |..............|
     4 |..............|
     5 |..*...........|
     6 |########...###|
     7 |########...###|
     8 |########...###|
     9 |########X$X###|
    10 |##############|

    {legend}
    level.txt:1:17: unreachable gem
    level.txt:9:19: trap, 3 tiles wide
    level.txt:1: FAILED: 30 x 10, columns 11-24, 2 of 3 gems reachable, 1 trap

    """
  with_tool(() => {
    expect check_level(two_pits, "--only 11-24") == CommandResult { stdout, exit_code: 1 }
  })
}

test "a level that passes gives the range's counts" with scenarios {
  level = """
    ........*...........
    .S..*.......*..*...E
    #########..#########
    ####################

    """
  stdout = """
       5
    1 |....*.....|
    2 |*.......*.|
    3 |#####..###|
    4 |##########|

    {legend}
    level.txt:1: ok: 20 x 4, columns 5-14, 3 of 3 gems reachable, 0 traps

    """
  with_tool(() => {
    expect check_level(level, "--only 5-14") == CommandResult { stdout }
  })
}

test "a trap is listed whole if one of its tiles is in the range" with scenarios {
  stdout = """
    level.txt:9:19: trap, 3 tiles wide
    level.txt:1: FAILED: 30 x 10, columns 20-20, 1 of 1 gem reachable, 1 trap

    """
  with_tool(() => {
    expect check_level(two_pits, "--only 20-20 --map off") == CommandResult { stdout, exit_code: 1 }
  })
}

test "keys, and what's held in a trap, are shown for the range" with scenarios {
  level = """
    a.S.......#b
    #####....###
    #####....###
    #####....###
    #####....A.E

    """
  stdout = """
       8
    1 |   #?|
    2 |..###|
    3 |..###|
    4 |..###|
    5 |XXA.E|

    {legend}
    {key_legend}
    level.txt:1:12: unreachable key b
    level.txt:5:6: trap, 4 tiles wide, holding no keys
    level.txt:1: FAILED: 12 x 5, columns 8-12, 0 of 0 gems reachable, 0 of 1 key reachable, 1 trap

    """
  with_tool(() => {
    expect check_level(level, "--only 8-12") == CommandResult { stdout, exit_code: 1 }
  })
}

test "panels begin at the range, which may run past the edge" with scenarios {
  stdout = """
        9
     1 |        ! |
     2 |..........|
     3 |..........|
     4 |..........|
     5 |....*.....|
     6 |##########|
     7 |##########|
     8 |##########|
     9 |##########|
    10 |##########|

        19
     1 |          |
     2 |..........|
     3 |..........|
     4 |..........|
     5 |........*.|
     6 |...#######|
     7 |...#######|
     8 |...#######|
     9 |X$X#######|
    10 |##########|

    {legend}
    level.txt:1:17: unreachable gem
    level.txt:9:19: trap, 3 tiles wide
    level.txt:1: FAILED: 30 x 10, columns 9-500, 3 of 4 gems reachable, 1 trap

    """
  with_tool(() => {
    expect check_level(two_pits, "--only 9-500 --map problems --columns 10")
      == CommandResult { stdout, exit_code: 1 }
  })
}

test "a level that ends before the range has no map, and counts nothing" with scenarios {
  level = """
    S.*E

    a.S.......#b
    #####....###
    #####....###
    #####....###
    #####....A.E

    """
  stdout = """
    level.txt:1: ok: 4 x 1, columns 7-9, 0 of 0 gems reachable, 0 traps
       7
    3 |   |
    4 |...|
    5 |...|
    6 |...|
    7 |XXX|

    {legend}
    {key_legend}
    level.txt:7:6: trap, 4 tiles wide, holding no keys
    level.txt:3: FAILED: 12 x 5, columns 7-9, 0 of 0 gems reachable, 0 of 0 keys reachable, 1 trap

    """
  with_tool(() => {
    expect check_level(level, "--only 7-9") == CommandResult { stdout, exit_code: 1 }
  })
}

test "a start with no way out is reported from outside the range" with scenarios {
  level = """
    .......#......
    .S..*..#.*.*.E
    ##############

    """
  stdout = """
       6
    1 |..#  |
    2 |XX# !|
    3 |#####|

    {legend}
    level.txt:2:2: no exit can be reached from the start
    level.txt:2:10: unreachable gem
    level.txt:2:1: trap, 7 tiles wide
    level.txt:1: FAILED: 14 x 3, columns 6-10, 0 of 1 gem reachable, 1 trap

    """
  with_tool(() => {
    expect check_level(level, "--only 6-10") == CommandResult { stdout, exit_code: 1 }
  })
}

test "a level still fails if its gem, key or trap is outside the range" with scenarios {
  (level, counts) = each(
    ("SE#*", "4 x 1, columns 1-2, 0 of 0 gems reachable"),
    ("SE#a", "4 x 1, columns 1-2, 0 of 0 gems reachable, 0 of 0 keys reachable"),
    ("SE.\n##.\n##.\n##.\n##.", "3 x 5, columns 1-2, 0 of 0 gems reachable"),
  )
  stdout = """
    level.txt:1: this level fails outside columns 1-2
    level.txt:1: FAILED: {counts}, 0 traps

    """
  with_tool(() => {
    expect check_level(level, "--only 1-2 --map problems") == CommandResult { stdout, exit_code: 1 }
  })
}

test "a level that fails with no problem listed says that it's outside the range" with scenarios {
  stdout = """
       1
    1 |S.E|

    {legend}
    level.txt:1: this level fails outside columns 1-3
    level.txt:1: FAILED: 5 x 1, columns 1-3, 0 of 0 gems reachable, 0 traps

    """
  with_tool(() => {
    expect check_level("S.E#*\n", "--only 1-3") == CommandResult { stdout, exit_code: 1 }
  })
}

test "a level that passes, or has a problem listed, doesn't say so" with scenarios {
  level = "S....*..E\n\nS.E#b\n\nS...E#*...*\n\nS........E\n" + "#.########\n".repeat(4)
  stdout = """
    level.txt:1: ok: 9 x 1, columns 6-9, 1 of 1 gem reachable, 0 traps
    level.txt:3: this level fails outside columns 6-9
    level.txt:3: FAILED: 5 x 1, columns 6-9, 0 of 0 gems reachable, 0 of 0 keys reachable, 0 traps
    level.txt:5:7: unreachable gem
    level.txt:5: FAILED: 11 x 1, columns 6-9, 0 of 1 gem reachable, 0 traps
    level.txt:7:1: no exit can be reached from the start
    level.txt:7: FAILED: 10 x 5, columns 6-9, 0 of 0 gems reachable, 0 traps

    """
  with_tool(() => {
    expect check_level(level, "--map off --only 6-9") == CommandResult { stdout, exit_code: 1 }
  })
}

test "a report gives a reason exactly if its level fails, whatever the range" (seed: u64)
    with scenarios {
  set_time_limit(120s)
  var rng = random.new(seed +% 2)
  levels = List.filled_by(8, n => random_maps.room(seed +% u64(n)))
  file =
    levels.map(level => if rng.below(2) == 0 { random_maps.with_locks(level, seed) } else { level })
  from = [1, 56][rng.below(2)] + rng.below(14)
  with_tool(() => {
    command = "check --map off --only {from}-{from + rng.below(8)}"
    report = run_command(command, input: file.join("\n\n")).stdout
    var verdicts = 0, has_reason = false
    for line in report.lines() {
      is_verdict = line.contains(": ok: ") or line.contains(": FAILED: ")
      if is_verdict { expect has_reason == line.contains(": FAILED: ") }
      verdicts += Int(is_verdict)
      has_reason = not is_verdict
    }

    expect verdicts == levels.size
  })
}

test "a range is given without its leading zeros" with scenarios {
  level = "...SEa...\n" + "...###...\n".repeat(4)
  stdout = """
       8
    1 |  |
    2 |..|
    3 |..|
    4 |..|
    5 |XX|

    {legend}
    {key_legend}
    level.txt:5:7: trap, 3 tiles wide, holding a
    level.txt:1: FAILED: 9 x 5, columns 8-20, 0 of 0 gems reachable, 0 of 0 keys reachable, 1 trap

    """
  with_tool(() => {
    expect check_level(level, "--only 008-020") == CommandResult { stdout, exit_code: 1 }
  })
}

test "a level is refused for a flaw that's outside the range" with scenarios {
  stdout = "level.txt:3: ok: 6 x 1, columns 1-3, 1 of 1 gem reachable, 0 traps\n"
  stderr = "ledges: level.txt:1:6: this level already has a start\n"
  with_tool(() => {
    expect check_level("S.E..S\n\nS.*E#E\n", "--map off --only 1-3")
      == CommandResult { stdout, stderr, exit_code: 2 }
  })
}
