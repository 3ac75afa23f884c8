// These tests run the real main on a simulated machine.
import random
import system { FakeLog }
import server/scenarios { CommandResult, run_command, start_command }
import ./input { Label }
import ./plain_check
import ./plain_search { Place, World }
import ./random_maps

fn with_tool(scene: fn()) {
  scenarios.run(main, autostart: false, files: [("good", "S*E\n"), ("bad", "\nSE\n#?\n")], scene)
}

fn check_level(level: Str, options: Str = "") -> CommandResult {
  scenarios.write_file("level.txt", level)
  run_command("check {options} level.txt")
}

const legend =
  ". reachable   * gem   ! unreachable gem   X trap   $ gem in a trap   s start in a trap"

const key_legend = "a-d key   A-D door   ? unreachable key"

test "levels come from files or standard input" with scenarios {
  with_tool(() => {
    verdict = "1: ok: 3 x 1, 1 of 1 gem reachable, 0 traps\n"
    expect run_command("check -m off good") == CommandResult { stdout: "good:{verdict}" }
    expect run_command("check -m off", input: "S*E") == CommandResult { stdout: "stdin:{verdict}" }
    expect run_command("check -m off -", input: "S*E")
      == CommandResult { stdout: "stdin:{verdict}" }
  })
}

test "each problem is given with its line and column, and one failed level fails the run"
    with scenarios {
  with_tool(() => {
    result = run_command(
      "check --map off --jump 1",
      input: "; pit\nSE...#*\n##..###\n##..###\n\nS#E\n\nSE",
    )
    expect result.exit_code == 1 and result.stderr == ""
    expect result.stdout.lines() == [
      "stdin:2:7: unreachable gem",
      "stdin:4:3: trap, 2 tiles wide",
      "stdin:2: FAILED: 7 x 3, 0 of 1 gem reachable, 1 trap",
      "stdin:6:1: no exit can be reached from the start",
      "stdin:6:1: trap, 1 tile wide",
      "stdin:6: FAILED: 3 x 1, 0 of 0 gems reachable, 1 trap",
      "stdin:8: ok: 2 x 1, 0 of 0 gems reachable, 0 traps",
    ]
  })
}

test "the marked map comes before the verdict" with scenarios {
  with_tool(() => {
    lines =
      run_command("check --columns 10", input: "S*........#E").stdout.lines().map(line => copy line)
    expect lines[..6] == ["   1", "1 |s$XXXXXXXX|", "", "   11", "1 |#E|", ""]
    expect lines.last() == "stdin:1: FAILED: 12 x 1, 1 of 1 gem reachable, 1 trap"
  })
}

test "large counts are grouped by commas" with scenarios {
  with_tool(() => {
    expect run_command("check -m off", input: "SE" + "a".repeat(1000)).stdout
      == "stdin:1: ok: 1002 x 1, 0 of 0 gems reachable, 1,000 of 1,000 keys reachable, 0 traps\n"
    expect run_command("check -m off", input: "SE" + "*".repeat(1000)).stdout
      == "stdin:1: ok: 1002 x 1, 1,000 of 1,000 gems reachable, 0 traps\n"
  })
}

test "a jump is three rows high, unless another height is given" with scenarios {
  with_tool(() => {
    expect run_command("check", input: ".E\n.#\n.#\nS#").exit_code == 0
    expect run_command("check", input: ".E\n.#\n.#\n.#\nS#").exit_code == 1
    expect run_command("check -j 4", input: ".E\n.#\n.#\n.#\nS#").exit_code == 0
    expect run_command("check -j 0 good").exit_code == 2
    expect run_command("check -j 65 good").exit_code == 2
  })
}

test "the printed gems and traps are the plain search's" (seed: u64) with scenarios {
  set_time_limit(120s)
  text = random_maps.scattered(seed)
  world = World.new(text, 3)
  with_tool(() => {
    result = run_command("check", input: text)
    var gems = List<Place>(), traps = List<Place>()
    for line in result.stdout.lines() {
      ["stdin", row, column, problem] = line.split(':').list() else continue
      place = ((row.to_int() else 0) - 1, (column.to_int() else 0) - 1)
      if problem == " unreachable gem" { gems.push(place) }
      if problem.words().list() is ["trap,", width, ..] {
        for offset in 0..(width.to_int() else 0) { traps.push((place.0, place.1 + offset)) }
      }
    }

    expect gems == world.unreachable_gems()
    expect traps == world.traps()
    passes = gems.is_empty() and traps.is_empty() and world.can_escape(world.find('S')[0])
    expect result.exit_code == if passes { 0 } else { 1 }
  })
}

fn expect_plain_output(file: [u8], options: plain_check.Options) {
  with_tool(() => {
    scenarios.write_file("levels", file)
    expect run_command("check {options.arguments()} levels")
      == plain_check.check("levels", file, options)
  })
}

fn options_from(style: u16) -> plain_check.Options {
  plain_check.Options {
    jump: 1 + Int(style) % 7,
    map: ["all", "problems", "off"][Int(style) % 3],
    columns: 10 + Int(style) % 131,
  }
}

test "all that's printed is what the plain version prints" (seed: u64, style: u16) with scenarios {
  set_time_limit(120s)
  expect_plain_output(random_maps.file(seed), options_from(style))
}

test "with keys and doors, it prints what the plain version does" (seed: u64, style: u16)
    with scenarios {
  set_time_limit(120s)
  expect_plain_output(random_maps.file_with_locks(seed), options_from(style))
}

test "a mistyped level gets the message that the plain version gives" (seed: u64) with scenarios {
  set_time_limit(120s)
  expect_plain_output(random_maps.mistyped(seed), plain_check.Options { map: "off" })
}

// Most ranges begin inside the levels, which are up to 131 tiles wide, and many near a word's end.
test "with a range, it prints what the plain version does" (seed: u64, style: u16) with scenarios {
  set_time_limit(120s)
  var rng = random.new(seed +% 2)
  file = if rng.below(2) == 0 { random_maps.file(seed) } else { random_maps.file_with_locks(seed) }
  from = [1 + rng.below(12), 56 + rng.below(16), 1 + rng.below(135)][rng.below(3)]
  to = from + rng.below([1, 8, 150][rng.below(3)])
  expect_plain_output(file, plain_check.Options { ..options_from(style), only: (from, to) })
}

test "a report gives a reason exactly if its level fails, whatever the range" (seed: u64)
    with scenarios {
  set_time_limit(120s)
  var rng = random.new(seed +% 2)
  levels = List.filled_by(8, n => random_maps.room(seed +% u64(n)))
  file =
    levels.map(level => if rng.below(2) == 0 { random_maps.with_locks(level, seed) } else { level })
  from = [1, 56][rng.below(2)] + rng.below(14)
  with_tool(() => {
    command = "check --map off --only {from}-{from + rng.below(8)}"
    report = run_command(command, input: file.join("\n\n")).stdout
    var verdicts = 0, has_reason = false
    for line in report.lines() {
      is_verdict = line.contains(": ok: ") or line.contains(": FAILED: ")
      if is_verdict { expect has_reason == line.contains(": FAILED: ") }
      verdicts += Int(is_verdict)
      has_reason = not is_verdict
    }

    expect verdicts == levels.size
  })
}

// Long comments make a file of many pieces that's still quick to check.
test "long files and streams are printed in order, with the right lines" with scenarios {
  set_time_limit(120s)
  filler = "\n;{"-".repeat(70_000)}\n".bytes.repeat(2)
  files =
    [0, 6].map(first => List.filled_by(6, n => random_maps.file(u64(first + n)) + filler).flatten())
  options = plain_check.Options {}
  (first, second) =
    (plain_check.check("a", files[0], options), plain_check.check("stdin", files[1], options))
  with_tool(() => {
    scenarios.write_file("a", files[0])
    expect run_command("check a - a", input: files[1].utf8_lossy()) == CommandResult {
      stdout: first.stdout + second.stdout + first.stdout,
      stderr: first.stderr + second.stderr + first.stderr,
      exit_code: max(first.exit_code, second.exit_code),
    }
  })
}

// The top half of each tall level would pass, and its bottom row has a gem that's walled in.
test "whatever fails, and in whatever order cores finish, only whole levels are reported"
    with scenarios {
  set_time_limit(120s)
  tall = "SE{".".repeat(98)}\n" + "{"#".repeat(100)}\n".repeat(350) + "*{"#".repeat(99)}\n"
  file = "{tall}\nSE\n\n".repeat(5)
  whole = plain_check.check("a", file, plain_check.Options { map: "off" })
  with_tool(() => {
    scenarios.write_file("a", file)
    simulate(() => {
      result = run_command("check -m off a")
      expect whole.stdout.starts_with(result.stdout)
      is_killed = result.exit_code == 137 and result.stderr == ""
      if result != whole and not is_killed {
        [message] = result.stderr.lines() else panic("a run that stops early gives one message")
        is_output_lost = message.starts_with("ledges: the output is incomplete: ")
        expect is_output_lost or message.starts_with(`ledges: "a": `)
        expect result.exit_code == if is_output_lost { 3 } else { 2 }
      }
    })
  })
}

test "bad input is reported, and the other levels are still checked" with scenarios {
  with_tool(() => {
    result = run_command("check bad missing - good", input: "; empty\n")
    expect result.exit_code == 2
    expect result.stdout == run_command("check good").stdout
    expect result.stderr.lines() == [
      "ledges: bad:3:2: a tile has to be one of . # = * S E a b c d A B C D",
      "ledges: \"missing\": no such file or folder",
      "ledges: stdin: there's no level in it",
    ]
  })
}

test "an input gets one message if it can't be read, and the rest of it is left out"
    with Log = FakeLog.new() {
  var run = Run {}
  lost = check.Result.unreadable(io.Error { path: "a", reason: :other })
  malformed = check.Result.checked(Checked {
    parts: [:complaint("a flaw")],
    has_level: true,
    has_failed_level: false,
  })

  for number, result in [lost, malformed, lost, malformed] {
    label = Label { name: "a", number, is_first: number is 0 | 3, is_last: number >= 2 }
    run.print_piece(check.Done { label, result })
    expect Log.line.calls.size == if number < 3 { 1 } else { 2 }
  }

  expect run.outcome is :bad_input
}

test "a damaged map is either checked or refused" (position: u8, new_byte: u8?) with scenarios {
  var input = copy "; one\r\nS.*E\r\n#=.#\r\n\nES\n".bytes
  index = Int(position) % input.size
  if new_byte is some(byte) { input[index] = byte } else { input.truncate(index) }
  with_tool(() => {
    scenarios.write_file("damaged", input)
    result = run_command("check damaged")
    expected = if result.stderr != "" {
      2
    } else if result.stdout.contains("FAILED") {
      1
    } else {
      0
    }

    expect result.exit_code == expected
    expect result.stderr.lines().all(line => line.starts_with("ledges: damaged:"))
  })
}

test "a report that can't be written doesn't pass" with scenarios {
  with_tool(() => {
    process = start_command("check good")
    process.close_output()
    expect process.wait_for_exit(1m) == 3
  })
}

test "made-up levels can be checked at once, or saved and checked later" with scenarios {
  with_tool(() => {
    saved = run_command("generate --seed 7 --width 200")
    expect saved.exit_code == 0
    scenarios.write_file("seed-7", saved.stdout)
    expect run_command("generate --seed 7 --width 200 --check") == run_command("check seed-7")
  })
}

test "each level of a batch can be made again from its own seed" with scenarios {
  with_tool(() => {
    batch = run_command("generate --seed 4 --count 2 --flaws 0").stdout
    first = run_command("generate --seed 4 --flaws 0").stdout
    expect batch == first + run_command("generate --seed 5 --flaws 0").stdout
    expect run_command("check -m off", input: batch).stdout.count(": ok: 100 x 16") == 2
    expect run_command("generate --seed {Int.max_value()} --count 2").exit_code == 0
  })
}

test "a level that can't be made is refused" with scenarios {
  options = each("--width 7", "--height 11", "--flaws 101", "-n 0", "--width {Int.max_value()}")
  with_tool(() => {
    expect run_command("generate {options}") is CommandResult { exit_code: 2, stdout: "", .. }
  })
}

// Worked examples of keys and doors.

test "a key opens its door" with scenarios {
  level = "S.a.A*E\n"
  stdout = """
       1
    1 |S.a.A*E|

    {legend}
    {key_legend}
    level.txt:1: ok: 7 x 1, 1 of 1 gem reachable, 1 of 1 key reachable, 0 traps

    """
  with_tool(() => { expect check_level(level) == CommandResult { stdout } })
}

test "a key behind its own door can't be reached" with scenarios {
  level = "S.A.a*E\n"
  stdout = """
       1
    1 |sXA ?!E|

    {legend}
    {key_legend}
    level.txt:1:1: no exit can be reached from the start
    level.txt:1:6: unreachable gem
    level.txt:1:5: unreachable key a
    level.txt:1:1: trap, 2 tiles wide, holding no keys
    level.txt:1: FAILED: 7 x 1, 0 of 1 gem reachable, 0 of 1 key reachable, 1 trap

    """
  with_tool(() => {
    expect check_level(level) == CommandResult { stdout, exit_code: 1 }
  })
}

test "a one-way drop strands a player who left the key above" with scenarios {
  level = """
    a.S....###
    #####..###
    #####..###
    #####..###
    #####..A.E

    """
  stdout = """
       1
    1 |a.S... ###|
    2 |#####..###|
    3 |#####..###|
    4 |#####..###|
    5 |#####XXA.E|

    {legend}
    {key_legend}
    level.txt:5:6: trap, 2 tiles wide, holding no keys
    level.txt:1: FAILED: 10 x 5, 0 of 0 gems reachable, 1 of 1 key reachable, 1 trap

    """
  with_tool(() => {
    expect check_level(level) == CommandResult { stdout, exit_code: 1 }
  })
}

test "a door is a floor until its key is picked up" with scenarios {
  level = """
    ; the key is in the way
    S.a....E
    ###AA###
    ###..###
    ###..###
    ###..###
    ; the key can be left alone
    a.S....E
    ###AA###
    ###..###
    ###..###
    ###..###

    """
  stdout = """
    level.txt:2:1: no exit can be reached from the start
    level.txt:2:1: trap, 3 tiles wide, holding no keys
    level.txt:6:4: trap, 2 tiles wide, holding a
    level.txt:2: FAILED: 8 x 5, 0 of 0 gems reachable, 1 of 1 key reachable, 2 traps
    level.txt:8:1: trap, 3 tiles wide, holding a
    level.txt:12:4: trap, 2 tiles wide, holding a
    level.txt:8: FAILED: 8 x 5, 0 of 0 gems reachable, 1 of 1 key reachable, 2 traps

    """
  with_tool(() => {
    expect check_level(level, "--map off") == CommandResult { stdout, exit_code: 1 }
  })
}

test "a jump goes on past a key, and loses the floor that it left" with scenarios {
  level = """
    #E#
    #A#
    #a#
    #S#
    #A#
    #.#
    #.#

    """
  stdout = """
    level.txt:7:2: trap, 1 tile wide, holding a
    level.txt:1: FAILED: 3 x 7, 0 of 0 gems reachable, 1 of 1 key reachable, 1 trap

    """
  with_tool(() => {
    expect check_level(level, "--map off") == CommandResult { stdout, exit_code: 1 }
  })
}

test "a trap gives the fewest keys, and then the first alphabetically" with scenarios {
  level = """
    .b.S.a.###
    .#####.###
    .#####.###
    .#####.###
    .......ABE

    """
  stdout = """
       1
    1 |.b.S.a.###|
    2 |.#####.###|
    3 |.#####.###|
    4 |.#####.###|
    5 |XXXXXXXXBE|

    {legend}
    {key_legend}
    level.txt:5:1: trap, 8 tiles wide, holding a
    level.txt:1: FAILED: 10 x 5, 0 of 0 gems reachable, 2 of 2 keys reachable, 1 trap

    """
  with_tool(() => {
    expect check_level(level) == CommandResult { stdout, exit_code: 1 }
  })
}

test "an unreachable key is a problem on the map" with scenarios {
  level = """
    #####...##############
    SdDbB....cCaA*.......E
    ######.###############
    ######.##############d
    ######.###############
    ######.###############

    """
  stdout = """
       1
    1 |#####...##|
    2 |SdDbB....c|
    3 |######.###|
    4 |######.###|
    5 |######.###|
    6 |######X###|

       21
    1 |##|
    2 |.E|
    3 |##|
    4 |#?|
    5 |##|
    6 |##|

    {legend}
    {key_legend}
    level.txt:4:22: unreachable key d
    level.txt:6:7: trap, 1 tile wide, holding bd
    level.txt:1: FAILED: 22 x 6, 1 of 1 gem reachable, 4 of 5 keys reachable, 1 trap

    """
  with_tool(() => {
    expect check_level(level, "--map problems --columns 10")
      == CommandResult { stdout, exit_code: 1 }
  })
}

test "a door with no key is refused, and the other levels are checked" with scenarios {
  level = "SaAB.CE\n\nS.*.E\n\nS.b.E\n"
  stdout = """
    level.txt:3: ok: 5 x 1, 1 of 1 gem reachable, 0 traps
    level.txt:5: ok: 5 x 1, 0 of 0 gems reachable, 1 of 1 key reachable, 0 traps

    """
  stderr = "ledges: level.txt:1:4: door B has no key\n"
  with_tool(() => {
    expect check_level(level, "--map off") == CommandResult { stdout, stderr, exit_code: 2 }
  })
}

// Worked examples of `--only`.

const two_pits = """
  ..*.............*.............
  ..............................
  ..............................
  ..............................
  .S..........*.............*..E
  ######..##########...#########
  ######..##########...#########
  ######..##########...#########
  ######..##########.*.#########
  ##############################

  """

test "the report and the map show just the range" with scenarios {
  stdout = """
        11        21
     1 |      !       |
     2 |..............|
     3 |..............|
     4 |..............|
     5 |..*...........|
     6 |########...###|
     7 |########...###|
     8 |########...###|
     9 |########X$X###|
    10 |##############|

    {legend}
    level.txt:1:17: unreachable gem
    level.txt:9:19: trap, 3 tiles wide
    level.txt:1: FAILED: 30 x 10, columns 11-24, 2 of 3 gems reachable, 1 trap

    """
  with_tool(() => {
    expect check_level(two_pits, "--only 11-24") == CommandResult { stdout, exit_code: 1 }
  })
}

test "a level that passes gives the range's counts" with scenarios {
  level = """
    ........*...........
    .S..*.......*..*...E
    #########..#########
    ####################

    """
  stdout = """
       5
    1 |....*.....|
    2 |*.......*.|
    3 |#####..###|
    4 |##########|

    {legend}
    level.txt:1: ok: 20 x 4, columns 5-14, 3 of 3 gems reachable, 0 traps

    """
  with_tool(() => {
    expect check_level(level, "--only 5-14") == CommandResult { stdout }
  })
}

test "a trap is listed whole if one of its tiles is in the range" with scenarios {
  stdout = """
    level.txt:9:19: trap, 3 tiles wide
    level.txt:1: FAILED: 30 x 10, columns 20-20, 1 of 1 gem reachable, 1 trap

    """
  with_tool(() => {
    expect check_level(two_pits, "--only 20-20 --map off") == CommandResult { stdout, exit_code: 1 }
  })
}

test "keys, and what's held in a trap, are shown for the range" with scenarios {
  level = """
    a.S.......#b
    #####....###
    #####....###
    #####....###
    #####....A.E

    """
  stdout = """
       8
    1 |   #?|
    2 |..###|
    3 |..###|
    4 |..###|
    5 |XXA.E|

    {legend}
    {key_legend}
    level.txt:1:12: unreachable key b
    level.txt:5:6: trap, 4 tiles wide, holding no keys
    level.txt:1: FAILED: 12 x 5, columns 8-12, 0 of 0 gems reachable, 0 of 1 key reachable, 1 trap

    """
  with_tool(() => {
    expect check_level(level, "--only 8-12") == CommandResult { stdout, exit_code: 1 }
  })
}

test "panels begin at the range, which may run past the edge" with scenarios {
  stdout = """
        9
     1 |        ! |
     2 |..........|
     3 |..........|
     4 |..........|
     5 |....*.....|
     6 |##########|
     7 |##########|
     8 |##########|
     9 |##########|
    10 |##########|

        19
     1 |          |
     2 |..........|
     3 |..........|
     4 |..........|
     5 |........*.|
     6 |...#######|
     7 |...#######|
     8 |...#######|
     9 |X$X#######|
    10 |##########|

    {legend}
    level.txt:1:17: unreachable gem
    level.txt:9:19: trap, 3 tiles wide
    level.txt:1: FAILED: 30 x 10, columns 9-500, 3 of 4 gems reachable, 1 trap

    """
  with_tool(() => {
    expect check_level(two_pits, "--only 9-500 --map problems --columns 10")
      == CommandResult { stdout, exit_code: 1 }
  })
}

test "a level that ends before the range has no map, and counts nothing" with scenarios {
  level = """
    S.*E

    a.S.......#b
    #####....###
    #####....###
    #####....###
    #####....A.E

    """
  stdout = """
    level.txt:1: ok: 4 x 1, columns 7-9, 0 of 0 gems reachable, 0 traps
       7
    3 |   |
    4 |...|
    5 |...|
    6 |...|
    7 |XXX|

    {legend}
    {key_legend}
    level.txt:7:6: trap, 4 tiles wide, holding no keys
    level.txt:3: FAILED: 12 x 5, columns 7-9, 0 of 0 gems reachable, 0 of 0 keys reachable, 1 trap

    """
  with_tool(() => {
    expect check_level(level, "--only 7-9") == CommandResult { stdout, exit_code: 1 }
  })
}

test "a start with no way out is reported from outside the range" with scenarios {
  level = """
    .......#......
    .S..*..#.*.*.E
    ##############

    """
  stdout = """
       6
    1 |..#  |
    2 |XX# !|
    3 |#####|

    {legend}
    level.txt:2:2: no exit can be reached from the start
    level.txt:2:10: unreachable gem
    level.txt:2:1: trap, 7 tiles wide
    level.txt:1: FAILED: 14 x 3, columns 6-10, 0 of 1 gem reachable, 1 trap

    """
  with_tool(() => {
    expect check_level(level, "--only 6-10") == CommandResult { stdout, exit_code: 1 }
  })
}

test "a bad range is refused, with the option's name" with scenarios {
  command = each("check good", "generate --check")
  only = each("--only 9-3", "--only 0-3", "--only 3", "--only -1-3", "--only=", "--only")
  with_tool(() => {
    result = run_command("{command} {only}")
    expect result.exit_code == 2 and result.stdout == "" and result.stderr.contains("--only")
  })
}

test "a level still fails if its gem, key or trap is outside the range" with scenarios {
  (level, counts) = each(
    ("SE#*", "4 x 1, columns 1-2, 0 of 0 gems reachable"),
    ("SE#a", "4 x 1, columns 1-2, 0 of 0 gems reachable, 0 of 0 keys reachable"),
    ("SE.\n##.\n##.\n##.\n##.", "3 x 5, columns 1-2, 0 of 0 gems reachable"),
  )
  stdout = """
    level.txt:1: this level fails outside columns 1-2
    level.txt:1: FAILED: {counts}, 0 traps

    """
  with_tool(() => {
    expect check_level(level, "--only 1-2 --map problems") == CommandResult { stdout, exit_code: 1 }
  })
}

test "a range applies to made-up levels that are checked, and not to those that are printed"
    with scenarios {
  with_tool(() => {
    saved = run_command("generate --seed 7 --width 200")
    expect run_command("generate --seed 7 --width 200 --only 120-180") == saved
    scenarios.write_file("seed-7", saved.stdout)
    checked = run_command("generate --seed 7 --width 200 --check --only 120-180")
    expect checked.stdout.contains(": 200 x 16, columns 120-180, ")
    expect checked == run_command("check --only 120-180 seed-7")
  })
}

// Worked examples of stray characters.

const stray = "a tile has to be one of . # = * S E a b c d A B C D"

test "a stray character is reported where it is, unless an earlier row is uneven" with scenarios {
  (level, message) = each(
    ("S.×.E\n#####\n", "1:3: {stray}"),
    ("S...E \n#####\n", "1:6: {stray}"),
    ("S.E\n####x\n", "2:5: {stray}"),
    ("S...E\n####\n#×###\n", "2:5: this row isn't as wide as the level's first"),
  )
  with_tool(() => {
    expect check_level(level)
      == CommandResult { stderr: "ledges: level.txt:{message}\n", exit_code: 2 }
  })
}

test "a no-break space is reported where it is, and the next level is checked" with scenarios {
  level = "; café\nS...E\n#\u{a0}###\n\nS.*.E\n"
  stdout = "level.txt:5: ok: 5 x 1, 1 of 1 gem reachable, 0 traps\n"
  stderr = "ledges: level.txt:3:2: {stray}\n"
  with_tool(() => {
    expect check_level(level, "--map off") == CommandResult { stdout, stderr, exit_code: 2 }
  })
}

// Worked examples of a level that fails outside the range.

test "a level that fails with no problem listed says that it's outside the range" with scenarios {
  stdout = """
       1
    1 |S.E|

    {legend}
    level.txt:1: this level fails outside columns 1-3
    level.txt:1: FAILED: 5 x 1, columns 1-3, 0 of 0 gems reachable, 0 traps

    """
  with_tool(() => {
    expect check_level("S.E#*\n", "--only 1-3") == CommandResult { stdout, exit_code: 1 }
  })
}

test "a level that passes, or has a problem listed, doesn't say so" with scenarios {
  level = "S....*..E\n\nS.E#b\n\nS...E#*...*\n\nS........E\n" + "#.########\n".repeat(4)
  stdout = """
    level.txt:1: ok: 9 x 1, columns 6-9, 1 of 1 gem reachable, 0 traps
    level.txt:3: this level fails outside columns 6-9
    level.txt:3: FAILED: 5 x 1, columns 6-9, 0 of 0 gems reachable, 0 of 0 keys reachable, 0 traps
    level.txt:5:7: unreachable gem
    level.txt:5: FAILED: 11 x 1, columns 6-9, 0 of 1 gem reachable, 0 traps
    level.txt:7:1: no exit can be reached from the start
    level.txt:7: FAILED: 10 x 5, columns 6-9, 0 of 0 gems reachable, 0 traps

    """
  with_tool(() => {
    expect check_level(level, "--map off --only 6-9") == CommandResult { stdout, exit_code: 1 }
  })
}

// A worked example of winding towers. test/winding.py times large ones.

test "towers are climbed and wound down with the highest jump" with scenarios {
  level = """
    ##########...........#...........##
    ##########=#.#.#.#.#.#=#.#.#.#.#.##
    ##########=#########.#=#########.##
    ##########=#.........#=#.........##
    ####*#####=#.#.#.#.#.#=#.#.#*#.#.##
    ##########=#.#########=#.##########
    ##########=#.........#=#.........##
    ##########=#.#.#.#.#.#=#.#.#.#.#.##
    ##########=#########.#=#########.##
    ..a.b.c.d.=#.........#=#.........##
    S.........=#..........=#..........E

    """
  stdout = """
        1         11        21        31
     1 |##########...........#...........##|
     2 |##########=#.#.#.#.#.#=#.#.#.#.#.##|
     3 |##########=#########.#=#########.##|
     4 |##########=#.........#=#.........##|
     5 |####!#####=#.#.#.#.#.#=#.#.#*#.#.##|
     6 |##########=#.#########=#.##########|
     7 |##########=#.........#=#.........##|
     8 |##########=#.#.#.#.#.#=#.#.#.#.#.##|
     9 |##########=#########.#=#########.##|
    10 |..a.b.c.d.=#.........#=#.........##|
    11 |S.........=#..........=#..........E|

    {legend}
    {key_legend}
    level.txt:5:5: unreachable gem
    level.txt:1: FAILED: 35 x 11, 1 of 2 gems reachable, 4 of 4 keys reachable, 0 traps

    """
  with_tool(() => {
    expect check_level(level, "--jump 64") == CommandResult { stdout, exit_code: 1 }
  })
}
