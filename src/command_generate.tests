// What `generate` prints.
import server/scenarios { CommandResult, run_command }
import ./command { with_tool }

test "made-up levels can be checked at once, or saved and checked later" with scenarios {
  with_tool(() => {
    saved = run_command("generate --seed 7 --width 200")
    expect saved.exit_code == 0
    scenarios.write_file("seed-7", saved.stdout)
    expect run_command("generate --seed 7 --width 200 --check") == run_command("check seed-7")
  })
}

test "each level of a batch can be made again from its own seed" with scenarios {
  with_tool(() => {
    batch = run_command("generate --seed 4 --count 2 --flaws 0").stdout
    first = run_command("generate --seed 4 --flaws 0").stdout
    expect batch == first + run_command("generate --seed 5 --flaws 0").stdout
    expect run_command("check -m off", input: batch).stdout.count(": ok: 100 x 16") == 2
    expect run_command("generate --seed {Int.max_value()} --count 2").exit_code == 0
  })
}

test "a level that can't be made is refused" with scenarios {
  options = each("--width 7", "--height 11", "--flaws 101", "-n 0", "--width {Int.max_value()}")
  with_tool(() => {
    expect run_command("generate {options}") is CommandResult { exit_code: 2, stdout: "", .. }
  })
}

test "a range applies to made-up levels that are checked, and not to those that are printed"
    with scenarios {
  with_tool(() => {
    saved = run_command("generate --seed 7 --width 200")
    expect run_command("generate --seed 7 --width 200 --only 120-180") == saved
    scenarios.write_file("seed-7", saved.stdout)
    checked = run_command("generate --seed 7 --width 200 --check --only 120-180")
    expect checked.stdout.contains(": 200 x 16, columns 120-180, ")
    expect checked == run_command("check --only 120-180 seed-7")
  })
}

test "a seed always makes the same level" with scenarios {
  stdout = """
    ; seed 7
    .........*..............................
    ........................................
    ........................................
    ........................................
    ...............#######..................
    ........===....#.....#..................
    .S.............#..*...........*.......E.
    ########################################
    ########################################
    ########################################
    ########################################
    ########################################
    ; seed 8
    ........................................
    .........*..............................
    ........................................
    ........................................
    ...............#######..................
    ........===....#.....#..................
    .S.............#..*..#................E.
    ########################################
    ########################################
    ########################################
    ########################################
    ########################################

    """
  with_tool(() => {
    expect run_command("generate --seed 7 --count 2 --width 40 --height 12 --flaws 50")
      == CommandResult { stdout }
  })
}
