// Worked examples of keys and doors.
import server/scenarios { CommandResult }
import ./command { check_level, key_legend, legend, with_tool }

test "a key opens its door" with scenarios {
  level = "S.a.A*E\n"
  stdout = """
       1
    1 |S.a.A*E|

    {legend}
    {key_legend}
    level.txt:1: ok: 7 x 1, 1 of 1 gem reachable, 1 of 1 key reachable, 0 traps

    """
  with_tool(() => { expect check_level(level) == CommandResult { stdout } })
}

test "a key behind its own door can't be reached" with scenarios {
  level = "S.A.a*E\n"
  stdout = """
       1
    1 |sXA ?!E|

    {legend}
    {key_legend}
    level.txt:1:1: no exit can be reached from the start
    level.txt:1:6: unreachable gem
    level.txt:1:5: unreachable key a
    level.txt:1:1: trap, 2 tiles wide, holding no keys
    level.txt:1: FAILED: 7 x 1, 0 of 1 gem reachable, 0 of 1 key reachable, 1 trap

    """
  with_tool(() => {
    expect check_level(level) == CommandResult { stdout, exit_code: 1 }
  })
}

test "a one-way drop strands a player who left the key above" with scenarios {
  level = """
    a.S....###
    #####..###
    #####..###
    #####..###
    #####..A.E

    """
  stdout = """
       1
    1 |a.S... ###|
    2 |#####..###|
    3 |#####..###|
    4 |#####..###|
    5 |#####XXA.E|

    {legend}
    {key_legend}
    level.txt:5:6: trap, 2 tiles wide, holding no keys
    level.txt:1: FAILED: 10 x 5, 0 of 0 gems reachable, 1 of 1 key reachable, 1 trap

    """
  with_tool(() => {
    expect check_level(level) == CommandResult { stdout, exit_code: 1 }
  })
}

test "a door is a floor until its key is picked up" with scenarios {
  level = """
    ; the key is in the way
    S.a....E
    ###AA###
    ###..###
    ###..###
    ###..###
    ; the key can be left alone
    a.S....E
    ###AA###
    ###..###
    ###..###
    ###..###

    """
  stdout = """
    level.txt:2:1: no exit can be reached from the start
    level.txt:2:1: trap, 3 tiles wide, holding no keys
    level.txt:6:4: trap, 2 tiles wide, holding a
    level.txt:2: FAILED: 8 x 5, 0 of 0 gems reachable, 1 of 1 key reachable, 2 traps
    level.txt:8:1: trap, 3 tiles wide, holding a
    level.txt:12:4: trap, 2 tiles wide, holding a
    level.txt:8: FAILED: 8 x 5, 0 of 0 gems reachable, 1 of 1 key reachable, 2 traps

    """
  with_tool(() => {
    expect check_level(level, "--map off") == CommandResult { stdout, exit_code: 1 }
  })
}

test "a jump goes on past a key, and loses the floor that it left" with scenarios {
  level = """
    #E#
    #A#
    #a#
    #S#
    #A#
    #.#
    #.#

    """
  stdout = """
    level.txt:7:2: trap, 1 tile wide, holding a
    level.txt:1: FAILED: 3 x 7, 0 of 0 gems reachable, 1 of 1 key reachable, 1 trap

    """
  with_tool(() => {
    expect check_level(level, "--map off") == CommandResult { stdout, exit_code: 1 }
  })
}

test "a trap gives the fewest keys, and then the first alphabetically" with scenarios {
  level = """
    .b.S.a.###
    .#####.###
    .#####.###
    .#####.###
    .......ABE

    """
  stdout = """
       1
    1 |.b.S.a.###|
    2 |.#####.###|
    3 |.#####.###|
    4 |.#####.###|
    5 |XXXXXXXXBE|

    {legend}
    {key_legend}
    level.txt:5:1: trap, 8 tiles wide, holding a
    level.txt:1: FAILED: 10 x 5, 0 of 0 gems reachable, 2 of 2 keys reachable, 1 trap

    """
  with_tool(() => {
    expect check_level(level) == CommandResult { stdout, exit_code: 1 }
  })
}

test "an unreachable key is a problem on the map" with scenarios {
  level = """
    #####...##############
    SdDbB....cCaA*.......E
    ######.###############
    ######.##############d
    ######.###############
    ######.###############

    """
  stdout = """
       1
    1 |#####...##|
    2 |SdDbB....c|
    3 |######.###|
    4 |######.###|
    5 |######.###|
    6 |######X###|

       21
    1 |##|
    2 |.E|
    3 |##|
    4 |#?|
    5 |##|
    6 |##|

    {legend}
    {key_legend}
    level.txt:4:22: unreachable key d
    level.txt:6:7: trap, 1 tile wide, holding bd
    level.txt:1: FAILED: 22 x 6, 1 of 1 gem reachable, 4 of 5 keys reachable, 1 trap

    """
  with_tool(() => {
    expect check_level(level, "--map problems --columns 10")
      == CommandResult { stdout, exit_code: 1 }
  })
}
