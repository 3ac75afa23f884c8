# ledges

`ledges` checks the levels of a platform game before anyone plays them. You give it a level as a
text map, and it tells you which gems and keys can't be reached, and where a player can get stuck.

## Checking a level
Here is the level in levels/keep.txt. The player starts at `S`, collects the gems (`*`) and leaves
by the exit (`E`). A `#` is a wall, and a `=` is a platform.

```text
; The pit is a row too deep, and the cellar has no door.
..............................................
....................*.........................
..............................................
...................===........................
..............................................
.......*.......===..............*.............
...........................................E..
.S...........................#################
######....################...####.....########
######....################...####..*..########
##########################...#################
##########################.*.#################
##############################################
```

Build the program, and check that level:

    stet build -o tmp/ledges
    tmp/ledges check levels/keep.txt

It prints a marked map, a line for each problem, and a verdict:

```text
    1         11        21        31        41
 2 |                 .......                      |
 3 |            ........*....                     |
 4 |           ...............                    |
 5 |          .........===........................|
 6 |..............................................|
 7 |.......*.......===..............*.............|
 8 |...........................................E..|
 9 |.S...........................#################|
10 |######....################...####     ########|
11 |######....################...####  !  ########|
12 |##########################...#################|
13 |##########################X$X#################|
14 |##############################################|

. reachable   * gem   ! unreachable gem   X trap   $ gem in a trap   s start in a trap
levels/keep.txt:11:36: unreachable gem
levels/keep.txt:13:27: trap, 3 tiles wide
levels/keep.txt:2: FAILED: 46 x 13, 4 of 5 gems reachable, 1 trap
```

The dots show where the player can go, and other air is blank. This level fails for two reasons. The
gem at `!` is sealed in, and the pit marked `X$X` is a *trap*, which a player can enter and never
leave. Each problem is given by its file, line and column. A level passes, with the verdict `ok`, if
an exit and every gem and key can be reached, and it has no trap.

## Maps
A level is plain text, with one character for each tile.

| Tile | Meaning |
|-|-|
| `.` | Air |
| `#` | A wall |
| `=` | A platform, which can be stood on, and entered from below or the side, but not from above |
| `*` | A gem |
| `S` | The start. A level has exactly one. |
| `E` | An exit. A level has at least one. |
| `a` `b` `c` `d` | A key |
| `A` `B` `C` `D` | A door, which the key of its letter opens |

A level's rows are all the same width. A file may have many levels, with empty lines or comments
between them. A comment is a line that begins with `;`.

A malformed level gets one message. Its first character that isn't a tile is reported at its own
line and column, even if its row is too long or too short. But if an earlier row is uneven, that row
is reported instead.

## Movement
The player fills one tile, and can be in any tile but a wall. The map's four edges are walls. A
player is *standing* if there's a wall or a platform just below.
- **Walk.** A standing player may step one tile left or right, even off the ledge.
- **Jump.** A standing player may rise a row at a time, up to the jump's height, and may stop at
  any row. After each row, they may drift one tile left or right.
- **Fall.** A player who's neither standing nor jumping drops a row, and then may drift one tile.

So a jump of 3 climbs a wall of 3, and under open sky it clears a gap of 5. A gem or an exit is
reached by being in its tile, even in midair. A *trap* is a tile where the player can come to stand,
and from which no exit can be reached.

## Keys and doors
A level may have any number of keys and doors. A key needs no door, but a level is malformed if a
door has no key of its letter.
- The player starts with no keys. A key's tile is air, and being in it picks the key up, with no
  choice, even partway through a jump or a fall. The jump carries on with the rows it has left.
- A key is never lost or used up.
- A door is a wall, which can be stood on, until the player holds its key. From that moment every
  door of that letter is air, even for the drift that follows, and is no longer a floor.

A gem, key or exit is reachable if some run from the start gets to its tile. An unreachable key
fails the level, even if it's a spare. A tile is a trap if the player can come to stand there
holding keys with which no exit can be reached, counting those they can still pick up. It's a trap
even if it's safe with other keys. In levels/drop.txt, a player can take the drop and leave the key
above:

```text
a.S....###
#####..###
#####..###
#####..###
#####..A.E
```

    tmp/ledges check levels/drop.txt

```text
   1
1 |a.S... ###|
2 |#####..###|
3 |#####..###|
4 |#####..###|
5 |#####XXA.E|

. reachable   * gem   ! unreachable gem   X trap   $ gem in a trap   s start in a trap
a-d key   A-D door   ? unreachable key
levels/drop.txt:5:6: trap, 2 tiles wide, holding no keys
levels/drop.txt:1: FAILED: 10 x 5, 0 of 0 gems reachable, 1 of 1 key reachable, 1 trap
```

A trap's line ends with what a stuck player holds, such as `holding bd`. Of all the sets with which
one can be stuck on any of its tiles, that's the one with fewest keys, and then the first
alphabetically. The dots show where the player can go with any keys that they can get. Keys and
doors keep their letters, except that an unreachable key is `?`, and a tile that's a trap is `X`.

## Options and exit codes
`check` takes any number of files. With no file, or with `-`, it reads standard input.

| Option | What it sets |
|-|-|
| `--jump ROWS` | How high a jump is, from 1 to 64. It's 3 by default. |
| `--map all`, `problems` or `off` | Which panels of the marked map are printed. It's all of them by default. |
| `--columns N` | How wide a panel is. A wider level is cut into several. It's 100 by default. |
| `--only FROM-TO` | Which columns are shown, such as `120-180`. It's all of them by default. |

The program exits with 0 if every level passes, 1 if one fails, 2 for a bad option or for input
that's malformed or can't be read, and 3 if the output couldn't be written.

A file that changes while it's being read is refused. But standard input that was partly read
before, or is open for writing too, counts as a pipe, so a change to it may not be seen.

## One stretch of a level
`--only` narrows the map and the report to some columns of every level, for `check` and
`generate --check`. They count from 1, and both ends are included.

    tmp/ledges check --only 25-32 levels/keep.txt

```text
    25
 2 |        |
 3 |.       |
 4 |..      |
 5 |........|
 6 |........|
 7 |........|
 8 |........|
 9 |.....###|
10 |##...###|
11 |##...###|
12 |##...###|
13 |##X$X###|
14 |########|

. reachable   * gem   ! unreachable gem   X trap   $ gem in a trap   s start in a trap
levels/keep.txt:13:27: trap, 3 tiles wide
levels/keep.txt:2: FAILED: 46 x 13, columns 25-32, 1 of 1 gem reachable, 1 trap
```

- The player still starts at `S` and roams the whole level, so the marks are those of a whole run.
- Unreachable gems and keys are listed if they're in the range. A trap is listed if any of its tiles
  is, with its own first tile, full width and keys. A start from which no exit can be reached is
  reported wherever it is.
- The verdict counts just the range's gems and keys, and the listed traps. But **`ok`, `FAILED` and
  the exit code are still about the whole level.** If one fails with no problem listed, a line such
  as `levels/keep.txt:2: this level fails outside columns 1-10` comes just before its verdict.
- The first panel begins at FROM. TO may be past a level's right edge. If FROM is too, that level
  has no map, and its counts are zero.

## Making levels up
`generate` makes levels up and prints them, or checks them if you add `--check`.
`tmp/ledges generate --help` lists its options.

    tmp/ledges generate --seed 2 --width 300 --check --map problems
    tmp/ledges generate --count 60 --width 8000 --height 40 | tmp/ledges check --map off

## Speed and memory
The program holds each row as a bitmask, so that one addition sends a carry along a whole ledge. It
floods a level twice in that way: forward from the start, and backward from the exits. Levels are
checked on all cores, and printed in order. The times here are for four cores with AVX-512, and a
busy machine may take a third longer.

Ordinary levels are quick. Three thousand wide ones, which are 1.5 GB of text, take under a second
and about 25 MB, since a long file is cut between levels and never held whole. They take about 1.5
times as long on a processor that has only AVX2. `STET_CORES=1` keeps the program to one core, and
to less memory.

A level that has keys is flooded once for each set of them, up to 16 times each way. Unless they
wind, sixty wide levels with all four letters take from half a second to 11 s, and the higher the
jump, the longer. Such a level takes about six bytes of memory for each tile, or more if it's very
narrow or has only a few rows.

A jump of over 8 is followed in another way, which keeps winding levels quick and takes 72 more
bytes for each row of a level. On ordinary levels, it makes a jump of 9 about 15% slower than the
way for low jumps would. That cost is gone by a jump of about 16.

**The slowest time that's known is about 17 s,** for 36 levels that are each 8,011 by 197. They're
winding towers, where the player hops over thousands of hurdles with each of the 16 sets of keys.

These commands time the ordinary levels, and then the towers:

    python3 bench/make_load.py tmp/ledges tmp/load
    python3 bench/time_load.py tmp/load tmp/ledges
    python3 slow/time_towers.py tmp/ledges

## What's proved, and what's tested
It's proved that the program finds the right unreachable gems, unreachable keys and trap tiles, and
passes the right levels. What it prints of them, and how fast it runs, are only tested. The command
`stet prove` checks the proofs, and `stet test --thorough --scripts` runs the tests.

The proofs are against src/key_rules.stet, which states the rules of movement a tile at a time, for
a player who carries keys. They hold for a level of any size and a jump of any height from 1 to 64.

**Proved**
- The unreachable gems and keys that are found, and the trap tiles, are exactly those that the rules
  give. So is whether an exit can be reached (src/flood.stet, src/key_flood.stet,
  src/findings.stet).
- A player can be stuck in a trap holding the keys that are found for it. No other such set is
  smaller, or as small and earlier in the alphabet (src/findings.stet).
- A level passes exactly when an exit and each gem and key can be reached, and it has no trap,
  whatever `--only` shows (src/findings.stet, src/check.stet). That doesn't mean that one run can
  collect every gem and key.
- In a level that passes, an exit can be reached from wherever the player gets to, even in midair,
  in whatever order they pick keys up (src/promises.stet).
- `--only` keeps exactly the unreachable gems and keys that are in its range, and the traps that
  have a tile in it. Each trap keeps its first tile, width and keys (src/excerpt.stet,
  src/report.stet).
- The rules for keys change nothing in a level that has no keys or doors. Its reachable tiles and
  traps are those that the simpler rules in src/rules.stet give (src/key_rules_proofs.stet).
- A player who reaches a ledge reaches all of it, however long it is. Here a ledge also ends at a
  shut door, or at a key that they don't hold yet (src/promises.stet).
- Nothing gets through a wall of `#` that runs from the top of the map to the bottom
  (src/promises.stet).
- In each block of 512 tiles, the carries reach a tile exactly when there's unbroken ledge between
  it and a player, so they never pass a wall or a gap. They finish, and don't panic
  (src/ledge.stet).
- Each group of rows that the parser is given becomes one level, with just the tiles of its text.
  It's refused exactly when it has an uneven row, a stray character, no exit, no start, a second
  start, or a door with no key (src/parser.stet, src/draft.stet).
- If one of those rows is uneven or has a stray character, the flaw that's found is in the first
  such row. It's that row's first stray character, if it has one (src/parser.stet, src/draft.stet).
- A long file that's named on the command line is only cut into pieces between levels. Each cut
  comes within 8 MB of the first place that it could use. Both assume that the file doesn't change
  meanwhile (src/cuts.stet).
- Once a failed level, a malformed level or a failed read has been reported, no later piece of the
  input can make the run pass (src/main.stet).

Apart from the carries, those proofs are about calls that return. They don't show that a flood
finishes, or that it doesn't panic.

**Only tested**
- The floods finish, and are quick.
- Pipes and standard input, even from `< file`, are only cut between levels.
- Every byte of the input gets to the parser, and every level then gets its report or its message.
  Those are printed in order, with the right line numbers.
- All that's printed is right, with or without `--only`. That covers the report's words, counts and
  order, listing each problem just once, joining a trap's tiles into one, saying that a level fails
  outside the range, the messages about malformed levels, the marked map and the made-up levels.
- The options, such as `--jump` and `--only`, are read and passed on to the proved code.
- The exit code is right.
- src/key_rules.stet says what "Movement" and "Keys and doors" do above.

**Checked at run time**
- A file's size and modification time are the same after each piece is read as they were when it was
  opened. That includes a file given by `< file`, unless it counts as a pipe.
- Any index or sum that isn't proved is in range.

These are the main tests.

| Tests | What they do |
|-|-|
| src/findings.tests, src/flood.tests, src/key_flood.tests | They compare the floods with a plain search that shares no code with the program or its rules. They use random maps with and without keys, thousands of tiny ones, caves, and tall maps for each height of jump. |
| src/command_plain.tests | It compares all that `check` prints with a plain version, on random, damaged and mistyped files, with and without `--only`. |
| The other src/command_*.tests | They give worked examples of the report, keys, `--only`, malformed levels and `generate`. |
| src/main.tests, src/input.tests | They read long inputs, make reads and writes fail, and change a file before and between its pieces. |
| test/answers.py | It compares the built program with a plain search on levels 5,000 tiles wide, or 2,000 with keys, and compares `--only` with whole runs. |
| test/cores.py | It checks a long file on 1 to 16 cores. |
| test/speed.py, test/winding.py | They time dozens of wide or winding levels, with and without keys, and towers of many measurements with jumps from 1 to 64. |
