# ledges

Checks platform-game levels for gems and keys that can't be reached and pits that can't be escaped.
Each row is a bitmask, and one addition sends a carry along a whole ledge. One flood goes forward
from the start, and another goes backward from the exit.

    stet build -o tmp/ledges
    tmp/ledges check levels/keep.txt

```text
    1         11        21        31        41
 2 |                 .......                      |
 3 |            ........*....                     |
 4 |           ...............                    |
 5 |          .........===........................|
 6 |..............................................|
 7 |.......*.......===..............*.............|
 8 |...........................................E..|
 9 |.S...........................#################|
10 |######....################...####     ########|
11 |######....################...####  !  ########|
12 |##########################...#################|
13 |##########################X$X#################|
14 |##############################################|

. reachable   * gem   ! unreachable gem   X trap   $ gem in a trap   s start in a trap
levels/keep.txt:11:36: unreachable gem
levels/keep.txt:13:27: trap, 3 tiles wide
levels/keep.txt:2: FAILED: 46 x 13, 4 of 5 gems reachable, 1 trap
```

The dots show where the player can go, and other air is blank. With no file, or with `-`, `check`
reads standard input. `generate` makes levels up:

    tmp/ledges generate --seed 2 --width 300 --check --map problems
    tmp/ledges generate --count 60 --width 8000 --height 40 | tmp/ledges check --map off

That last line takes under a tenth of a second. `tmp/ledges generate --help` lists its options.

| Option | What it sets |
|-|-|
| `--jump ROWS` | How high a jump is, from 1 to 64. It's 3 by default. |
| `--map all`, `problems` or `off` | Which panels of the marked map are printed |
| `--columns N` | How wide a panel is. It's 100 by default. |
| `--only FROM-TO` | Which columns are shown, such as `120-180`. It's all of them by default. |

It exits with 0 if every level passes, 1 if one fails, 2 for a bad option or for input that's
malformed or can't be read, and 3 if the output couldn't be written.

A file that changes while it's being read is refused. But standard input that was partly read
before, or is open for writing too, counts as a pipe, so a change to it may not be seen.

## One stretch of a level
`--only` narrows the map and the report to some columns of every level, for `check` and
`generate --check`. They count from 1, and both ends are included.

    tmp/ledges check --only 25-32 levels/keep.txt

```text
    25
 2 |        |
 3 |.       |
 4 |..      |
 5 |........|
 6 |........|
 7 |........|
 8 |........|
 9 |.....###|
10 |##...###|
11 |##...###|
12 |##...###|
13 |##X$X###|
14 |########|

. reachable   * gem   ! unreachable gem   X trap   $ gem in a trap   s start in a trap
levels/keep.txt:13:27: trap, 3 tiles wide
levels/keep.txt:2: FAILED: 46 x 13, columns 25-32, 1 of 1 gem reachable, 1 trap
```

- The player still starts at `S` and roams the whole level, so the marks are those of a whole run.
- Unreachable gems and keys are listed if they're in the range. A trap is listed if any of its tiles
  is, with its own first tile, full width and keys. A start from which no exit can be reached is
  reported wherever it is.
- The verdict counts just the range's gems and keys, and the listed traps. But **`ok`, `FAILED` and
  the exit code are still about the whole level.** If one fails with no problem listed, a line such
  as `levels/keep.txt:2: this level fails outside columns 1-10` comes just before its verdict.
- The first panel begins at FROM. TO may be past a level's right edge. If FROM is too, that level
  has no map, and its counts are zero.

## Maps
| Tile | Meaning |
|-|-|
| `.` | Air |
| `#` | A wall |
| `=` | A platform, which can be stood on, and entered from below or the side, but not from above |
| `*` | A gem |
| `S` | The start. A level has exactly one. |
| `E` | An exit. A level has at least one. |
| `a` `b` `c` `d` | A key |
| `A` `B` `C` `D` | A door, which the key of its letter opens |

A level's rows are all the same width. A file may have many levels, with empty lines or comments
between them. A comment is a line that begins with `;`.

A malformed level gets one message. Its first character that isn't a tile is reported at its own
line and column, even if its row is too long or too short. But if an earlier row is uneven, that row
is reported instead.

## Movement
The player fills one tile, and can be in any tile but a wall. The map's four edges are walls. A
player is *standing* if there's a wall or a platform just below.
- **Walk.** A standing player may step one tile left or right, even off the ledge.
- **Jump.** A standing player may rise a row at a time, up to the jump's height, and may stop at
  any row. After each row, they may drift one tile left or right.
- **Fall.** A player who's neither standing nor jumping drops a row, and then may drift one tile.

So a jump of 3 climbs a wall of 3, and under open sky it clears a gap of 5. A gem or an exit is
reached by being in its tile, even in midair. A *trap* is a tile where the player can come to stand,
and from which no exit can be reached.

## Keys and doors
A level may have any number of keys and doors. A key needs no door, but a level is malformed if a
door has no key of its letter.
- The player starts with no keys. A key's tile is air, and being in it picks the key up, with no
  choice, even partway through a jump or a fall. The jump carries on with the rows it has left.
- A key is never lost or used up.
- A door is a wall, which can be stood on, until the player holds its key. From that moment every
  door of that letter is air, even for the drift that follows, and is no longer a floor.

A gem, key or exit is reachable if some run from the start gets to its tile. An unreachable key
fails the level, even if it's a spare. A tile is a trap if the player can come to stand there
holding keys with which no exit can be reached, counting those they can still pick up. It's a trap
even if it's safe with other keys. In levels/drop.txt, a player can take the drop and leave the key
above:

```text
   1
1 |a.S... ###|
2 |#####..###|
3 |#####..###|
4 |#####..###|
5 |#####XXA.E|

. reachable   * gem   ! unreachable gem   X trap   $ gem in a trap   s start in a trap
a-d key   A-D door   ? unreachable key
levels/drop.txt:5:6: trap, 2 tiles wide, holding no keys
levels/drop.txt:1: FAILED: 10 x 5, 0 of 0 gems reachable, 1 of 1 key reachable, 1 trap
```

A trap's line ends with what a stuck player holds, such as `holding bd`. Of all the sets with which
one can be stuck on any of its tiles, that's the one with fewest keys, and then the first
alphabetically. The dots show where the player can go with any keys that they can get. Keys and
doors keep their letters, except that an unreachable key is `?`, and a tile that's a trap is `X`.

## Speed
`check` reads, floods and draws levels on all cores, and prints them in order. It cuts a long file
between levels, and holds only a few pieces of it for each core. `STET_CORES=1` keeps it to one
core, and to less memory.

    python3 bench/make_load.py tmp/ledges tmp/load
    python3 bench/time_load.py tmp/load tmp/ledges

That times 3,000 side-scrollers and caves, which are 1.5 GB of text, as many files and as one. On
four shared cores with AVX-512, and a jump of 3 or 6:

| Output, to /dev/null | Time | Memory |
|-|-|-|
| Reports alone | 0.3 to 0.8 s | 11 to 19 MB |
| With the marked maps | 0.4 to 0.9 s | 20 to 24 MB |

The times vary that much with the machine's other work. Writing the maps to a file or a pipe takes
about 1.5 times as long, and so does a processor that has only AVX2.

A level that has keys is flooded once for each set of them, up to 16 times each way. It takes about
six bytes of memory for each tile, or more if it's very narrow or has only a few rows, and its time
grows with the height of the jump. With all four letters scattered through them, the 60 different
levels of that load take about 0.6 s with a jump of 3, and 2.7 s with a jump of 64. Sixty open
levels of 8,000 by 200, each with 16,000 keys and doors, take about 2 s and 11 s.

The slowest levels that have been found are winding towers, where the player hops over thousands of
hurdles with each of the 16 sets of keys. On four cores, 36 of them, each 8,011 by 197, take 9 to
15 s with any jump. **The slowest time is about 17 s,** with a jump of 64, for the worst of some
2,000 towers and other shapes of that size. A busy machine may take a third longer.

    python3 slow/time_towers.py tmp/ledges

A jump of over 8 takes another 72 bytes for each row of a level, to remember where it was made from.

## What's proved, and what's tested
src/key_rules.stet states the rules of movement a tile at a time, for a player who carries keys. The
proofs are against those, for a level of any size and a jump of any height from 1 to 64.

**Proved**
- The unreachable gems and keys that are found, and the trap tiles, are exactly those that the rules
  give. So is whether an exit can be reached (src/flood.stet, src/key_flood.stet, src/findings.stet).
- A player can be stuck in a trap holding the keys that are found for it. No other such set is
  smaller, or as small and earlier in the alphabet (src/findings.stet).
- A level passes exactly when an exit and each gem and key can be reached, and it has no trap,
  whatever `--only` shows (src/findings.stet, src/check.stet). That doesn't mean that one run can
  collect every gem and key.
- In a level that passes, an exit can be reached from wherever the player gets to, even in midair,
  in whatever order they pick keys up (src/promises.stet).
- `--only` keeps exactly the unreachable gems and keys that are in its range, and the traps that
  have a tile in it. Each trap keeps its first tile, width and keys (src/excerpt.stet).
- The rules for keys change nothing in a level that has no keys or doors. Its reachable tiles and
  traps are those that the simpler rules in src/rules.stet give (src/key_rules_proofs.stet).
- A player who reaches a ledge reaches all of it, however long it is. Here a ledge also ends at a
  shut door, or at a key that they don't hold yet (src/promises.stet).
- Nothing gets through a wall of `#` that runs from the top of the map to the bottom
  (src/promises.stet).
- In each block of 512 tiles, the carries reach a tile exactly when there's unbroken ledge between
  it and a player, so they never pass a wall or a gap. They finish, and don't panic
  (src/ledge.stet).
- Each group of rows that the parser is given becomes one level, with just the tiles of its text.
  It's refused exactly when it has an uneven row, a stray character, no exit, no start, a second
  start, or a door with no key (src/parser.stet, src/level.stet).
- If one of those rows is uneven or has a stray character, the flaw that's found is in the first
  such row. It's that row's first stray character, if it has one (src/parser.stet, src/level.stet).
- A long file that's named on the command line is only cut into pieces between levels. Each cut
  comes within 8 MB of the first place that it could use. Both assume that the file doesn't change
  meanwhile (src/cuts.stet).
- Once a failed level, a malformed level or a failed read has been reported, no later piece of the
  input can make the run pass (src/main.stet).

Apart from the carries, those proofs are about calls that return. They don't show that a flood
finishes, or that it doesn't panic.

**Only tested**
- That the floods finish, and how fast.
- That pipes and standard input, even from `< file`, are only cut between levels.
- That every byte of the input gets to the parser, that every level then gets its report or its
  message, and that those are printed in order, with the right line numbers.
- All that's printed, with or without `--only`: the report's words, counts and order, listing each
  problem just once, joining a trap's tiles into one, saying that a level fails outside the range,
  the messages about malformed levels, the marked map and the made-up levels.
- Reading the options, such as `--jump` and `--only`, and passing them on to the proved code.
- The exit code.
- That src/key_rules.stet says what "Movement" and "Keys and doors" do above.

| Tests | What they do |
|-|-|
| src/findings.tests, src/flood.tests, src/key_flood.tests | Compare with a plain search that shares no code with the program or its rules: on random maps with and without keys, thousands of tiny ones, caves, and tall maps for each height of jump |
| src/main.tests | Compare all that `check` prints with a plain version, on random files and damaged or mistyped ones, with and without `--only`, and with reads and writes that fail |
| src/input.tests | Change a file, named or redirected, before and between its pieces |
| test/answers.py, test/cores.py, test/speed.py | Compare with a plain search on levels 5,000 tiles wide, or 2,000 with keys, compare `--only` with whole runs, check a long file with `STET_CORES` from 1 to 16, and time dozens of wide and winding levels, with and without keys |
| test/winding.py, slow/time_towers.py | Time towers of many measurements, with jumps from 1 to 64. The second times 36 at full size, and is run by hand |

**Checked at run time**
- That a file's size and modification time are the same after each piece is read as they were when
  it was opened. That includes a file given by `< file`, unless it counts as a pipe.
- Any index or sum that isn't proved.
