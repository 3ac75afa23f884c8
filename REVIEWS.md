# Reviews

## 2027-01-06, at fda351a
No bug was found.

### What was tried
- **Answers.** About 15,000 runs on 4,500 random levels matched a checker written for this review,
  in every byte and in the exit code. They mixed keys and doors, widths around the edges of words
  and blocks, jumps from 1 to 64, each `--map`, CR LF, and 1 to 8 cores. `--only` and `--columns`
  went from their smallest values to far past the level's edge. The 16 given cases pass.
- **Reading.** About 4,000 long files gave the same output whether named, piped or redirected. They
  had comments as wide as their rows, stray bytes and cut endings. Links, named pipes, odd file
  names, 5,000 files at once, a two-minute pause in the input or output, a full disk and the
  program's own output as its input were all handled or refused. All 21 bad ranges were refused.
- **Files that change.** A named file that's cut, replaced, moved or removed during a run is refused.
- **Made-up levels.** All 12,000 with `--flaws 0` passed. Another 12,000 with `--flaws 100`, and the
  extreme seeds, caused no panic.
- **Speed.** 36 winding levels or mazes of 8,000 by 200 took at most 1.5 s on four cores. With all
  four letters, they took up to 4 s with a jump of 3, and 16 s with a jump of 64. A level 20 million
  tiles wide, one a million tall, and 500,000 tiny ones each took under 5 s.

### For the owner to decide
NOTES.md gives each of these as a rule, so they aren't counted as bugs.
1. **Should an exit that can't be reached be reported?** `SE#E` is `ok`, and its map draws both exits
   alike. A designer who walls off a second exit by mistake isn't told.
2. **Should `--only` fail a level for problems that it doesn't show?** `check --only 1-10
   levels/keep.txt` says `FAILED: 46 x 13, columns 1-10, 1 of 1 gem reachable, 0 traps`, and exits
   with 1. That's the safe answer, but the output gives no reason. It's the open question in NOTES.md.
3. **Must every change to a redirected file be seen?** It isn't if standard input was partly read
   before, or is open for writing too. A long file ended with the rows `SE.`, `###` and `*##`, which
   wall a gem in. Its last row was cut off during the run, which then exited with 0.

The gaps that the owner settled in the ticket "Keys and doors" behave as NOTES.md says. For example,
that same level is `ok` if its last row is missing or commented out.

## 2027-01-06, a second review, at d8e14dd
Two bugs were found. Neither gives a wrong verdict or exit code.

### Bug 1: winding levels with tall ladders take minutes with a high jump
**Input.** This script makes levels of 8,011 by 197. Each has four keys that the player may take or
leave, and then 80 towers. In each tower, they climb a ladder of platforms, and wind down through
stories of low hurdles.

```python
import sys
def tower(y):
    if y == 0: return "." * 99 + "#"
    if y == 196: return "=#" + "." * 98
    if y % 3 == 0: return "=#" + "." * 97 + "#"
    if y % 3 == 1: return "=#" + ".#" * 49
    return "=#." + "#" * 97 if y % 6 == 5 else "=" + "#" * 97 + ".#"
hall = {195: "..a.b.c.d.", 196: "S........."}
rows = [hall.get(y, "#" * 10) + tower(y) * 80 + "#E"[y == 196] for y in range(197)]
print(("\n".join(rows) + "\n\n") * int(sys.argv[1]))
```

    python3 towers.py 36 > tmp/towers.txt
    tmp/main check --map off --jump 64 tmp/towers.txt

**The right answer** is 36 `ok` lines, in seconds. Rule 6 of NOTES.md says that dozens of wide levels
are checked in seconds, "however they wind, and even if they use all four letters". README.md allows
a jump of 64, and the slowest time that it gives for one is 11 s, for sixty levels of this size.

**The program** printed the right lines, but took **over four minutes** on four idle cores.

| Jump | One level | 36 levels | 36 levels, with air for the keys |
|-|-|-|-|
| 3 | 1.1 s | 10 s | 0.6 s |
| 16 | 3.5 s | 33 s | not timed |
| 64 | 25 s | 251 s | 17 s |

A plain tile-by-tile search in C, which carries its keys and searches both ways, took 2.8 s for one
of these levels with a jump of 64. That's about nine times as fast. The level was built to be hard,
and no other shape of its size took over 3.4 s.

### Bug 2 (minor): a character that isn't ASCII is reported as an uneven row, in the wrong place
**Input.** `printf 'S.×.E\n#####\n' | tmp/main check`, in UTF-8.

**The right answer** is `stdin:1:3: a tile has to be one of …`, as it is for `S.x.E`. Both rows have
five characters, and the `×` is the only flaw.

**The program** said `stdin:2:6: this row isn't as wide as the level's first`. Nothing is wrong with
row 2, and it has no column 6. Likewise, if a no-break space replaces the tile at 2:10 of
levels/keep.txt, the message is about 3:47. If the character is in a later row, the line is right,
but the column and the reason aren't. The level is rightly refused, but its designer isn't told what
to mend.

### What else was tried
- **Speed.** 25 other levels with all four keys, with jumps from 1 to 64: hurdles, upright snakes,
  diagonal shafts, checkered platforms and open air, from 8,000 by 200 to 40 by 200,000. The slowest
  took 7.4 s.
- **Interruptions.** Five signals, sent while it read, printed or made levels up, never gave exit
  code 0. Stopping and resuming it changed nothing. A terminal that hung up, or a socket that was
  reset, in the middle of a level gave 2. So did appending the output to the file being checked.
- **Streams.** Terminals, sockets, non-blocking pipes, closed streams, `- -`, a folder as input and a
  path of 1,200 bytes were all handled or refused. So were UTF-16, byte order marks and CR alone.
  100,000 verdicts and messages kept their order in one slow pipe.
- **Limits.** A 4.5 GB file of 50,001 levels took under 15 MB, named or piped. Line numbers were right
  past 4.4 billion. Running out of memory, or of open files with up to 256 cores, gave a message and
  a failing exit code.
- **Made-up levels.** With `--flaws 0`, 180 that were 50,000 wide passed with jumps of 3, 4 and 64, and
  so did 9,900 of the smallest. `generate --check` matched `generate | check` for 200 seeds.

There's nothing new for the owner to decide. The first review's three questions still stand.
