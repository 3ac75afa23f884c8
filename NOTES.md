# Notes

## Open questions
None.

## Rules that must always hold
1. A gem or a key is reported exactly when a tile-by-tile search from the start, which carries its
   keys along, can't reach it, and it's in the range of any `--only`.
2. A tile is reported as a trap exactly when the player can come to stand on it holding keys with
   which that search finds no exit from there. So in a level that passes, no order of picking up
   keys leaves a player stuck. `--only` leaves out just the traps that have no tile in its range.
3. Walking covers the whole ledge, in both directions, however many words of the row it spans.
4. Walking never leaks through a wall or over a gap.
5. A level passes only if it was read in full, its exit and all its gems and keys can be reached,
   and it has no trap, whatever `--only` shows of it. A malformed map is refused, and never guessed
   at.
6. Dozens of levels, each thousands of tiles wide, are checked in seconds, however they wind, with
   all four letters and any jump.
7. Keys and doors cost nothing in a well-formed level that has none: they add nothing to what's
   printed, or to the time that it takes.
8. In the range of `--only`, the gems, keys, traps and marks are exactly those that a run without it
   shows there.
9. `--only` costs nothing in a run that doesn't give it.
10. A message about a stray character or an uneven row points at the level's first row that has
    either flaw.
11. A level that fails has a line before its verdict that says why, whatever `--only` shows of it.

## Other rules that a user would notice
- An exit doesn't end the level. The player may walk past it, so gems and keys beyond it count as
  reachable, and pits beyond it count as traps.
- Nothing kills the player. A hole in the bottom row that's too deep to jump out of is a trap.
- Each gem is judged alone, and so is each key. Two on different one-way routes are both reachable.
- A level has no end mark and no stated height. If a file or a pipe stops just after a row, the rows
  so far are judged as a whole level, and may pass.
- A comment ends a level. If a row is commented out, the rows above and below it are judged apart.
- A door with no key of its letter is only reported if the level has no other flaw, and then only
  the first in reading order.
- With several exits, reaching any one is enough, and the others aren't reported.
- If no exit can be reached, every tile that the player can stand on is a trap.
- Trap tiles that are side by side in a row are reported, and counted, as one trap.
- A gem in a trap counts as reachable. The level still fails, because of the trap.
- The start may be in midair, and then the player begins by falling.
- Lines may end in LF or CR LF. A space isn't a tile, so a line of spaces is refused.
- A malformed level or an unreadable file gets one message, and the other levels are still checked.
  A file with no level in it is bad input. The run exits with the highest code that it met.
- With `--only`, `ok`, `FAILED` and the exit code are about the whole level.
- A malformed level gets its message even if the flaw is outside the range of `--only`.
- The numbers of `--only` are plain digits, with no sign or space, and may be of any size. The
  verdict gives them without leading zeros.
- `generate` without `--check` prints whole levels. It ignores a valid `--only`, as it does `--map`.
- Levels are printed in the order of the input, and the output is the same on any number of cores.
- The same seed and options always make the same level, and each level of a batch has the next seed.
- Levels are made up for a jump of 3, whatever `--jump` says. With `--flaws 0` they all pass at that
  height. A flaw may turn out harmless, if a neighboring section gives another way in or out.
- A long file is checked as it's read. If a read fails partway, or the file changes, the message
  comes after any levels that were already reported, and the rest of that file is left out.
- A file that changes while it's being read is bad input, even if it only grows, and whether it's
  named or given by `< file`. A change that keeps its size and modification time needn't be seen,
  and isn't.
- Standard input that was partly read before, or is open for writing too, counts as a pipe. So a
  change to it needn't be seen.
- Each level is held in memory whole, and so is its marked map until it's printed.
  If memory runs out, the exit code is 102.
