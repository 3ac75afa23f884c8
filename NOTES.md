# Notes

## Open questions
None.

## Rules that must always hold
1. A gem or a key is unreachable exactly when a tile-by-tile search from the start, which carries
   its keys along, can't reach it.
2. A tile is a trap exactly when the player can come to stand on it holding keys with which that
   search finds no exit from there. So in a level that passes, no order of picking up keys leaves a
   player stuck.
3. Walking covers the whole ledge, in both directions, however many words of the row it spans. It
   never leaks through a wall or over a gap.
4. Every unreachable gem or key and every trap is reported, unless it has no tile in the range of
   `--only`. In that range, the problems and marks are exactly those of a run without it.
5. A level passes only if it was read in full, an exit and all its gems and keys can be reached, and
   it has no trap. One that fails has a line before its verdict that says why. Both hold whatever
   `--only` shows, since the verdict and the exit code are about the whole level.
6. A malformed level is refused, and never guessed at, even if its flaw is outside the range of
   `--only`. A message about a stray character or an uneven row points at the level's first row that
   has either flaw.
7. Dozens of levels, each thousands of tiles wide, are checked in seconds, however they wind, with
   all four letters and any jump.

## Other rules that a user would notice
- An exit doesn't end the level. The player may walk past it, so gems and keys beyond it count as
  reachable, and pits beyond it count as traps.
- With several exits, reaching any one is enough, and the others aren't reported. If none can be
  reached, every tile that the player can come to stand on is a trap.
- Nothing kills the player. A hole in the bottom row that's too deep to jump out of is a trap.
- The start may be in midair, and then the player begins by falling.
- Each gem or key is judged alone. Two on different one-way routes are both reachable, and so is one
  in a trap, though the trap fails the level.
- Trap tiles that are side by side in a row are reported, and counted, as one trap.
- A level has no end mark and no stated height. If a file or a pipe stops just after a row, the rows
  so far are judged as a whole level, and may pass. If a row is commented out, the rows above and
  below it are judged apart.
- Lines may end in LF or CR LF. A space isn't a tile, so a line of spaces is refused.
- A door with no key of its letter is only reported if the level has no other flaw, and then only
  the first in reading order.
- After a malformed level or an unreadable file, which gets one message, the other levels are still
  checked. A file with no level in it is bad input. The run exits with the highest code that it met.
- A long file is checked as it's read. If a read fails partway, or the file changes, the message
  comes after any levels that were already reported, and the rest of that file is left out.
- A file counts as changed even if it only grows, and whether it's named or given by `< file`. A
  change that keeps its size and modification time isn't seen.
- The output is the same on any number of cores.
- Each level is held in memory whole, and so is its marked map until it's printed. If memory runs
  out, the exit code is 102.
- The numbers of `--only` are plain digits, with no sign or space, and may be of any size. The
  verdict gives them without leading zeros.
- `generate` without `--check` prints whole levels. It ignores a valid `--only`, as it does `--map`.
- The same seed and options always make the same level, and each level of a batch has the next seed.
- Levels are made up for a jump of 3, whatever `--jump` says. With `--flaws 0` they all pass at that
  height. A flaw may turn out harmless, if a neighboring section gives another way in or out.
