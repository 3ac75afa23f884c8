# Notes

## Open questions
SPEC.md leaves the rules of movement to the builder. These choices change what's reported, so
compare them with the real game.
- **Does touching the exit end the level?** Here it doesn't. An exit is a door that the player may
  walk past, so gems beyond it count as reachable, and pits beyond it count as traps.
- **Is a hole in the bottom row a death?** Here nothing kills the player. All four edges of the map
  are walls, so a hole that's too deep to jump out of is a trap.
- **Must one run collect every gem?** Here each gem is judged alone. Two gems on different one-way
  routes are both reachable.

It leaves the map format to the builder too.
- **Should a level say where it ends?** Here it has no end mark and no stated height. So if a file or
  a pipe stops just after a row, as when its writer is killed or pauses, the rows so far are judged
  as a whole level, and may pass. An end mark would catch that, but every map would need one.
- **May a comment come inside a level?** Here it ends the level. If a row is commented out, the rows
  above and below it are judged apart. The run is refused, unless both parts have a start and an
  exit, but one part may still be reported as ok.
- **Must a change be seen if it keeps a file's size and modification time?** Here it isn't, so a
  file that's rewritten that way during a check may pass. Seeing it would take a second read of
  every file, or refusing one whose permissions or links change as well.

## Rules that must always hold
1. A gem is reported exactly when a tile-by-tile search from the start can't reach it.
2. A tile is reported as a trap exactly when the player can come to stand on it, and a tile-by-tile
   search from there finds no exit.
3. Walking covers the whole ledge, in both directions, however many words of the row it spans.
4. Walking never leaks through a wall or over a gap.
5. A level passes only if it was read in full, its exit and all its gems can be reached, and it has
   no trap. A malformed map is refused, and never guessed at.
6. Dozens of levels, each thousands of tiles wide, are checked in seconds, however they wind.

## Other rules that a user would notice
- With several exits, reaching any one is enough, and the others aren't reported.
- If no exit can be reached, every tile that the player can stand on is a trap.
- Trap tiles that are side by side in a row are reported, and counted, as one trap.
- A gem in a trap counts as reachable. The level still fails, because of the trap.
- The start may be in midair, and then the player begins by falling.
- Lines may end in LF or CR LF. A space isn't a tile, so a line of spaces is refused.
- A malformed level or an unreadable file gets one message, and the other levels are still checked.
  A file with no level in it is bad input. The run exits with the highest code that it met.
- Levels are printed in the order of the input, and the output is the same on any number of cores.
- The same seed and options always make the same level, and each level of a batch has the next seed.
- Levels are made up for a jump of 3, whatever `--jump` says. With `--flaws 0` they all pass at that
  height. A flaw may turn out harmless, if a neighboring section gives another way in or out.
- A long file is checked as it's read. If a read fails partway, or the file changes, the message
  comes after any levels that were already reported, and the rest of that file is left out.
- A file that changes while it's being read is bad input, even if it only grows, and whether it's
  named or given by `< file`. A change that keeps its size and modification time isn't noticed. Nor
  is one to standard input that another program has read part of, or that's open for writing too.
- Each level is held in memory whole, and so is its marked map until it's printed.
  If memory runs out, the exit code is 102.
