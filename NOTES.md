# Notes

## Open questions
SPEC.md leaves the rules of movement to the builder. These choices change what's reported, so
compare them with the real game.
- **Does touching the exit end the level?** Here it doesn't. An exit is a door that the player may
  walk past, so gems beyond it count as reachable, and pits beyond it count as traps.
- **Is a hole in the bottom row a death?** Here nothing kills the player. All four edges of the map
  are walls, so a hole that's too deep to jump out of is a trap.
- **Must one run collect every gem?** Here each gem is judged alone. Two gems on different one-way
  routes are both reachable.

## Rules that must always hold
1. A gem is reported exactly when a tile-by-tile search from the start can't reach it.
2. A tile is reported as a trap exactly when the player can come to stand on it, and a tile-by-tile
   search from there finds no exit.
3. Walking covers the whole ledge, in both directions, however many words of the row it spans.
4. Walking never leaks through a wall or over a gap.
5. A level passes only if it was read in full, its exit and all its gems can be reached, and it has
   no trap. A malformed map is refused, and never guessed at.
6. Dozens of levels, each thousands of tiles wide, are checked in seconds, however they wind.
