// Compares the two floods of a level, to find what's wrong with it.
import ./flood { JumpHeight }
import ./grid { Bitmap }
import ./level { Level }

pub data Findings {
  reached: Bitmap,
  unreachable_gems: Bitmap,
  traps: Bitmap,  // The player can come to stand on these, and then can't get to an exit.
  reaches_exit: Bool,
}

pub fn Findings.of(level: Level, jump_height: JumpHeight) -> Findings {
  reached = flood.from_start(level, jump_height)

  // No move leads out of the tiles that are reached, so the way to an exit lies among them.
  escapes = flood.to_exits(level, reached, jump_height)
  floors = level.solid[level.grid.stride()..]
  var traps = level.grid.empty_bitmap()
  for at, floor in floors { traps[at] = reached[at] & floor & ~escapes[at] }

  Findings {
    unreachable_gems: List.filled_by(reached.size, at => level.gems[at] & ~reached[at]),
    traps,
    reaches_exit: level.grid.has(escapes, level.start),
    reached,
  }
}

pub fn Findings.passes(self) -> Bool {
  @reaches_exit and @unreachable_gems.all(word => word == 0) and @traps.all(word => word == 0)
}
