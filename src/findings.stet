// Compares the two floods of a level, to find what's wrong with it.
import ./block { Block }
import ./flood { JumpHeight }
import ./grid { Bitmap, Grid, Stretch, Tile }
import ./rules
import ./level { Level }

pub data Floods {
  reached: Bitmap,
  traps: Bitmap,  // The player can come to stand on these, and then can't get to an exit.
  reaches_exit: Bool,
}

pub simd fn Floods.of(level: Level, jump_height: JumpHeight) -> Floods {
  reached = flood.from_start(level, jump_height)

  // No move leads out of the tiles that are reached, so the way to an exit lies among them.
  proof rules.reaches_region(level, jump_height, reached)
  var escapes = flood.to_exits(level, reached, jump_height)
  reaches_exit = level.grid.has(escapes, level.start)

  // The traps take the place of the escapes, to save a bitmap.
  floors = level.solid[level.grid.stride()..]
  edit traps = escapes[..floors.size]
  above_floors = reached[..floors.size]
  for at, edit word in traps { word = above_floors[at] & floors[at] & ~word }
  Floods { reached, traps: escapes, reaches_exit }
}

// All that a level's report says. The lists are in reading order.
pub data Findings {
  grid: Grid,
  start: Tile,
  reaches_exit: Bool,
  gem_count: Int,
  unreachable_gems: List<Tile>,
  traps: List<Stretch>,
}

pub simd fn Findings.of(level: Level, floods: Floods) -> Findings {
  Findings {
    grid: level.grid,
    start: level.start,
    reaches_exit: floods.reaches_exit,
    gem_count: Int(level.gems.sum(word => word.count_ones())),
    unreachable_gems: level.grid.tiles_by_block(
      at => Block.load(level.gems, at).outside(Block.load(floods.reached, at))
    ),
    traps: level.grid.stretches(floods.traps),
  }
}

pub fn Findings.passes(self) -> Bool {
  @reaches_exit and @unreachable_gems.is_empty() and @traps.is_empty()
}
