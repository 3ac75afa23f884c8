// Compares the two floods of a level, to find what's wrong with it.
import ./flood { JumpHeight }
import ./grid { Bitmap, Grid, Spot, Stretch, Tile, has_tile, is_in_stretch, is_listed }
import ./rules { can_escape, is_lost_gem, is_reachable, is_trap }
import ./level { Level }

pub data Floods {
  reached: Bitmap,
  traps: Bitmap,  // The player can come to stand on these, and then can't get to an exit.
  reaches_exit: Bool,
}

pub spec fn Floods.are_of(self, level: Level, jump_height: Int) -> Bool {
  level.grid.holds(@traps)
    and @reaches_exit == can_escape(level, jump_height, level.start.spot())
    and every spot: Spot {
      has_tile(@reached, level.grid.stride(), spot) == is_reachable(level, jump_height, spot)
        and has_tile(@traps, level.grid.stride(), spot) == is_trap(level, jump_height, spot)
    }
}

pub simd fn Floods.of(level: Level, jump_height: JumpHeight) -> Floods {
  claim result.are_of(level, jump_height)

  reached = flood.from_start(level, jump_height)

  // No move leads out of the tiles that are reached, so the way to an exit lies among them.
  proof rules.reaches_region(level, jump_height, reached)
  var escapes = flood.to_exits(level, reached, jump_height)
  reaches_exit = level.grid.has(escapes, level.start)

  // The traps take the place of the escapes, to save a bitmap.
  turn_into_traps(level, reached, edit escapes)
  Floods { reached, traps: escapes, reaches_exit }
}

inline fn turn_into_traps(level: Level, reached: [u64], edit escapes: [u64]) {
  spec stride = level.grid.stride()
  proved require reached.size == level.open.size and escapes.size == level.open.size
  proved require level.grid.holds(reached) and level.grid.holds(escapes)
  claim every spot: Spot {
    has_tile(escapes, stride, spot)
      == (has_tile(reached, stride, spot)
        and has_tile(level.solid, stride, spot.moved(1, 0))
        and not has_tile(old escapes, stride, spot))
  } by {
    grid.rows_are_apart(stride, spot.row, level.grid.height)
  }

  floors = level.solid[level.grid.stride()..]
  edit traps = escapes[..floors.size]
  above_floors = reached[..floors.size]
  for at, edit word in traps { word = above_floors[at] & floors[at] & ~word }
}

// All that a level's report says. The lists are in reading order.
pub data Findings {
  grid: Grid,
  start: Tile,
  reaches_exit: Bool,
  gem_count: Int,
  unreachable_gems: List<Tile>,
  traps: List<Stretch>,
}

// The gems and traps are exactly those that the rules give.
pub spec fn Findings.are_of(self, level: Level, jump_height: Int) -> Bool {
  @reaches_exit == can_escape(level, jump_height, level.start.spot())
    and (every spot: Spot {
      is_listed(@unreachable_gems, spot) == is_lost_gem(level, jump_height, spot)
    })
    and (every spot: Spot {
      is_in_stretch(@traps, spot) == is_trap(level, jump_height, spot)
    })
    and every trap in @traps { trap.width > 0 }
}

pub simd fn Findings.of(level: Level, floods: Floods) -> Findings {
  proved require level.grid.holds(floods.traps)
  claim every jump_height: JumpHeight {
    if floods.are_of(level, jump_height) { result.are_of(level, jump_height) }
  }

  Findings {
    grid: level.grid,
    start: level.start,
    reaches_exit: floods.reaches_exit,
    gem_count: Int(level.gems.sum(word => word.count_ones())),
    unreachable_gems: level.grid.tiles(level.gems, excluded: floods.reached[..]),
    traps: level.grid.stretches(floods.traps),
  }
}

pub fn Findings.passes(self) -> Bool {
  @reaches_exit and @unreachable_gems.is_empty() and @traps.is_empty()
}

// Nobody who plays a level that passes can lose a gem to the map, or come to stand anywhere that
// has no way out. And a level that's like that does pass.
pub proof fn passes_only_if_sound(findings: Findings, level: Level, jump_height: Int) {
  require findings.are_of(level, jump_height)
  claim findings.passes()
    == (can_escape(level, jump_height, level.start.spot()) and every spot: Spot {
      not is_lost_gem(level, jump_height, spot) and not is_trap(level, jump_height, spot)
    })

  if findings.unreachable_gems.first() is some(gem) {
    prove is_listed(findings.unreachable_gems, gem.spot())
  }

  if findings.traps.first() is some(trap) { prove is_in_stretch(findings.traps, trap.first.spot()) }
}
