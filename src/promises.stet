// What a level designer relies on, worded without the rules of movement. A slip that was made both
// in rules.stet and in the floods would have to keep these true as well. `is_reachable` is
// just what flood.from_start returns. Nothing here is compiled.
import ./findings { Findings, passes_only_if_sound }
import ./flood { JumpHeight }
import ./grid { Spot }
import ./level { Level }
import ./rules { World, can_escape, is_reachable, is_trap, world_of }

// There's ledge all the way between two columns of a row.
spec fn is_ledge(world: World, row: Int, from: Int, to: Int) -> Bool {
  every column in min(from, to)..=max(from, to) { world.is_standing(Spot { row, column }) }
}

// A ledge is reached whole or not at all, however many words and strips it spans.
pub proof fn covers_whole_ledge(
  level: Level,
  jump_height: JumpHeight,
  row: Int,
  from: Int,
  to: Int,
) {
  spec world = world_of(level, jump_height)

  require is_ledge(world, row, from, to)

  claim if is_reachable(level, jump_height, Spot { row, column: from }) {
    is_reachable(level, jump_height, Spot { row, column: to })
  }

  if is_reachable(level, jump_height, Spot { row, column: from }) {
    walks_along(world, level.start.spot(), row, from, to)
  }
}

proof fn walks_along(world: World, start: Spot, row: Int, from: Int, to: Int) {
  require is_ledge(world, row, from, to), world.can_get(start, Spot { row, column: from })
  claim world.can_get(start, Spot { row, column: to })
  decreases (to - from).abs()

  if from != to {
    next = if from < to { from + 1 } else { from - 1 }
    rules.adds_last_move(world, start, Spot { row, column: from }, Spot { row, column: next })
    walks_along(world, start, row, next, to)
  }
}

// Both tiles are on the same side of a column.
spec fn are_together(a: Spot, b: Spot, column: Int) -> Bool {
  (a.column < column) == (b.column < column)
}

spec fn is_walled(world: World, column: Int) -> Bool {
  every spot: Spot {
    if spot.column == column { not world.is_open(spot) }
  }
}

// Nothing leaks through a wall that runs from the top of the map to the bottom, though it's only
// one tile thick.
pub proof fn stops_at_wall(level: Level, jump_height: JumpHeight, column: Int, spot: Spot) {
  spec world = world_of(level, jump_height)

  require is_walled(world, column)

  claim if is_reachable(level, jump_height, spot) { are_together(level.start.spot(), spot, column) }

  prove every from: Spot {
    every to: Spot {
      if world.is_move(from, to) { are_together(from, to, column) }
    }
  } by {
    rises_beside(world, column, from, to, from.row - to.row)
  }

  prove every route: rules.Route {
    if world.is_route(route.spots, level.start.spot(), spot) {
      are_together(level.start.spot(), spot, column)
    }
  } by {
    prove every at in 0..route.spots.size {
      are_together(level.start.spot(), route.spots[at], column)
    }
  }
}

proof fn rises_beside(world: World, column: Int, from: Spot, to: Spot, rows: Int) {
  require is_walled(world, column)
  claim if world.is_open(from) and world.can_rise(from, to, rows) { are_together(from, to, column) }
  decreases rows

  if rows > 0 {
    rises_beside(world, column, from.moved(-1, -1), to, rows - 1)
    rises_beside(world, column, from.moved(-1, 0), to, rows - 1)
    rises_beside(world, column, from.moved(-1, 1), to, rows - 1)
  }
}

// In a level that passes, an exit can still be reached from wherever the player gets to. That
// includes midair, where no trap is ever marked.
pub proof fn nobody_gets_stuck(
  level: Level,
  jump_height: JumpHeight,
  findings: Findings,
  spot: Spot,
) {
  spec world = world_of(level, jump_height)

  require findings.are_of(level, jump_height), findings.passes()
  require is_reachable(level, jump_height, spot), world.is_open(spot)

  claim can_escape(level, jump_height, spot)

  decreases level.grid.height - spot.row

  if not world.is_standing(spot) {
    below = spot.moved(1, 0)
    rules.adds_last_move(world, level.start.spot(), spot, below)
    nobody_gets_stuck(level, jump_height, findings, below)
    prove every exit: Spot {
      if world.can_get(below, exit) { world.can_get(spot, exit) }
    } by {
      rules.adds_first_move(world, spot, below, exit)
    }
  }
}
