// What a level designer relies on, worded without the rules of movement. A slip that was made both
// in key_rules.stet and in the floods would have to keep these true as well. `can_reach` is just
// what the flood from the start returns. Nothing here is compiled.
import ./findings { Findings }
import ./grid { Spot, has_tile }
import ./key_rules { Game, Player, keeps_stepping, steps }
import ./level { Level }

spec fn player_at(row: Int, column: Int, keys: Int) -> Player {
  Player { spot: Spot { row, column }, keys }
}

// For a player with those keys, there's ledge all the way between two columns of a row.
spec fn is_ledge(level: Level, keys: Int, row: Int, from: Int, to: Int) -> Bool {
  every column in min(from, to)..=max(from, to) {
    player_at(row, column, keys).fits(level) and player_at(row, column, keys).has_floor(level)
  }
}

// A ledge is reached whole or not at all, however many words and strips it spans.
pub proof fn covers_whole_ledge(game: Game, keys: Int, row: Int, from: Int, to: Int) {
  require is_ledge(game.level, keys, row, from, to)
  claim if game.can_reach(player_at(row, from, keys)) { game.can_reach(player_at(row, to, keys)) }
  decreases (to - from).abs()

  if from != to {
    next = if from < to { from + 1 } else { from - 1 }
    prove steps(game.level, player_at(row, from, keys), player_at(row, next, keys), 0)
    key_rules.adds_move(game, game.start(), player_at(row, from, keys), player_at(row, next, keys))
    covers_whole_ledge(game, keys, row, next, to)
  }
}

// Both tiles are on the same side of a column.
spec fn are_together(a: Spot, b: Spot, column: Int) -> Bool {
  (a.column < column) == (b.column < column)
}

spec fn is_walled(level: Level, column: Int) -> Bool {
  every spot: Spot {
    if spot.column == column { not has_tile(level.open, level.grid.stride(), spot) }
  }
}

// Nothing leaks through a wall that runs from the top of the map to the bottom, though it's only
// one tile thick, and whatever keys are held.
pub proof fn stops_at_wall(game: Game, column: Int, player: Player) {
  spec start = game.start()

  require is_walled(game.level, column)

  claim if game.can_reach(player) { are_together(start.spot, player.spot, column) }

  prove every from: Player {
    every to: Player {
      if game.is_move(from, to) { are_together(from.spot, to.spot, column) }
    }
  } by {
    prove every rows in 1..=game.jump_height {
      if keeps_stepping(game.level, from, to, -1, rows) { are_together(from.spot, to.spot, column) }
    } by {
      rises_beside(game.level, column, from, to, rows)
    }
  }

  prove every run: key_rules.Run {
    if game.is_run(run.players, start, player) { are_together(start.spot, player.spot, column) }
  } by {
    prove every at in 0..run.players.size { are_together(start.spot, run.players[at].spot, column) }
  }
}

proof fn rises_beside(level: Level, column: Int, from: Player, to: Player, rows: Int) {
  require is_walled(level, column)
  claim if keeps_stepping(level, from, to, -1, rows) { are_together(from.spot, to.spot, column) }
  decreases rows

  if rows > 0 {
    rises_beside(level, column, from.after_step(level, -1, -1), to, rows - 1)
    rises_beside(level, column, from.after_step(level, -1, 0), to, rows - 1)
    rises_beside(level, column, from.after_step(level, -1, 1), to, rows - 1)
  }
}

// In a level that passes, an exit can still be reached from wherever the player gets to, whichever
// keys they picked up on the way. That includes midair, where no trap is ever marked.
pub proof fn nobody_gets_stuck(game: Game, findings: Findings, player: Player) {
  spec level = game.level

  require findings.are_of(level, game.jump_height), findings.passes()
  require game.can_reach(player), player.fits(level)

  claim game.can_escape(player)

  decreases level.grid.height - player.spot.row

  if player.has_floor(level) {
    prove not game.is_trap(player.spot)
  } else {
    below = player.after_step(level, 1, 0)
    prove steps(level, player, below, 1)
    key_rules.adds_move(game, game.start(), player, below)
    nobody_gets_stuck(game, findings, below)
    key_rules.can_stay(game, player)
    key_rules.adds_move(game, player, player, below)
    prove every exit: Player {
      if game.can_get(below, exit) { game.can_get(player, exit) }
    } by {
      key_rules.joins(game, player, below, exit)
    }
  }
}
