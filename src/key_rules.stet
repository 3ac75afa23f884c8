// The rules of movement with keys and doors, a tile at a time, as README.md gives them. All that's
// reported is proved against these, so they mustn't use the floods' code. Nothing here is compiled.
part key_rules_proofs

import ./grid { Spot, has_tile }
import ./level { Level, has_exit }
import ./locks { Lock, count_of, flipped, is_held, no_lock, set_count }
import ./rules { World, is_drift }

pub spec data Player { spot: Spot, keys: Int }

pub spec fn lock_at(level: Level, spot: Spot) -> Lock { level.locks.at(level.grid, spot) }

// A door is a wall until its key is held, and nobody is in a key's tile without that key.
pub spec fn Player.fits(self, level: Level) -> Bool {
  0 <= @keys < set_count
    and has_tile(level.open, level.grid.stride(), @spot)
    and not lock_at(level, @spot).bars(@keys)
}

pub spec fn Player.has_floor(self, level: Level) -> Bool {
  below = @spot.moved(1, 0)
  has_tile(level.solid, level.grid.stride(), below) or lock_at(level, below).is_shut(@keys)
}

// Being in a key's tile picks it up.
pub spec fn Player.entering(self, level: Level, spot: Spot) -> Player {
  lock = lock_at(level, spot)
  is_new = lock.is_key and not is_held(@keys, lock.letter)
  Player { spot, keys: if is_new { flipped(@keys, lock.letter) } else { @keys } }
}

// The player goes that many rows down, and then drifts, with any key that they just picked up.
pub spec fn Player.after_step(self, level: Level, rows_down: Int, drift: Int) -> Player {
  @entering(level, @spot.moved(rows_down, 0)).entering(level, @spot.moved(rows_down, drift))
}

pub spec fn steps(level: Level, from: Player, to: Player, rows_down: Int) -> Bool {
  opaque

  claim if result {
    from.fits(level) and to.fits(level) and is_drift(from.spot, to.spot, rows_down)
  }

  drift = to.spot.column - from.spot.column
  from.fits(level)
    and from.entering(level, from.spot.moved(rows_down, 0)).fits(level)
    and -1 <= drift <= 1
    and to == from.after_step(level, rows_down, drift)
    and to.fits(level)
}

// The player takes that many such steps, one after another.
pub spec fn keeps_stepping(
  level: Level,
  from: Player,
  to: Player,
  rows_down: Int,
  times: Int,
) -> Bool {
  decreases times

  if times <= 0 { return from == to }
  any drift in -1..=1 {
    next = from.after_step(level, rows_down, drift)
    steps(level, from, next, rows_down) and keeps_stepping(level, next, to, rows_down, times - 1)
  }
}

pub spec data Game { level: Level, jump_height: Int }

// One step of a walk, one row of a fall, or a jump that stops at any row.
pub spec fn Game.is_move(self, from: Player, to: Player) -> Bool {
  opaque

  is_jump = any rows in 1..=@jump_height { keeps_stepping(@level, from, to, -1, rows) }
  if from.has_floor(@level) {
    steps(@level, from, to, 0) or is_jump
  } else {
    steps(@level, from, to, 1)
  }
}

pub spec data Run { players: List<Player> }

pub spec fn Game.is_run(self, players: [Player], from: Player, to: Player) -> Bool {
  players.size > 0
    and players[0] == from
    and players[players.size - 1] == to
    and every at in 1..players.size { @is_move(players[at - 1], players[at]) }
}

// Some number of moves lead from one to the other.
pub spec fn Game.can_get(self, from: Player, to: Player) -> Bool {
  opaque

  any run: Run { @is_run(run.players, from, to) }
}

pub spec fn Game.start(self) -> Player { Player { spot: @level.start.spot(), keys: 0 } }

pub spec fn Game.can_reach(self, player: Player) -> Bool { @can_get(@start(), player) }

pub spec fn Game.can_escape(self, player: Player) -> Bool {
  any exit: Player { has_exit(@level.exits, exit.spot) and @can_get(player, exit) }
}

pub spec fn Game.is_reachable(self, spot: Spot) -> Bool {
  any keys in 0..set_count { @can_reach(Player { spot, keys }) }
}

pub spec fn Game.is_lost_gem(self, spot: Spot) -> Bool {
  has_tile(@level.gems, @level.grid.stride(), spot) and not @is_reachable(spot)
}

pub spec fn Game.is_lost_key(self, spot: Spot) -> Bool {
  lock_at(@level, spot).is_key and not @is_reachable(spot)
}

pub spec fn Game.is_stuck(self, player: Player) -> Bool {
  @can_reach(player) and player.has_floor(@level) and not @can_escape(player)
}

pub spec fn Game.is_trap(self, spot: Spot) -> Bool {
  any keys in 0..set_count { @is_stuck(Player { spot, keys }) }
}
