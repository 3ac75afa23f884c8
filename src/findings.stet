// Compares the two floods of a level, to find what's wrong with it.
import ./flood
import ./jumpers { JumpHeight }
import ./grid { Bitmap, Grid, Spot, Stretch, Tile, has_tile, is_in_stretch, is_listed }
import ./key_flood
import ./key_rules { Game, Player, has_no_locks, lock_at }
import ./locks { KeySet, Letter, is_simpler, simplest_first }
import ./players { Players }
import ./rules
import ./level { Level }

pub data Floods {
  reached: Bitmap,
  traps: Bitmap,  // The player can come to stand on these, and then can't get to an exit.
  reaches_exit: Bool,
  stuck: Players? = none,  // In a level that has keys, these are the players who stand in traps.
}

pub spec fn Floods.are_of(self, level: Level, jump_height: Int) -> Bool {
  game = Game { level, jump_height }
  level.grid.holds(@traps)
    and @reaches_exit == game.can_escape(game.start())
    and (every spot: Spot {
      has_tile(@reached, level.grid.stride(), spot) == game.is_reachable(spot)
        and has_tile(@traps, level.grid.stride(), spot) == game.is_trap(spot)
    })
    and match @stuck {
      some(stuck) => every player: Player { stuck.has(player) == game.is_stuck(player) }
      none => has_no_locks(level)
    }
}

pub simd fn Floods.of(level: Level, jump_height: JumpHeight) -> Floods {
  claim result.are_of(level, jump_height)

  if not level.locks.is_empty() { return Floods.with_keys(level, jump_height) }

  proof key_rules.needs_no_keys(Game { level, jump_height })
  reached = flood.from_start(level, jump_height)

  // No move leads out of the tiles that are reached, so the way to an exit lies among them.
  proof rules.reaches_region(level, jump_height, reached)
  var escapes = flood.to_exits(level, reached, jump_height)
  reaches_exit = level.grid.has(escapes, level.start)

  // The traps take the place of the escapes, to save a bitmap.
  turn_into_traps(level, reached, edit escapes)
  Floods { reached, traps: escapes, reaches_exit }
}

fn Floods.with_keys(level: Level, jump_height: JumpHeight) -> Floods {
  spec game = Game { level, jump_height }
  claim result.are_of(level, jump_height)

  var found = key_flood.from_start(level, jump_height)
  reached = found.tiles()
  escapes = key_flood.to_exits(level, found, jump_height)

  // Any exit that a player who's reached can get to is reached too.
  prove every player: Player {
    if game.can_reach(player) { escapes.has(player) == game.can_escape(player) }
  } by {
    prove every exit: Player {
      if game.can_get(player, exit) { game.can_reach(exit) }
    } by {
      key_rules.joins(game, game.start(), player, exit)
    }
  }

  found.keep_standing_outside(level, escapes)
  prove every player: Player { found.has(player) == game.is_stuck(player) }
  Floods {
    reached,
    traps: found.tiles(),
    reaches_exit: escapes.has_at(level.start, 0),
    stuck: found,
  }
}

inline fn turn_into_traps(level: Level, reached: [u64], edit escapes: [u64]) {
  spec stride = level.grid.stride()
  proved require reached.size == level.open.size and escapes.size == level.open.size
  proved require level.grid.holds(reached) and level.grid.holds(escapes)
  claim every spot: Spot {
    has_tile(escapes, stride, spot)
      == (has_tile(reached, stride, spot)
        and has_tile(level.solid, stride, spot.moved(1, 0))
        and not has_tile(old escapes, stride, spot))
  } by {
    grid.rows_are_apart(stride, spot.row, level.grid.height)
  }

  floors = level.solid[level.grid.stride()..]
  edit traps = escapes[..floors.size]
  above_floors = reached[..floors.size]
  for at, edit word in traps { word = above_floors[at] & floors[at] & ~word }
}

// All that a level's report says. The lists are in reading order.
pub data Findings {
  grid: Grid,
  start: Tile,
  reaches_exit: Bool,
  gem_count: Int,
  unreachable_gems: List<Tile>,
  traps: List<Stretch>,
  keys: Box<KeyFindings>?,  // Only a level that has keys has these.
}

// `holdings` has what's held in each trap.
pub data KeyFindings { count: Int, unreachable: List<Key>, holdings: List<KeySet> }
pub data Key { tile: Tile, letter: Letter }

// The gems, keys and traps are exactly those that the rules give.
pub spec fn Findings.are_of(self, level: Level, jump_height: Int) -> Bool {
  game = Game { level, jump_height }
  @reaches_exit == game.can_escape(game.start())
    and (every spot: Spot { is_listed(@unreachable_gems, spot) == game.is_lost_gem(spot) })
    and (every spot: Spot { is_in_stretch(@traps, spot) == game.is_trap(spot) })
    and (every trap in @traps { trap.width > 0 })
    and match @keys {
      some(keys) => keys.are_of(game, @traps)
      none => has_no_locks(level)
    }
}

pub spec fn KeyFindings.are_of(self, game: Game, traps: [Stretch]) -> Bool {
  (every spot: Spot {
    (any key in @unreachable { key.tile.spot() == spot }) == game.is_lost_key(spot)
  })
    and (every key in @unreachable { key.letter == lock_at(game.level, key.tile.spot()).letter })
    and @holdings.size == traps.size
    and every at in 0..traps.size { is_simplest_in(game, traps[at], @holdings[at]) }
}

// One can be stuck somewhere in the trap with those keys, and nowhere in it with a simpler set.
pub spec fn is_simplest_in(game: Game, trap: Stretch, keys: Int) -> Bool {
  (any spot: Spot { trap.has(spot) and game.is_stuck(Player { spot, keys }) })
    and every player: Player {
      if trap.has(player.spot) and game.is_stuck(player) { not is_simpler(player.keys, keys) }
    }
}

pub simd fn Findings.of(level: Level, floods: Floods) -> Findings {
  proved require level.grid.holds(floods.traps)
  claim every jump_height: JumpHeight {
    if floods.are_of(level, jump_height) { result.are_of(level, jump_height) }
  }

  traps = level.grid.stretches(floods.traps)
  Findings {
    grid: level.grid,
    start: level.start,
    reaches_exit: floods.reaches_exit,
    gem_count: Int(level.gems.sum(word => word.count_ones())),
    unreachable_gems: level.grid.tiles(level.gems, excluded: floods.reached[..]),
    keys: if floods.stuck is some(stuck) {
      Box.of(KeyFindings.of(level, floods.reached, traps, stuck))
    } else {
      none
    },
    traps,
  }
}

fn KeyFindings.of(level: Level, reached: [u64], traps: [Stretch], stuck: Players) -> KeyFindings {
  claim every jump_height: JumpHeight {
    game = Game { level, jump_height }
    if (every spot: Spot {
      has_tile(reached, level.grid.stride(), spot) == game.is_reachable(spot)
    }) and (every player: Player { stuck.has(player) == game.is_stuck(player) }) {
      result.are_of(game, traps)
    }
  }

  keys = level.locks.keys(level.grid)
  tiles = level.grid.tiles(keys, excluded: reached)
  unreachable = tiles.map(tile => Key { tile, letter: level.locks.letter_at(level.grid, tile) })
  prove every spot: Spot {
    (any key in unreachable { key.tile.spot() == spot }) == is_listed(tiles, spot)
  }

  KeyFindings {
    count: Int(keys.sum(word => word.count_ones())),
    unreachable,
    holdings: traps.map(trap => held_in(trap, stuck)),
  }
}

// Returns the simplest set of keys with which one can be stuck on any of a trap's tiles.
fn held_in(trap: Stretch, stuck: Players) -> KeySet {
  claim any spot: Spot { trap.has(spot) and stuck.has(Player { spot, keys: result }) }
  claim every player: Player {
    if trap.has(player.spot) and stuck.has(player) { not is_simpler(player.keys, result) }
  }

  for keys in simplest_first {
    if is_stuck_in(trap, stuck, keys) { return keys }
  }

  panic("someone is stuck in every trap")
}

fn is_stuck_in(trap: Stretch, stuck: Players, keys: KeySet) -> Bool {
  claim result == any spot: Spot { trap.has(spot) and stuck.has(Player { spot, keys }) }

  for column in trap.first.column..trap.first.column + trap.width {
    if stuck.has_at(Tile { row: trap.first.row, column }, keys) { return true }
  }

  false
}

pub fn Findings.passes(self) -> Bool {
  has_lost_key = @keys is some(keys) and not keys.unreachable.is_empty()
  @reaches_exit and @unreachable_gems.is_empty() and not has_lost_key and @traps.is_empty()
}

// Nobody who plays a level that passes can lose a gem or a key to the map, or come to stand
// anywhere that has no way out. And a level that's like that does pass.
pub proof fn passes_only_if_sound(findings: Findings, level: Level, jump_height: Int) {
  spec game = Game { level, jump_height }

  require findings.are_of(level, jump_height)

  claim findings.passes()
    == (game.can_escape(game.start()) and every spot: Spot {
      not game.is_lost_gem(spot) and not game.is_lost_key(spot) and not game.is_trap(spot)
    })

  if findings.unreachable_gems.first() is some(gem) {
    prove is_listed(findings.unreachable_gems, gem.spot())
  }

  if findings.keys is some(keys) and keys.unreachable.first() is some(key) {
    prove game.is_lost_key(key.tile.spot())
  }

  if findings.traps.first() is some(trap) { prove is_in_stretch(findings.traps, trap.first.spot()) }
}
