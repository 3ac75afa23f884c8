// Compares the two floods of a level, to find what's wrong with it.
import ./flood
import ./jumpers { JumpHeight }
import ./grid { Bitmap, Grid, Spot, Tile, has_tile, is_listed }
import ./key_flood
import ./key_rules { Game, Player, has_no_locks, lock_at }
import ./level { Level }
import ./locks { KeySet, Letter, is_simpler, simplest_first }
import ./players { Players }
import ./rules
import ./traps { Trap, is_in_trap }

pub data Floods {
  reached: Bitmap,
  traps: Bitmap,  // The player can come to stand on these, and then can't get to an exit.
  reaches_exit: Bool,
  stuck: Players? = none,  // In a level that has keys, these are the players who stand in traps.
}

pub spec fn Floods.are_of(self, level: Level, jump_height: Int) -> Bool {
  game = Game { level, jump_height }
  level.grid.holds(@traps)
    and @reaches_exit == game.can_escape(game.start())
    and (every spot: Spot {
      has_tile(@reached, level.grid.stride(), spot) == game.is_reachable(spot)
        and has_tile(@traps, level.grid.stride(), spot) == game.is_trap(spot)
    })
    and match @stuck {
      some(stuck) => every player: Player { stuck.has(player) == game.is_stuck(player) }
      none => has_no_locks(level)
    }
}

pub simd fn Floods.of(level: Level, jump_height: JumpHeight) -> Floods {
  claim result.are_of(level, jump_height)

  if not level.locks.is_empty() { return Floods.with_keys(level, jump_height) }

  proof key_rules.needs_no_keys(Game { level, jump_height })
  reached = flood.from_start(level, jump_height)

  // No move leads out of the tiles that are reached, so the way to an exit lies among them.
  proof rules.reaches_region(level, jump_height, reached)
  var escapes = flood.to_exits(level, reached, jump_height)
  reaches_exit = level.grid.has(escapes, level.start)

  // The traps take the place of the escapes, to save a bitmap.
  turn_into_traps(level, reached, edit escapes)
  Floods { reached, traps: escapes, reaches_exit }
}

fn Floods.with_keys(level: Level, jump_height: JumpHeight) -> Floods {
  spec game = Game { level, jump_height }
  claim result.are_of(level, jump_height)

  var found = key_flood.from_start(level, jump_height)
  reached = found.tiles()
  escapes = key_flood.to_exits(level, found, jump_height)

  // Any exit that a player who's reached can get to is reached too.
  prove every player: Player {
    if game.can_reach(player) { escapes.has(player) == game.can_escape(player) }
  } by {
    prove every exit: Player {
      if game.can_get(player, exit) { game.can_reach(exit) }
    } by {
      key_rules.joins(game, game.start(), player, exit)
    }
  }

  found.keep_standing_outside(level, escapes)
  prove every player: Player { found.has(player) == game.is_stuck(player) }
  Floods {
    reached,
    traps: found.tiles(),
    reaches_exit: escapes.has_at(level.start, 0),
    stuck: found,
  }
}

inline fn turn_into_traps(level: Level, reached: [u64], edit escapes: [u64]) {
  spec stride = level.grid.stride()
  proved require reached.size == level.open.size and escapes.size == level.open.size
  proved require level.grid.holds(reached) and level.grid.holds(escapes)
  claim every spot: Spot {
    has_tile(escapes, stride, spot)
      == (has_tile(reached, stride, spot)
        and has_tile(level.solid, stride, spot.moved(1, 0))
        and not has_tile(old escapes, stride, spot))
  } by {
    grid.rows_are_apart(stride, spot.row, level.grid.height)
  }

  floors = level.solid[level.grid.stride()..]
  edit traps = escapes[..floors.size]
  above_floors = reached[..floors.size]
  for at, edit word in traps { word = above_floors[at] & floors[at] & ~word }
}

// All that's known of a whole level. This alone says whether it passes.
pub data Findings { grid: Grid, start: Tile, reaches_exit: Bool, listing: Listing }

// What a report lists and counts, for all of a level's columns or just some. The lists are in
// reading order.
pub data Listing {
  gem_count: Int,
  unreachable_gems: List<Tile>,
  traps: List<Trap>,
  // Only a level that has keys has these. Without the Box, every listing would be larger, and a
  // file of tiny levels about 5% slower.
  keys: Box<KeyListing>?,
}

pub data KeyListing { count: Int, unreachable: List<Key> }
pub data Key { tile: Tile, letter: Letter }

pub spec fn Findings.are_of(self, level: Level, jump_height: Int) -> Bool {
  game = Game { level, jump_height }
  @reaches_exit == game.can_escape(game.start()) and @listing.is_of(game)
}

// The gems, keys and traps are exactly those that the rules give.
pub spec fn Listing.is_of(self, game: Game) -> Bool {
  (every spot: Spot { is_listed(@unreachable_gems, spot) == game.is_lost_gem(spot) })
    and (every spot: Spot { is_in_trap(@traps, spot) == game.is_trap(spot) })
    and (every trap in @traps { trap.width > 0 })
    and match @keys {
      some(keys) => keys.is_of(game) and every trap in @traps { holds_simplest(trap, game) }
      none => has_no_locks(game.level)
    }
}

pub spec fn KeyListing.is_of(self, game: Game) -> Bool {
  (every spot: Spot {
    (any key in @unreachable { key.tile.spot() == spot }) == game.is_lost_key(spot)
  }) and every key in @unreachable { key.letter == lock_at(game.level, key.tile.spot()).letter }
}

// One can be stuck somewhere in the trap with its keys, and nowhere in it with a simpler set.
pub spec fn holds_simplest(trap: Trap, game: Game) -> Bool {
  (any spot: Spot {
    trap.has(spot) and game.is_stuck(Player { spot, keys: trap.held })
  })
    and every player: Player {
      if trap.has(player.spot) and game.is_stuck(player) { not is_simpler(player.keys, trap.held) }
    }
}

pub simd fn Findings.of(level: Level, floods: Floods) -> Findings {
  proved require level.grid.holds(floods.traps)
  claim every jump_height: JumpHeight {
    if floods.are_of(level, jump_height) { result.are_of(level, jump_height) }
  }

  var found = traps.in_bitmap(level.grid, floods.traps)
  if floods.stuck is some(stuck) { note_held_keys(edit found, stuck) }
  listing = Listing {
    gem_count: Int(level.gems.sum(word => word.count_ones())),
    unreachable_gems: level.grid.tiles(level.gems, excluded: floods.reached[..]),
    traps: found,
    keys: floods.stuck.map(_ => Box.of(KeyListing.of(level, floods.reached))),
  }

  Findings { grid: level.grid, start: level.start, reaches_exit: floods.reaches_exit, listing }
}

fn KeyListing.of(level: Level, reached: [u64]) -> KeyListing {
  claim every jump_height: JumpHeight {
    game = Game { level, jump_height }
    if (every spot: Spot {
      has_tile(reached, level.grid.stride(), spot) == game.is_reachable(spot)
    }) {
      result.is_of(game)
    }
  }

  keys = level.locks.keys(level.grid)
  tiles = level.grid.tiles(keys, excluded: reached)
  unreachable = tiles.map(tile => Key { tile, letter: level.locks.letter_at(level.grid, tile) })

  KeyListing { count: Int(keys.sum(word => word.count_ones())), unreachable }
}

spec fn is_simplest_among(stuck: Players, trap: Trap, keys: Int) -> Bool {
  (any spot: Spot { trap.has(spot) and stuck.has(Player { spot, keys }) })
    and every player: Player {
      if trap.has(player.spot) and stuck.has(player) { not is_simpler(player.keys, keys) }
    }
}

// Each has the tiles that it had before.
spec fn are_in_place(after: [Trap], before: [Trap]) -> Bool {
  after.size == before.size and every at in 0..after.size {
    after[at].first == before[at].first and after[at].width == before[at].width
  }
}

fn note_held_keys(edit found: [Trap], stuck: Players) {
  claim are_in_place(found, old found)
  claim every trap in found { is_simplest_among(stuck, trap, trap.held) }

  for at in 0..found.size { found[at].held = held_in(found[at], stuck) }
}

// Returns the simplest set of keys with which one can be stuck on any of a trap's tiles.
fn held_in(trap: Trap, stuck: Players) -> KeySet {
  claim is_simplest_among(stuck, trap, result)

  for keys in simplest_first {
    if is_stuck_in(trap, stuck, keys) { return keys }
  }

  panic("someone is stuck in every trap")
}

fn is_stuck_in(trap: Trap, stuck: Players, keys: KeySet) -> Bool {
  claim result == any spot: Spot { trap.has(spot) and stuck.has(Player { spot, keys }) }

  for column in trap.first.column..trap.first.column + trap.width {
    if stuck.has_at(Tile { row: trap.first.row, column }, keys) { return true }
  }

  false
}

pub fn Listing.has_problem(self) -> Bool {
  has_lost_key = @keys is some(keys) and not keys.unreachable.is_empty()
  not @unreachable_gems.is_empty() or has_lost_key or not @traps.is_empty()
}

pub fn Findings.passes(self) -> Bool { @reaches_exit and not @listing.has_problem() }

// Nobody who plays a level that passes can lose a gem or a key to the map, or come to stand
// anywhere that has no way out. And a level that's like that does pass.
pub proof fn passes_only_if_sound(findings: Findings, level: Level, jump_height: Int) {
  spec game = Game { level, jump_height }

  require findings.are_of(level, jump_height)

  claim findings.passes()
    == (game.can_escape(game.start()) and every spot: Spot {
      not game.is_lost_gem(spot) and not game.is_lost_key(spot) and not game.is_trap(spot)
    })

  listing = findings.listing

  // A list that isn't empty has a first item, which shows that the level isn't sound.
  if listing.unreachable_gems.first() is some(gem) {
    prove is_listed(listing.unreachable_gems, gem.spot())
  }

  if listing.keys is some(keys) and keys.unreachable.first() is some(key) {
    prove game.is_lost_key(key.tile.spot())
  }

  if listing.traps.first() is some(trap) { prove is_in_trap(listing.traps, trap.first.spot()) }
}
