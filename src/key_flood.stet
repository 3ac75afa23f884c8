// Floods a level that has keys.
//
// While the player's keys stay the same, so do the walls and floors, and the ordinary flood
// applies. So each set of keys gets one, which stops short of the keys that it lacks. A move that
// picks a key up, perhaps in the middle of a jump, is made by a Crowd. Keys are never lost, so the
// sets are flooded from the smallest to the largest, or the other way when going backward, and each
// just once.
part key_flood_proofs

import ./course as courses { Course, Way }
import ./crowd { Crowd, steps_by }
import ./flood
import ./jumpers { JumpHeight }
import ./grid { Bitmap, Spot, has_tile, is_in_word }
import ./key_rules { Game, Player, keeps_stepping }
import ./level { Level, has_exit }
import ./locks { KeySet, count_of, key_count, letter_count, set_count }
import ./players { Players }
import ./rules

// Returns every tile that the player can get to, with each set of keys that they can hold there.
pub fn from_start(level: Level, jump_height: JumpHeight) -> Players {
  spec game = Game { level, jump_height }
  claim result.grid == level.grid and are_all_fit(level, result)
  claim every player: Player { result.has(player) == game.can_reach(player) }

  var reached = Players.nobody(level.grid)
  reached.add_to_word(level.start, 0, level.start.bit())
  prove reached.has(game.start())
  Search { level, jump_height, way: :forward }.spread(edit reached)
  reached
}

// Returns those who can get to an exit that's `reached`, if they aren't in the middle of a jump.
pub fn to_exits(level: Level, reached: Players, jump_height: JumpHeight) -> Players {
  proved require reached.grid == level.grid and are_all_fit(level, reached)
  claim result.grid == level.grid
  claim every player: Player {
    result.has(player) == any exit: Player {
      reached.has(exit)
        and has_exit(level.exits, exit.spot)
        and Game { level, jump_height }.can_get(player, exit)
    }
  }

  var escapes = Players.nobody(level.grid)
  for at, exits in level.exits {
    invariant escapes.grid == level.grid and every player: Player {
      escapes.has(player)
        == (reached.has(player) and any k in 0..at { is_in_word(level.exits[k], player.spot) })
    }

    spec before = escapes
    for keys in 0..set_count {
      invariant escapes.grid == level.grid and every player: Player {
        escapes.has(player)
          == (before.has(player)
            or (reached.has(player) and is_in_word(exits, player.spot) and player.keys < keys))
      }

      escapes.add_to_word(exits.first, keys, reached.word_with(exits.first, keys) & exits.bits)
    }
  }

  Search { level, jump_height, way: :backward }.spread(edit escapes)
  escapes
}

type Search { level: read Level, jump_height: JumpHeight, way: Way }

fn Search.spread(self, edit found: Players) {
  proved require found.grid == @level.grid and are_all_fit(@level, found)
  claim found.grid == @level.grid and are_all_fit(@level, found)
  claim every to: Player {
    found.has(to) == any from: Player { (old found).has(from) and @plan().gets(from, to) }
  }

  for round in 0..letter_count + 1 {
    // Everyone who's found is due, and the earlier rounds have no move left to make.
    invariant @plan().extends(old found, found) and @plan().has_moved_on(found, round)

    count = if @way is :forward { round } else { letter_count - round }
    for keys in 0..set_count {
      invariant @plan().extends(old found, found) and @plan().has_moved_on(found, round)
      invariant every done in 0..keys {
        if count_of(done) == count { @plan().is_flooded(found, done) }
      }

      spec before = found
      if key_count(keys) == count {
        @flood_with(keys, edit found)
        proof extends_further(@plan(), old found, before, found)
      }
    }

    spec flooded = found
    proof leaves_round(@plan(), found, count)
    if round < letter_count {
      @move_on(count, edit found)
      proof ends_round(@plan(), flooded, found, count)
    }
  }

  proof is_complete(@plan(), old found, found)
}

// Makes any number of moves that keep to one set of keys.
fn Search.flood_with(self, keys: KeySet, edit found: Players) {
  proved require found.grid == @level.grid and are_all_fit(@level, found)
  claim @plan().extends(old found, found) and @plan().is_flooded(found, keys)
  claim every player: Player {
    if player.keys != keys { found.has(player) == (old found).has(player) }
  }

  var tiles = found.tiles_with(keys)
  proof begins(@plan(), found)
  if tiles.all(word => word == 0) {
    prove every spot: Spot { not has_tile(tiles, @level.grid.stride(), spot) }

    return
  }

  (open, solid) = @terrain_with(keys)
  spec world = rules.World { grid: @level.grid, open, solid, jump_height: @jump_height }
  spec course = Course { world, way: @way, seeds: tiles }
  flood.spread(@level.grid, open, solid, @jump_height, @way, edit tiles)
  proof keeps_to_map(course)
  found.add_tiles(tiles, keys)
  proof floods_one_set(@plan(), course, keys, old found, found)
}

// Returns the tiles that a player with just those keys can be in, and those that they can stand on.
fn Search.terrain_with(self, keys: KeySet) -> (Bitmap, Bitmap) {
  require @level.locks.cover(@level.grid)
  claim @plan().game.looks_like(
    rules.World { grid: @level.grid, open: result.0, solid: result.1, jump_height: @jump_height },
    keys,
  )

  (grid, locks) = (@level.grid, @level.locks)
  open = grid.bitmap_of(
    grid.height,
    first => grid.word_with(@level.open, first) & ~locks.word_with(grid, first).barred(keys),
  )

  // The bottom border is a floor too.
  solid = grid.bitmap_of(
    grid.height + 1,
    first => grid.word_with(@level.solid, first) | locks.word_with(grid, first).shut_doors(keys),
  )

  prove every spot: Spot {
    has_tile(open, grid.stride(), spot) == Player { spot, keys }.fits(@level)
  }

  (open, solid)
}

// Makes one move, of any kind, for everyone who holds that many keys.
simd fn Search.move_on(self, count: Int, edit found: Players) {
  proved require found.grid == @level.grid and are_all_fit(@level, found)
  proved require @plan().only_leaves(found, count)
  claim @plan().has_moved(old found, found, count, @level.grid.height)

  for row in 0..@level.grid.height {
    invariant @plan().has_moved(old found, found, count, row)

    movers = found.holding(row, count)
    prove every player: Player {
      movers.has(player)
        == ((old found).has(player) and player.spot.row == row and count_of(player.keys) == count)
    }

    if not movers.is_empty() { @make_each_move(movers, edit found) }
  }
}

inline fn Search.make_each_move(self, movers: Crowd, edit found: Players) {
  proved require found.grid == @level.grid and movers.spans(@level) and movers.all_fit(@level)
  claim found.grid == @level.grid and every to: Player {
    found.has(to)
      == ((old found).has(to) or any from: Player { movers.has(from) and @plan().leads(from, to) })
  }

  walk = Gait { is_from_floor: true, rows_down: 0, longest: 1 }
  fall = Gait { is_from_floor: false, rows_down: 1, longest: 1 }
  jump = Gait { is_from_floor: true, rows_down: -1, longest: @jump_height }
  @make(walk, movers, edit found)
  @make(fall, movers, edit found)
  @make(jump, movers, edit found)
  proof are_the_moves(@plan(), walk, fall, jump)
}

// A walk, a fall or a jump. It's up to `longest` steps, which each go `rows_down` and may drift.
data Gait { is_from_floor: Bool, rows_down: Int, longest: Int }

inline fn Search.make(self, gait: Gait, movers: Crowd, edit found: Players) {
  proved require found.grid == @level.grid and movers.spans(@level) and movers.all_fit(@level)
  claim @plan().has_made(gait, movers, old found, found, gait.longest)

  var moving = copy movers
  if @way is :forward { moving.keep_standing(@level, gait.is_from_floor) }
  for taken in 0..gait.longest {
    // `moving` has taken just that many steps, and those who took no more have landed.
    invariant @plan().are_under_way(gait, movers, moving, taken)
    invariant @plan().has_made(gait, movers, old found, found, taken)

    spec before = moving
    spec earlier = found
    moving.step(@level, @way, gait.rows_down)
    proof go_on(@plan(), gait, movers, before, moving, taken)
    if moving.is_empty() {
      proof stop_short(@plan(), gait, movers, moving, old found, found, taken)
      return
    }

    if @way is :forward {
      found.add(moving)
    } else {
      var starting = copy moving
      starting.keep_standing(@level, gait.is_from_floor)
      found.add(starting)
    }

    proof land(@plan(), gait, movers, moving, old found, earlier, found, taken)
  }
}
