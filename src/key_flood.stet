// Floods a level that has keys.
//
// While the player's keys stay the same, so do the walls and floors, and the ordinary flood
// applies. So each set of keys gets one, which stops short of the keys that it lacks. A move that
// picks a key up, perhaps in the middle of a jump, is made by a Crowd. Keys are never lost, so the
// sets are flooded from the smallest to the largest, or the other way when going backward, and each
// just once.
import ./course { Way }
import ./crowd { Crowd }
import ./flood { JumpHeight }
import ./level { Level }
import ./locks { KeySet, key_count, letter_count, set_count }
import ./players { Players }

// Returns every tile that the player can get to, with each set of keys that they can hold there.
pub fn from_start(level: Level, jump_height: JumpHeight) -> Players {
  var reached = Players.nobody(level.grid)
  reached.add_to_word(level.start, 0, level.start.bit())
  Search { level, jump_height, way: :forward }.spread(edit reached)
  reached
}

// Returns those who can get to an exit that's `reached`, if they aren't in the middle of a jump.
pub fn to_exits(level: Level, reached: Players, jump_height: JumpHeight) -> Players {
  var escapes = Players.nobody(level.grid)
  for exits in level.exits {
    for keys in 0..set_count {
      escapes.add_to_word(exits.first, keys, reached.word_with(exits.first, keys) & exits.tiles)
    }
  }

  Search { level, jump_height, way: :backward }.spread(edit escapes)
  escapes
}

type Search { level: read Level, jump_height: JumpHeight, way: Way }

fn Search.spread(self, edit found: Players) {
  for round in 0..=letter_count {
    count = if @way is :forward { round } else { letter_count - round }
    for keys in 0..set_count {
      if key_count(keys) == count { @flood_with(keys, edit found) }
    }

    if round < letter_count { @move_on(count, edit found) }
  }
}

// Makes any number of moves that keep to one set of keys.
fn Search.flood_with(self, keys: KeySet, edit found: Players) {
  (grid, locks) = (@level.grid, @level.locks)
  var tiles = found.tiles_with(keys)
  if tiles.all(word => word == 0) { return }

  open = grid.bitmap_of(
    grid.height,
    first => grid.word_with(@level.open, first) & ~locks.word_with(grid, first).barred(keys),
  )

  // The bottom border is a floor too.
  solid = grid.bitmap_of(
    grid.height + 1,
    first => grid.word_with(@level.solid, first) | locks.word_with(grid, first).shut_doors(keys),
  )

  flood.spread(grid, open, solid, @jump_height, @way, edit tiles)
  found.add_tiles(tiles, keys)
}

// Makes one move, of any kind, for everyone who holds that many keys.
simd fn Search.move_on(self, count: Int, edit found: Players) {
  for row in 0..@level.grid.height {
    movers = found.holding(row, count)
    if movers.is_empty() { continue }
    @make(Gait { is_from_floor: true, rows_down: 0, longest: 1 }, movers, edit found)
    @make(Gait { is_from_floor: false, rows_down: 1, longest: 1 }, movers, edit found)
    @make(Gait { is_from_floor: true, rows_down: -1, longest: @jump_height }, movers, edit found)
  }
}

// A walk, a fall or a jump. It's up to `longest` steps, which each go `rows_down` and may drift.
data Gait { is_from_floor: Bool, rows_down: Int, longest: Int }

inline fn Search.make(self, gait: Gait, movers: Crowd, edit found: Players) {
  var moving = copy movers
  if @way is :forward { moving.keep_standing(@level, gait.is_from_floor) }
  for _ in 0..gait.longest {
    moving.step(@level, @way, gait.rows_down)
    if moving.is_empty() { return }
    if @way is :forward {
      found.add(moving)
    } else {
      var starting = copy moving
      starting.keep_standing(@level, gait.is_from_floor)
      found.add(starting)
    }
  }
}
