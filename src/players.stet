// A set of players in a level that has keys. Each is a tile, and the keys that are held there.
import ./crowd { Crowd, lanes_of }
import ./grid { Bitmap, Grid, Spot, Tile, has_tile, word_bits }
import ./key_rules { Player }
import ./level { Level }
import ./locks { KeySet, count_of, key_count, set_count }

pub type Players { pub readonly grid: Grid, rows: List<Crowd> }
  claim @rows.size == @grid.height
  claim every row, crowd in @rows { crowd.row == row and crowd.words.size == @grid.stride() }

pub spec fn Players.has(self, player: Player) -> Bool {
  opaque

  claim if result {
    @grid.is_in_rows(@grid.height, player.spot) and 0 <= player.keys < set_count
  }

  @rows.get(player.spot.row) is some(crowd) and crowd.has(player)
}

pub fn Players.nobody(grid: Grid) -> Players {
  claim result.grid == grid and every player: Player { not result.has(player) }

  words = List.filled(grid.stride(), [u64(0); set_count])
  Players { grid, rows: List.filled_by(grid.height, row => Crowd { row, words }) }
}

// Returns the tiles in the same word as `tile` that have a player with just those keys.
pub inline fn Players.word_with(self, tile: Tile, keys: KeySet) -> u64 {
  claim if tile.column >= 0 {
    every bit in 0..word_bits {
      has_bit(result, bit)
        == @has(Player { spot: tile.spot().moved(0, bit - tile.column % word_bits), keys })
    }
  }

  @rows[tile.row].words[tile.column / word_bits][keys]
}

pub inline fn Players.has_at(self, tile: Tile, keys: KeySet) -> Bool {
  claim result == @has(Player { spot: tile.spot(), keys })

  @word_with(tile, keys) & tile.bit() != 0
}

// Adds players to the word that `tile` is in.
pub inline fn Players.add_to_word(edit self, tile: Tile, keys: KeySet, bits: u64) {
  proved require tile.column >= 0
  claim every player: Player {
    @has(player)
      == ((old self).has(player)
        or (player.keys == keys
          and player.spot.row == tile.row
          and has_bit(bits, player.spot.column - tile.column / word_bits * word_bits)))
  }

  @rows[tile.row].words[tile.column / word_bits][keys] |= bits
}

pub inline fn Players.add(edit self, more: Crowd) {
  proved require more.words.size == @grid.stride()
  claim every player: Player { @has(player) == ((old self).has(player) or more.has(player)) }

  @rows[more.row].add(more)
}

// Returns those in a row who hold that many keys.
pub inline fn Players.holding(self, row: Int, count: Int) -> Crowd {
  claim result.words.size == @grid.stride()
  claim every player: Player {
    result.has(player)
      == (@has(player) and player.spot.row == row and count_of(player.keys) == count)
  }

  wanted = lanes_of(keys => if key_count(keys) == count { u64.max_value() } else { 0 })
  Crowd { row, words: @rows[row].words.map(lanes => lanes_of(keys => lanes[keys] & wanted[keys])) }
}

// Keeps just those who have a floor, and aren't among the others.
pub simd fn Players.keep_standing_outside(edit self, level: Level, others: Players) {
  proved require @grid == level.grid and others.grid == level.grid
  claim every player: Player {
    @has(player) == ((old self).has(player) and player.has_floor(level) and not others.has(player))
  }

  for row in 0..@grid.height {
    invariant every player: Player {
      @has(player)
        == ((old self).has(player)
          and (player.spot.row >= row or (player.has_floor(level) and not others.has(player))))
    }

    @rows[row].remove(others.rows[row])
    @rows[row].keep_standing(level, true)
  }
}

// Returns the tiles that have a player, with any keys.
pub fn Players.tiles(self) -> Bitmap {
  claim every spot: Spot {
    has_tile(result, @grid.stride(), spot)
      == any keys in 0..set_count { @has(Player { spot, keys }) }
  }

  @grid.bitmap_of(@grid.height, first => @word_with_any_keys(first))
}

inline fn Players.word_with_any_keys(self, first: Tile) -> u64 {
  require 0 <= first.row < @grid.height and 0 <= first.column / word_bits < @grid.stride()
  require first.column >= 0 and first.column % word_bits == 0
  claim never panics
  claim terminates
  claim every bit in 0..word_bits {
    has_bit(result, bit)
      == any keys in 0..set_count { @has(Player { spot: first.spot().moved(0, bit), keys }) }
  }

  var word: u64 = 0
  for keys in 0..set_count {
    invariant every bit in 0..word_bits {
      has_bit(word, bit) == any earlier in 0..keys {
        @has(Player { spot: first.spot().moved(0, bit), keys: earlier })
      }
    }

    word |= @word_with(first, keys)
  }

  word
}

// Returns the tiles that have a player with just those keys.
pub fn Players.tiles_with(self, keys: KeySet) -> Bitmap {
  claim every spot: Spot {
    has_tile(result, @grid.stride(), spot) == @has(Player { spot, keys })
  }

  @grid.bitmap_of(@grid.height, first => @word_with(first, keys))
}

// It has gained a player with those keys for each of the tiles that come before `end`.
pub spec fn Players.gains(self, before: Players, tiles: [u64], keys: Int, end: Spot) -> Bool {
  @grid == before.grid and every player: Player {
    @has(player)
      == (before.has(player)
        or (player.keys == keys
          and player.spot.is_before(end)
          and has_tile(tiles, @grid.stride(), player.spot)))
  }
}

pub fn Players.add_tiles(edit self, tiles: [u64], keys: KeySet) {
  proved require @grid.holds(tiles)
  claim @gains(old self, tiles, keys, Spot { row: @grid.height, column: 0 })

  for row in 0..@grid.height {
    for at in 0..@grid.stride() {
      invariant @gains(old self, tiles, keys, Spot { row, column: at * word_bits })

      first = Tile { row, column: at * word_bits }
      @add_to_word(first, keys, @grid.word_with(tiles, first))
    }
  }
}
