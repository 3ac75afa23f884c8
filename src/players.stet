// A set of players in a level that has keys. Each is a tile, and the keys that are held there.
import ./crowd { Crowd, lanes_of }
import ./grid { Bitmap, Grid, Tile, word_bits }
import ./level { Level }
import ./locks { KeySet, key_count, set_count }

pub type Players { pub readonly grid: Grid, rows: List<Crowd> }

pub fn Players.nobody(grid: Grid) -> Players {
  words = List.filled(grid.stride(), [u64(0); set_count])
  Players { grid, rows: List.filled_by(grid.height, row => Crowd { row, words }) }
}

// Returns the tiles in the same word as `tile` that have a player with just those keys.
pub inline fn Players.word_with(self, tile: Tile, keys: KeySet) -> u64 {
  @rows[tile.row].words[tile.column / word_bits][keys]
}

pub inline fn Players.has_at(self, tile: Tile, keys: KeySet) -> Bool {
  @word_with(tile, keys) & tile.bit() != 0
}

// Adds players to the word that `tile` is in.
pub inline fn Players.add_to_word(edit self, tile: Tile, keys: KeySet, bits: u64) {
  @rows[tile.row].words[tile.column / word_bits][keys] |= bits
}

pub inline fn Players.add(edit self, more: Crowd) { @rows[more.row].add(more) }

// Returns those in a row who hold that many keys.
pub inline fn Players.holding(self, row: Int, count: Int) -> Crowd {
  wanted = lanes_of(keys => if key_count(keys) == count { u64.max_value() } else { 0 })
  Crowd { row, words: @rows[row].words.map(lanes => lanes_of(keys => lanes[keys] & wanted[keys])) }
}

// Keeps just those who have a floor, and aren't among the others.
pub simd fn Players.keep_standing_outside(edit self, level: Level, others: Players) {
  for row in 0..@grid.height {
    @rows[row].remove(others.rows[row])
    @rows[row].keep_standing(level, true)
  }
}

// Returns the tiles that have a player, with any keys.
pub fn Players.tiles(self) -> Bitmap {
  @grid.bitmap_of(@grid.height, first => {
    var word: u64 = 0
    for keys in 0..set_count { word |= @word_with(first, keys) }
    word
  })
}

// Returns the tiles that have a player with just those keys.
pub fn Players.tiles_with(self, keys: KeySet) -> Bitmap {
  @grid.bitmap_of(@grid.height, first => @word_with(first, keys))
}

pub fn Players.add_tiles(edit self, tiles: [u64], keys: KeySet) {
  for row in 0..@grid.height {
    for at in 0..@grid.stride() {
      first = Tile { row, column: at * word_bits }
      @add_to_word(first, keys, @grid.word_with(tiles, first))
    }
  }
}
