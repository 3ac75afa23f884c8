// How a level's tiles are laid out as bits.
//
// Each row is a bitmask of one or more words, with its leftmost tile in the lowest bit. The rows
// share one list, with a border row above them and one below. Spare words follow, so that a whole
// block can be read starting at any word of any of those rows.
import ./block { Block }

pub const word_bits = 64

// Rows and columns count from 0, at the top left.
pub data Tile { row: Int, column: Int }

// A set of tiles, laid out as its level's Grid says.
pub type Bitmap = List<u64>

// A tile as claims speak of it, which may be any distance outside the map.
pub spec data Spot { row: Int, column: Int }

pub spec fn Spot.moved(self, rows: Int, columns: Int) -> Spot {
  Spot { row: @row + rows, column: @column + columns }
}

pub spec fn Tile.spot(self) -> Spot { Spot { row: @row, column: @column } }

// What a bitmap means. `stride` is the number of words in a row.
pub spec fn has_tile(bitmap: [u64], stride: Int, spot: Spot) -> Bool {
  opaque

  claim if result { 0 <= spot.column < word_bits * stride and spot.row >= -1 }

  word = bitmap.get((spot.row + 1) * stride + spot.column / word_bits) else 0
  0 <= spot.column < word_bits * stride and has_bit(word, spot.column % word_bits)
}

pub data Grid { width: Size, height: Size }

// Returns the distance from a word to the one below it.
pub fn Grid.stride(self) -> Int { @width.ceil_div(word_bits) }

pub fn Grid.bitmap_size(self) -> Int { (@height + 2) * @stride() + block.size }

pub fn Grid.empty_bitmap(self) -> Bitmap {
  claim result.size == (@height + 2) * @stride() + block.size
  claim every spot: Spot { not has_tile(result, @stride(), spot) }

  List.filled(@bitmap_size(), u64(0))
}

pub fn Grid.word_of(self, tile: Tile) -> Int {
  (tile.row + 1) * @stride() + tile.column / word_bits
}

pub fn Tile.bit(self) -> u64 {
  claim every bit in 0..word_bits { has_bit(result, bit) == (bit == @column % word_bits) } by bits

  u64(1) << (@column % word_bits)
}

// Returns the first tile in a word's bits, given the tile of its lowest bit.
pub inline fn Tile.lowest_of(self, bits: u64) -> Tile {
  claim result.row == @row
  claim if bits != 0 { has_bit(bits, result.column - @column) }

  proof block.lowest_bit(bits)
  Tile { ..self, column: @column + bits.trailing_zeros() }
}

pub inline fn without_lowest(bits: u64) -> u64 {
  claim every bit in 0..word_bits {
    has_bit(result, bit) == (has_bit(bits, bit) and bit != bits.trailing_zeros())
  } by bits

  bits & (bits -% 1)
}

pub fn Grid.has(self, bitmap: [u64], tile: Tile) -> Bool {
  claim if 0 <= tile.column < word_bits * @stride() {
    result == has_tile(bitmap, @stride(), tile.spot())
  }

  @word_with(bitmap, tile) & tile.bit() != 0
}

// Returns the tiles of a bitmap that are in the same word as `tile`.
pub inline fn Grid.word_with(self, bitmap: [u64], tile: Tile) -> u64 {
  claim if 0 <= tile.column < word_bits * @stride() {
    every bit in 0..word_bits {
      has_bit(result, bit)
        == has_tile(bitmap, @stride(), tile.spot().moved(0, bit - tile.column % word_bits))
    }
  }

  bitmap[@word_of(tile)]
}

// Adds tiles to the word that `tile` is in.
pub inline fn Grid.add_to_word(self, edit bitmap: [u64], tile: Tile, bits: u64) {
  proved require 0 <= tile.column < word_bits * @stride()
  claim every spot: Spot {
    has_tile(bitmap, @stride(), spot)
      == (has_tile(old bitmap, @stride(), spot)
        or (spot.row == tile.row
          and has_bit(bits, spot.column - tile.column / word_bits * word_bits)))
  } by {
    rows_are_apart(@stride(), spot.row, tile.row)
    rows_are_apart(@stride(), tile.row, spot.row)
  }

  bitmap[@word_of(tile)] |= bits
}

// Lists a bitmap's tiles in reading order.
pub fn Grid.tiles(self, bitmap: [u64]) -> List<Tile> {
  @tiles_by_block(at => Block.load(bitmap, at))
}

// Does the same for a bitmap that's worked out a block at a time.
pub inline fn Grid.tiles_by_block(self, block_at: fn(Int) -> Block) -> List<Tile> {
  var tiles = List<Tile>()
  @each_occupied_word(block_at, (first, word) => {
    var remaining = word
    while remaining != 0 {
      tiles.push(first.lowest_of(remaining))
      remaining &= remaining - 1
    }
  })

  tiles
}

// Tiles that are side by side in a row.
pub data Stretch { first: Tile, width: Int }

// Groups a bitmap's tiles, in reading order.
pub inline fn Grid.stretches(self, bitmap: [u64]) -> List<Stretch> {
  var found = List<Stretch>()
  @each_occupied_word(
    at => Block.load(bitmap, at),
    (first, word) => {
      var starts = word & ~(word <<% 1), ends = word & ~(word >> 1)
      while starts != 0 {
        tile = first.lowest_of(starts)
        width = ends.trailing_zeros() - starts.trailing_zeros() + 1
        if edit found.last() is some(last) and last.next_tile() == tile {
          last.width += width
        } else {
          found.push(Stretch { first: tile, width })
        }

        (starts, ends) = (starts & (starts - 1), ends & (ends - 1))
      }
    },
  )

  found
}

fn Stretch.next_tile(self) -> Tile { Tile { ..@first, column: @first.column + @width } }

// Passes `visit` each word that isn't zero, with the tile of its lowest bit. The bitmap's bottom
// border has to be empty.
inline fn Grid.each_occupied_word(self, block_at: fn(Int) -> Block, visit: fn(Tile, u64)) {
  stride = @stride()
  for at in stride..(@height + 1) * stride by block.size {
    found = block_at(at)
    var occupied = found.occupied()
    while occupied != 0 {
      k = occupied.trailing_zeros()
      visit(
        Tile { row: (at + k) / stride - 1, column: (at + k) % stride * word_bits },
        found.words[k],
      )
      occupied &= occupied - 1
    }
  }
}

pub proof fn rows_are_apart(stride: Int, upper: Int, lower: Int) {
  claim if stride >= 0 and upper < lower { (upper + 1) * stride + stride <= (lower + 1) * stride }
}
