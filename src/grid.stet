// How a level's tiles are laid out as bits.
//
// Each row is a bitmask of one or more words, with its leftmost tile in the lowest bit. The rows
// share one list, with a border row above them and one below. Spare words follow, so that a whole
// block can be read starting at any word of any of those rows.
import ./block { Block }

pub const word_bits = 64

// Rows and columns count from 0, at the top left.
pub data Tile { row: Int, column: Int }

// A set of tiles, laid out as its level's Grid says.
pub type Bitmap = List<u64>

// A tile as claims speak of it, which may be any distance outside the map.
pub spec data Spot { row: Int, column: Int }

pub spec fn Spot.moved(self, rows: Int, columns: Int) -> Spot {
  Spot { row: @row + rows, column: @column + columns }
}

// It comes first in reading order.
pub spec fn Spot.is_before(self, other: Spot) -> Bool {
  @row < other.row or (@row == other.row and @column < other.column)
}

pub spec fn Tile.spot(self) -> Spot { Spot { row: @row, column: @column } }

pub spec fn word_at(stride: Int, spot: Spot) -> Int {
  (spot.row + 1) * stride + spot.column / word_bits
}

// What a bitmap means. `stride` is the number of words in a row.
pub spec fn has_tile(bitmap: [u64], stride: Int, spot: Spot) -> Bool {
  opaque

  claim if result { 0 <= spot.column < word_bits * stride and spot.row >= -1 }

  word = bitmap.get(word_at(stride, spot)) else 0
  0 <= spot.column < word_bits * stride and has_bit(word, spot.column % word_bits)
}

pub data Grid { width: Size, height: Size }

// Returns the distance from a word to the one below it.
pub fn Grid.stride(self) -> Int { @width.ceil_div(word_bits) }

pub fn Grid.bitmap_size(self) -> Int { (@height + 2) * @stride() + block.size }

pub fn Grid.empty_bitmap(self) -> Bitmap {
  claim result.size == @bitmap_size()
  claim every spot: Spot { not has_tile(result, @stride(), spot) }

  // A whole block can be read from any word of the rows or their borders.
  claim every spot: Spot {
    if -1 <= spot.row <= @height and 0 <= spot.column < word_bits * @stride() {
      word_at(@stride(), spot) + block.size <= result.size
    }
  }

  List.filled(@bitmap_size(), u64(0))
}

pub fn Grid.word_of(self, tile: Tile) -> Int {
  (tile.row + 1) * @stride() + tile.column / word_bits
}

// Something that's known of one word of a row. `first` is the tile of the word's lowest bit.
pub data Placed<T> { first: Tile, bits: T }

pub spec fn Placed.is_in(self, width: Int, height: Int) -> Bool {
  0 <= @first.row < height and 0 <= @first.column < width and @first.column % word_bits == 0
}

pub spec fn Placed.covers(self, spot: Spot) -> Bool {
  spot.row == @first.row and 0 <= spot.column - @first.column < word_bits
}

// One word of a bitmap.
pub type Word = Placed<u64>

pub spec fn is_in_word(word: Word, spot: Spot) -> Bool {
  spot.row == word.first.row and has_bit(word.bits, spot.column - word.first.column)
}

pub fn Tile.bit(self) -> u64 {
  claim every bit in 0..word_bits { has_bit(result, bit) == (bit == @column % word_bits) } by bits

  u64(1) << (@column % word_bits)
}

// Returns the first tile in a word's bits, given the tile of its lowest bit.
pub inline fn Tile.lowest_of(self, bits: u64) -> Tile {
  claim result.row == @row
  claim if bits != 0 { has_bit(bits, result.column - @column) }

  Tile { ..self, column: @column + bits.trailing_zeros() }
}

pub inline fn without_lowest(bits: u64) -> u64 {
  claim every bit in 0..word_bits {
    has_bit(result, bit) == (has_bit(bits, bit) and bit != bits.trailing_zeros())
  } by bits

  bits & (bits -% 1)
}

pub fn Grid.has(self, bitmap: [u64], tile: Tile) -> Bool {
  claim if 0 <= tile.column < word_bits * @stride() {
    result == has_tile(bitmap, @stride(), tile.spot())
  }

  @word_with(bitmap, tile) & tile.bit() != 0
}

// Returns the tiles of a bitmap that are in the same word as `tile`.
pub inline fn Grid.word_with(self, bitmap: [u64], tile: Tile) -> u64 {
  claim if 0 <= tile.column < word_bits * @stride() {
    every bit in 0..word_bits {
      has_bit(result, bit)
        == has_tile(bitmap, @stride(), tile.spot().moved(0, bit - tile.column % word_bits))
    }
  }

  bitmap[@word_of(tile)]
}

// Adds tiles to the word that `tile` is in.
pub inline fn Grid.add_to_word(self, edit bitmap: [u64], tile: Tile, bits: u64) {
  proved require 0 <= tile.column < word_bits * @stride()
  claim every spot: Spot {
    has_tile(bitmap, @stride(), spot)
      == (has_tile(old bitmap, @stride(), spot)
        or (spot.row == tile.row
          and has_bit(bits, spot.column - tile.column / word_bits * word_bits)))
  }

  bitmap[@word_of(tile)] |= bits
}

pub spec fn Grid.is_in_rows(self, rows: Int, spot: Spot) -> Bool {
  0 <= spot.row < rows and 0 <= spot.column < word_bits * @stride()
}

// Makes a bitmap whose first rows have the words that `word` gives for the tiles that they begin
// at.
pub inline fn Grid.bitmap_of(self, rows: Size, word: fn(Tile) -> u64) -> Bitmap {
  claim result.size == @bitmap_size()
  claim every spot: Spot {
    has_tile(result, @stride(), spot)
      == (@is_in_rows(rows, spot)
        and has_bit(
          word(Tile { row: spot.row, column: spot.column / word_bits * word_bits }),
          spot.column % word_bits,
        ))
  }

  var bitmap = @empty_bitmap()
  for row in 0..rows {
    for at in 0..@stride() {
      invariant every spot: Spot {
        has_tile(bitmap, @stride(), spot)
          == (@is_in_rows(row + 1, spot)
            and spot.is_before(Spot { row, column: at * word_bits })
            and has_bit(
              word(Tile { row: spot.row, column: spot.column / word_bits * word_bits }),
              spot.column % word_bits,
            ))
      }

      first = Tile { row, column: at * word_bits }
      @add_to_word(edit bitmap, first, word(first))
    }
  }

  bitmap
}

// The bitmap has nothing in its borders.
pub spec fn Grid.holds(self, bitmap: [u64]) -> Bool {
  every spot: Spot {
    if has_tile(bitmap, @stride(), spot) { 0 <= spot.row < @height }
  }
}

pub spec fn is_listed(tiles: [Tile], spot: Spot) -> Bool {
  any tile in tiles { tile.spot() == spot }
}

// Lists a bitmap's tiles in reading order, leaving out any that are `excluded`.
pub inline fn Grid.tiles(self, bitmap: [u64], excluded: [u64]? = none) -> List<Tile> {
  proved require @holds(bitmap)
  claim every spot: Spot {
    is_listed(result, spot) == is_kept(bitmap, excluded, @stride(), spot)
  }

  var tiles = List<Tile>(), at = @stride()
  while @next_word(bitmap, excluded, edit at) is some(word) {
    invariant every spot: Spot {
      is_listed(tiles, spot)
        == (is_kept(bitmap, excluded, @stride(), spot) and word_at(@stride(), spot) < at)
    }

    list_word(edit tiles, word)
  }

  tiles
}

pub spec fn is_kept(bitmap: [u64], excluded: [u64]?, stride: Int, spot: Spot) -> Bool {
  has_tile(bitmap, stride, spot) and not (excluded is some(other) and has_tile(other, stride, spot))
}

spec fn kept_word(bitmap: [u64], excluded: [u64]?, at: Int) -> u64 {
  (bitmap.get(at) else 0) & ~(if excluded is some(other) { other.get(at) else 0 } else { 0 })
}

// Finds the first word from `at` on that has tiles which aren't excluded, and moves `at` past it.
pub inline fn Grid.next_word(self, bitmap: [u64], excluded: [u64]?, edit at: Int) -> Word? {
  proved require @holds(bitmap) and at >= 0
  claim at >= old at
  claim every spot: Spot {
    is_left = is_kept(bitmap, excluded, @stride(), spot) and word_at(@stride(), spot) >= old at
    if result is some(word) {
      is_in_word(word, spot) == (is_left and word_at(@stride(), spot) < at)
    } else {
      not is_left
    }
  } by {
    if result is some(word) { rows_are_apart(@stride(), word.first.row, spot.row) }
  }

  stride = @stride()
  while at < (@height + 1) * stride {
    invariant at >= old at and every k in old at..at { kept_word(bitmap, excluded, k) == 0 }

    var found = Block.load(bitmap, at)
    if excluded is some(other) { found = found.outside(Block.load(other, at)) }
    occupied = found.occupied()
    if occupied != 0 {
      k = occupied.trailing_zeros()
      first = Tile { row: (at + k) / stride - 1, column: (at + k) % stride * word_bits }
      at += k + 1
      return Word { first, bits: found.words[k] }
    }

    at += block.size
  }

  none
}

inline fn list_word(edit tiles: List<Tile>, word: Word) {
  claim every spot: Spot {
    is_listed(tiles, spot) == (is_listed(old tiles, spot) or is_in_word(word, spot))
  }

  var rest = word
  while rest.bits != 0 {
    invariant every spot: Spot {
      (is_listed(tiles, spot) or is_in_word(rest, spot))
        == (is_listed(old tiles, spot) or is_in_word(word, spot))
    }

    tiles.push(word.first.lowest_of(rest.bits))
    rest.bits = without_lowest(rest.bits)
  }
}

pub proof fn rows_are_apart(stride: Int, upper: Int, lower: Int) {
  claim if stride >= 0 and upper < lower { (upper + 1) * stride + stride <= (lower + 1) * stride }
}
