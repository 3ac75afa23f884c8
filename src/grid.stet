// How a level's tiles are laid out as bits.
//
// Each row is a bitmask of one or more words, with its leftmost tile in the lowest bit. The rows
// share one list, with a border row above them and one below. Spare words follow, so that a whole
// block can be read starting at any word of any of those rows.
import ./block

pub const word_bits = 64

// Rows and columns count from 0, at the top left.
pub data Tile { row: Int, column: Int }

// A set of tiles, laid out as its level's Grid says.
pub type Bitmap = List<u64>

pub data Grid { width: Size, height: Size }

// Returns the distance from a word to the one below it.
pub fn Grid.stride(self) -> Int { @width.ceil_div(word_bits) }

pub fn Grid.bitmap_size(self) -> Int { (@height + 2) * @stride() + block.size }

pub fn Grid.empty_bitmap(self) -> Bitmap { List.filled(@bitmap_size(), u64(0)) }

pub fn Grid.word_of(self, tile: Tile) -> Int {
  (tile.row + 1) * @stride() + tile.column / word_bits
}

pub fn Tile.bit(self) -> u64 { u64(1) << (@column % word_bits) }

pub fn Grid.has(self, bitmap: [u64], tile: Tile) -> Bool {
  bitmap[@word_of(tile)] & tile.bit() != 0
}

// Lists a bitmap's tiles in reading order.
pub fn Grid.tiles(self, bitmap: [u64]) -> List<Tile> {
  var tiles = List<Tile>()
  for row in 0..@height {
    for column in 0..@width by word_bits {
      var remaining = bitmap[@word_of(Tile { row, column })]
      while remaining != 0 {
        tiles.push(Tile { row, column: column + remaining.trailing_zeros() })
        remaining &= remaining - 1
      }
    }
  }

  tiles
}
