// Cuts a level into upright strips, each a block wide, and reads and writes their rows.
//
// A flood treats a strip's sides as walls. That loses no move, since neighboring strips share a
// word, and no move drifts further than a word.
import ./block { Block }
import ./grid { word_bits }

pub const strip_spacing = block.size - 1

// The column of a strip's first tile.
pub spec fn left_of(strip: Int) -> Int { word_bits * strip_spacing * strip }

pub spec fn is_in_strip(strip: Int, column: Int) -> Bool {
  0 <= column - left_of(strip) < word_bits * block.size
}

// Each strip after the first has a word that the one before it doesn't.
pub spec fn has_strip(stride: Int, strip: Int) -> Bool {
  strip == 0 or (strip > 0 and strip_spacing * strip + 1 < stride)
}

// `inside` has the tiles of the strip that come before the end of a row.
pub spec fn is_inside(inside: Block, stride: Int, strip: Int) -> Bool {
  every tile in 0..word_bits * block.size {
    inside.has(tile) == (left_of(strip) + tile < word_bits * stride)
  }
}

// One row of a strip.
pub data Row {
  strip: Int,
  number: Int,
  stride: Int,
  inside: Block,      // The last strip may run on into the next row, and this leaves that part out.
  is_pending: Bool,   // It has tiles that this sweep's move hasn't been made from.
  is_unwalked: Bool,  // It has tiles that haven't been walked from. Only a fall is told so.
}

pub spec fn Row.is_placed(self) -> Bool {
  @number >= 0 and has_strip(@stride, @strip) and is_inside(@inside, @stride, @strip)
}

inline fn Row.first_word(self) -> Int { (@number + 1) * @stride + @strip * strip_spacing }

// Reads this row of a bitmap, or the one that's `rows_down` from it. What isn't `inside` is junk.
pub inline fn Row.load(self, bitmap: [u64], rows_down: Int = 0) -> Block {
  Block.load(bitmap, @first_word() + rows_down * @stride)
}

pub inline fn Row.add(self, tiles: Block, edit bitmap: [u64]) {
  tiles.add_to(edit bitmap, @first_word())
}
