// Cuts a level into upright strips, each a block wide, and reads and writes their rows.
//
// A flood treats a strip's sides as walls. That loses no move, since neighboring strips share a
// word, and no move drifts further than a word.
import ./block { Block }

pub const strip_spacing = block.size - 1

// One row of a strip.
pub data Row {
  strip: Int,
  number: Int,
  stride: Int,
  inside: Block,      // The last strip may run on into the next row, and this leaves that part out.
  is_pending: Bool,   // It has tiles that this sweep's move hasn't been made from.
  is_unwalked: Bool,  // It has tiles that haven't been walked from. Only a fall is told so.
}

inline fn Row.first_word(self) -> Int { (@number + 1) * @stride + @strip * strip_spacing }

// Reads this row of a bitmap, or the one that's `rows_down` from it. What isn't `inside` is junk.
pub inline fn Row.load(self, bitmap: [u64], rows_down: Int = 0) -> Block {
  Block.load(bitmap, @first_word() + rows_down * @stride)
}

pub inline fn Row.add(self, tiles: Block, edit bitmap: [u64]) {
  tiles.add_to(edit bitmap, @first_word())
}
