// Cuts a level into upright strips, each a block wide, and reads and writes their rows.
//
// A flood treats a strip's sides as walls. That loses no move, since neighboring strips share a
// word, and no move drifts further than a word.
import ./block { Block }
import ./grid { Spot, has_tile, rows_are_apart, word_bits }

pub const strip_spacing = block.size - 1

// The column of a strip's first tile.
pub spec fn left_of(strip: Int) -> Int { word_bits * strip_spacing * strip }

pub spec fn is_in_strip(strip: Int, column: Int) -> Bool {
  0 <= column - left_of(strip) < word_bits * block.size
}

// Each strip after the first has a word that the one before it doesn't.
pub spec fn has_strip(stride: Int, strip: Int) -> Bool {
  strip == 0 or (strip > 0 and strip_spacing * strip + 1 < stride)
}

// `inside` has the tiles of the strip that come before the end of a row.
pub spec fn is_inside(inside: Block, stride: Int, strip: Int) -> Bool {
  every tile in 0..word_bits * block.size {
    inside.has(tile) == (left_of(strip) + tile < word_bits * stride)
  }
}

// One row of a strip.
pub data Row {
  strip: Int,
  number: Int,
  stride: Int,
  first_word: Int,
  inside: Block,      // The last strip may run on into the next row, and this leaves that part out.
  is_pending: Bool,   // It has tiles that this sweep's move hasn't been made from.
  is_unwalked: Bool,  // It has tiles that haven't been walked from. Only a fall is told so.
}

pub spec fn Row.is_placed(self) -> Bool {
  @first_word == (@number + 1) * @stride + @strip * strip_spacing
    and @number >= 0
    and has_strip(@stride, @strip)
    and is_inside(@inside, @stride, @strip)
}

pub spec fn Row.spot(self, tile: Int) -> Spot {
  Spot { row: @number, column: left_of(@strip) + tile }
}

// Reads this row of a bitmap, or the one that's `rows_down` from it. What isn't `inside` is junk.
pub inline fn Row.load(self, bitmap: [u64], rows_down: Int = 0) -> Block {
  proved require @is_placed()
  claim every tile in 0..word_bits * block.size {
    (result.has(tile) and @inside.has(tile))
      == has_tile(bitmap, @stride, @spot(tile).moved(rows_down, 0))
  }

  Block.load(bitmap, @first_word + rows_down * @stride)
}

pub inline fn Row.add(self, tiles: Block, edit bitmap: [u64]) {
  proved require @is_placed()
  proved require every tile in 0..word_bits * block.size {
    if tiles.has(tile) { @inside.has(tile) }
  }

  claim every spot: Spot {
    has_tile(bitmap, @stride, spot)
      == (has_tile(old bitmap, @stride, spot)
        or (spot.row == @number and tiles.has(spot.column - left_of(@strip))))
  }

  tiles.add_to(edit bitmap, @first_word)
  proof adds_only_to_row(self, tiles, old bitmap, bitmap)
}

// The last strip's block may cover words of the next rows, but it has no tile in those.
proof fn adds_only_to_row(row: Row, tiles: Block, before: [u64], after: [u64]) {
  spec at = row.first_word

  require row.is_placed(), before.size == after.size, 0 <= at <= after.size - block.size
  require every tile in 0..word_bits * block.size {
    if tiles.has(tile) { row.inside.has(tile) }
  }

  require every k in 0..after.size {
    after[k] == if at <= k < at + block.size { before[k] | tiles.words[k - at] } else { before[k] }
  }

  claim every spot: Spot {
    has_tile(after, row.stride, spot)
      == (has_tile(before, row.stride, spot)
        or (spot.row == row.number and tiles.has(spot.column - left_of(row.strip))))
  } by {
    // No two rows share a word.
    rows_are_apart(row.stride, row.number, spot.row)
  }
}
