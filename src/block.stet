// Eight words that are side by side in a row, and are worked on together. In a `simd fn` they stay
// in vector registers, as long as everything that handles them is inline.

pub const size = 8

pub data Block { words: [u64; size] }

// Has a bit for each word of a block, with the leftmost word's lowest.
pub type WordSet = u8

// Tiles are numbered straight through the words.
pub spec fn Block.has(self, tile: Int) -> Bool {
  0 <= tile < 64 * size and has_bit(@words[tile / 64], tile % 64)
}

pub inline fn Block.of(word: fn(Int) -> u64) -> Block {
  var words = [u64(0); size]
  for k in 0..size { words[k] = word(k) }
  Block { words }
}

pub inline fn Block.empty() -> Block { Block { words: [0; size] } }

pub inline fn Block.full() -> Block {
  claim every tile in 0..64 * size { result.has(tile) }

  Block { words: [u64.max_value(); size] }
}

pub inline fn Block.load(bitmap: [u64], at: Int) -> Block {
  claim 0 <= at <= bitmap.size - size and every k in 0..size { result.words[k] == bitmap[at + k] }

  words = bitmap[at..at + size]
  Block.of(k => words[k])
}

pub inline fn Block.add_to(self, edit bitmap: [u64], at: Int) {
  claim every k in 0..bitmap.size {
    bitmap[k]
      == if at <= k < at + size { (old bitmap)[k] | @words[k - at] } else { (old bitmap)[k] }
  }

  edit words = bitmap[at..at + size]
  for k in 0..size { words[k] |= @words[k] }
}

pub inline fn Block.union(self, other: Block) -> Block {
  claim every tile in 0..64 * size { result.has(tile) == (@has(tile) or other.has(tile)) }

  Block.of(k => @words[k] | other.words[k])
}

pub inline fn Block.within(self, other: Block) -> Block {
  claim every tile in 0..64 * size { result.has(tile) == (@has(tile) and other.has(tile)) }

  Block.of(k => @words[k] & other.words[k])
}

pub inline fn Block.outside(self, other: Block) -> Block {
  claim every tile in 0..64 * size { result.has(tile) == (@has(tile) and not other.has(tile)) }

  Block.of(k => @words[k] & ~other.words[k])
}

// Returns the words that have any tiles.
pub inline fn Block.occupied(self) -> WordSet {
  claim every k in 0..size { has_bit(result, k) == (@words[k] != 0) } by bits

  var found: WordSet = 0
  for k in 0..size {
    found |= if @words[k] != 0 { u8(1) << k } else { 0 }
  }

  found
}

pub inline fn Block.is_empty(self) -> Bool {
  claim result == every tile in 0..64 * size { not @has(tile) }

  @occupied() == 0
}

// Adds the tiles that are one step to the left or right, except beyond the block's ends.
pub inline fn Block.widened(self) -> Block {
  claim every tile in 0..64 * size {
    result.has(tile) == (@has(tile - 1) or @has(tile) or @has(tile + 1))
  }

  before = Block.of(k => if k > 0 { @words[k - 1] } else { 0 })
  after = Block.of(k => if k < size - 1 { @words[k + 1] } else { 0 })
  Block.of(k => widened_word(before.words[k], @words[k], after.words[k]))
}

pub inline fn widened_word(before: u64, word: u64, after: u64) -> u64 {
  claim every bit in 0..64 {
    has_bit(result, bit)
      == (has_bit(word, bit - 1)
        or has_bit(word, bit)
        or has_bit(word, bit + 1)
        or (bit == 0 and has_bit(before, 63))
        or (bit == 63 and has_bit(after, 0)))
  } by bits

  rightward = (word <<% 1) | (before >> 63)
  leftward = (word >> 1) | (after <<% 63)
  word | rightward | leftward
}
