// Eight words that are side by side in a row, and are worked on together. In a `simd fn` they stay
// in vector registers, as long as everything that handles them is inline.

pub const size = 8

pub data Block { words: [u64; size] }

// Has a bit for each word of a block, with the leftmost word's lowest.
pub type WordSet = u8

pub inline fn Block.of(word: fn(Int) -> u64) -> Block {
  var words = [u64(0); size]
  for k in 0..size { words[k] = word(k) }
  Block { words }
}

pub inline fn Block.empty() -> Block { Block { words: [0; size] } }

pub inline fn Block.load(bitmap: [u64], at: Int) -> Block {
  words = bitmap[at..at + size]
  Block.of(k => words[k])
}

pub inline fn Block.add_to(self, edit bitmap: [u64], at: Int) {
  edit words = bitmap[at..at + size]
  for k in 0..size { words[k] |= @words[k] }
}

pub inline fn Block.union(self, other: Block) -> Block { Block.of(k => @words[k] | other.words[k]) }

pub inline fn Block.within(self, other: Block) -> Block {
  Block.of(k => @words[k] & other.words[k])
}

pub inline fn Block.outside(self, other: Block) -> Block {
  Block.of(k => @words[k] & ~other.words[k])
}

// Returns the words that have any tiles.
pub inline fn Block.occupied(self) -> WordSet {
  var found: WordSet = 0
  for k in 0..size {
    found |= if @words[k] != 0 { u8(1) << k } else { 0 }
  }

  found
}

pub inline fn Block.is_empty(self) -> Bool { @occupied() == 0 }

// Adds the tiles that are one step to the left or right, except beyond the block's ends.
pub inline fn Block.widened(self) -> Block {
  before = Block.of(k => if k > 0 { @words[k - 1] } else { 0 })
  after = Block.of(k => if k < size - 1 { @words[k + 1] } else { 0 })
  rightward = Block.of(k => (@words[k] <<% 1) | (before.words[k] >> 63))
  leftward = Block.of(k => (@words[k] >> 1) | (after.words[k] <<% 63))
  @union(rightward).union(leftward)
}
