// A level's keys and doors, and the sets of keys that a player can hold.
part locks_proofs

import ./grid { Bitmap, Grid, Placed, Spot, Tile, has_tile, rows_are_apart, word_at, word_bits }
import ./symbols

// 0 is for `a` and `A`, and 3 is for `d` and `D`.
pub const letter_count = 4
pub type Letter = Int where 0 <= it < letter_count

pub fn key_symbol(letter: Letter) -> u8 { symbols.first_key + u8(letter) }
pub fn door_symbol(letter: Letter) -> u8 { symbols.first_door + u8(letter) }

// Has a bit for each letter that's held, with a's lowest.
pub const set_count = 1 << letter_count
pub type KeySet = Int where 0 <= it < set_count

pub inline fn holds(keys: KeySet, letter: Letter) -> Bool {
  claim result == is_held(keys, letter)

  (keys >> letter) & 1 == 1
}

pub inline fn key_count(keys: KeySet) -> Int {
  claim result == count_of(keys)

  Int(holds(keys, 0)) + Int(holds(keys, 1)) + Int(holds(keys, 2)) + Int(holds(keys, 3))
}

// The sets with fewer keys come first, and those of one size are in alphabetical order.
pub const simplest_first: [KeySet; set_count] = [
  0b0000,
  0b0001, 0b0010, 0b0100, 0b1000,
  0b0011, 0b0101, 0b1001, 0b0110, 0b1010, 0b1100,
  0b0111, 0b1011, 0b1101, 0b1110,
  0b1111,
]

// Adds the letter if it isn't held, and removes it if it is.
pub inline fn toggled(keys: KeySet, letter: Letter) -> KeySet {
  claim result == flipped(keys, letter)

  keys ^ (1 << letter)
}

// The keys and doors in one word of a row. `ones` and `twos` have the two bits of their letters.
pub data LockWord { keys: u64, doors: u64, ones: u64, twos: u64 }

pub inline fn LockWord.empty() -> LockWord { LockWord { keys: 0, doors: 0, ones: 0, twos: 0 } }

// Of the word's keys and doors, it returns those that have the letter. Its other bits are junk.
pub inline fn LockWord.lettered(self, letter: Letter) -> u64 {
  claim every bit in 0..word_bits { has_bit(result, bit) == (@lock(bit).letter == letter) }

  (if letter % 2 == 1 { @ones } else { ~@ones }) & (if letter >= 2 { @twos } else { ~@twos })
}

// Likewise, it returns those whose letter isn't held.
inline fn LockWord.lacking(self, keys: KeySet) -> u64 {
  claim every bit in 0..word_bits { has_bit(result, bit) == not is_held(keys, @lock(bit).letter) }

  (if holds(keys, 0) { 0 } else { @lettered(0) })
    | (if holds(keys, 1) { 0 } else { @lettered(1) })
    | (if holds(keys, 2) { 0 } else { @lettered(2) })
    | (if holds(keys, 3) { 0 } else { @lettered(3) })
}

pub inline fn LockWord.shut_doors(self, keys: KeySet) -> u64 {
  claim every bit in 0..word_bits { has_bit(result, bit) == @lock(bit).is_shut(keys) }

  @doors & @lacking(keys)
}

// Nobody is in these tiles with just those keys: a door is shut, and a key would be picked up.
pub inline fn LockWord.barred(self, keys: KeySet) -> u64 {
  claim every bit in 0..word_bits { has_bit(result, bit) == @lock(bit).bars(keys) }

  (@keys | @doors) & @lacking(keys)
}

// The words are laid out as a bitmap's are. A level with no keys or doors has none, to cost
// nothing.
pub type Locks { words: List<LockWord> }

Locks is Equal

pub fn Locks.of(grid: Grid, placed_words: [Placed<LockWord>]) -> Locks {
  proved require every placed in placed_words { placed.is_in(grid.width, grid.height) }
  claim result.is_empty() == placed_words.is_empty()
  claim every spot: Spot { is_among(result.at(grid, spot), placed_words, spot) }

  if placed_words.is_empty() { return Locks { words: [] } }

  var words = List.filled(grid.bitmap_size(), LockWord.empty())
  for placed in placed_words {
    spec before = words
    words[grid.word_of(placed.first)] = placed.bits
    prove every spot: Spot {
      lock_in(words, grid, spot)
        == if placed.covers(spot) { lock_at(placed, spot) } else { lock_in(before, grid, spot) }
    } by {
      rows_are_apart(grid.stride(), placed.first.row, spot.row)
    }
  }

  Locks { words }
}

pub fn Locks.is_empty(self) -> Bool {
  claim if result {
    every grid: Grid {
      every spot: Spot { @at(grid, spot) == no_lock() }
    }
  }

  @words.is_empty()
}

pub fn Locks.cover(self, grid: Grid) -> Bool { @words.size == grid.bitmap_size() }

pub inline fn Locks.word_with(self, grid: Grid, tile: Tile) -> LockWord {
  claim if 0 <= tile.column < word_bits * grid.stride() {
    every bit in 0..word_bits {
      result.lock(bit) == @at(grid, tile.spot().moved(0, bit - tile.column % word_bits))
    }
  }

  @words[grid.word_of(tile)]
}

pub fn Locks.keys(self, grid: Grid) -> Bitmap {
  require @cover(grid)
  claim every spot: Spot {
    has_tile(result, grid.stride(), spot)
      == (grid.is_in_rows(grid.height, spot) and @at(grid, spot).is_key)
  }

  grid.bitmap_of(grid.height, first => @word_with(grid, first).keys)
}

// Returns the letter of the key or the door in a tile.
pub fn Locks.letter_at(self, grid: Grid, tile: Tile) -> Letter {
  claim if 0 <= tile.column < word_bits * grid.stride() { result == @at(grid, tile.spot()).letter }

  word = @word_with(grid, tile)
  Int(word.ones & tile.bit() != 0) + 2 * Int(word.twos & tile.bit() != 0)
}

// Returns the symbol of the key or the door in a tile.
pub fn Locks.symbol_at(self, grid: Grid, tile: Tile) -> u8 {
  letter = @letter_at(grid, tile)
  if @word_with(grid, tile).keys & tile.bit() != 0 {
    key_symbol(letter)
  } else {
    door_symbol(letter)
  }
}

// Returns the first door that has no key of its letter, given the words in reading order.
pub fn door_without_key(words: [Placed<LockWord>]) -> Tile? {
  claim (result is none) == every placed in words {
    every bit in 0..word_bits {
      if placed.bits.lock(bit).is_door { has_key_in(words, placed.bits.lock(bit).letter) }
    }
  }

  found = Int(has_key(words, 0))
    + 2 * Int(has_key(words, 1))
    + 4 * Int(has_key(words, 2))
    + 8 * Int(has_key(words, 3))
  prove every letter in 0..letter_count { is_held(found, letter) == has_key_in(words, letter) }
  for placed in words {
    shut = placed.bits.shut_doors(found)
    if shut != 0 { return placed.first.lowest_of(shut) }
  }

  none
}

fn has_key(words: [Placed<LockWord>], letter: Letter) -> Bool {
  claim result == has_key_in(words, letter)

  words.any(placed => placed.bits.keys & placed.bits.lettered(letter) != 0)
}
