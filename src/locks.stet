// A level's keys and doors, and the sets of keys that a player can hold.
import ./grid { Bitmap, Grid, Tile }
import ./symbols

// 0 is for `a` and `A`, and 3 is for `d` and `D`.
pub const letter_count = 4
pub type Letter = Int where 0 <= it < letter_count

pub fn key_symbol(letter: Letter) -> u8 { symbols.first_key + u8(letter) }
pub fn door_symbol(letter: Letter) -> u8 { symbols.first_door + u8(letter) }

// Has a bit for each letter that's held, with a's lowest.
pub const set_count = 1 << letter_count
pub type KeySet = Int where 0 <= it < set_count

pub inline fn holds(keys: KeySet, letter: Letter) -> Bool { (keys >> letter) & 1 == 1 }

pub inline fn key_count(keys: KeySet) -> Int {
  Int(holds(keys, 0)) + Int(holds(keys, 1)) + Int(holds(keys, 2)) + Int(holds(keys, 3))
}

// The sets with fewer keys come first, and those of one size are in alphabetical order.
pub const simplest_first: [KeySet; set_count] = [
  0b0000,
  0b0001, 0b0010, 0b0100, 0b1000,
  0b0011, 0b0101, 0b1001, 0b0110, 0b1010, 0b1100,
  0b0111, 0b1011, 0b1101, 0b1110,
  0b1111,
]

// Adds the letter if it isn't held, and removes it if it is.
pub inline fn toggled(keys: KeySet, letter: Letter) -> KeySet { keys ^ (1 << letter) }

// The keys and doors in one word of a row. `ones` and `twos` have the two bits of their letters.
pub data LockWord { keys: u64, doors: u64, ones: u64, twos: u64 }

// Of the word's keys and doors, it returns those that have the letter. Its other bits are junk.
pub inline fn LockWord.lettered(self, letter: Letter) -> u64 {
  (if letter % 2 == 1 { @ones } else { ~@ones }) & (if letter >= 2 { @twos } else { ~@twos })
}

// Likewise, it returns those whose letter isn't held.
inline fn LockWord.lacking(self, keys: KeySet) -> u64 {
  (if holds(keys, 0) { 0 } else { @lettered(0) })
    | (if holds(keys, 1) { 0 } else { @lettered(1) })
    | (if holds(keys, 2) { 0 } else { @lettered(2) })
    | (if holds(keys, 3) { 0 } else { @lettered(3) })
}

pub inline fn LockWord.shut_doors(self, keys: KeySet) -> u64 { @doors & @lacking(keys) }

// Nobody is in these tiles with just those keys: a door is shut, and a key would be picked up.
pub inline fn LockWord.barred(self, keys: KeySet) -> u64 { (@keys | @doors) & @lacking(keys) }

// A word that has a key or a door. `first` is the tile of its lowest bit.
pub data PlacedWord { first: Tile, word: LockWord }

// The bitmaps are empty lists if a level has no keys or doors, so that they cost it nothing.
pub data Locks { keys: Bitmap = [], doors: Bitmap = [], ones: Bitmap = [], twos: Bitmap = [] }

pub fn Locks.of(grid: Grid, words: [PlacedWord]) -> Locks {
  if words.is_empty() { return Locks {} }

  empty = grid.empty_bitmap()
  var locks = Locks { keys: empty, doors: empty, ones: empty, twos: empty }
  for placed in words {
    grid.add_to_word(edit locks.keys, placed.first, placed.word.keys)
    grid.add_to_word(edit locks.doors, placed.first, placed.word.doors)
    grid.add_to_word(edit locks.ones, placed.first, placed.word.ones)
    grid.add_to_word(edit locks.twos, placed.first, placed.word.twos)
  }

  locks
}

pub fn Locks.is_empty(self) -> Bool { @keys.is_empty() }

pub inline fn Locks.word_with(self, grid: Grid, tile: Tile) -> LockWord {
  LockWord {
    keys: grid.word_with(@keys, tile),
    doors: grid.word_with(@doors, tile),
    ones: grid.word_with(@ones, tile),
    twos: grid.word_with(@twos, tile),
  }
}

// Returns the letter of the key or the door in a tile.
pub fn Locks.letter_at(self, grid: Grid, tile: Tile) -> Letter {
  Int(grid.has(@ones, tile)) + 2 * Int(grid.has(@twos, tile))
}

// Returns the first door that has no key of its letter, given the words in reading order.
pub fn door_without_key(words: [PlacedWord]) -> Tile? {
  found = Int(has_key(words, 0))
    + 2 * Int(has_key(words, 1))
    + 4 * Int(has_key(words, 2))
    + 8 * Int(has_key(words, 3))
  for placed in words {
    shut = placed.word.shut_doors(found)
    if shut != 0 { return placed.first.lowest_of(shut) }
  }

  none
}

fn has_key(words: [PlacedWord], letter: Letter) -> Bool {
  words.any(placed => placed.word.keys & placed.word.lettered(letter) != 0)
}
