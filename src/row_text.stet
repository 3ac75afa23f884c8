// Sorts the characters of a row by kind, 64 at a time, with vector instructions.
import masks
import ./grid { word_bits }
import ./locks { LockWord, door_symbol, key_symbol }
import ./map_format { Layer, are_tiles, is_ordinary, is_tile, lock_of }
import ./symbols

// `word` is the row's word number `at`.
spec fn holds_word(word: u64, layer: Layer, row: [u8], at: Int) -> Bool {
  every bit in 0..word_bits {
    has_bit(word, bit) == (row.get(word_bits * at + bit) is some(symbol) and layer.has(symbol))
  }
}

pub spec fn holds_row(words: [u64], layer: Layer, row: [u8]) -> Bool {
  every at in 0..words.size { holds_word(words[at], layer, row, at) }
}

// Returns whether the row has no rare tile. `text` may go on after the row.
pub simd fn classify_row(
  text: [u8],
  width: Size,
  edit open: [u64],
  edit solid: [u64],
  edit gems: [u64],
) -> Bool {
  require width <= text.size, open.size == width.ceil_div(word_bits)
  require solid.size == open.size, gems.size == open.size
  claim holds_row(open, :open, text[..width]) and holds_row(solid, :solid, text[..width])
  claim holds_row(gems, :gems, text[..width])
  claim result == every column in 0..width { is_ordinary(text[column]) }

  var rare: u64 = 0
  whole_words = width / word_bits
  for at in 0..whole_words {
    invariant every k in 0..at { holds_word(open[k], :open, text[..width], k) }
    invariant every k in 0..at { holds_word(solid[k], :solid, text[..width], k) }
    invariant every k in 0..at { holds_word(gems[k], :gems, text[..width], k) }
    invariant (rare == 0) == every column in 0..at * word_bits { is_ordinary(text[column]) }

    word = classify(whole_word(text[at * word_bits..]))
    (open[at], solid[at], gems[at]) = (word.open, word.solid, word.gems)
    rare |= word.rare
  }

  if whole_words < open.size {
    word = classify(word_from(text, whole_words * word_bits))
    in_row = (u64(1) << (width % word_bits)) - 1
    open[whole_words] = word.open & in_row
    solid[whole_words] = word.solid & in_row
    gems[whole_words] = word.gems & in_row
    rare |= word.rare & in_row
  }

  rare == 0
}

// The text of as many tiles as a word has.
pub type WordText = [u8; word_bits]

inline fn whole_word(text: [u8]) -> WordText {
  require text.size >= word_bits
  claim every k in 0..word_bits { result[k] == text[k] }

  var word = [u8(0); word_bits]
  for k in 0..word_bits { word[k] = text[k] }
  word
}

// If the text ends too soon, walls fill the rest of the word.
pub inline fn word_from(text: [u8], column: Int) -> WordText {
  claim every k in 0..word_bits { result[k] == (text.get(column + k) else symbols.wall) }

  rest = text[column..]
  if rest.size >= word_bits { return whole_word(rest) }

  var padded = [symbols.wall; word_bits]
  padded[..rest.size].copy_from(rest)
  padded
}

// A rare tile is the start, an exit, a key, a door, or a stray character.
data Classified { open: u64, solid: u64, gems: u64, rare: u64 }

inline fn classify(word: WordText) -> Classified {
  claim every k in 0..word_bits { has_bit(result.open, k) == Layer.open.has(word[k]) }
  claim every k in 0..word_bits { has_bit(result.solid, k) == Layer.solid.has(word[k]) }
  claim every k in 0..word_bits { has_bit(result.gems, k) == Layer.gems.has(word[k]) }
  claim every k in 0..word_bits { has_bit(result.rare, k) == not is_ordinary(word[k]) }

  walls = matching(word, symbols.wall)
  solid = walls | matching(word, symbols.platform)
  gems = matching(word, symbols.gem)
  Classified { open: ~walls, solid, gems, rare: ~(solid | gems | matching(word, symbols.air)) }
}

// A word's rare tiles, by kind. A stray character is whatever isn't a tile.
pub data RareWord { exits: u64, starts: u64, locks: LockWord, strays: u64 }

pub inline fn rare_in(word: WordText) -> RareWord {
  claim every k in 0..word_bits { has_bit(result.exits, k) == (word[k] == 'E') }
  claim every k in 0..word_bits { has_bit(result.starts, k) == (word[k] == 'S') }
  claim every k in 0..word_bits { result.locks.lock(k) == lock_of(word[k]) }
  claim every k in 0..word_bits { has_bit(result.strays, k) == not is_tile(word[k]) }

  (exits, starts) = (matching(word, symbols.exit), matching(word, symbols.start))
  others = classify(word).rare & ~exits & ~starts
  locks = if others == 0 { LockWord.empty() } else { locks_in(word) }
  RareWord { exits, starts, locks, strays: others & ~(locks.keys | locks.doors) }
}

// Returns the column of a row's first stray character.
pub simd fn first_stray(text: [u8]) -> Int? {
  claim match result {
    some(column) =>
      0 <= column < text.size and not is_tile(text[column]) and are_tiles(text, column)
    none => are_tiles(text, text.size)
  }

  for at in 0..text.size.ceil_div(word_bits) {
    invariant are_tiles(text, at * word_bits)

    strays = rare_in(word_from(text, at * word_bits)).strays
    if strays != 0 { return at * word_bits + strays.trailing_zeros() }
  }

  none
}

inline fn locks_in(word: WordText) -> LockWord {
  claim every k in 0..word_bits { result.lock(k) == lock_of(word[k]) }

  (a, door_a) = (matching(word, key_symbol(0)), matching(word, door_symbol(0)))
  (b, door_b) = (matching(word, key_symbol(1)), matching(word, door_symbol(1)))
  (c, door_c) = (matching(word, key_symbol(2)), matching(word, door_symbol(2)))
  (d, door_d) = (matching(word, key_symbol(3)), matching(word, door_symbol(3)))
  LockWord {
    keys: a | b | c | d,
    doors: door_a | door_b | door_c | door_d,
    ones: b | door_b | d | door_d,
    twos: c | door_c | d | door_d,
  }
}

inline fn matching(word: WordText, symbol: u8) -> u64 {
  claim every k in 0..word_bits { has_bit(result, k) == (word[k] == symbol) }

  masks.bitmask_x64(k => word[k] == symbol)
}
