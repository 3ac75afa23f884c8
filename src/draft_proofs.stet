// What draft.stet's own claims mean, and their lemmas.
part of draft

spec fn stride_of(width: Int) -> Int { (width + word_bits - 1) / word_bits }

// The bitmap has these rows, and may have anything in the next.
spec fn holds_rows(bitmap: [u64], layer: Layer, rows: [List<u8>], width: Int) -> Bool {
  (rows.size == 0 or (rows.size + 1) * stride_of(width) <= bitmap.size) and every spot: Spot {
    if spot.row < rows.size {
      has_tile(bitmap, stride_of(width), spot)
        == (is_on_map(rows, spot) and layer.has(symbol_at(rows, spot)))
    }
  }
}

spec fn holds_next_row(bitmap: [u64], layer: Layer, row: Int, text: [u8]) -> Bool {
  (row + 2) * stride_of(text.size) <= bitmap.size and every spot: Spot {
    if spot.row == row {
      has_tile(bitmap, stride_of(text.size), spot)
        == (text.get(spot.column) is some(symbol) and layer.has(symbol))
    }
  }
}

proof fn writes_row(before: [u64], after: [u64], layer: Layer, rows: [List<u8>], text: [u8]) {
  spec stride = stride_of(text.size)
  spec from = (rows.size + 1) * stride

  require holds_rows(before, layer, rows, text.size)
  require from + stride <= after.size, holds_row(after[from..from + stride], layer, text)
  require every at in 0..from { after[at] == (before.get(at) else 0) }

  claim holds_rows(after, layer, rows, text.size) and holds_next_row(after, layer, rows.size, text)
}

// Gives the symbols that come before `end` in reading order, and wall for the others.
spec fn symbol_before(rows: [List<u8>], end: Spot, spot: Spot) -> u8 {
  opaque
  is_before = spot.row < end.row or (spot.row == end.row and spot.column < end.column)
  if is_before { symbol_at(rows, spot) } else { '#' }
}

// These are the rare tiles that come before `end`.
spec fn RareTiles.are_in(self, rows: [List<u8>], width: Int, end: Spot) -> Bool {
  are_the_exits(@exits, rows, width, end)
    and are_the_locks(@locks, rows, width, end)
    and is_the_stray(@stray, rows, end)
    and are_the_starts(@start, @second_start, rows, end)
}

spec fn are_the_exits(exits: [Word], rows: [List<u8>], width: Int, end: Spot) -> Bool {
  (every word in exits { word.is_in(width, rows.size) and word.bits != 0 }) and every spot: Spot {
    has_exit(exits, spot) == (symbol_before(rows, end, spot) == 'E')
  }
}

spec fn are_the_locks(words: [Placed<LockWord>], rows: [List<u8>], width: Int, end: Spot) -> Bool {
  opaque

  (every placed in words {
    placed.is_in(width, rows.size) and every spot: Spot {
      if placed.covers(spot) {
        locks.lock_at(placed, spot) == lock_of(symbol_at(rows, spot))
      }
    }
  })
    and every spot: Spot {
      if lock_of(symbol_before(rows, end, spot)) != no_lock() {
        any placed in words { placed.covers(spot) }
      }
    }
}

spec fn is_the_stray(stray: Tile?, rows: [List<u8>], end: Spot) -> Bool {
  opaque

  match stray {
    some(tile) => not is_tile(symbol_before(rows, end, tile.spot())) and every spot: Spot {
      if spot.is_before(tile.spot()) { is_tile(symbol_before(rows, end, spot)) }
    }
    none => every spot: Spot { is_tile(symbol_before(rows, end, spot)) }
  }
}

spec fn are_the_starts(start: Tile?, second: Tile?, rows: [List<u8>], end: Spot) -> Bool {
  (if start is some(tile) { symbol_before(rows, end, tile.spot()) == 'S' }) and match second {
    some(tile) =>
      symbol_before(rows, end, tile.spot()) == 'S' and start is some(first) and first != tile
    none => every spot: Spot {
      if symbol_before(rows, end, spot) == 'S' { start is some(first) and first.spot() == spot }
    }
  }
}

// Going on by a word uncovers its symbols, and no others.
spec fn uncovers(rows: [List<u8>], first: Spot, word: WordText) -> Bool {
  every spot: Spot {
    bit = spot.column - first.column
    after = symbol_before(rows, first.moved(0, word_bits), spot)
    if spot.row == first.row and 0 <= bit < word_bits {
      after == word[bit] and symbol_before(rows, first, spot) == '#'
    } else {
      after == symbol_before(rows, first, spot)
    }
  }
}

// `strays` has the word's stray characters. The lowest is the first, unless one came before the
// word.
proof fn notes_stray(
  before: Tile?,
  after: Tile?,
  rows: [List<u8>],
  first: Tile,
  word: WordText,
  strays: u64,
) {
  require is_the_stray(before, rows, first.spot()), uncovers(rows, first.spot(), word)
  require every k in 0..word_bits { has_bit(strays, k) == not is_tile(word[k]) }
  require if strays != 0 and before is none {
    after is some(tile) and tile.spot() == first.spot().moved(0, strays.trailing_zeros())
  } else {
    after == before
  }

  claim is_the_stray(after, rows, first.spot().moved(0, word_bits))
}

proof fn finds_first_stray(stray: Tile?, rows: [List<u8>], width: Int) {
  require is_the_stray(stray, rows, Spot { row: rows.size, column: 0 })
  require every row in rows { row.size == width }
  claim (stray is none) == are_tidy(rows, rows.size)
  claim if stray is some(tile) {
    Malformed { tile, flaw: :stray_character }.blames_rightly(rows)
  }

  prove every row in 0..rows.size {
    every column in 0..width {
      rows[row][column]
        == symbol_before(rows, Spot { row: rows.size, column: 0 }, Spot { row, column })
    }
  }
}

proof fn has_some_exit(exits: [Word], rows: [List<u8>], width: Int) {
  require are_the_exits(exits, rows, width, Spot { row: rows.size, column: 0 })
  claim if exits.size > 0 {
    any spot: Spot { symbol_at(rows, spot) == 'E' }
  }

  if exits.first() is some(word) {
    prove has_exit(exits, word.first.spot().moved(0, word.bits.trailing_zeros()))
  }
}

proof fn pairs_doors(words: [Placed<LockWord>], rows: [List<u8>], width: Int) {
  require are_the_locks(words, rows, width, Spot { row: rows.size, column: 0 })
  claim every_door_has_key(rows) == every placed in words {
    every bit in 0..word_bits {
      if placed.bits.lock(bit).is_door { has_key_in(words, placed.bits.lock(bit).letter) }
    }
  }

  prove every placed in words {
    every bit in 0..word_bits {
      placed.bits.lock(bit) == lock_of(symbol_at(rows, placed.first.spot().moved(0, bit)))
    }
  }

  prove every spot: Spot {
    if lock_of(symbol_at(rows, spot)) != no_lock() {
      any placed in words {
        placed.covers(spot) and locks.lock_at(placed, spot) == lock_of(symbol_at(rows, spot))
      }
    }
  }

  prove every letter in 0..4 { has_key_in(words, letter) == has_key(rows, letter) }
}

proof fn ignores_later_rows(rare: RareTiles, rows: [List<u8>], text: [u8]) {
  require rare.are_in(rows, text.size, Spot { row: rows.size, column: 0 })
  claim rare.are_in(rows + [text], text.size, Spot { row: rows.size, column: 0 })
  claim if (every column in 0..text.size { is_ordinary(text[column]) }) {
    rare.are_in(rows + [text], text.size, Spot { row: rows.size + 1, column: 0 })
  }
}
