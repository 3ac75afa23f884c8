import ./sample_levels { exit_tiles, parse }

fn Level.ledges(self) -> Bitmap {
  List.filled_by(@open.size, word => @open[word] & (@solid.get(word + @grid.stride()) else 0))
}

fn at(row: Int, column: Int) -> Tile { Tile { row, column } }

test "each kind of tile goes in its bitmap" {
  level = parse("S*E\n#=.\n#.#")
  expect level.grid == Grid { width: 3, height: 3 }
  expect level.start == at(0, 0)
  expect level.grid.tiles(level.gems) == [at(0, 1)]
  expect exit_tiles(level) == [at(0, 2)]
  expect level.grid.tiles(level.open).size == 6
}

test "walls, platforms and the bottom edge are floors" {
  level = parse("S*E\n#=.\n#.#")
  expect level.grid.tiles(level.ledges()) == [at(0, 0), at(0, 1), at(1, 2), at(2, 1)]
}

test "a row may end anywhere in a word" {
  width = each(3, 63, 64, 65, 128, 129)
  level = parse("SE{".".repeat(width - 3)}*")
  expect level.grid.tiles(level.gems) == [at(0, width - 1)]
  expect level.open.sum(word => word.count_ones()) == width
  expect level.ledges() == level.open
}

test "a malformed level is refused, at the tile that's wrong" {
  expect parse("SE\n# ") fails Malformed {
    tile: Tile { row: 1, column: 1 },
    flaw: :stray_character,
  }

  expect parse("SE{".".repeat(70)}?") fails Malformed {
    tile: Tile { row: 0, column: 72 },
    flaw: :stray_character,
  }

  expect parse("SE\n#") fails Malformed { tile: Tile { row: 1, column: 1 }, flaw: :uneven_row }
  expect parse("SE\n###") fails Malformed { tile: Tile { row: 1, column: 2 }, flaw: :uneven_row }
  expect parse("SE\n.S") fails Malformed { tile: Tile { row: 1, column: 1 }, flaw: :second_start }
  expect parse(".E") fails Malformed { flaw: :no_start, .. }
  expect parse("S.") fails Malformed { flaw: :no_exit, .. }
}

test "any other byte is refused" {
  byte = u8(each(0..256))
  row: List<u8> = ['S', byte, 'E']
  is_accepted = {
    var draft = Draft.new(row.size)
    draft.add_row(row)
    _ = draft.finish()
    true
  } catch _ {
    false
  }

  expect is_accepted == ".#=*Eabcd".bytes.has(byte)
}

test "of several flaws, the first row that's uneven or has a stray character is given" {
  expect parse("SS?\n...\n..") fails Malformed {
    tile: Tile { row: 0, column: 2 },
    flaw: :stray_character,
  }

  expect parse("SS.\n..\n..?") fails Malformed {
    tile: Tile { row: 1, column: 2 },
    flaw: :uneven_row,
  }

  expect parse("SS.\n.?") fails Malformed {
    tile: Tile { row: 1, column: 1 },
    flaw: :stray_character,
  }

  expect parse("SS.\n.??") fails Malformed {
    tile: Tile { row: 1, column: 1 },
    flaw: :stray_character,
  }
}

test "keys and doors are kept with their letters, and count as air" {
  left = each(0, 62, 64)
  level = parse("{"#".repeat(left)}SabcdA\n{"#".repeat(left)}EDCBA.")
  keys = level.grid.tiles(level.locks.keys(level.grid))
  doors = level.grid.tiles(
    level.grid.bitmap_of(2, first => level.locks.word_with(level.grid, first).doors)
  )
  expect keys == List.filled_by(4, n => at(0, left + 1 + n))
  expect doors == [at(0, left + 5)] + List.filled_by(4, n => at(1, left + 1 + n))
  expect (keys + doors).map(tile => level.locks.letter_at(level.grid, tile))
    == [0, 1, 2, 3, 0, 3, 2, 1, 0]
  expect level.grid.tiles(level.open).size == 12
  expect level.grid.tiles(level.ledges()) == List.filled_by(6, n => at(1, left + n))
}

test "the first door that has no key is refused, if the level has no other flaw" {
  expect parse("SaAB.CE") fails Malformed { tile: Tile { row: 0, column: 3 }, flaw: :no_key(1) }
  expect parse("SE{".".repeat(70)}AD\nB{".".repeat(72)}a") fails Malformed {
    tile: Tile { row: 0, column: 73 },
    flaw: :no_key(3),
  }

  expect parse("SAE?") fails Malformed { flaw: :stray_character, .. }
  expect parse("SAES") fails Malformed { flaw: :second_start, .. }
  expect parse("SA") fails Malformed { flaw: :no_exit, .. }
  expect parse("SAE\n.") fails Malformed { flaw: :uneven_row, .. }
}
