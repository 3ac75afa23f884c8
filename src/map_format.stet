// What a level's text means, a character at a time, for the parser's claims. The symbols are
// spelled out here, as README.md gives them, so that a slip in symbols.stet can't change both
// sides. Nothing here is compiled.
import ./grid { Spot, has_tile }
import ./level { Level, has_exit }
import ./locks { Lock, no_lock }

pub type Layer = open | solid | gems

pub spec fn Layer.has(self, symbol: u8) -> Bool {
  match self {
    :open => symbol != '#'
    :solid => symbol == '#' or symbol == '='
    :gems => symbol == '*'
  }
}

pub spec fn is_ordinary(symbol: u8) -> Bool { symbol is '.' | '#' | '=' | '*' }

// Outside the map, there's only wall.
pub spec fn symbol_at(rows: [List<u8>], spot: Spot) -> u8 {
  if is_on_map(rows, spot) { rows[spot.row][spot.column] } else { '#' }
}

pub spec fn is_on_map(rows: [List<u8>], spot: Spot) -> Bool {
  0 <= spot.row < rows.size and 0 <= spot.column < rows[spot.row].size
}

pub spec fn is_tile(symbol: u8) -> Bool {
  is_ordinary(symbol) or symbol is 'S' | 'E' | 'a'..='d' | 'A'..='D'
}

pub spec fn lock_of(symbol: u8) -> Lock {
  match symbol {
    'a'..='d' => Lock { is_key: true, is_door: false, letter: Int(symbol) - 'a' }
    'A'..='D' => Lock { is_key: false, is_door: true, letter: Int(symbol) - 'A' }
    else => no_lock()
  }
}

pub spec fn has_key(rows: [List<u8>], letter: Int) -> Bool {
  any spot: Spot {
    lock_of(symbol_at(rows, spot)) == Lock { is_key: true, is_door: false, letter }
  }
}

pub spec fn every_door_has_key(rows: [List<u8>]) -> Bool {
  opaque

  every spot: Spot {
    lock = lock_of(symbol_at(rows, spot))
    if lock.is_door { has_key(rows, lock.letter) }
  }
}

// Every character is a tile, there's one start and at least one exit, and every door has a key.
pub spec fn is_well_formed(rows: [List<u8>]) -> Bool {
  (every spot: Spot { is_tile(symbol_at(rows, spot)) })
    and (any spot: Spot { symbol_at(rows, spot) == 'S' })
    and (every a: Spot {
      every b: Spot {
        if symbol_at(rows, a) == 'S' and symbol_at(rows, b) == 'S' { a == b }
      }
    })
    and (any spot: Spot { symbol_at(rows, spot) == 'E' })
    and every_door_has_key(rows)
}

// That many rows are as wide as the first, and have only tiles.
pub spec fn are_tidy(rows: [List<u8>], count: Int) -> Bool {
  every row in 0..min(count, rows.size) {
    rows[row].size == rows[0].size and are_tiles(rows[row], rows[row].size)
  }
}

// That many of the row's first characters are tiles, so each is one byte and one column.
pub spec fn are_tiles(text: [u8], count: Int) -> Bool {
  every column in 0..min(count, text.size) { is_tile(text[column]) }
}

// The level has just the tiles that the text does.
pub spec fn is_drawn_by(level: Level, rows: [List<u8>]) -> Bool {
  stride = level.grid.stride()
  rows.size == level.grid.height
    and (every row in rows { row.size == level.grid.width })
    and every spot: Spot {
      symbol = symbol_at(rows, spot)
      has_tile(level.open, stride, spot) == (symbol != '#')
        and has_tile(level.gems, stride, spot) == (symbol == '*')
        and has_exit(level.exits, spot) == (symbol == 'E')
        and level.locks.at(level.grid, spot) == lock_of(symbol)
        and (spot == level.start.spot()) == (symbol == 'S')
        and if symbol != '#' {
          has_tile(level.solid, stride, spot.moved(1, 0))
            == (symbol_at(rows, spot.moved(1, 0)) is '#' | '=')
        }
    }
}
