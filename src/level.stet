// Reads tile maps into bitmaps.
import masks
import ./grid { Bitmap, Grid, Tile, word_bits }
import ./symbols

// The text of one level. Lines count from 1.
pub data Drawing { first_line: Int, rows: List<[u8]> } where rows.size > 0

pub data Level {
  grid: Grid,
  start: Tile,
  open: Bitmap,   // The player can be in these tiles, which are all but the walls.
  solid: Bitmap,  // The player can stand on top of these: walls, platforms and the bottom border.
  gems: Bitmap,
  exits: Bitmap,
}

pub table Flaw | message: Str {
  unknown_tile | "a tile has to be one of . # = * S E"
  uneven_row   | "this row isn't as wide as the level's first"
  second_start | "this level already has a start"
  no_start     | "this level has no start (S)"
  no_exit      | "this level has no exit (E)"
}

pub data Malformed { tile: Tile, flaw: Flaw }

// Splits a file into levels, which empty lines and comments separate.
pub fn drawings(file: [u8]) -> List<Drawing> {
  var found = List<Drawing>(), is_in_level = false
  for index, line in (file.strip_prefix("\u{feff}") else file).lines() {
    is_row = not line.is_empty() and line[0] != symbols.comment
    if is_row and is_in_level {
      found[found.size - 1].rows.push(line)
    } else if is_row {
      found.push(Drawing { first_line: index + 1, rows: [line] })
    }

    is_in_level = is_row
  }

  found
}

pub fn Level.parse(drawing: Drawing) -> Level {
  grid = Grid { width: drawing.rows[0].size, height: drawing.rows.size }

  // The widths come first, so that one long row can't ask for more memory than the text has tiles.
  if drawing.rows.find_where(text => text.size != grid.width) is some(row) {
    column = min(drawing.rows[row].size, grid.width)
    fail Malformed { tile: Tile { row, column }, flaw: :uneven_row }
  }

  var open = grid.empty_bitmap(), solid = grid.empty_bitmap()
  var gems = grid.empty_bitmap(), exits = grid.empty_bitmap(), starts = grid.empty_bitmap()
  for row, text in drawing.rows {
    for column in 0..grid.width by word_bits {
      at = grid.word_of(Tile { row, column })
      word = classify(text[column..])
      if word.unknown != 0 {
        tile = Tile { row, column: column + word.unknown.trailing_zeros() }
        fail Malformed { tile, flaw: :unknown_tile }
      }

      (open[at], gems[at], exits[at], starts[at]) = (word.open, word.gems, word.exits, word.starts)
      solid[at] = word.floors
    }
  }

  solid[grid.word_of(Tile { row: grid.height, column: 0 })..].fill(u64.max_value())

  corner = Tile { row: 0, column: 0 }
  start_tiles = grid.tiles(starts)
  first = start_tiles.first() else fail Malformed { tile: corner, flaw: :no_start }
  if start_tiles.get(1) is some(tile) { fail Malformed { tile, flaw: :second_start } }
  if exits.all(word => word == 0) { fail Malformed { tile: corner, flaw: :no_exit } }

  Level { grid, start: first, open, solid, gems, exits }
}

// One word of a row, with a mask for each kind of tile.
data Classified { open: u64, floors: u64, gems: u64, starts: u64, exits: u64, unknown: u64 }

// Classifies the first 64 tiles. If the row ends before that, walls fill the rest of the word.
fn classify(text: [u8]) -> Classified {
  if text.size >= word_bits { return classify_whole(text) }

  var padded = [symbols.wall; word_bits]
  padded[..text.size].copy_from(text)
  classify_whole(padded)
}

simd fn classify_whole(text: [u8]) -> Classified {
  require text.size >= word_bits

  walls = masks.bitmask_x64(k => text[k] == symbols.wall)
  platforms = masks.bitmask_x64(k => text[k] == symbols.platform)
  gems = masks.bitmask_x64(k => text[k] == symbols.gem)
  starts = masks.bitmask_x64(k => text[k] == symbols.start)
  exits = masks.bitmask_x64(k => text[k] == symbols.exit)
  known = masks.bitmask_x64(k => text[k] == symbols.air) | walls | platforms | gems | starts | exits
  Classified { open: ~walls, floors: walls | platforms, gems, starts, exits, unknown: ~known }
}
