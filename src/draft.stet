// Reads a tile map into a level's bitmaps, a row at a time.
part draft_proofs

import ./flaws { Malformed }
import ./grid { Bitmap, Grid, Placed, Spot, Tile, Word, has_tile, without_lowest, word_bits }
import ./level { Level, Parts, has_exit }
import ./locks { LockWord, Locks, has_key_in, no_lock }
import ./map_format {
  Layer, are_tidy, every_door_has_key, has_key, is_drawn_by, is_on_map, is_ordinary, is_tile,
  is_well_formed, lock_of, symbol_at,
}
import ./row_text { WordText, classify_row, first_stray, holds_row, rare_in, word_from }

// A level whose rows are still being read. Its bitmaps only grow by rows that are there, so one
// long row can't ask for more memory than the text has tiles.
pub type Draft {
  pub readonly width: Size,
  likely_height: Size,  // Room is made for this many rows, once the level turns out to be large.
  height: Size = 0,
  open: Bitmap = [],
  solid: Bitmap = [],
  gems: Bitmap = [],
  rare: RareTiles = RareTiles {},
  // No row is added once one has the wrong size. This is that row's flaw, which may be a stray
  // character.
  pub readonly stopped_by: Malformed? = none,
  pub readonly rows: ProofOnly<List<List<u8>>> = proof_only([]),
}
  claim @rows.size == @height and every row in @rows { row.size == @width }
  claim holds_rows(@open, :open, @rows, @width) and holds_rows(@solid, :solid, @rows, @width)
  claim holds_rows(@gems, :gems, @rows, @width)
  claim @rare.are_in(@rows, @width, Spot { row: @height, column: 0 })

type RareTiles {
  exits: List<Word> = [],
  locks: List<Placed<LockWord>> = [],

  // Each of these is the first of its kind.
  start: Tile? = none,
  second_start: Tile? = none,
  stray: Tile? = none,
}

pub fn Draft.new(width: Size, likely_height: Size = 0) -> Draft {
  claim result.width == width and result.rows == [] and result.stopped_by is none

  Draft { width, likely_height }
}

// Bitmaps of this many words or more are costly to move as they grow.
const large_bitmap = 256

// Adds any line, which comes without its ending.
pub fn Draft.add_row(edit self, text: [u8]) {
  claim (@stopped_by is none) == (old @stopped_by is none and text.size == @width)
  claim @rows == if @stopped_by is none { old @rows + [text] } else { old @rows }
  claim if old @stopped_by is not none { @stopped_by == old @stopped_by }
  claim if old @stopped_by is none and @stopped_by is some(e) {
    e.tile.row == @rows.size and e.is_first_in(text, @width)
  }

  if @stopped_by is not none { return }
  if text.size != @width {
    @stopped_by = flaw_in_uneven_row(text, @height, @width)
    return
  }

  if not @add_ordinary_row(text) {
    proof ignores_later_rows(@rare, @rows, text)
    @rows = proof_only(@rows + [text])
    @rare.note_row(text, @height, @rows)
    @height += 1
  }
}

// A stray character comes first, since it may be all that makes the row uneven.
fn flaw_in_uneven_row(text: [u8], row: Size, width: Size) -> Malformed {
  proved require text.size != width
  claim result.tile.row == row and result.is_first_in(text, width)

  if first_stray(text) is some(column) {
    return Malformed { tile: Tile { row, column }, flaw: :stray_character }
  }

  Malformed { tile: Tile { row, column: min(text.size, width) }, flaw: :uneven_row }
}

// Takes the start of `text` as a row, if that's all air, walls, platforms and gems. Otherwise it
// returns false, and leaves what it made of the row in the bitmaps, for the next one to overwrite.
pub fn Draft.add_ordinary_row(edit self, text: [u8]) -> Bool {
  require text.size >= @width
  claim @stopped_by == old @stopped_by
  claim result == (@stopped_by is none and every column in 0..@width { is_ordinary(text[column]) })
  claim @rows == if result { old @rows + [text[..@width]] } else { old @rows }
  claim if not result and @stopped_by is none {
    holds_next_row(@open, :open, @height, text[..@width])
      and holds_next_row(@solid, :solid, @height, text[..@width])
      and holds_next_row(@gems, :gems, @height, text[..@width])
  }

  if @stopped_by is not none { return false }

  stride = @width.ceil_div(word_bits)
  (from, to) = ((@height + 1) * stride, (@height + 2) * stride)
  if @open.size < large_bitmap <= to and @likely_height > @height {
    more = Grid { width: @width, height: @likely_height }.bitmap_size() - @open.size
    @open.reserve_exact(more)
    @solid.reserve_exact(more)
    @gems.reserve_exact(more)
  }

  @open.grow_to(to, 0)
  @solid.grow_to(to, 0)
  @gems.grow_to(to, 0)
  is_plain =
    classify_row(text, @width, edit @open[from..to], edit @solid[from..to], edit @gems[from..to])
  proof writes_row(old @open, @open, :open, @rows, text[..@width])
  proof writes_row(old @solid, @solid, :solid, @rows, text[..@width])
  proof writes_row(old @gems, @gems, :gems, @rows, text[..@width])
  proof ignores_later_rows(@rare, @rows, text[..@width])
  @rows = proof_only(if is_plain { @rows + [text[..@width]] } else { @rows })
  @height += Int(is_plain)
  is_plain
}

simd fn RareTiles.note_row(edit self, text: [u8], row: Size, rows: ProofOnly<List<List<u8>>>) {
  proved require row < rows.size and rows[row] == text
  proved require @are_in(rows, text.size, Spot { row, column: 0 })
  claim @are_in(rows, text.size, Spot { row: row + 1, column: 0 })

  for at in 0..text.size.ceil_div(word_bits) {
    invariant @are_in(rows, text.size, Spot { row, column: at * word_bits })

    first = Tile { row, column: at * word_bits }
    @note_word(word_from(text, first.column), first, rows, proof_only(text.size))
  }
}

inline fn RareTiles.note_word(
  edit self,
  word: WordText,
  first: Tile,
  rows: ProofOnly<List<List<u8>>>,
  width: ProofOnly<Size>,
) {
  proved require 0 <= first.row < rows.size
    and 0 <= first.column < width
    and first.column % word_bits == 0
  proved require every k in 0..word_bits { word[k] == symbol_at(rows, first.spot().moved(0, k)) }
  proved require @are_in(rows, width, first.spot())
  claim @are_in(rows, width, first.spot().moved(0, word_bits))

  spec end = first.spot().moved(0, word_bits)
  prove uncovers(rows, first.spot(), word)
  rare = rare_in(word)
  if rare.exits != 0 { @exits.push(Word { first, bits: rare.exits }) }
  if rare.locks.keys | rare.locks.doors != 0 { @locks.push(Placed { first, bits: rare.locks }) }
  prove are_the_locks(@locks, rows, width, end)
  if rare.strays != 0 and @stray is none { @stray = first.lowest_of(rare.strays) }
  proof notes_stray(old @stray, @stray, rows, first, word, rare.strays)

  var starts = rare.starts
  prove every spot: Spot {
    (symbol_before(rows, end, spot) == 'S')
      == (symbol_before(rows, first.spot(), spot) == 'S'
        or (spot.row == first.row and has_bit(starts, spot.column - first.column)))
  }

  if starts != 0 and @start is none {
    @start = first.lowest_of(starts)
    starts = without_lowest(starts)
  }

  if starts != 0 and @second_start is none { @second_start = first.lowest_of(starts) }
  prove are_the_starts(@start, @second_start, rows, end)
}

pub fn Draft.finish(take self) -> Level {
  claim succeeds == (old @stopped_by is none and is_well_formed(old @rows))
  claim if succeeds { is_drawn_by(result, old @rows) }
  claim if fails Malformed(e) {
    if old @stopped_by is some(uneven) and are_tidy(old @rows, (old @rows).size) {
      e == uneven
    } else {
      e.blames_rightly(old @rows)
    }
  }

  corner = Tile { row: 0, column: 0 }
  proof finds_first_stray(@rare.stray, @rows, @width)

  // The tiles that were noted all come before any uneven row.
  if @rare.stray is some(tile) { fail Malformed { tile, flaw: :stray_character } }
  if @stopped_by is some(e) { fail e }
  start = @rare.start else fail Malformed { tile: corner, flaw: :no_start }
  if @rare.second_start is some(tile) { fail Malformed { tile, flaw: :second_start } }
  if @rare.exits.is_empty() { fail Malformed { tile: corner, flaw: :no_exit } }

  proof has_some_exit(@rare.exits, @rows, @width)
  grid = Grid { width: @width, height: @height }
  level_locks = Locks.of(grid, @rare.locks)
  prove every spot: Spot {
    level_locks.at(grid, spot) == lock_of(symbol_at(@rows, spot))
  }

  proof pairs_doors(@rare.locks, @rows, @width)
  if locks.door_without_key(@rare.locks) is some(tile) {
    fail Malformed { tile, flaw: :no_key(level_locks.letter_at(grid, tile)) }
  }

  var parts = Parts {
    grid,
    start,
    open: with_bottom_border(take @open, grid, 0),
    solid: with_bottom_border(take @solid, grid, u64.max_value()),
    gems: with_bottom_border(take @gems, grid, 0),
    exits: take @rare.exits,
    locks: level_locks,
  }

  if grid.bitmap_size() >= large_bitmap and @likely_height > 2 * @height {
    parts.open.shrink_to_fit()
    parts.solid.shrink_to_fit()
    parts.gems.shrink_to_fit()
  }

  Level.of(parts)
}

// The border replaces any row that `add_ordinary_row` refused.
fn with_bottom_border(take rows: Bitmap, grid: Grid, border: u64) -> Bitmap {
  proved require rows.size >= (grid.height + 1) * grid.stride()
  claim result.size == grid.bitmap_size()
  claim every spot: Spot {
    if spot.row < grid.height {
      has_tile(result, grid.stride(), spot) == has_tile(rows, grid.stride(), spot)
    }
  }

  claim every spot: Spot {
    if spot.row >= grid.height and border == 0 { not has_tile(result, grid.stride(), spot) }
  }

  claim every spot: Spot {
    if spot.row == grid.height and 0 <= spot.column < grid.width and border == u64.max_value() {
      has_tile(result, grid.stride(), spot)
    }
  }

  var bitmap = rows
  bitmap.truncate(grid.word_of(Tile { row: grid.height, column: 0 }))
  bitmap.grow_to(grid.bitmap_size(), border)
  bitmap
}
