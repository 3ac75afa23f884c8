// Reads a tile map into bitmaps, a row at a time.
import masks
import ./grid { Bitmap, Grid, Tile, word_bits }
import ./symbols

pub data Level {
  grid: Grid,
  start: Tile,
  open: Bitmap,   // The player can be in these tiles, which are all but the walls.
  solid: Bitmap,  // The player can stand on top of these: walls, platforms and the bottom border.
  gems: Bitmap,
  exits: List<Exits>,
}

// The exits in one word of a row. `first` is the tile of the word's lowest bit.
pub data Exits { first: Tile, tiles: u64 }

pub table Flaw | message: Str {
  unknown_tile | "a tile has to be one of . # = * S E"
  uneven_row   | "this row isn't as wide as the level's first"
  second_start | "this level already has a start"
  no_start     | "this level has no start (S)"
  no_exit      | "this level has no exit (E)"
}

pub data Malformed { tile: Tile, flaw: Flaw }

// A level whose rows are still being read. Its bitmaps only grow by rows that are there, so one
// long row can't ask for more memory than the text has tiles.
pub type Draft {
  pub readonly width: Size,
  likely_height: Size,  // Room is made for this many rows, once the level turns out to be large.
  height: Size = 0,
  open: Bitmap = [],
  solid: Bitmap = [],
  gems: Bitmap = [],
  exits: List<Exits> = [],

  // Each of these is the first of its kind.
  start: Tile? = none,
  second_start: Tile? = none,
  unknown_tile: Tile? = none,
  uneven_row: Tile? = none,
}

pub fn Draft.new(width: Size, likely_height: Size = 0) -> Draft { Draft { width, likely_height } }

// Bitmaps of this many words or more are costly to move as they grow.
const large_bitmap = 256

// Adds any line, which comes without its ending.
pub fn Draft.add_row(edit self, text: [u8]) {
  if @uneven_row is not none { return }
  if text.size != @width {
    @uneven_row = Tile { row: @height, column: min(text.size, @width) }
    return
  }

  if not @add_ordinary_row(text) {
    @note_rare_tiles(text)
    @height += 1
  }
}

// Takes the start of `text` as a row, if that's all air, walls, platforms and gems. Otherwise it
// returns false, and leaves what it made of the row in the bitmaps, for the next one to overwrite.
pub fn Draft.add_ordinary_row(edit self, text: [u8]) -> Bool {
  require text.size >= @width

  if @uneven_row is not none { return false }

  stride = @width.ceil_div(word_bits)
  (from, to) = ((@height + 1) * stride, (@height + 2) * stride)
  if @open.size < large_bitmap <= to and @likely_height > @height {
    more = Grid { width: @width, height: @likely_height }.bitmap_size() - @open.size
    @open.reserve_exact(more)
    @solid.reserve_exact(more)
    @gems.reserve_exact(more)
  }

  @open.grow_to(to, 0)
  @solid.grow_to(to, 0)
  @gems.grow_to(to, 0)
  is_ordinary =
    classify_row(text, @width, edit @open[from..to], edit @solid[from..to], edit @gems[from..to])
  @height += Int(is_ordinary)
  is_ordinary
}

simd fn Draft.note_rare_tiles(edit self, text: [u8]) {
  for column in 0..text.size by word_bits {
    word = word_from(text, column)
    first = Tile { row: @height, column }
    exits = matching(word, symbols.exit)
    if exits != 0 { @exits.push(Exits { first, tiles: exits }) }

    var starts = matching(word, symbols.start)
    unknown = classify(word).rare & ~exits & ~starts
    if unknown != 0 and @unknown_tile is none { @unknown_tile = first.lowest_of(unknown) }
    if starts != 0 and @start is none {
      @start = first.lowest_of(starts)
      starts &= starts - 1
    }

    if starts != 0 and @second_start is none { @second_start = first.lowest_of(starts) }
  }
}

pub fn Draft.finish(take self) -> Level {
  corner = Tile { row: 0, column: 0 }
  if @uneven_row is some(tile) { fail Malformed { tile, flaw: :uneven_row } }
  if @unknown_tile is some(tile) { fail Malformed { tile, flaw: :unknown_tile } }
  start = @start else fail Malformed { tile: corner, flaw: :no_start }
  if @second_start is some(tile) { fail Malformed { tile, flaw: :second_start } }
  if @exits.is_empty() { fail Malformed { tile: corner, flaw: :no_exit } }

  grid = Grid { width: @width, height: @height }
  var level = Level {
    grid,
    start,
    open: with_bottom_border(take @open, grid, 0),
    solid: with_bottom_border(take @solid, grid, u64.max_value()),
    gems: with_bottom_border(take @gems, grid, 0),
    exits: take @exits,
  }

  if grid.bitmap_size() >= large_bitmap and @likely_height > 2 * @height {
    level.open.shrink_to_fit()
    level.solid.shrink_to_fit()
    level.gems.shrink_to_fit()
  }

  level
}

// The border replaces any row that `add_ordinary_row` refused.
fn with_bottom_border(take rows: Bitmap, grid: Grid, border: u64) -> Bitmap {
  var bitmap = rows
  bitmap.truncate(grid.word_of(Tile { row: grid.height, column: 0 }))
  bitmap.grow_to(grid.bitmap_size(), border)
  bitmap
}

// Returns whether the row has no rare tile. `text` may go on after the row.
simd fn classify_row(
  text: [u8],
  width: Size,
  edit open: [u64],
  edit solid: [u64],
  edit gems: [u64],
) -> Bool {
  require width <= text.size, open.size == width.ceil_div(word_bits)
  require solid.size == open.size, gems.size == open.size

  var rare: u64 = 0
  whole_words = width / word_bits
  for at in 0..whole_words {
    word = classify(whole_word(text[at * word_bits..]))
    (open[at], solid[at], gems[at]) = (word.open, word.solid, word.gems)
    rare |= word.rare
  }

  if whole_words < open.size {
    word = classify(word_from(text, whole_words * word_bits))
    in_row = (u64(1) << (width % word_bits)) - 1
    open[whole_words] = word.open & in_row
    solid[whole_words] = word.solid & in_row
    gems[whole_words] = word.gems & in_row
    rare |= word.rare & in_row
  }

  rare == 0
}

// The text of as many tiles as a word has.
type WordText = [u8; word_bits]

inline fn whole_word(text: [u8]) -> WordText {
  require text.size >= word_bits

  var word = [u8(0); word_bits]
  for k in 0..word_bits { word[k] = text[k] }
  word
}

// If the text ends too soon, walls fill the rest of the word.
inline fn word_from(text: [u8], column: Int) -> WordText {
  rest = text[column..]
  if rest.size >= word_bits { return whole_word(rest) }

  var padded = [symbols.wall; word_bits]
  padded[..rest.size].copy_from(rest)
  padded
}

// A rare tile is the start, an exit, or one that isn't known.
data Classified { open: u64, solid: u64, gems: u64, rare: u64 }

inline fn classify(word: WordText) -> Classified {
  walls = matching(word, symbols.wall)
  solid = walls | matching(word, symbols.platform)
  gems = matching(word, symbols.gem)
  Classified { open: ~walls, solid, gems, rare: ~(solid | gems | matching(word, symbols.air)) }
}

inline fn matching(word: WordText, symbol: u8) -> u64 { masks.bitmask_x64(k => word[k] == symbol) }
