// Keeps track of the rows that a flood still has to move on from, and sweeps over them.
//
// Each strip of a level is cut into patches of 64 rows, so that a patch's pending rows fit in a
// word.
part agenda_proofs

import ./block { Block, WordSet }
import ./grid { Grid, Tile, word_bits }
import ./strips { Row, has_strip, is_in_strip, strip_spacing }

const patch_rows = 64

// The two kinds of sweep. Each makes its own move, and walks as well.
pub type Move = fall | jump

pub type Duty = walk | make(Move)

// The work that's pending in one row of a strip.
pub spec data Chore { strip: Int, row: Int, duty: Duty }

pub table Direction | rows: Int {
  down              | 1
  up                | -1
}

// Has a bit for each row of a patch, with the top row's lowest.
type RowSet = u64

// The rows of a patch that are pending, for each way of moving on.
data Pending { walks: RowSet = 0, falls: RowSet = 0, jumps: RowSet = 0 }

inline fn Pending.everything(rows: RowSet) -> Pending {
  Pending { walks: rows, falls: rows, jumps: rows }
}

// A row that's pending for walks is also pending for falls, whose sweep sees to both.
inline fn Pending.is_empty(self) -> Bool { @falls | @jumps == 0 }

type Patch { pending: Pending = Pending {}, is_waiting: Bool = false }

// Patches are numbered down each strip in turn.
pub type Agenda {
  pub readonly stride: Int,
  pub readonly height: Int,
  strip_count: Int,
  patches_per_strip: Int,
  patches: List<Patch>,
  waiting: Deque<Int>,
}
  claim @strip_count == max((@stride + strip_spacing - 2) / strip_spacing, 1)
  claim 0 <= @height <= patch_rows * @patches_per_strip
  claim @patches.size == @strip_count * @patches_per_strip
  claim every number in @waiting.items() { 0 <= number < @patches.size }
  claim every number, patch in @patches {
    (if not patch.pending.is_empty() { patch.is_waiting })
      and if patch.is_waiting { @waiting.items().has(number) }
  }

pub fn Agenda.new(grid: Grid) -> Agenda {
  claim result.stride == grid.stride() and result.height == grid.height

  strip_count = max((grid.stride() - 1).ceil_div(strip_spacing), 1)
  patches_per_strip = grid.height.ceil_div(patch_rows)
  Agenda {
    stride: grid.stride(),
    height: grid.height,
    strip_count,
    patches_per_strip,
    patches: List.filled(strip_count * patches_per_strip, Patch {}),
    waiting: Deque(),
  }
}

// Makes a tile's row pending. If two strips share the tile's word, it does so in both.
pub fn Agenda.add_tile(edit self, tile: Tile) {
  proved require 0 <= tile.row < @height and 0 <= tile.column
  claim every chore: Chore {
    if (old self).has(chore) { @has(chore) }
  }

  claim every chore: Chore {
    if has_strip(@stride, chore.strip)
        and is_in_strip(chore.strip, tile.column)
        and chore.row == tile.row {
      @has(chore)
    }
  }

  word = tile.column / word_bits
  pending = Pending.everything(u64(1) << (tile.row % patch_rows))
  first = max(word - 1, 0) / strip_spacing
  for strip in first..min(word / strip_spacing + 1, @strip_count) {
    invariant every chore: Chore {
      if (old self).has(chore) or (first <= chore.strip < strip and chore.row == tile.row) {
        @has(chore)
      }
    }

    @add(strip, tile.row / patch_rows, pending)
  }
}

inline fn Agenda.add(edit self, strip: Int, depth: Int, more: Pending) {
  proved require @has_patch(strip, depth)
  claim every chore: Chore {
    if (old self).has(chore) { @has(chore) }
  }

  claim every chore: Chore {
    if chore.strip == strip and more.has(chore.row - depth * patch_rows, chore.duty) { @has(chore) }
  }

  if more.is_empty() { return }

  number = strip * @patches_per_strip + depth
  edit patch = @patches[number]
  patch.pending.walks |= more.walks
  patch.pending.falls |= more.falls
  patch.pending.jumps |= more.jumps
  if not replace(edit patch.is_waiting, true) { @waiting.push_back(number) }
}

// Where a patch is. `depth` counts the patches above it.
pub data PatchPlace { strip: Int, depth: Int }

// Returns a patch that has pending rows. It keeps to one until that has none left.
pub inline fn Agenda.next_place(edit self) -> PatchPlace? {
  claim every chore: Chore { @has(chore) == (old self).has(chore) }
  claim match result {
    some(place) => @has_patch(place.strip, place.depth)
    none => every chore: Chore { not @has(chore) }
  }

  loop {
    number = try @waiting.first()
    if not @patches[number].pending.is_empty() {
      return PatchPlace { strip: number / @patches_per_strip, depth: number % @patches_per_strip }
    }

    @patches[number].is_waiting = false
    @waiting.pop_front()
  }
}

// What a sweep did in one row.
pub data Visit {
  changed: WordSet,
  needs_other_move: Bool,
  goes_on: Bool,  // Someone is on their way into the next row.
}

pub inline fn Visit.of(fresh: Block, going_on: Block) -> Visit {
  claim every tile in 0..word_bits * block.size {
    if fresh.has(tile) {
      has_bit(result.changed, tile / word_bits) and result.needs_other_move
    }
  }

  claim result.goes_on == any tile in 0..word_bits * block.size { going_on.has(tile) }

  changed = fresh.occupied()
  Visit { changed, needs_other_move: changed != 0, goes_on: not going_on.is_empty() }
}

// Goes to each row of a patch that's pending for a move, and each row that someone goes on into. If
// that's in the next patch, it sweeps that one too.
pub type Sweep {
  pub readonly move: Move,
  pub readonly direction: Direction,
  pub readonly strip: Int,
  depth: Int,
  row: Int,  // This counts from the top of the patch.
  pub readonly stride: Int,
  top: Int,  // This is the patch's first word.
  inside: Block,

  // These were taken from the agenda.
  pending: RowSet,
  unwalked: RowSet,

  // These are added to it, once the sweep leaves the patch.
  for_other: RowSet = 0,
  for_left: RowSet = 0,
  for_right: RowSet = 0,
}
  claim 0 <= @row < patch_rows
    and @depth >= 0
    and has_strip(@stride, @strip)
    and strips.is_inside(@inside, @stride, @strip)

  claim @top == (@depth * patch_rows + 1) * @stride + @strip * strip_spacing

  // No pending row has been passed over.
  claim every row in 0..patch_rows {
    if has_bit(@pending, row) {
      if @direction is :down { row >= @row } else { row <= @row }
    }
  }

// Returns none if the patch has no row that's pending for the move.
pub inline fn Agenda.begin_sweep(
  edit self,
  place: PatchPlace,
  move: Move,
  direction: Direction,
) -> Sweep? {
  proved require @has_patch(place.strip, place.depth)
  claim if result is some(sweep) {
    sweep.is_of(self) and sweep.move == move and sweep.direction == direction
  }

  claim every chore: Chore {
    if (old self).has(chore) { @has(chore) or (result is some(sweep) and sweep.has(chore)) }
  }

  (pending, unwalked) = @take_rows(place.strip, place.depth, move)
  if pending == 0 { return none }

  words_left = @stride - place.strip * strip_spacing
  Sweep {
    move,
    direction,
    strip: place.strip,
    depth: place.depth,
    row: first_of(pending, direction),
    stride: @stride,
    top: (place.depth * patch_rows + 1) * @stride + place.strip * strip_spacing,
    inside: Block.of(k => if k < words_left { u64.max_value() } else { 0 }),
    pending,
    unwalked,
  }
}

pub inline fn Sweep.current(self) -> Row {
  claim result.is_placed()
    and result.strip == @strip
    and result.number == @row_number()
    and result.stride == @stride
  claim every chore: Chore {
    if @is_at(chore) {
      result.is_pending and (chore.duty is not :walk or result.is_unwalked)
    }
  }

  Row {
    strip: @strip,
    number: @depth * patch_rows + @row,
    stride: @stride,
    first_word: @top + @row * @stride,
    inside: @inside,
    is_pending: (@pending >> @row) & 1 == 1,
    is_unwalked: (@unwalked >> @row) & 1 == 1,
  }
}

// Notes what was done in the current row, and goes to the next. Returns false if there's none.
pub inline fn Sweep.advance(edit self, edit agenda: Agenda, done: Visit) -> Bool {
  proved require @is_of(agenda)
  proved require if done.goes_on { 0 <= @row_number() + @direction.rows < agenda.height }
  claim @is_of(agenda)
  claim if done.goes_on {
    result and @row_number() == (old self).row_number() + @direction.rows
  }

  // No chore is dropped, unless the visit was told of it.
  claim every chore: Chore {
    if (old agenda).has(chore) or (old self).leaves(chore, done) {
      agenda.has(chore) or (result and @has(chore))
    }
  }

  @record(done)
  if not done.goes_on {
    if @pending == 0 {
      @hand_over(edit agenda)
      return false
    }

    @row = first_of(@pending, @direction)
  } else if 0 <= @row + @direction.rows < patch_rows {
    @row += @direction.rows
  } else {
    @hand_over(edit agenda)
    (@for_other, @for_left, @for_right) = (0, 0, 0)
    (@depth, @row) = (@depth + @direction.rows, patch_rows - 1 - @row)
    @top += @direction.rows * patch_rows * @stride
    (@pending, @unwalked) = agenda.take_rows(@strip, @depth, @move)
  }

  true
}

inline fn Sweep.record(edit self, done: Visit) {
  claim not has_bit(@pending, @row)
  claim every chore: Chore {
    if (old self).leaves(chore, done) { @has(chore) }
  }

  @pending = without_row(@pending, @row)
  @for_other = with_row_if(@for_other, @row, done.needs_other_move)
  @for_left = with_row_if(@for_left, @row, done.changed & 1 == 1)
  @for_right = with_row_if(@for_right, @row, done.changed >> (block.size - 1) == 1)
}

inline fn without_row(rows: RowSet, row: Int) -> RowSet {
  proved require 0 <= row < patch_rows
  claim every k in 0..patch_rows { has_bit(result, k) == (has_bit(rows, k) and k != row) } by bits

  rows & ~(u64(1) << row)
}

inline fn with_row_if(rows: RowSet, row: Int, is_wanted: Bool) -> RowSet {
  proved require 0 <= row < patch_rows
  claim every k in 0..patch_rows {
    has_bit(result, k) == (has_bit(rows, k) or (is_wanted and k == row))
  } by bits

  rows | (u64(Int(is_wanted)) << row)
}

inline fn Sweep.hand_over(self, edit agenda: Agenda) {
  proved require @is_of(agenda) and @pending == 0
  claim every chore: Chore {
    if (old agenda).has(chore) or @has(chore) { agenda.has(chore) }
  }

  other = if @move is :fall { Pending { jumps: @for_other } } else { Pending { falls: @for_other } }
  agenda.add(@strip, @depth, other)
  if @strip > 0 {
    agenda.add(@strip - 1, @depth, Pending.everything(@for_left))
  }

  if @strip < agenda.strip_count - 1 {
    agenda.add(@strip + 1, @depth, Pending.everything(@for_right))
  }
}

// Removes the rows that a move's sweep sees to. Returns those for the move, and those for walks.
inline fn Agenda.take_rows(edit self, strip: Int, depth: Int, move: Move) -> (RowSet, RowSet) {
  proved require @has_patch(strip, depth)
  claim every chore: Chore {
    if (old self).has(chore) {
      @has(chore)
        or (chore.strip == strip
          and taken(move, result.0, result.1).has(chore.row - depth * patch_rows, chore.duty))
    }
  }

  edit pending = @patches[strip * @patches_per_strip + depth].pending
  match move {
    :fall => (replace(edit pending.falls, 0), replace(edit pending.walks, 0))
    :jump => (replace(edit pending.jumps, 0), 0)
  }
}

inline fn first_of(rows: RowSet, direction: Direction) -> Int {
  proved require rows != 0
  claim 0 <= result < patch_rows
  claim every row in 0..patch_rows {
    if has_bit(rows, row) {
      if direction is :down { row >= result } else { row <= result }
    }
  } by bits

  if direction is :down { rows.trailing_zeros() } else { patch_rows - 1 - rows.leading_zeros() }
}
