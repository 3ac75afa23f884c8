// Keeps track of the rows that a flood still has to move on from, and sweeps over them.
//
// Each strip of a level is cut into patches of 64 rows, so that a patch's pending rows fit in a
// word.
import ./block { Block, WordSet }
import ./grid { Grid, Tile, word_bits }
import ./strips { Row, strip_spacing }

const patch_rows = 64

// The two kinds of sweep. Each makes its own move, and walks as well.
pub type Move = fall | jump

pub table Direction | rows: Int {
  down              | 1
  up                | -1
}

// Has a bit for each row of a patch, with the top row's lowest.
type RowSet = u64

// The rows of a patch that are pending, for each way of moving on.
data Pending { walks: RowSet = 0, falls: RowSet = 0, jumps: RowSet = 0 }

inline fn Pending.everything(rows: RowSet) -> Pending {
  Pending { walks: rows, falls: rows, jumps: rows }
}

// A row that's pending for walks is also pending for falls, whose sweep sees to both.
inline fn Pending.is_empty(self) -> Bool { @falls | @jumps == 0 }

type Patch { pending: Pending = Pending {}, is_waiting: Bool = false }

// Patches are numbered down each strip in turn. One that has pending rows is in `waiting`.
pub type Agenda {
  stride: Int,
  strip_count: Int,
  patches_per_strip: Int,
  patches: List<Patch>,
  waiting: Deque<Int>,
}

pub fn Agenda.new(grid: Grid) -> Agenda {
  strip_count = max((grid.stride() - 1).ceil_div(strip_spacing), 1)
  patches_per_strip = grid.height.ceil_div(patch_rows)
  Agenda {
    stride: grid.stride(),
    strip_count,
    patches_per_strip,
    patches: List.filled(strip_count * patches_per_strip, Patch {}),
    waiting: Deque(),
  }
}

// Makes a tile's row pending. If two strips share the tile's word, it does so in both.
pub fn Agenda.add_tile(edit self, tile: Tile) {
  word = tile.column / word_bits
  pending = Pending.everything(u64(1) << (tile.row % patch_rows))
  for strip in max(word - 1, 0) / strip_spacing..=min(word / strip_spacing, @strip_count - 1) {
    @add(strip, tile.row / patch_rows, pending)
  }
}

inline fn Agenda.add(edit self, strip: Int, depth: Int, more: Pending) {
  if more.is_empty() { return }

  number = strip * @patches_per_strip + depth
  edit patch = @patches[number]
  patch.pending.walks |= more.walks
  patch.pending.falls |= more.falls
  patch.pending.jumps |= more.jumps
  if not replace(edit patch.is_waiting, true) { @waiting.push_back(number) }
}

// Where a patch is. `depth` counts the patches above it.
pub data PatchPlace { strip: Int, depth: Int }

// Returns a patch that has pending rows. It keeps to one until that has none left.
pub inline fn Agenda.next_place(edit self) -> PatchPlace? {
  loop {
    number = try @waiting.first()
    if not @patches[number].pending.is_empty() {
      return PatchPlace { strip: number / @patches_per_strip, depth: number % @patches_per_strip }
    }

    @patches[number].is_waiting = false
    @waiting.pop_front()
  }
}

// What a sweep did in one row.
pub data Visit {
  changed: WordSet,
  needs_other_move: Bool,
  goes_on: Bool,  // Someone is on their way into the next row.
}

pub inline fn Visit.of(fresh: Block, going_on: Block) -> Visit {
  changed = fresh.occupied()
  Visit { changed, needs_other_move: changed != 0, goes_on: not going_on.is_empty() }
}

// Goes to each row of a patch that's pending for a move, and each row that someone goes on into. If
// that's in the next patch, it sweeps that one too.
pub type Sweep {
  move: Move,
  direction: Direction,
  strip: Int,
  depth: Int,
  row: Int,  // This counts from the top of the patch.
  stride: Int,
  inside: Block,

  // These were taken from the agenda.
  pending: RowSet,
  unwalked: RowSet,

  // These are added to it, once the sweep leaves the patch.
  for_other: RowSet = 0,
  for_left: RowSet = 0,
  for_right: RowSet = 0,
}

// Returns none if the patch has no row that's pending for the move.
pub inline fn Agenda.begin_sweep(
  edit self,
  place: PatchPlace,
  move: Move,
  direction: Direction,
) -> Sweep? {
  (pending, unwalked) = @take_rows(place.strip, place.depth, move)
  if pending == 0 { return none }

  words_left = @stride - place.strip * strip_spacing
  Sweep {
    move,
    direction,
    strip: place.strip,
    depth: place.depth,
    row: first_of(pending, direction),
    stride: @stride,
    inside: Block.of(k => if k < words_left { u64.max_value() } else { 0 }),
    pending,
    unwalked,
  }
}

pub inline fn Sweep.current(self) -> Row {
  Row {
    strip: @strip,
    number: @depth * patch_rows + @row,
    stride: @stride,
    inside: @inside,
    is_pending: (@pending >> @row) & 1 == 1,
    is_unwalked: (@unwalked >> @row) & 1 == 1,
  }
}

// Notes what was done in the current row, and goes to the next. Returns false if there's none.
pub inline fn Sweep.advance(edit self, edit agenda: Agenda, done: Visit) -> Bool {
  @pending &= ~(u64(1) << @row)
  @for_other |= u64(Int(done.needs_other_move)) << @row
  @for_left |= u64(done.changed & 1) << @row
  @for_right |= u64(done.changed >> (block.size - 1)) << @row
  if not done.goes_on {
    if @pending == 0 {
      @hand_over(edit agenda)
      return false
    }

    @row = first_of(@pending, @direction)
  } else if 0 <= @row + @direction.rows < patch_rows {
    @row += @direction.rows
  } else {
    @hand_over(edit agenda)
    (@for_other, @for_left, @for_right) = (0, 0, 0)
    (@depth, @row) = (@depth + @direction.rows, patch_rows - 1 - @row)
    (@pending, @unwalked) = agenda.take_rows(@strip, @depth, @move)
  }

  true
}

inline fn Sweep.hand_over(self, edit agenda: Agenda) {
  other = if @move is :fall { Pending { jumps: @for_other } } else { Pending { falls: @for_other } }
  agenda.add(@strip, @depth, other)
  if @strip > 0 {
    agenda.add(@strip - 1, @depth, Pending.everything(@for_left))
  }

  if @strip < agenda.strip_count - 1 {
    agenda.add(@strip + 1, @depth, Pending.everything(@for_right))
  }
}

// Removes the rows that a move's sweep sees to. Returns those for the move, and those for walks.
inline fn Agenda.take_rows(edit self, strip: Int, depth: Int, move: Move) -> (RowSet, RowSet) {
  edit pending = @patches[strip * @patches_per_strip + depth].pending
  match move {
    :fall => (replace(edit pending.falls, 0), replace(edit pending.walks, 0))
    :jump => (replace(edit pending.jumps, 0), 0)
  }
}

inline fn first_of(rows: RowSet, direction: Direction) -> Int {
  if direction is :down { rows.trailing_zeros() } else { patch_rows - 1 - rows.leading_zeros() }
}
