// Keeps track of the rows that a flood still has to move on from, and sweeps over them.
//
// A level is cut into upright strips, each a block wide, and a flood treats a strip's sides as
// walls. That loses no move, since neighboring strips share a word, and no move drifts further than
// a word. Each strip is cut into patches of 64 rows, so that a patch's pending rows fit in a word.
import ./block { Block, WordSet }
import ./grid { Grid, Tile, word_bits }

const strip_spacing = block.size - 1
const patch_rows = 64

// The two kinds of sweep. Each makes its own move, and walks as well.
pub type Move = fall | jump

pub table Direction | rows: Int {
  down              | 1
  up                | -1
}

// Has a bit for each row of a patch, with the top row's lowest.
type RowSet = u64

// The rows of a patch that are pending, for each way of moving on.
data Pending { walks: RowSet = 0, falls: RowSet = 0, jumps: RowSet = 0 }

inline fn Pending.everything(rows: RowSet) -> Pending {
  Pending { walks: rows, falls: rows, jumps: rows }
}

// A row that's pending for walks is also pending for falls, whose sweep sees to both.
inline fn Pending.is_empty(self) -> Bool { @falls | @jumps == 0 }

type Patch { pending: Pending = Pending {}, is_waiting: Bool = false }

// Patches are numbered down each strip in turn. One that has pending rows is in `waiting`, unless
// it's the one that's being flooded.
pub type Agenda {
  stride: Int,
  strip_count: Int,
  patches_per_strip: Int,
  patches: List<Patch>,
  waiting: Deque<Int>,
}

pub fn Agenda.new(grid: Grid) -> Agenda {
  strip_count = max((grid.stride() - 1).ceil_div(strip_spacing), 1)
  patches_per_strip = grid.height.ceil_div(patch_rows)
  Agenda {
    stride: grid.stride(),
    strip_count,
    patches_per_strip,
    patches: List.filled(strip_count * patches_per_strip, Patch {}),
    waiting: Deque(),
  }
}

// Makes a tile's row pending. If two strips share the tile's word, it does so in both.
pub fn Agenda.add_tile(edit self, tile: Tile) {
  word = tile.column / word_bits
  pending = Pending.everything(u64(1) << (tile.row % patch_rows))
  for strip in max(word - 1, 0) / strip_spacing..=min(word / strip_spacing, @strip_count - 1) {
    @add(strip * @patches_per_strip + tile.row / patch_rows, pending)
  }
}

inline fn Agenda.add(edit self, number: Int, more: Pending) {
  if more.is_empty() { return }

  edit patch = @patches[number]
  patch.pending.walks |= more.walks
  patch.pending.falls |= more.falls
  patch.pending.jumps |= more.jumps
  if not replace(edit patch.is_waiting, true) { @waiting.push_back(number) }
}

// Where a patch is. `depth` counts the patches above it.
pub type Place { strip: Int, depth: Int, inside: Block }

// Calls `flood` until no patch has pending rows.
pub inline fn Agenda.work_through(edit self, flood: fn(edit Agenda, Place)) {
  while @waiting.pop_front() is some(number) {
    strip = number / @patches_per_strip
    words_left = @stride - strip * strip_spacing
    inside = Block.of(k => if k < words_left { u64.max_value() } else { 0 })
    while not @patches[number].pending.is_empty() {
      flood(edit self, Place { strip, depth: number % @patches_per_strip, inside })
    }

    @patches[number].is_waiting = false
  }
}

// One row of a strip.
pub data Row {
  at: Int,            // This is its first word.
  inside: Block,      // The last strip may run on into the next row, and this leaves that part out.
  is_pending: Bool,   // It has tiles that this sweep's move hasn't been made from.
  is_unwalked: Bool,  // It has tiles that haven't been walked from. Only a fall is told so.
}

// What a sweep did in one row.
pub data Visit {
  changed: WordSet,
  needs_other_move: Bool,
  goes_on: Bool,  // Someone is on their way into the next row.
}

pub inline fn Visit.of(fresh: Block, going_on: Block) -> Visit {
  changed = fresh.occupied()
  Visit { changed, needs_other_move: changed != 0, goes_on: not going_on.is_empty() }
}

// Visits each row of a patch that's pending for a move, and each row that someone goes on into.
// If that's in the next patch, it sweeps that one too. Nobody may go on into the border.
pub inline fn Agenda.sweep(
  edit self,
  place: Place,
  move: Move,
  direction: Direction,
  visit: fn(Row) -> Visit,
) {
  (first_row, last_row) = if direction is :down { (0, patch_rows - 1) } else { (patch_rows - 1, 0) }
  var depth = place.depth, goes_on = false
  loop {
    number = place.strip * @patches_per_strip + depth
    var (pending, unwalked) = @patches[number].pending.take_for(move)
    if pending == 0 and not goes_on { return }

    top = (depth * patch_rows + 1) * @stride + place.strip * strip_spacing
    var row = if goes_on { first_row } else { first_of(pending, direction) }
    var for_other: RowSet = 0, for_left: RowSet = 0, for_right: RowSet = 0
    loop {
      bit = u64(1) << row
      done = visit(Row {
        at: top + row * @stride,
        inside: place.inside,
        is_pending: pending & bit != 0,
        is_unwalked: unwalked & bit != 0,
      })

      pending &= ~bit
      for_other |= u64(Int(done.needs_other_move)) << row
      for_left |= u64(done.changed & 1) << row
      for_right |= u64(done.changed >> (block.size - 1)) << row
      goes_on = done.goes_on
      if goes_on {
        if row == last_row { break }
        row += direction.rows
      } else {
        if pending == 0 { break }
        row = first_of(pending, direction)
      }
    }

    @add(
      number,
      if move is :fall { Pending { jumps: for_other } } else { Pending { falls: for_other } },
    )
    if place.strip > 0 {
      @add(number - @patches_per_strip, Pending.everything(for_left))
    }

    if place.strip < @strip_count - 1 {
      @add(number + @patches_per_strip, Pending.everything(for_right))
    }

    if not goes_on { return }
    depth += direction.rows
  }
}

// Removes the rows that a move's sweep sees to. Returns those for the move, and those for walks.
inline fn Pending.take_for(edit self, move: Move) -> (RowSet, RowSet) {
  match move {
    :fall => (replace(edit @falls, 0), replace(edit @walks, 0))
    :jump => (replace(edit @jumps, 0), 0)
  }
}

inline fn first_of(rows: RowSet, direction: Direction) -> Int {
  if direction is :down { rows.trailing_zeros() } else { patch_rows - 1 - rows.leading_zeros() }
}
