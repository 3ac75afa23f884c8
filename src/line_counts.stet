// Lets each core find out which line of its file a piece begins at.
//
// That depends on the pieces before it, which other cores are reading. A core records its count as
// soon as it has read its piece, and only asks after its floods, so it seldom has to wait.
import tasks

pub locked port LineCounts = Ledger

// Pieces are numbered from 0, straight through all the inputs.
pub port type Ledger {
  counts: Map<Int, Count> = Map(),      // These come after a piece that hasn't been counted.
  lines_before: Map<Int, Int> = Map(),  // These haven't been asked for.
  next_piece: Int = 0,
  next_line: Int = 0,
}

data Count { lines: Int, is_first: Bool }

const recorded = tasks.Notify.new()

pub fn Ledger.new() -> Ledger { Ledger {} }

// Each piece has to be recorded, even one that couldn't be read.
pub fn Ledger.record(edit self, piece: Int, lines: Int, is_first: Bool) uses tasks {
  @counts[piece] = Count { lines, is_first }
  while @counts.swap_remove(@next_piece) is some(count) {
    if count.is_first { @next_line = 0 } else { @lines_before[@next_piece] = @next_line }
    @next_line += count.lines
    @next_piece += 1
  }

  recorded.wake_all()
}

internal fn Ledger.take_lines_before(edit self, piece: Int) -> Int? {
  @lines_before.swap_remove(piece)
}

// Returns how many lines come before a piece in its file, or none if the task is canceled.
pub fn wait_for_lines_before(piece: Int, is_first: Bool) -> Int? {
  if is_first { return 0 }

  :ok(lines) = recorded.wait_for_item(() => LineCounts.take_lines_before(piece)) else return none
  lines
}
