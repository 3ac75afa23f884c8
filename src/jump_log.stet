// Remembers which tiles of a row have been jumped from.
//
// A row is pending as a whole. Without this, each hop along it would make all its old jumps again,
// and a high one may cross dozens of rows. A flood keeps to one patch until that's done, so it's
// enough to remember a patch's worth of rows. Forgetting one only costs time.
import ./agenda { patch_rows }
import ./block { Block }
import ./grid { Spot, has_tile }
import ./jumpers { JumpHeight, highest_low_jump }
import ./strips { Row, is_in_strip, left_of }

pub type JumpLog { entries: List<Entry> }

data Entry { strip: Int, row: Int, tiles: Block }

pub spec fn JumpLog.has(self, strip: Int, spot: Spot) -> Bool {
  opaque

  any entry in @entries {
    entry.strip == strip and entry.row == spot.row and entry.tiles.has(spot.column - left_of(strip))
  }
}

pub spec fn JumpLog.is_empty(self) -> Bool {
  every strip: Int {
    every spot: Spot { not @has(strip, spot) }
  }
}

// For a low jump, it remembers nothing.
pub fn JumpLog.new(jump_height: JumpHeight) -> JumpLog {
  claim result.is_empty()

  if jump_height <= highest_low_jump { return JumpLog { entries: [] } }
  JumpLog { entries: List.filled(patch_rows, Entry { strip: 0, row: 0, tiles: Block.empty() }) }
}

// Notes that all the row's reached tiles are about to be jumped from. Returns those that have been.
pub inline fn JumpLog.note(edit self, row: Row, reached: [u64]) -> Block {
  proved require row.is_placed()
  claim @has_noted(old self, row, reached, result)

  edit entry = @entries.get(row.number % patch_rows) else return Block.empty()
  is_same_row = entry.strip == row.strip and entry.row == row.number
  jumped = if is_same_row { copy entry.tiles } else { Block.empty() }
  entry = Entry { strip: row.strip, row: row.number, tiles: row.load(reached).within(row.inside) }
  jumped
}

pub spec fn JumpLog.has_noted(
  self,
  before: JumpLog,
  row: Row,
  reached: [u64],
  jumped: Block,
) -> Bool {
  (every tile: Int {
    if jumped.has(tile) { before.has(row.strip, row.spot(tile)) }
  })
    and every strip: Int {
      every spot: Spot {
        if @has(strip, spot) and not before.has(strip, spot) {
          strip == row.strip
            and spot.row == row.number
            and is_in_strip(strip, spot.column)
            and has_tile(reached, row.stride, spot)
        }
      }
    }
}
