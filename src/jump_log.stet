// Remembers which tiles have been jumped from.
//
// A row is pending as a whole. Without this, each hop along it would make all its old jumps again,
// and a high one may cross dozens of rows. A flood stays in one strip for long stretches, so each
// row just remembers the last strip that it was swept in. Forgetting a jump only costs time.
import ./block { Block }
import ./grid { Spot, has_tile }
import ./jumpers { JumpHeight, highest_low_jump }
import ./strips { Row, is_in_strip, left_of }

pub type JumpLog { rows: List<Entry> }

data Entry { strip: Int, tiles: Block }

pub spec fn JumpLog.has(self, strip: Int, spot: Spot) -> Bool {
  opaque

  @rows.get(spot.row) is some(entry)
    and entry.strip == strip
    and entry.tiles.has(spot.column - left_of(strip))
}

pub spec fn JumpLog.is_empty(self) -> Bool {
  every strip: Int {
    every spot: Spot { not @has(strip, spot) }
  }
}

// A low jump isn't logged, so it gets no rows.
pub fn JumpLog.new(height: Int, jump_height: JumpHeight) -> JumpLog {
  claim result.is_empty()

  if jump_height <= highest_low_jump { return JumpLog { rows: [] } }
  JumpLog { rows: List.filled(height, Entry { strip: 0, tiles: Block.empty() }) }
}

pub inline fn JumpLog.tiles_in(self, row: Row) -> Block {
  claim every tile: Int { result.has(tile) == @has(row.strip, row.spot(tile)) }

  if @rows.get(row.number) is some(entry) and entry.strip == row.strip { return entry.tiles }
  Block.empty()
}

// Adds the tiles that a visit to the row has jumped from, which are those that it didn't skip.
pub inline fn JumpLog.note(edit self, row: Row, reached: [u64]) {
  proved require row.is_placed()
  claim @has_noted(old self, row, reached)

  tiles = row.load(reached).within(row.inside).outside(row.skipped).union(@tiles_in(row))
  @rows[row.number] = Entry { strip: row.strip, tiles }
}

pub spec fn JumpLog.has_noted(self, before: JumpLog, row: Row, reached: [u64]) -> Bool {
  every strip: Int {
    every spot: Spot {
      if @has(strip, spot) and not before.has(strip, spot) {
        strip == row.strip
          and spot.row == row.number
          and is_in_strip(strip, spot.column)
          and has_tile(reached, row.stride, spot)
          and not row.skipped.has(spot.column - left_of(strip))
      }
    }
  }
}
