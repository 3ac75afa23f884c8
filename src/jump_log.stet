// Remembers which tiles have been jumped from.
//
// A row is pending as a whole. Without this, each hop along it would make all its old jumps again,
// and a high one may cross dozens of rows. A flood stays in one strip for long stretches, so each
// row just remembers the last strip that it was swept in. Forgetting a jump only costs time.
import ./block { Block }
import ./grid { Spot }
import ./strips { Row, left_of }

pub type JumpLog { rows: List<Entry> }

data Entry { strip: Int, tiles: Block }

pub spec fn JumpLog.has(self, strip: Int, spot: Spot) -> Bool {
  opaque

  @rows.get(spot.row) is some(entry)
    and entry.strip == strip
    and entry.tiles.has(spot.column - left_of(strip))
}

pub spec fn JumpLog.is_empty(self) -> Bool {
  every strip: Int {
    every spot: Spot { not @has(strip, spot) }
  }
}

pub spec fn blank() -> JumpLog {
  claim result.is_empty()

  JumpLog { rows: [] }
}

pub fn JumpLog.new(level_height: Int) -> JumpLog {
  claim result.is_empty()

  JumpLog { rows: List.filled(level_height, Entry { strip: 0, tiles: Block.empty() }) }
}

// Adds tiles of a row, and returns those that weren't in the log already.
pub inline fn JumpLog.add(edit self, row: Row, tiles: Block) -> Block {
  claim @has_launched(old self, row, tiles, result)

  edit entry = @rows[row.number]
  logged = if entry.strip == row.strip { copy entry.tiles } else { Block.empty() }
  entry = Entry { strip: row.strip, tiles: logged.union(tiles) }
  tiles.outside(logged)
}

// Those who are `leaving` are the `ready` ones that weren't logged before. It has gained no others.
pub spec fn JumpLog.has_launched(
  self,
  before: JumpLog,
  row: Row,
  ready: Block,
  leaving: Block,
) -> Bool {
  opaque

  (every tile: Int {
    leaving.has(tile) == (ready.has(tile) and not before.has(row.strip, row.spot(tile)))
  })
    and every strip: Int {
      every spot: Spot {
        if @has(strip, spot) and not before.has(strip, spot) {
          strip == row.strip
            and spot.row == row.number
            and leaving.has(spot.column - left_of(strip))
        }
      }
    }
}
