// The columns that `--only` asks to be shown.
import ./grid { Spot, Tile }
import ./traps { Trap }

// `from` and `to` count from 1, and both are included. A number that's too large for a Size is held
// as the largest, which is also past every level's edge, so `label` has the range as asked for.
pub type Range { pub readonly from: Size, pub readonly to: Size, label: Text } where 1 <= from <= to

pub Range is Shown {
  fn text(self) -> Text { @label }
}

pub Range is FromText {
  misfit = "must be two whole numbers FROM-TO, with 1 <= FROM <= TO"

  fn read(text: Str) -> Range? {
    (first, some(last)) = text.cut('-') else return none

    // Without leading zeros, a longer number is a larger one, and 0 has no digits to parse.
    (from, to) = (first.trim_start_chars("0"), last.trim_start_chars("0"))
    if (from.size, from) > (to.size, to) { return none }
    Range {
      from: try from.parse_size_clamped(),
      to: try to.parse_size_clamped(),
      label: "{from}-{to}",
    }
  }
}

pub spec fn Range.covers(self, spot: Spot) -> Bool { @from <= spot.column + 1 <= @to }

pub spec fn Range.covers_part_of(self, trap: Trap) -> Bool {
  any spot: Spot { trap.has(spot) and @covers(spot) }
}

// Returns the range's columns in a level of that width. They count from 0, and the second is left
// out.
pub fn Range.clipped(self, width: Size) -> (Size, Size) { (min(@from - 1, width), min(@to, width)) }

pub fn Range.has(self, tile: Tile) -> Bool { @from - 1 <= tile.column < @to }

pub fn Range.meets(self, trap: Trap) -> Bool {
  claim if trap.width > 0 { result == @covers_part_of(trap) }

  spec nearest = Spot { row: trap.first.row, column: max(trap.first.column, @from - 1) }
  prove if trap.has(nearest) and @covers(nearest) { @covers_part_of(trap) }
  trap.first.column < @to and trap.first.column + trap.width >= @from
}
