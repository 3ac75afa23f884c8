// The ways in which a level can be malformed, and their wording.
import ./grid { Tile }
import ./locks { Letter, door_symbol }
import ./map_format { are_tidy, are_tiles, is_tile }

pub type Flaw = stray_character | uneven_row | second_start | no_start | no_exit | no_key(Letter)

pub fn Flaw.message(self) -> Text {
  match self {
    :stray_character => "a tile has to be one of . # = * S E a b c d A B C D"
    :uneven_row => "this row isn't as wide as the level's first"
    :second_start => "this level already has a start"
    :no_start => "this level has no start (S)"
    :no_exit => "this level has no exit (E)"
    :no_key(letter) => "door {Char(door_symbol(letter))} has no key"
  }
}

pub data Malformed { tile: Tile, flaw: Flaw }

// It points at the row's first stray character or, if there's none, where it's too short or long.
pub spec fn Malformed.is_first_in(self, text: [u8], width: Int) -> Bool {
  column = @tile.column
  match @flaw {
    :stray_character =>
      0 <= column < text.size and not is_tile(text[column]) and are_tiles(text, column)
    :uneven_row =>
      text.size != width and column == min(text.size, width) and are_tiles(text, text.size)
    else => false
  }
}

// If any row has a stray character or is uneven, it's about the first such row. Otherwise it's
// about neither.
pub spec fn Malformed.blames_rightly(self, rows: [List<u8>]) -> Bool {
  if @flaw is not :stray_character | :uneven_row { return are_tidy(rows, rows.size) }
  0 <= @tile.row < rows.size
    and are_tidy(rows, @tile.row)
    and @is_first_in(rows[@tile.row], rows[0].size)
}
