// Gives the other tests a level from its text.
import ./grid { Tile }
import ./level { Level }
import ./parser

// Returns the text's first level, or fails if that's malformed.
pub fn parse(text: [u8]) -> Level {
  match parser.parse(text).entries[0].parsed {
    :sound(level) => level
    :malformed(e) => fail e
  }
}

pub fn exit_tiles(level: Level) -> List<Tile> {
  var exits = level.grid.empty_bitmap()
  for word in level.exits { exits[level.grid.word_of(word.first)] |= word.tiles }
  level.grid.tiles(exits)
}
