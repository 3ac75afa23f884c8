// Gives the other tests a level from its text.
import ./grid { Tile }
import ./level { Level }
import ./parser

// Returns the text's first level, or fails if that's malformed.
pub fn parse(text: [u8]) -> Level {
  match parser.parse(text).entries[0].parsed {
    :sound(level) => level
    :malformed(e) => fail e
  }
}

pub fn exit_tiles(level: Level) -> List<Tile> {
  var exits = level.grid.empty_bitmap()
  for word in level.exits { exits[level.grid.word_of(word.first)] |= word.bits }
  level.grid.tiles(exits)
}

// Says whether the exit can be reached. `ask` gives each flood's answer for a level and its exit.
// They all have to agree, wherever the level lies across a word boundary, and when it's mirrored.
pub fn agreed_answer(rows: [Str], ask: fn(Level, Tile) -> [Bool; 2]) -> Bool {
  var answers = Set<Bool>()
  for padding in 50..=64 {
    for drawn in [rows.map(row => copy row.bytes), rows.map(row => row.bytes.reversed())] {
      parsed = parse(drawn.map(row => "#".repeat(padding) + row.utf8_lossy()).join("\n"))
      answers.extend(ask(parsed, exit_tiles(parsed)[0]))
    }
  }

  expect answers.size == 1
  answers.has(true)
}
