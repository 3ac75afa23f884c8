import ./random_maps

// Gives each level's first line, and its width and height if it's sound.
fn outline(piece: Piece) -> List<(Int, (Int, Int)?)> {
  piece.entries.map(
    entry => (
      entry.lines_before + 1,
      if entry.parsed is :sound(level) {
        some((level.grid.width, level.grid.height))
      } else {
        none
      },
    )
  )
}

test "empty lines and comments separate levels" {
  found = parse("\u{feff}; one\r\nSE\r\n##\r\n\r\n\r\nES\n; three\nS.E")
  expect outline(found) == [(2, (2, 2)), (6, (2, 1)), (8, (3, 1))]
  expect parse("\n; nothing\n").entries.is_empty()
}

test "short lines that end where a row would aren't taken for one" {
  expect outline(parse("S..E\n\nE.S\n")) == [(1, (4, 1)), (3, (3, 1))]
  expect outline(parse("S..E\n;...\nES")) == [(1, (4, 1)), (3, (2, 1))]
  expect outline(parse("S..E\n.\n..\n")) == [(1, none)]
  expect outline(parse("S..E\n...\r\n")) == [(1, none)]
}

test "what followed a level is left out of its bitmaps" {
  expect parse("S..E\n\n***\n").entries[0] == parse("S..E").entries[0]
}

test "a byte order mark is only dropped from the start of a file" {
  expect outline(parse("\u{feff}SE\n\n\u{feff}SE")) == [(1, (2, 1)), (3, none)]
}

test "it makes no difference how the text arrives" (seed: u64, step: u8) {
  file = random_maps.file(seed)
  var parser = Parser.new(is_at_file_start: true), at = 0, arrived = 0
  while arrived < file.size {
    arrived = min(arrived + 1 + Int(step), file.size)
    while parser.take_line(file[at..arrived]) is some(size) { at += size }
  }

  expect parser.finish(file[at..]) == parse(file)
}

test "a level is the same whatever size its piece was said to be" {
  row = "S.E{".".repeat(each(0, 200))}\n"
  text = row + row.replace("S", "*").repeat(300)
  var parser = Parser.new(is_at_file_start: true, size: each(0, 100, 30_000, 10_000_000)), at = 0
  while parser.take_line(text.bytes[at..]) is some(size) { at += size }
  expect parser.finish([]) == parse(text)
}
