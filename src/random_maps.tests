// Random maps for comparing the floods with the plain search.
import random

// Scatters runs of tiles. Each map has its own density and length of run, and most widths are at or
// near a word boundary.
pub fn scattered(seed: u64) -> Text {
  var rng = random.new(seed)
  width = [2, 9, 63, 64, 65, 70, 128, 131][rng.below(8)]
  height = 1 + rng.below(8)
  solid_percent = 10 + rng.below(40)
  longest_run = [1, 3, 8, 100][rng.below(4)]
  var tiles = List<u8>()
  while tiles.size < width * height {
    solid: u8 = if rng.below(4) == 0 { '=' } else { '#' }
    tiles.grow_by(
      1 + rng.below(longest_run),
      if rng.below(100) < solid_percent { solid } else { '.' },
    )
  }

  tiles.truncate(width * height)
  for _ in 0..tiles.size / 10 { tiles[rng.below(tiles.size)] = '*' }

  // Starting by the first word boundary makes even a small flood cross it.
  start = rng.below(height) * width + min(60 + rng.below(8), width - 1)
  for _ in 0..=rng.below(3) {
    tiles[(start + 1 + rng.below(tiles.size - 1)) % tiles.size] = 'E'
  }

  tiles[start] = 'S'
  tiles.chunks(width).map(row => row.utf8_lossy()).join("\n")
}

// Puts `left` columns and `top` rows of wall before a map.
pub fn walled_in(text: Str, left: Int, top: Int) -> Text {
  rows = text.lines().map(row => "#".repeat(left) + row)
  "{"#".repeat(rows[0].size)}\n".repeat(top) + rows.join("\n")
}

// A cave of short ledges and walls, which is mostly open, and spans several strips or patches.
pub fn cave(seed: u64) -> Text {
  var rng = random.new(seed)
  (width, height) = [(513, 9), (1030, 7), (20, 135), (70, 66)][rng.below(4)]
  var tiles = List.filled(width * height, u8('.'))
  for _ in 0..tiles.size / (12 + rng.below(24)) {
    at = rng.below(tiles.size)
    tiles[at..].first_items(1 + rng.below(9)).fill(if rng.below(2) == 0 { '=' } else { '#' })
    tiles[rng.below(tiles.size)] = '*'
  }

  start = rng.below(tiles.size)
  tiles[(start + 1 + rng.below(tiles.size - 1)) % tiles.size] = 'E'
  tiles[start] = 'S'
  tiles.chunks(width).map(row => row.utf8_lossy()).join("\n")
}

// A file of a few levels, with any kind of separator and line ending. Some have a few bytes
// damaged.
pub fn file(seed: u64) -> List<u8> {
  var rng = random.new(seed)
  var text = if rng.below(4) == 0 { "\u{feff}" } else { "" }
  for _ in 0..=rng.below(3) {
    text.add(["\n", "; a level\n", ";\n\n", "\n".repeat(95)][rng.below(4)])
    text.add(scattered(u64(rng.below(1 << 40))) + "\n")
  }

  if rng.below(3) == 0 { text = text.replace("\n", "\r\n") }
  var bytes = text.into_bytes()
  bytes.truncate(bytes.size - rng.below(3))
  for _ in 0..[0, 0, 1, 4][rng.below(4)] {
    bytes[rng.below(bytes.size)] = "\n\r;SE? .".bytes[rng.below(8)]
  }

  bytes
}

// A tall, open map whose few ledges are about a jump apart, so that a jump's last row matters.
pub fn airy(seed: u64, jump_height: Int) -> Text {
  var rng = random.new(seed)
  width = [5, 24, jump_height + 20][rng.below(3)]
  height = jump_height + 3 + rng.below(jump_height)
  var rows = List.filled(height, List.filled(width, u8('.')))
  for _ in 0..=rng.below(3) {
    var row = height - rng.below(2) * rng.below(jump_height)
    loop {
      row -= max(jump_height - 1 + rng.below(3), 1)
      if row < 0 { break }
      solid: u8 = if rng.below(2) == 0 { '=' } else { '#' }
      rows[row][rng.below(width)..].first_items(1 + rng.below(width)).fill(solid)
    }
  }

  // Upright walls make pits, and have to be drifted around.
  for _ in 0..rng.below(4) {
    column = rng.below(width)
    for edit row in rows[rng.below(height)..].first_items(jump_height + rng.below(2)) {
      row[column] = '#'
    }
  }

  for edit row in rows { row[rng.below(width)] = '*' }
  rows[rng.below(height - 1)][rng.below(width)] = 'E'
  rows[height - 1][rng.below(width)] = 'S'
  rows.map(row => row.utf8_lossy()).join("\n")
}

// A small, mostly open map, in which a few keys matter. A word often ends inside it.
pub fn room(seed: u64) -> Text {
  var rng = random.new(seed)
  (width, height) = (2 + rng.below(11), 1 + rng.below(10))
  solid_percent = rng.below(35)
  var tiles = List.filled_by(width * height, _ => if rng.below(100) < solid_percent {
    "##=".bytes[rng.below(3)]
  } else {
    u8('.')
  })

  tiles[rng.below(tiles.size)] = '*'
  start = rng.below(tiles.size)
  tiles[(start + 1 + rng.below(tiles.size - 1)) % tiles.size] = 'E'
  tiles[start] = 'S'
  left = [0, 64 - rng.below(width + 1)][rng.below(2)]
  walled_in(tiles.chunks(width).map(row => row.utf8_lossy()).join("\n"), left, top: 0)
}

// Turns some of a map's air into keys and doors, of one to four letters. Every door has a key, and
// there's at least one key unless the map has no air.
pub fn with_locks(text: Str, seed: u64) -> Text {
  var rng = random.new(seed +% 1), tiles = copy text.bytes
  var air = List.filled_by(tiles.size, at => at).filter(at => tiles[at] == '.')
  rng.shuffle(edit air)
  var letters = copy "abcd".bytes
  rng.shuffle(edit letters)
  letters.truncate([1, 2, 3, 4, 4, 4][rng.below(6)])
  key_percent = [0, 15, 50][rng.below(3)]
  for n, at in air.first_items(letters.size + rng.below(1 + air.size / 3)) {
    letter = letters[n % letters.size]
    is_key = n < letters.size or rng.below(100) < key_percent
    tiles[at] = if is_key { letter } else { letter.upper_ascii() }
  }

  tiles.utf8_lossy()
}

// A file of a few levels that have keys. In some, a key or another tile is overwritten.
pub fn file_with_locks(seed: u64) -> List<u8> {
  var rng = random.new(seed), bytes = List<u8>()
  for _ in 0..=rng.below(3) {
    level_seed = u64(rng.below(1 << 40))
    drawn = if rng.below(4) == 0 { scattered(level_seed) } else { room(level_seed) }
    bytes.extend(with_locks(drawn, level_seed) + "\n\n")
  }

  if rng.below(4) == 0 and bytes.find("abcd".bytes[rng.below(4)]) is some(key) { bytes[key] = '.' }
  if rng.below(8) == 0 { bytes[rng.below(bytes.size)] = "\nSeDB".bytes[rng.below(5)] }
  bytes
}

// A level with a few slips of the hand. Each adds, replaces or removes a character, and is often at
// the end of a row.
pub fn mistyped(seed: u64) -> List<u8> {
  var rng = random.new(seed +% 3), rows = scattered(seed).lines().map(row => copy row.bytes)
  typed = ["", "", ".", "#", "x", " ", "\t", "\r", "×", "\u{a0}", "\u{200b}", "\u{feff}", "💎"]
  for _ in 0..=rng.below(3) {
    edit row = rows[rng.below(rows.size)]
    at = [rng.below(row.size + 1), row.size][rng.below(2)]
    end = min(at + rng.below(2), row.size)
    row = concat([row[..at], typed[rng.below(typed.size)], row[end..]])
  }

  rows.join(["\n", "\r\n"][rng.below(2)])
}
