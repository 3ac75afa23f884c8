const full = u64.max_value()

const leftmost: u64 = 1
const rightmost: u64 = 1 << 63

// Floods a row of up to a block's size, from players in its word `at`.
fn flooded(row: [u64], at: Int, players: u64) -> List<u64> {
  ledges = Block.of(k => row.get(k) else 0)
  reached = flood(ledges, Block.of(k => if k == at { players } else { 0 }))
  expect reached.words[row.size..].all(word => word == 0)
  copy reached.words[..row.size]
}

// The plain version, which walks each player a tile at a time.
fn walked_by_tiles(row: [u64], at: Int, players: u64) -> List<u64> {
  var reached = List.filled(row.size, u64(0))
  for bit in 0..64 {
    if (players >> bit) & 1 == 0 { continue }
    for direction in [-1, 1] {
      var column = 64 * at + bit
      while 0 <= column < 64 * row.size and (row[column / 64] >> (column % 64)) & 1 == 1 {
        reached[column / 64] |= u64(1) << (column % 64)
        column += direction
      }
    }
  }

  reached
}

test "a player covers their own ledge, and not the next" {
  expect flooded([0b0110_1111_0110], 0, 0b0000_0010_0000) == [0b0000_1111_0000]
}

test "several players may share a ledge" {
  expect flooded([0b1111_1110], 0, 0b0010_1100) == [0b1111_1110]
}

test "a player who isn't on a ledge goes nowhere" { expect flooded([0b101], 0, 0b010) == [0] }

test "a carry crosses all the words of a block, in both directions" {
  row = [rightmost, full, full, full, full, full, full, leftmost]
  expect flooded(row, each(1..=6), 1 << 20) == row
  expect flooded(row, 0, rightmost) == row
  expect flooded(row, 7, leftmost) == row
}

test "a gap of one tile stops a carry, on either side of a word boundary" {
  expect flooded([full, full - 1], 0, 1) == [full, 0]
  expect flooded([full >> 1, full], 0, 1) == [full >> 1, 0]
  expect flooded([full, full - 1], 1, rightmost) == [0, full - 1]
  expect flooded([full >> 1, full], 1, rightmost) == [0, full]
}

// Random bits seldom make long ledges, so most words are whole or have one gap.
type Bit = Int where 0 <= it < 64
type Word = whole | gap(Bit) | any_bits(u64)

fn Word.bits(self) -> u64 {
  match self {
    :whole => full
    :gap(bit) => ~(u64(1) << bit)
    :any_bits(bits) => bits
  }
}

test "it agrees with walking a tile at a time" (words: [Word; 8], players: u64, lone: Bit) {
  row = words.map(word => word.bits())
  for at in 0..row.size {
    expect flooded(row, at, players) == walked_by_tiles(row, at, players)
    expect flooded(row, at, 1 << lone) == walked_by_tiles(row, at, 1 << lone)
  }
}
