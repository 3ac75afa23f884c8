import ./strips

const stride = 16

fn row_at(strip: Int, number: Int) -> Row {
  Row {
    strip,
    number,
    stride,
    first_word: (number + 1) * stride + strip * strips.strip_spacing,
    inside: Block.full(),
    is_pending: true,
    is_unwalked: false,
  }
}

fn in_each_word(bits: u64) -> Block { Block.of(_ => bits) }

test "a row gathers its tiles, and gives back just the new ones" {
  var log = JumpLog.new(2)
  expect log.add(row_at(0, 1), in_each_word(0b0001)) == in_each_word(0b0001)
  expect log.add(row_at(0, 1), in_each_word(0b0100)) == in_each_word(0b0100)
  expect log.add(row_at(0, 1), Block.full()) == in_each_word(~0b0101)
  expect log.add(row_at(0, 0), Block.full()) == Block.full()
}

test "a row isn't taken for the same row of another strip" {
  var log = JumpLog.new(2)
  expect log.add(row_at(0, 0), in_each_word(0b101)) == in_each_word(0b101)
  expect log.add(row_at(1, 0), in_each_word(0b110)) == in_each_word(0b110)
  expect log.add(row_at(1, 0), Block.full()) == in_each_word(~0b110)
}
