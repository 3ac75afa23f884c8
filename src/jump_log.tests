import ./strips

const stride = 16

fn row_at(strip: Int, number: Int) -> Row {
  Row {
    strip,
    number,
    stride,
    first_word: (number + 1) * stride + strip * strips.strip_spacing,
    inside: Block.full(),
    is_pending: true,
    is_unwalked: false,
  }
}

fn reached_in_each_word(bits: u64) -> List<u64> { List.filled(4 * stride, bits) }

test "a row gathers the tiles that its visits didn't skip" {
  var log = JumpLog.new(2, 64)
  log.note(row_at(0, 1), reached_in_each_word(0b001))
  log.note(Row { ..row_at(0, 1), skipped: Block.of(_ => 0b011) }, reached_in_each_word(0b111))
  expect log.tiles_in(row_at(0, 1)) == Block.of(_ => 0b101)
  expect log.tiles_in(row_at(0, 0)) == Block.empty()
}

test "a row isn't taken for the same row of another strip" {
  var log = JumpLog.new(2, 64)
  log.note(row_at(0, 0), reached_in_each_word(0b01))
  expect log.tiles_in(row_at(1, 0)) == Block.empty()
  log.note(row_at(1, 0), reached_in_each_word(0b10))
  expect log.tiles_in(row_at(1, 0)) == Block.of(_ => 0b10)
}
