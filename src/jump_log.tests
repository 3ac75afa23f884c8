import ./strips

const stride = 16

fn row_at(strip: Int, number: Int) -> Row {
  Row {
    strip,
    number,
    stride,
    first_word: (number + 1) * stride + strip * strips.strip_spacing,
    inside: Block.full(),
    is_pending: true,
    is_unwalked: false,
  }
}

fn all_reached() -> List<u64> { List.filled((patch_rows + 3) * stride, u64.max_value()) }

test "a row's tiles are remembered as they were when it was noted" {
  var log = JumpLog.new(64), reached = all_reached()
  reached.fill(1)
  for number in 0..patch_rows { expect log.note(row_at(0, number), reached) == Block.empty() }
  for number in 0..patch_rows {
    expect log.note(row_at(0, number), all_reached()) == Block.of(_ => 1)
  }
}

test "a row isn't taken for one in another strip or patch" {
  var log = JumpLog.new(64)
  expect log.note(row_at(0, 0), all_reached()) == Block.empty()
  expect log.note(each(row_at(1, 0), row_at(0, patch_rows)), all_reached()) == Block.empty()
}
