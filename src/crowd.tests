import ./sample_levels { parse }

// A row, a column and a set of keys.
type Listed = (Int, Int, KeySet)

// Returns who's left after one player's step. The level is moved right, so that a word ends in it.
fn after_step(text: Str, player: Listed, way: Way, rows_down: Int) -> List<Listed> {
  (row, column, keys) = player
  left = each(0, 61, 62, 63)
  parsed = parse(text.lines().map(line => "#".repeat(left) + line).join("\n"))
  var crowd = Crowd { row, words: List.filled(parsed.grid.stride(), [u64(0); set_count]) }
  crowd.words[(left + column) / word_bits][keys] = Tile { row, column: left + column }.bit()
  crowd.step(parsed, way, rows_down)

  var found = List<Listed>()
  for tile in 0..word_bits * crowd.words.size {
    for held, word in crowd.words[tile / word_bits] {
      if (word >> (tile % word_bits)) & 1 == 1 { found.push((crowd.row, tile - left, held)) }
    }
  }

  found
}

// The sets of keys below are sums of a = 1, b = 2, c = 4 and d = 8.
const hall = "SE.d\nAabD\n...."

test "a key in the way is picked up, and opens its door to the drift that follows" {
  expect after_step(hall, (0, 1, 0), :forward, 1) == [(1, 0, 1), (1, 1, 1), (1, 2, 3)]
}

test "a door is a wall without its key" {
  expect after_step(hall, (2, 3, 7), :forward, -1) == []
  expect after_step(hall, (2, 3, 8), :forward, -1) == [(1, 2, 10), (1, 3, 8)]
}

test "a step is undone with and without each key on the way" {
  expect after_step(hall, (1, 2, 3), :backward, 1)
    == [(0, 1, 0), (0, 1, 1), (0, 1, 2), (0, 1, 3), (0, 2, 1), (0, 2, 3)]
}
