import random

fn drawn_block(edit rng: random.Rng, percent: Int) -> Block {
  var words = [u64(0); block.size]
  for tile in 56..72 {
    if rng.below(100) < percent { words[tile / word_bits] |= u64(1) << (tile % word_bits) }
  }

  Block { words }
}

// The plain version follows each row's jumps apart from the others, for as many rows as they have.
test "those who arrive are those whose jumps, each made alone, would" (
  seed: u64,
  height: JumpHeight,
) {
  var rng = random.new(seed)
  var jumpers = Jumpers.nobody(height, level_height: 0)
  var jumps = List<Block>()
  (leaving_percent, open_percent) = (1 + rng.below(10), 100 - rng.below(30))
  for row in 0..2 * height + 10 {
    step = Step {
      leaving: drawn_block(edit rng, if row % 80 < 8 { leaving_percent } else { 0 }),
      from: drawn_block(edit rng, open_percent),
      into: drawn_block(edit rng, open_percent),
    }

    jumps.push(step.leaving)
    var expected = Block.empty()
    for edit jump in jumps.last_items(height) {
      jump = jump.within(step.from).widened().within(step.into)
      expected = expected.union(jump)
    }

    expect jumpers.fly_on(step) == expected
  }
}

test "a high jump keeps one group for a climb up a ladder" {
  var jumpers = Jumpers.nobody(64, level_height: 0)
  ladder = Block.of(k => if k == 0 { 1 } else { 0 })
  for _ in 0..100 {
    expect jumpers.fly_on(Step { leaving: ladder, from: ladder, into: ladder }) == ladder
    expect jumpers.kind is :high(groups, _) and groups.count == 1
  }
}
