// What ledge.stet's claims mean, and the lemmas that lead from one word to a whole block.
part of ledge

// The rule, a tile at a time: a player can walk to a tile if there's ledge all the way from their
// own.
pub spec fn can_walk(ledges: Block, players: Block, tile: Int) -> Bool {
  any from in 0..64 * block.size { players.has(from) and is_unbroken(ledges, from, tile) }
}

pub spec fn is_unbroken(ledges: Block, from: Int, to: Int) -> Bool {
  every tile in min(from, to)..=max(from, to) { ledges.has(tile) }
}

// `walked` has every player who's on a ledge, and no tile that nobody can walk to.
spec fn is_partway(walked: Block, ledges: Block, players: Block) -> Bool {
  every tile in 0..64 * block.size {
    (if players.has(tile) and ledges.has(tile) { walked.has(tile) })
      and (if walked.has(tile) { can_walk(ledges, players, tile) })
  }
}

// Within one word, a tile is walked on if it's ledge, and has a player or follows a walked tile.
spec fn is_walk(walked: u64, ledges: u64, players: u64, step: Int) -> Bool {
  every bit in 0..64 {
    has_bit(walked, bit)
      == (has_bit(ledges, bit) and (has_bit(players, bit) or has_bit(walked, bit - step)))
  }
}

proof fn steps(ledges: Block, players: Block, from: Int, to: Int) {
  claim if can_walk(ledges, players, from) and ledges.has(to) and -1 <= to - from <= 1 {
    can_walk(ledges, players, to)
  }
}

proof fn word_is_sound(walked: u64, ledges: Block, players: Block, at: Int, step: Int, bit: Int) {
  require 0 <= at < block.size, 0 <= bit < 64, step == 1 or step == -1
  require is_walk(walked, ledges.words[at], players.words[at], step), has_bit(walked, bit)
  claim can_walk(ledges, players, 64 * at + bit)
  decreases if step == 1 { bit } else { 63 - bit }

  // A tile without a player was walked onto from the one before it.
  if not has_bit(players.words[at], bit) {
    word_is_sound(walked, ledges, players, at, step, bit - step)
  }
}

proof fn walks_are_sound(right: Block, left: Block, ledges: Block, players: Block) {
  require every at in 0..block.size {
    is_walk(right.words[at], ledges.words[at], players.words[at], 1)
      and is_walk(left.words[at], ledges.words[at], players.words[at], -1)
  }

  claim every tile in 0..64 * block.size {
    if players.has(tile) and ledges.has(tile) { right.has(tile) }
  }

  claim every tile in 0..64 * block.size {
    if right.has(tile) { can_walk(ledges, players, tile) }
  } by {
    if right.has(tile) {
      word_is_sound(right.words[tile / 64], ledges, players, tile / 64, 1, tile % 64)
    }
  }

  claim every tile in 0..64 * block.size {
    if left.has(tile) { can_walk(ledges, players, tile) }
  } by {
    if left.has(tile) {
      word_is_sound(left.words[tile / 64], ledges, players, tile / 64, -1, tile % 64)
    }
  }
}

spec fn is_widened(wide: Block, narrow: Block) -> Bool {
  every tile in 0..64 * block.size {
    wide.has(tile) == (narrow.has(tile - 1) or narrow.has(tile) or narrow.has(tile + 1))
  }
}

proof fn follows(ledges: Block, players: Block, from: Int, to: Int) {
  require can_walk(ledges, players, from), is_unbroken(ledges, from, to)
  claim can_walk(ledges, players, to)
  decreases (to - from).abs()

  if from != to {
    next = if from < to { from + 1 } else { from - 1 }
    follows(ledges, players, next, to)
  }
}

// Whatever the players who enter from beside `walked` can get to, the first ones can too.
proof fn goes_on(walked: Block, entering: Block, further: Block, ledges: Block, players: Block) {
  require is_partway(walked, ledges, players), is_widened(entering, walked)
  require is_partway(further, ledges, entering)
  claim is_partway(further, ledges, players)

  prove every from in 0..64 * block.size {
    if entering.has(from) and ledges.has(from) { can_walk(ledges, players, from) }
  } by {
    steps(ledges, players, from - 1, from)
    steps(ledges, players, from + 1, from)
  }

  prove every tile in 0..64 * block.size {
    every from in 0..64 * block.size {
      if entering.has(from) and is_unbroken(ledges, from, tile) { can_walk(ledges, players, tile) }
    }
  } by {
    if entering.has(from) and is_unbroken(ledges, from, tile) {
      follows(ledges, players, from, tile)
    }
  }
}

proof fn covers(walked: Block, entering: Block, ledges: Block, from: Int, to: Int) {
  require is_widened(entering, walked), walked.has(from), is_unbroken(ledges, from, to)
  require every tile in 0..64 * block.size {
    if entering.has(tile) and ledges.has(tile) { walked.has(tile) }
  }

  claim walked.has(to)
  decreases (to - from).abs()

  if from != to {
    covers(walked, entering, ledges, if from < to { from + 1 } else { from - 1 }, to)
  }
}

// If no ledge is missed beside `walked`, it has the whole of every player's ledge.
proof fn finished(walked: Block, entering: Block, missed: Block, ledges: Block, players: Block) {
  require is_partway(walked, ledges, players), is_widened(entering, walked)
  require every at in 0..block.size { missed.words[at] == 0 }
  require every at in 0..block.size {
    missed.words[at] == entering.words[at] & ledges.words[at] & ~walked.words[at]
  }

  claim every tile in 0..64 * block.size { walked.has(tile) == can_walk(ledges, players, tile) }

  prove every tile in 0..64 * block.size {
    if entering.has(tile) and ledges.has(tile) { walked.has(tile) }
  }

  prove every tile in 0..64 * block.size {
    every from in 0..64 * block.size {
      if players.has(from) and is_unbroken(ledges, from, tile) { walked.has(tile) }
    }
  } by {
    if players.has(from) and is_unbroken(ledges, from, tile) {
      covers(walked, entering, ledges, from, tile)
    }
  }
}

spec fn unwalked_before(walked: Block, end: Int) -> Int {
  claim result >= 0

  if end <= 0 {
    0
  } else {
    unwalked_before(walked, end - 1) + Int(not walked.has(end - 1))
  }
}

proof fn fewer_are_unwalked(walked: Block, further: Block, end: Int) {
  require every tile in 0..end {
    if walked.has(tile) { further.has(tile) }
  }

  claim unwalked_before(further, end) <= unwalked_before(walked, end)
  claim if (any tile in 0..end { further.has(tile) and not walked.has(tile) }) {
    unwalked_before(further, end) < unwalked_before(walked, end)
  }

  if end > 0 { fewer_are_unwalked(walked, further, end - 1) }
}

// Each further walk covers a tile that was missed, so the walks come to an end.
proof fn gains(
  walked: Block,
  entering: Block,
  missed: Block,
  further: Block,
  ledges: Block,
  players: Block,
) {
  require is_partway(walked, ledges, players), is_widened(entering, walked)
  require is_partway(further, ledges, entering)
  require any tile in 0..64 * block.size { missed.has(tile) }
  require every tile in 0..64 * block.size {
    missed.has(tile) == (entering.has(tile) and ledges.has(tile) and not walked.has(tile))
  }

  claim unwalked_before(further, 64 * block.size) < unwalked_before(walked, 64 * block.size)

  fewer_are_unwalked(walked, further, 64 * block.size)
}

// A tile is covered exactly if it's ledge, and has a player or a covered neighbor.
pub proof fn is_whole(walked: Block, ledges: Block, players: Block) {
  require every tile in 0..64 * block.size { walked.has(tile) == can_walk(ledges, players, tile) }
  claim every tile in 0..64 * block.size {
    walked.has(tile)
      == (ledges.has(tile) and (players.has(tile) or walked.has(tile - 1) or walked.has(tile + 1)))
  }
}
