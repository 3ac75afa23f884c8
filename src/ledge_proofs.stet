// What ledge.stet's claims mean, and the lemmas that lead from one word to a whole row.
part of ledge

// The rule, a tile at a time. Tiles are numbered straight through the words, and a player can walk
// to one if there's ledge all the way from their own.
spec fn can_walk(ledges: [u64], at: Int, players: u64, tile: Int) -> Bool {
  can_walk_left(ledges, at, players, tile) or can_walk_right(ledges, at, players, tile)
}

spec fn can_walk_right(ledges: [u64], at: Int, players: u64, tile: Int) -> Bool {
  any bit in 0..64 {
    has_bit(players, bit) and is_unbroken(ledges, 64 * at + bit, tile)
  }
}

spec fn can_walk_left(ledges: [u64], at: Int, players: u64, tile: Int) -> Bool {
  any bit in 0..64 {
    has_bit(players, bit) and is_unbroken(ledges, tile, 64 * at + bit)
  }
}

spec fn is_unbroken(ledges: [u64], first: Int, last: Int) -> Bool {
  first <= last and every tile in first..=last { has(ledges, tile) }
}

spec fn has(words: [u64], tile: Int) -> Bool {
  0 <= tile < 64 * words.size and has_bit(words[tile / 64], tile % 64)
}

// Within one word, a tile is walked on if it's ledge, and has a player or follows a walked tile.
spec fn is_walk(walked: u64, ledges: u64, players: u64, step: Int) -> Bool {
  every bit in 0..64 {
    has_bit(walked, bit)
      == (has_bit(ledges, bit) and (has_bit(players, bit) or has_bit(walked, bit - step)))
  }
}

// `entering` is the players themselves in their own word, and the carry in each later one.
spec fn enters_rightward(ledges: [u64], from: Int, players: u64, at: Int, entering: u64) -> Bool {
  (at == from and entering == players)
    or (at > from and entering == leftmost and can_walk_right(ledges, from, players, 64 * at - 1))
}

proof fn step_rightward(ledges: [u64], from: Int, players: u64, tile: Int) {
  claim can_walk_right(ledges, from, players, tile)
    == (has(ledges, tile)
      and (has_bit(players, tile - 64 * from) or can_walk_right(ledges, from, players, tile - 1)))
}

proof fn bit_rightward(
  ledges: [u64],
  from: Int,
  players: u64,
  at: Int,
  entering: u64,
  walked: u64,
  bit: Int,
) {
  require 0 <= at < ledges.size, 0 <= bit < 64
  require enters_rightward(ledges, from, players, at, entering),
    is_walk(walked, ledges[at], entering, 1)
  claim has_bit(walked, bit) == can_walk_right(ledges, from, players, 64 * at + bit)
  decreases bit

  step_rightward(ledges, from, players, 64 * at + bit)
  if bit > 0 {
    bit_rightward(ledges, from, players, at, entering, walked, bit - 1)
  }
}

proof fn word_rightward(
  ledges: [u64],
  from: Int,
  players: u64,
  at: Int,
  entering: u64,
  walked: u64,
) {
  require 0 <= at < ledges.size
  require enters_rightward(ledges, from, players, at, entering),
    is_walk(walked, ledges[at], entering, 1)
  claim every bit in 0..64 {
    has_bit(walked, bit) == can_walk_right(ledges, from, players, 64 * at + bit)
  } by {
    bit_rightward(ledges, from, players, at, entering, walked, bit)
  }

  claim (walked & rightmost != 0) == can_walk_right(ledges, from, players, 64 * at + 63)
  claim if walked & rightmost == 0 {
    every tile: Int {
      if tile >= 64 * at + 63 { not can_walk_right(ledges, from, players, tile) }
    }
  }
}

// `entering` is the players themselves in their own word, and the carry in each later one.
spec fn enters_leftward(ledges: [u64], from: Int, players: u64, at: Int, entering: u64) -> Bool {
  (at == from and entering == players)
    or (at < from and entering == rightmost and can_walk_left(ledges, from, players, 64 * at + 64))
}

proof fn step_leftward(ledges: [u64], from: Int, players: u64, tile: Int) {
  claim can_walk_left(ledges, from, players, tile)
    == (has(ledges, tile)
      and (has_bit(players, tile - 64 * from) or can_walk_left(ledges, from, players, tile + 1)))
}

proof fn bit_leftward(
  ledges: [u64],
  from: Int,
  players: u64,
  at: Int,
  entering: u64,
  walked: u64,
  bit: Int,
) {
  require 0 <= at < ledges.size, 0 <= bit < 64
  require enters_leftward(ledges, from, players, at, entering),
    is_walk(walked, ledges[at], entering, -1)
  claim has_bit(walked, bit) == can_walk_left(ledges, from, players, 64 * at + bit)
  decreases 63 - bit

  step_leftward(ledges, from, players, 64 * at + bit)
  if bit < 63 {
    bit_leftward(ledges, from, players, at, entering, walked, bit + 1)
  }
}

proof fn word_leftward(
  ledges: [u64],
  from: Int,
  players: u64,
  at: Int,
  entering: u64,
  walked: u64,
) {
  require 0 <= at < ledges.size
  require enters_leftward(ledges, from, players, at, entering),
    is_walk(walked, ledges[at], entering, -1)
  claim every bit in 0..64 {
    has_bit(walked, bit) == can_walk_left(ledges, from, players, 64 * at + bit)
  } by {
    bit_leftward(ledges, from, players, at, entering, walked, bit)
  }

  claim (walked & leftmost != 0) == can_walk_left(ledges, from, players, 64 * at)
  claim if walked & leftmost == 0 {
    every tile: Int {
      if tile <= 64 * at { not can_walk_left(ledges, from, players, tile) }
    }
  }
}
