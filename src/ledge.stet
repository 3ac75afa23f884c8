// Floods whole ledges by addition.
//
// A ledge is a run of ones. Adding a one anywhere in it sends a carry to its end, which flips every
// bit on the way, and the zero after the run absorbs the carry:
//
//     ledges            0 1 1 1 1 1 0 1 1 0    (lowest bit first, as on the map)
//     player            0 0 0 1 0 0 0 0 0 0
//     sum               0 1 1 0 0 0 1 1 1 0
//     flipped, in ledge 0 0 0 1 1 1 0 0 0 0
//
// Carries only travel toward the high bits, which is rightward. Mirroring gives the other way.
part ledge_proofs

const leftmost: u64 = 1
const rightmost: u64 = 1 << 63

// Adds to `reached` every ledge that has one of the `players`, who are in the word `at`. Returns
// the first and last words that those ledges may lie in.
pub fn flood(ledges: [u64], edit reached: [u64], at: Int, players: u64) -> (Int, Int) {
  require 0 <= at < ledges.size, reached.size == ledges.size
  require ledges[0] == 0, ledges[ledges.size - 1] == 0
  claim never panics
  claim terminates
  claim every tile in 0..64 * reached.size {
    has(reached, tile) == (has(old reached, tile) or can_walk(ledges, at, players, tile))
  }

  claim every word in 0..reached.size {
    result.0 <= word <= result.1 or reached[word] == (old reached)[word]
  }

  (flood_left(ledges, edit reached, at, players), flood_right(ledges, edit reached, at, players))
}

fn flood_right(ledges: [u64], edit reached: [u64], from: Int, players: u64) -> Int {
  require 0 <= from < ledges.size, reached.size == ledges.size, ledges[ledges.size - 1] == 0
  claim from <= result
  claim every tile in 0..64 * reached.size {
    has(reached, tile) == (has(old reached, tile) or can_walk_right(ledges, from, players, tile))
  }

  claim every word in 0..reached.size {
    from <= word <= result or reached[word] == (old reached)[word]
  }

  var at = from, entering = players
  loop {
    // A carry only comes into a word that a player can walk up to.
    invariant enters_rightward(ledges, from, players, at, entering)
    invariant every word in from..at {
      every bit in 0..64 {
        has_bit(reached[word], bit)
          == (has_bit((old reached)[word], bit)
            or can_walk_right(ledges, from, players, 64 * word + bit))
      }
    }

    walked = walk_right(ledges[at], entering)
    proof word_rightward(ledges, from, players, at, entering, walked)
    reached[at] |= walked

    // The addition carried out of the word exactly if the walk got to its last tile. Carrying into
    // the next word is the same as adding a player on its first tile.
    if walked & rightmost == 0 { return at }
    (at, entering) = (at + 1, leftmost)
  }
}

fn flood_left(ledges: [u64], edit reached: [u64], from: Int, players: u64) -> Int {
  require 0 <= from < ledges.size, reached.size == ledges.size, ledges[0] == 0
  claim result <= from
  claim every tile in 0..64 * reached.size {
    has(reached, tile) == (has(old reached, tile) or can_walk_left(ledges, from, players, tile))
  }

  claim every word in 0..reached.size {
    result <= word <= from or reached[word] == (old reached)[word]
  }

  var at = from, entering = players
  loop {
    // A carry only comes into a word that a player can walk up to.
    invariant enters_leftward(ledges, from, players, at, entering)
    invariant every word in at + 1..=from {
      every bit in 0..64 {
        has_bit(reached[word], bit)
          == (has_bit((old reached)[word], bit)
            or can_walk_left(ledges, from, players, 64 * word + bit))
      }
    }

    walked = walk_left(ledges[at], entering)
    proof word_leftward(ledges, from, players, at, entering, walked)
    reached[at] |= walked
    if walked & leftmost == 0 { return at }
    (at, entering) = (at - 1, rightmost)
  }
}

// Returns the tiles of one word that the players can walk to by going right.
fn walk_right(ledges: u64, players: u64) -> u64 {
  claim is_walk(result, ledges, players, 1) by bits

  standing = players & ledges
  flipped = (ledges +% standing) ^ ledges

  // A second player on a ledge has their bit flipped twice, so the players are put back.
  (flipped & ledges) | standing
}

fn walk_left(ledges: u64, players: u64) -> u64 {
  claim is_walk(result, ledges, players, -1) by bits

  walk_right(ledges.reverse_bits(), players.reverse_bits()).reverse_bits()
}
