// Floods whole ledges by addition.
//
// A ledge is a run of ones. Adding a one anywhere in it sends a carry to its end, which flips every
// bit on the way, and the zero after the run absorbs the carry:
//
//     ledges            0 1 1 1 1 1 0 1 1 0    (lowest bit first, as on the map)
//     player            0 0 0 1 0 0 0 0 0 0
//     sum               0 1 1 0 0 0 1 1 1 0
//     flipped, in ledge 0 0 0 1 1 1 0 0 0 0
//
// Carries only travel toward the high bits, which is rightward. Mirroring gives the other way.
part ledge_proofs

import ./block { Block }

// Returns every ledge of a block that has one of the players on it.
pub inline fn flood(ledges: Block, players: Block) -> Block {
  claim never panics
  claim terminates
  claim every tile in 0..64 * block.size { result.has(tile) == can_walk(ledges, players, tile) }

  var walked = walk(ledges, players)
  loop {
    invariant is_partway(walked, ledges, players)
    decreases unwalked_before(walked, 64 * block.size)

    // An addition carried out of its word exactly if the walk got to the word's last tile. Carrying
    // into the next word is the same as adding a player on its first tile.
    entering = walked.widened()
    missed = entering.within(ledges).outside(walked)
    if missed.is_empty() {
      proof finished(walked, entering, missed, ledges, players)
      return walked
    }

    further = walk(ledges, entering)
    proof goes_on(walked, entering, further, ledges, players)
    proof gains(walked, entering, missed, further, ledges, players)
    walked = further
  }
}

// Walks both ways, within each word.
inline fn walk(ledges: Block, players: Block) -> Block {
  claim is_partway(result, ledges, players)

  right = Block.of(k => walk_right(ledges.words[k], players.words[k]))
  left = Block.of(k => walk_left(ledges.words[k], players.words[k]))
  proof walks_are_sound(right, left, ledges, players)
  right.union(left)
}

// Returns the tiles of one word that the players can walk to by going right.
inline fn walk_right(ledges: u64, players: u64) -> u64 {
  claim is_walk(result, ledges, players, 1) by bits

  standing = players & ledges
  flipped = (ledges +% standing) ^ ledges

  // A second player on a ledge has their bit flipped twice, so the players are put back.
  (flipped & ledges) | standing
}

inline fn walk_left(ledges: u64, players: u64) -> u64 {
  claim is_walk(result, ledges, players, -1) by bits

  walk_right(ledges.reverse_bits(), players.reverse_bits()).reverse_bits()
}
