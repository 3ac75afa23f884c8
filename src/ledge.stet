// Floods whole ledges by addition.
//
// A ledge is a run of ones. Adding a one anywhere in it sends a carry to its end, which flips every
// bit on the way, and the zero after the run absorbs the carry:
//
//     ledges            0 1 1 1 1 1 0 1 1 0    (lowest bit first, as on the map)
//     player            0 0 0 1 0 0 0 0 0 0
//     sum               0 1 1 0 0 0 1 1 1 0
//     flipped, in ledge 0 0 0 1 1 1 0 0 0 0
//
// Carries only travel toward the high bits, which is rightward. Mirroring gives the other way.

const leftmost: u64 = 1
const rightmost: u64 = 1 << 63

// Adds to `reached` every ledge that has one of the `players`, who are in the word `at`. Returns
// the first and last words that those ledges may lie in. `ledges` has to begin and end with a zero
// word.
pub fn flood(ledges: [u64], edit reached: [u64], at: Int, players: u64) -> (Int, Int) {
  (flood_left(ledges, edit reached, at, players), flood_right(ledges, edit reached, at, players))
}

fn flood_right(ledges: [u64], edit reached: [u64], from: Int, players: u64) -> Int {
  var at = from, walked = walk_right(ledges[from], players)
  reached[at] |= walked

  // The addition carried out of a word exactly if the walk got to its last tile. Carrying into the
  // next word is the same as adding a player on its first tile.
  while walked & rightmost != 0 {
    at += 1
    walked = walk_right(ledges[at], leftmost)
    reached[at] |= walked
  }

  at
}

fn flood_left(ledges: [u64], edit reached: [u64], from: Int, players: u64) -> Int {
  var at = from, walked = walk_left(ledges[from], players)
  reached[at] |= walked
  while walked & leftmost != 0 {
    at -= 1
    walked = walk_left(ledges[at], rightmost)
    reached[at] |= walked
  }

  at
}

// Returns the tiles of one word that the players can walk to by going right.
fn walk_right(ledges: u64, players: u64) -> u64 {
  standing = players & ledges
  flipped = (ledges +% standing) ^ ledges

  // A second player on a ledge has their bit flipped twice, so the players are put back.
  (flipped & ledges) | standing
}

fn walk_left(ledges: u64, players: u64) -> u64 {
  walk_right(ledges.reverse_bits(), players.reverse_bits()).reverse_bits()
}
