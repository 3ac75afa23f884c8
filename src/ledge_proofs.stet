// What ledge.stet's claims mean.
part of ledge

// Within one word, a tile is walked on if it's ledge, and has a player or follows a walked tile.
spec fn is_walk(walked: u64, ledges: u64, players: u64, step: Int) -> Bool {
  every bit in 0..64 {
    has_bit(walked, bit)
      == (has_bit(ledges, bit) and (has_bit(players, bit) or has_bit(walked, bit - step)))
  }
}
