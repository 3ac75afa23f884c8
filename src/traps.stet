// Joins the trap tiles that are side by side in a row, which are reported as one trap.
import ./grid { Grid, Spot, Tile, Word, has_tile, is_in_word, word_at, word_bits }
import ./locks { KeySet }

// `held` has the keys of a player who's stuck there.
pub data Trap { first: Tile, width: Int, held: KeySet = 0 }

pub spec fn Trap.has(self, spot: Spot) -> Bool {
  spot.row == @first.row and 0 <= spot.column - @first.column < @width
}

pub spec fn is_in_trap(traps: [Trap], spot: Spot) -> Bool {
  any trap in traps { trap.has(spot) }
}

// Groups a bitmap's tiles, in reading order. It leaves `held` for the caller to fill in.
pub inline fn in_bitmap(grid: Grid, bitmap: [u64]) -> List<Trap> {
  proved require grid.holds(bitmap)
  claim every spot: Spot {
    is_in_trap(result, spot) == has_tile(bitmap, grid.stride(), spot)
  }

  claim every trap in result { trap.width > 0 }

  var found = List<Trap>(), at = grid.stride()
  while grid.next_word(bitmap, none, edit at) is some(word) {
    invariant every spot: Spot {
      is_in_trap(found, spot)
        == (has_tile(bitmap, grid.stride(), spot) and word_at(grid.stride(), spot) < at)
    }

    add_word(edit found, word)
  }

  found
}

inline fn add_word(edit found: List<Trap>, word: Word) {
  proved require every trap in found { trap.width > 0 }
  claim every spot: Spot {
    is_in_trap(found, spot) == (is_in_trap(old found, spot) or is_in_word(word, spot))
  }

  claim every trap in found { trap.width > 0 }

  var rest = word
  while rest.bits != 0 {
    invariant every spot: Spot {
      (is_in_trap(found, spot) or is_in_word(rest, spot))
        == (is_in_trap(old found, spot) or is_in_word(word, spot))
    }

    (width, others) = lowest_run(rest.bits)
    add_trap(edit found, Trap { first: word.first.lowest_of(rest.bits), width })
    rest.bits = others
  }
}

// Returns the length of the lowest run of ones, and the bits without it, which a carry clears.
inline fn lowest_run(bits: u64) -> (Int, u64) {
  proved require bits != 0
  claim result.0 > 0 and bits.trailing_zeros() + result.0 <= word_bits by bits
  claim every bit in 0..word_bits {
    has_bit(bits, bit) == (has_bit(result.1, bit) or 0 <= bit - bits.trailing_zeros() < result.0)
  } by bits

  carried = (bits | (bits - 1)) +% 1
  (carried.trailing_zeros() - bits.trailing_zeros(), bits & carried)
}

// Joins the trap to the last, if it follows on.
inline fn add_trap(edit found: List<Trap>, next: Trap) {
  proved require next.width > 0 and every trap in found { trap.width > 0 }
  claim every spot: Spot {
    is_in_trap(found, spot) == (is_in_trap(old found, spot) or next.has(spot))
  }

  claim every trap in found { trap.width > 0 }

  if edit found.last() is some(last) and last.next_tile() == next.first {
    last.width += next.width
  } else {
    found.push(next)
  }
}

fn Trap.next_tile(self) -> Tile { Tile { ..@first, column: @first.column + @width } }
