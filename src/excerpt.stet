// Narrows a level's listing to a range of its columns.
import ./findings { Key, KeyListing, Listing }
import ./grid { Grid, Spot, Tile, is_listed, word_bits }
import ./level { Level }
import ./range { Range }
import ./traps { Trap }

pub data Excerpt { range: Range, listing: Listing }

// It lists just those of the whole level's problems that are in its range, and lists them
// unchanged. This leaves the counts and the order out.
pub spec fn Excerpt.is_of(self, whole: Listing) -> Bool {
  (every spot: Spot {
    is_listed(@listing.unreachable_gems, spot)
      == (is_listed(whole.unreachable_gems, spot) and @range.covers(spot))
  })
    and (every trap: Trap {
      @listing.traps.has(trap) == (whole.traps.has(trap) and @range.covers_part_of(trap))
    })
    and match whole.keys {
      some(all_keys) => @listing.keys is some(keys) and every key: Key {
        keys.unreachable.has(key)
          == (all_keys.unreachable.has(key) and @range.covers(key.tile.spot()))
      }
      none => @listing.keys is none
    }
}

pub fn Excerpt.of(whole: Listing, level: Level, range: Range) -> Excerpt {
  proved require every trap in whole.traps { trap.width > 0 }
  claim result.range == range and result.is_of(whole)

  listing = Listing {
    gem_count: count_tiles(level.grid, level.gems, range),
    unreachable_gems: whole.unreachable_gems.filter(gem => range.has(gem)),
    traps: whole.traps.filter(trap => range.meets(trap)),
    keys: whole.keys.map(keys => Box.of(KeyListing {
      count: count_tiles(level.grid, level.locks.keys(level.grid), range),
      unreachable: keys.unreachable.filter(key => range.has(key.tile)),
    })),
  }

  Excerpt { range, listing }
}

fn count_tiles(grid: Grid, bitmap: [u64], range: Range) -> Int {
  (from, end) = range.clipped(grid.width)
  var count = 0
  for row in 0..grid.height {
    for column in from / word_bits * word_bits..end by word_bits {
      in_range = lowest_bits(end - column) & ~lowest_bits(from - column)
      count += (grid.word_with(bitmap, Tile { row, column }) & in_range).count_ones()
    }
  }

  count
}

// Returns a word's bits that are numbered below `end`.
fn lowest_bits(end: Int) -> u64 {
  if end <= 0 { 0 } else if end < word_bits { (u64(1) << end) - 1 } else { u64.max_value() }
}
