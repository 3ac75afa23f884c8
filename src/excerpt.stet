// Narrows a level's findings to a range of its columns.
import ./findings { Findings, Key, KeyFindings }
import ./grid { Grid, Spot, Stretch, Tile, is_listed, word_bits }
import ./level { Level }
import ./locks { KeySet }
import ./range { Range }

// `part` lists just those of the whole level's problems that are in the range, and lists them
// unchanged. It leaves the counts and the order out.
pub spec fn is_excerpt(part: Findings, whole: Findings, range: Range) -> Bool {
  part.start == whole.start
    and part.reaches_exit == whole.reaches_exit
    and (every spot: Spot {
      is_listed(part.unreachable_gems, spot)
        == (is_listed(whole.unreachable_gems, spot) and range.covers(spot))
    })
    and (every trap: Stretch {
      part.traps.has(trap) == (whole.traps.has(trap) and range.covers_part_of(trap))
    })
    and match whole.keys {
      some(all_keys) => part.keys is some(keys)
        and (every key: Key {
          keys.unreachable.has(key)
            == (all_keys.unreachable.has(key) and range.covers(key.tile.spot()))
        })
        and hold_the_same(part.traps, keys.holdings, whole.traps, all_keys.holdings)
      none => part.keys is none
    }
}

// Each trap has the keys that it has among all the traps.
spec fn hold_the_same(
  traps: [Stretch],
  holdings: [KeySet],
  all_traps: [Stretch],
  all_holdings: [KeySet],
) -> Bool {
  holdings.size == traps.size and every at in 0..traps.size {
    any k in 0..min(all_traps.size, all_holdings.size) {
      all_traps[k] == traps[at] and all_holdings[k] == holdings[at]
    }
  }
}

// The result is only for the report's lines and counts. It's `whole` that says if the level passes.
pub fn of(whole: Findings, level: Level, range: Range) -> Findings {
  proved require every trap in whole.traps { trap.width > 0 }
  claim is_excerpt(result, whole, range)

  Findings {
    grid: whole.grid,
    start: whole.start,
    reaches_exit: whole.reaches_exit,
    gem_count: count_tiles(level.grid, level.gems, range),
    unreachable_gems: whole.unreachable_gems.filter(gem => range.has(gem)),
    traps: whole.traps.filter(trap => range.meets(trap)),
    keys: whole.keys.map(keys => Box.of(KeyFindings {
      count: count_tiles(level.grid, level.locks.keys(level.grid), range),
      unreachable: keys.unreachable.filter(key => range.has(key.tile)),
      holdings: holdings_in(whole.traps, keys.holdings, range),
    })),
  }
}

fn holdings_in(traps: [Stretch], holdings: [KeySet], range: Range) -> List<KeySet> {
  claim hold_the_same(traps.filter(trap => range.meets(trap)), result, traps, holdings)

  var kept = List<KeySet>()
  for at, trap in traps {
    invariant hold_the_same(traps[..at].filter(each => range.meets(each)), kept, traps, holdings)

    if range.meets(trap) { kept.push(holdings[at]) }
  }

  kept
}

fn count_tiles(grid: Grid, bitmap: [u64], range: Range) -> Int {
  (from, end) = range.clipped(grid.width)
  var count = 0
  for row in 0..grid.height {
    for column in from / word_bits * word_bits..end by word_bits {
      in_range = lowest_bits(end - column) & ~lowest_bits(from - column)
      count += (grid.word_with(bitmap, Tile { row, column }) & in_range).count_ones()
    }
  }

  count
}

// Returns a word's bits that are numbered below `end`.
fn lowest_bits(end: Int) -> u64 {
  if end <= 0 { 0 } else if end < word_bits { (u64(1) << end) - 1 } else { u64.max_value() }
}
