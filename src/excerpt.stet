// Narrows a level's findings to a range of its columns.
import ./findings { Findings, KeyFindings }
import ./grid { Grid, Stretch, Tile, word_bits }
import ./level { Level }
import ./locks { KeySet }
import ./range { Range }

// The result is only for the report's lines and counts. It's `whole` that says if the level passes.
pub fn of(whole: Findings, level: Level, range: Range) -> Findings {
  Findings {
    grid: whole.grid,
    start: whole.start,
    reaches_exit: whole.reaches_exit,
    gem_count: count_tiles(level.grid, level.gems, range),
    unreachable_gems: whole.unreachable_gems.filter(gem => range.has(gem)),
    traps: whole.traps.filter(trap => range.meets(trap)),
    keys: whole.keys.map(keys => Box.of(KeyFindings {
      count: count_tiles(level.grid, level.locks.keys(level.grid), range),
      unreachable: keys.unreachable.filter(key => range.has(key.tile)),
      holdings: holdings_in(whole.traps, keys.holdings, range),
    })),
  }
}

fn holdings_in(traps: [Stretch], holdings: [KeySet], range: Range) -> List<KeySet> {
  var kept = List<KeySet>()
  for at, trap in traps {
    if range.meets(trap) { kept.push(holdings[at]) }
  }

  kept
}

fn count_tiles(grid: Grid, bitmap: [u64], range: Range) -> Int {
  (from, end) = range.clipped(grid.width)
  var count = 0
  for row in 0..grid.height {
    for column in from / word_bits * word_bits..end by word_bits {
      in_range = lowest_bits(end - column) & ~lowest_bits(from - column)
      count += (grid.word_with(bitmap, Tile { row, column }) & in_range).count_ones()
    }
  }

  count
}

// Returns a word's bits that are numbered below `end`.
fn lowest_bits(end: Int) -> u64 {
  if end <= 0 { 0 } else if end < word_bits { (u64(1) << end) - 1 } else { u64.max_value() }
}
