// Words a level's findings. Places are given as FILE:LINE:COLUMN, so that an editor can go to them.
import ./findings { Findings }
import ./grid { Tile }
import ./level { Level }

pub fn place(file: Str, first_line: Int, tile: Tile) -> Text {
  "{file}:{first_line + tile.row}:{tile.column + 1}"
}

// Returns a line for each problem, and then one with the verdict.
pub fn describe(file: Str, level: Level, findings: Findings) -> Text {
  var text = ""
  if not findings.reaches_exit {
    text.add(
      "{place(file, level.first_line, level.start)}: no exit can be reached from the start\n"
    )
  }

  lost_gems = level.grid.tiles(findings.unreachable_gems)
  for gem in lost_gems {
    text.add("{place(file, level.first_line, gem)}: unreachable gem\n")
  }

  traps = stretches(level.grid.tiles(findings.traps))
  for trap in traps {
    width = trap.width.with_noun("tile", "tiles")
    text.add("{place(file, level.first_line, trap.first)}: trap, {width} wide\n")
  }

  verdict = if findings.passes() { "ok" } else { "FAILED" }
  gem_count = level.gems.sum(word => word.count_ones())
  text.add("{file}:{level.first_line}: {verdict}: {level.grid.width} x {level.grid.height}, ")
  text.add(
    "{(gem_count - lost_gems.size).with_commas()} of {gem_count.with_noun("gem", "gems")} reachable, "
  )
  text.add("{traps.size.with_noun("trap", "traps")}\n")
  text
}

// Tiles that are side by side in a row.
type Stretch { first: Tile, width: Int }

// Groups tiles that are in reading order.
fn stretches(tiles: [Tile]) -> List<Stretch> {
  var found = List<Stretch>()
  for tile in tiles {
    if edit found.last() is some(last) and last.next_tile() == tile {
      last.width += 1
    } else {
      found.push(Stretch { first: tile, width: 1 })
    }
  }

  found
}

fn Stretch.next_tile(self) -> Tile { Tile { ..@first, column: @first.column + @width } }
