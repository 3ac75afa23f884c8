// A well-formed level, as bitmaps. draft.stet makes one from its text.
import ./grid { Bitmap, Grid, Spot, Tile, Word, has_tile, is_in_word }
import ./locks { Locks, no_lock }

pub type Level {
  pub readonly grid: Grid,
  pub readonly start: Tile,
  pub readonly open: Bitmap,   // The player can be in these tiles, which are all but the walls.
  pub readonly solid: Bitmap,  // These can be stood on: walls, platforms and the bottom border.
  pub readonly gems: Bitmap,
  pub readonly exits: List<Word>,
  pub readonly locks: Locks,  // In `open` and `solid`, keys and doors count as air.
}
  claim Parts {
    grid: @grid,
    start: @start,
    open: @open,
    solid: @solid,
    gems: @gems,
    exits: @exits,
    locks: @locks,
  }.fit_together()

Level is Equal

// A level's fields, which can be edited before it's made, and reused once it's done with.
pub data Parts {
  grid: Grid,
  start: Tile,
  open: Bitmap,
  solid: Bitmap,
  gems: Bitmap,
  exits: List<Word>,
  locks: Locks,
}

pub fn Level.of(take parts: Parts) -> Level {
  proved require parts.fit_together()

  Parts { grid, start, open, solid, gems, exits, locks } = take parts
  Level { grid, start, open, solid, gems, exits, locks }
}

pub fn Level.into_parts(take self) -> Parts {
  Level { grid, start, open, solid, gems, exits, locks } = take self
  Parts { grid, start, open, solid, gems, exits, locks }
}

pub spec fn Parts.fit_together(self) -> Bool {
  stride = @grid.stride()
  @open.size == @grid.bitmap_size()
    and @solid.size == @open.size
    and @gems.size == @open.size
    and is_enclosed(@grid, @open, @solid)
    and has_tile(@open, stride, @start.spot())
    and (every spot: Spot {
      if has_tile(@gems, stride, spot) { has_tile(@open, stride, spot) }
    })
    and (every word in @exits { word.is_in(@grid.width, @grid.height) })
    and @locks.at(@grid, @start.spot()) == no_lock()
    and every spot: Spot {
      if @locks.at(@grid, spot).is_key { has_tile(@open, stride, spot) }
    }
}

// The open tiles are all on the map, and there's always somewhere to fall to or something to stand
// on.
pub spec fn is_enclosed(grid: Grid, open: [u64], solid: [u64]) -> Bool {
  every spot: Spot {
    if has_tile(open, grid.stride(), spot) {
      0 <= spot.row < grid.height
        and (has_tile(solid, grid.stride(), spot.moved(1, 0))
          or has_tile(open, grid.stride(), spot.moved(1, 0)))
    }
  }
}

pub spec fn has_exit(exits: [Word], spot: Spot) -> Bool {
  any word in exits { is_in_word(word, spot) }
}
