// The rules of movement, a tile at a time, while the player's keys stay the same. key_rules.stet
// has the whole rules. The floods are proved against these, so they mustn't use the floods' code.
// Nothing here is compiled.
part rules_proofs

import ./grid { Grid, Spot, has_tile }
import ./level { Level, has_exit }

pub spec data World { grid: Grid, open: List<u64>, solid: List<u64>, jump_height: Int }

pub spec fn world_of(level: Level, jump_height: Int) -> World {
  World { grid: level.grid, open: level.open, solid: level.solid, jump_height }
}

pub spec fn World.has(self, bitmap: [u64], spot: Spot) -> Bool {
  has_tile(bitmap, @grid.stride(), spot)
}

pub spec fn World.is_open(self, spot: Spot) -> Bool { @has(@open, spot) }

pub spec fn World.is_standing(self, spot: Spot) -> Bool {
  @is_open(spot) and @has(@solid, spot.moved(1, 0))
}

// `to` is that many rows below `from`, and at most one column to its side.
pub spec fn is_drift(from: Spot, to: Spot, rows_down: Int) -> Bool {
  to.row == from.row + rows_down and -1 <= to.column - from.column <= 1
}

// A jumping player rises a row, and then may drift.
pub spec fn World.rises(self, from: Spot, to: Spot) -> Bool {
  is_drift(from, to, -1) and @is_open(from.moved(-1, 0)) and @is_open(to)
}

pub spec fn World.can_rise(self, from: Spot, to: Spot, rows: Int) -> Bool {
  claim if result and rows >= 0 { to.row == from.row - rows }
  decreases rows

  if rows <= 0 { return from == to }
  any drift in -1..=1 {
    @rises(from, from.moved(-1, drift)) and @can_rise(from.moved(-1, drift), to, rows - 1)
  }
}

// One step of a walk, one row of a fall, or a jump that stops at any row.
pub spec fn World.is_move(self, from: Spot, to: Spot) -> Bool {
  opaque

  rows_up = from.row - to.row
  is_walk = to == from.moved(0, -1) or to == from.moved(0, 1)
  is_jump = 1 <= rows_up <= @jump_height and @can_rise(from, to, rows_up)
  is_fall = @is_open(from.moved(1, 0)) and is_drift(from, to, 1)
  @is_open(from) and @is_open(to) and if @is_standing(from) { is_walk or is_jump } else { is_fall }
}

pub spec data Route { spots: List<Spot> }

pub spec fn World.is_route(self, spots: [Spot], from: Spot, to: Spot) -> Bool {
  spots.size > 0
    and spots[0] == from
    and spots[spots.size - 1] == to
    and every at in 1..spots.size { @is_move(spots[at - 1], spots[at]) }
}

// Some number of moves lead from one tile to the other.
pub spec fn World.can_get(self, from: Spot, to: Spot) -> Bool {
  opaque

  any route: Route { @is_route(route.spots, from, to) }
}

pub spec fn is_reachable(level: Level, jump_height: Int, spot: Spot) -> Bool {
  world_of(level, jump_height).can_get(level.start.spot(), spot)
}

pub spec fn can_escape(level: Level, jump_height: Int, spot: Spot) -> Bool {
  any exit: Spot {
    has_exit(level.exits, exit) and world_of(level, jump_height).can_get(spot, exit)
  }
}

pub spec fn is_trap(level: Level, jump_height: Int, spot: Spot) -> Bool {
  is_reachable(level, jump_height, spot)
    and world_of(level, jump_height).is_standing(spot)
    and not can_escape(level, jump_height, spot)
}
