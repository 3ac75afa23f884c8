// What a visit to one row does. All four moves are proved to meet the same description.
part of flood

const strip_width = word_bits * block.size

spec fn Terrain.course(self) -> Course {
  world = rules.World { grid: @grid, open: @open, solid: @solid, jump_height: @jump_height }
  Course { world, way: @way, seeds: @seeds }
}

// Those who are in midair, about to enter a row.
spec data Flyers { arriving: Block, jumpers: Jumpers? }

// Someone at this tile flies on for just that many rows.
spec fn Flyers.has(self, tile: Int, rows: Int) -> Bool {
  if rows == 0 { @arriving.has(tile) } else { @jumpers is some(all) and all.has(tile, rows) }
}

// Nobody flies too far, and anyone could stop sooner. So if nobody's arriving, there's nobody at
// all.
spec fn Flyers.are_nested(self, longest: Int) -> Bool {
  every tile in 0..strip_width {
    every rows in 0..=word_bits {
      if @has(tile, rows) {
        rows < longest and every fewer in 0..rows { @has(tile, fewer) }
      }
    }
  }
}

spec data State { reached: List<u64>, flyers: Flyers }

spec fn State.log(self) -> JumpLog {
  if @flyers.jumpers is some(jumpers) { jumpers.log() } else { jump_log.blank() }
}

spec fn falling(reached: [u64], arriving: Block) -> State {
  State { reached, flyers: Flyers { arriving, jumpers: none } }
}

spec fn jumping(reached: [u64], arriving: Block, jumpers: Jumpers) -> State {
  State { reached, flyers: Flyers { arriving, jumpers } }
}

spec fn state_in(move: Move, reached: [u64], arriving: Block, jumpers: Jumpers) -> State {
  if move is :fall { falling(reached, arriving) } else { jumping(reached, arriving, jumpers) }
}

spec fn are_empty(jumpers: Jumpers) -> Bool {
  Flyers { arriving: Block.empty(), jumpers }.are_nested(0)
}

spec fn has_row(course: Course, row: Row) -> Bool {
  row.is_placed() and row.stride == course.world.grid.stride()
}

spec fn has_only_due(course: Course, reached: [u64]) -> Bool {
  every spot: Spot {
    if course.world.has(reached, spot) { course.world.is_open(spot) and course.is_due(spot) }
  }
}

spec fn are_due(course: Course, row: Row, tiles: Block) -> Bool {
  every tile in 0..strip_width {
    if tiles.has(tile) { course.is_due(row.spot(tile)) }
  }
}

spec fn can_visit(course: Course, move: Move, row: Row, state: State) -> Bool {
  has_row(course, row)
    and course.world.grid.holds(course.world.open)
    and has_only_due(course, state.reached)
    and state.flyers.are_nested(course.longest(move))
    and every tile in 0..strip_width {
      if state.flyers.arriving.has(tile) and course.lands(move, row.spot(tile)) {
        course.is_due(row.spot(tile))
      }
    }
}

spec data Change { course: Course, move: Move, row: Row, before: State, after: State, done: Visit }

spec fn Change.had(self, spot: Spot) -> Bool { @course.world.has(@before.reached, spot) }
spec fn Change.has(self, spot: Spot) -> Bool { @course.world.has(@after.reached, spot) }

// It only adds tiles to its own row, and says what work those make.
spec fn Change.is_reported(self) -> Bool {
  every spot: Spot {
    if @had(spot) {
      @has(spot)
    } else if @has(spot) {
      spot.row == @row.number
        and is_in_strip(@row.strip, spot.column)
        and has_bit(@done.changed, (spot.column - left_of(@row.strip)) / word_bits)
        and if @course.launches(@move.other(), spot) { @done.needs_other_move }
    } else {
      true
    }
  }
}

spec fn Change.lands_all(self) -> Bool {
  every tile in 0..strip_width {
    if @before.flyers.arriving.has(tile) and @course.lands(@move, @row.spot(tile)) {
      @has(@row.spot(tile))
    }
  }
}

spec fn Change.walks_all(self) -> Bool {
  every tile in 0..strip_width {
    every next in 0..strip_width {
      from = @row.spot(tile)
      is_owed = not @had(from) or (@move is :fall and @row.is_unwalked)
      if @has(from) and is_owed and @course.walks(from, @row.spot(next)) { @has(@row.spot(next)) }
    }
  }
}

spec fn Change.ahead(self, tile: Int) -> Spot { @course.next(@move, @row.spot(tile), 0) }

// The log says that this tile has been jumped from already.
spec fn Change.skips(self, spot: Spot) -> Bool {
  @move is :jump and @before.log().has(@row.strip, spot)
}

// The move may not have been made from this tile of the row yet.
spec fn Change.owes_move(self, spot: Spot) -> Bool {
  (not @had(spot) or @row.is_pending) and not @skips(spot)
}

// The log only gains tiles that the visit has to jump from.
spec fn Change.logs_no_more(self) -> Bool {
  every strip: Int {
    every spot: Spot {
      if @after.log().has(strip, spot) and not @before.log().has(strip, spot) {
        strip == @row.strip
          and spot.row == @row.number
          and is_in_strip(strip, spot.column)
          and @has(spot)
          and @owes_move(spot)
      }
    }
  }
}

// A flight can be dropped at a reached tile if it ends there, or if another is launched from there.
spec fn stops_if_reached(course: Course, move: Move, spot: Spot) -> Bool {
  move is :fall or course.way is :backward or course.world.is_standing(spot)
}

spec fn Change.can_drop(self, next: Int) -> Bool {
  stops_if_reached(@course, @move, @ahead(next)) and @has(@ahead(next))
}

// Everyone who flies on, and everyone who's launched, gets to the next row.
spec fn Change.carries_all(self) -> Bool {
  every tile in 0..strip_width {
    every next in 0..strip_width {
      every rows in 0..@course.longest(@move) {
        from = @row.spot(tile)
        is_launched = @has(from) and @course.launches(@move, from) and @owes_move(from)
        if @course.steps(@move, from, @ahead(next))
            and (is_launched or @before.flyers.has(tile, rows + 1)) {
          @after.flyers.has(next, rows) or @can_drop(next)
        }
      }
    }
  }
}

spec fn Change.brings(self, tile: Int, next: Int, rows: Int) -> Bool {
  from = @row.spot(tile)
  @course.steps(@move, from, @ahead(next))
    and ((@has(from) and @course.launches(@move, from)) or @before.flyers.has(tile, rows + 1))
}

// Nobody else does.
spec fn Change.carries_no_more(self) -> Bool {
  every next in 0..strip_width {
    every rows in 0..=word_bits {
      if @after.flyers.has(next, rows) {
        @done.goes_on
          and (@brings(next - 1, next, rows)
            or @brings(next, next, rows)
            or @brings(next + 1, next, rows))
      }
    }
  }
}

spec fn Change.is_visit(self) -> Bool {
  has_only_due(@course, @after.reached)
    and @is_reported()
    and @lands_all()
    and @walks_all()
    and @carries_all()
    and @carries_no_more()
    and @logs_no_more()
    and @after.flyers.are_nested(@course.longest(@move))
    and if @done.goes_on { 0 <= @ahead(0).row < @course.world.grid.height }
}

spec fn is_visit(
  course: Course,
  move: Move,
  row: Row,
  before: State,
  after: State,
  done: Visit,
) -> Bool {
  Change { course, move, row, before, after, done }.is_visit()
}

spec fn are_ledges(course: Course, row: Row, ledges: Block) -> Bool {
  every tile in 0..strip_width { ledges.has(tile) == course.world.is_standing(row.spot(tile)) }
}

proof fn spreads_along(course: Course, row: Row, ledges: Block, from: Int, to: Int) {
  require are_ledges(course, row, ledges),
    ledge.is_unbroken(ledges, from, to),
    course.is_due(row.spot(from))
  claim course.is_due(row.spot(to))
  decreases (to - from).abs()

  if from != to {
    next = if from < to { from + 1 } else { from - 1 }
    spreads(course, row.spot(from), row.spot(next))
    spreads_along(course, row, ledges, next, to)
  }
}

// One step of a walk keeps to the tiles that are due.
proof fn spreads_sideways(course: Course, row: Row) {
  claim every tile in 0..strip_width {
    every next in 0..strip_width {
      if course.is_due(row.spot(tile)) and course.walks(row.spot(tile), row.spot(next)) {
        course.is_due(row.spot(next))
      }
    }
  } by {
    if course.is_due(row.spot(tile)) and course.walks(row.spot(tile), row.spot(next)) {
      spreads(course, row.spot(tile), row.spot(next))
    }
  }
}

spec fn sets_off(jumpers: Jumpers?, leaving: Block, from: Block, tile: Int, rows: Int) -> Bool {
  from.has(tile) and (leaving.has(tile) or (jumpers is some(all) and all.has(tile, rows + 1)))
}

spec fn drifts_to(jumpers: Jumpers?, leaving: Block, from: Block, tile: Int, rows: Int) -> Bool {
  sets_off(jumpers, leaving, from, tile - 1, rows)
    or sets_off(jumpers, leaving, from, tile, rows)
    or sets_off(jumpers, leaving, from, tile + 1, rows)
}

// Those who are `leaving` are just the ones who are launched, or have been before.
spec fn Change.is_launch(self, leaving: Block) -> Bool {
  every tile in 0..strip_width {
    from = @row.spot(tile)
    can_launch = @has(from) and @course.launches(@move, from)
    if leaving.has(tile) { can_launch } else { not can_launch or not @owes_move(from) }
  }
}

// Those who are `ready` can be launched, and the visit is told of them or has just reached them.
spec fn Change.has_ready(self, ready: Block) -> Bool {
  every tile in 0..strip_width {
    from = @row.spot(tile)
    ready.has(tile)
      == (@has(from) and @course.launches(@move, from) and (not @had(from) or @row.is_pending))
  }
}

proof fn launches_once(
  change: Change,
  ready: Block,
  leaving: Block,
  before: JumpLog,
  after: JumpLog,
) {
  require change.move is :jump, change.has_ready(ready)
  require after.has_launched(before, change.row, ready, leaving)
  require change.before.log() == before, change.after.log() == after
  claim change.is_launch(leaving) and change.logs_no_more()
}

// The two masks let through the steps that are allowed, other than those that can be dropped.
spec fn Change.is_gate(self, from: Block, into: Block) -> Bool {
  every tile in 0..strip_width {
    every next in 0..strip_width {
      steps = @course.steps(@move, @row.spot(tile), @ahead(next))
      if from.has(tile) and into.has(next) {
        steps == (-1 <= next - tile <= 1)
      } else {
        not steps or @can_drop(next)
      }
    }
  }
}

spec fn Flyers.come_from(
  self,
  jumpers: Jumpers?,
  leaving: Block,
  from: Block,
  into: Block,
  longest: Int,
) -> Bool {
  every tile in 0..strip_width {
    every rows in 0..=word_bits {
      @has(tile, rows)
        == (rows < longest and into.has(tile) and drifts_to(jumpers, leaving, from, tile, rows))
    }
  }
}

proof fn carries(change: Change, leaving: Block, from: Block, into: Block) {
  spec longest = change.course.longest(change.move)

  require change.is_launch(leaving), change.is_gate(from, into), longest <= word_bits
  require change.after.flyers.come_from(change.before.flyers.jumpers, leaving, from, into, longest)
  require change.after.flyers.are_nested(longest)
  require every tile in 0..strip_width {
    if change.after.flyers.arriving.has(tile) { change.done.goes_on }
  }

  claim change.carries_all()
  claim change.carries_no_more()

  prove every next in 0..strip_width {
    every rows in 0..=word_bits {
      if change.after.flyers.has(next, rows) { change.done.goes_on }
    }
  }
}

// Whoever goes on has an open tile to go into, so they stay on the map.
proof fn stays_on_map(change: Change, going_on: Block) {
  spec world = change.course.world

  require world.grid.holds(world.open)
  require every tile in 0..strip_width {
    if going_on.has(tile) { world.is_open(change.ahead(tile)) }
  }

  claim if (any tile in 0..strip_width { going_on.has(tile) }) {
    0 <= change.ahead(0).row < world.grid.height
  }
}
