// The four moves, each made in one row of a strip. flood_visits.stet says what their claims mean.
part of flood

// Enters the tiles that are `arriving` in a row, walks along their ledges, and leaves in `arriving`
// the tiles that the move comes to in the next row.
inline fn Terrain.visit(
  self,
  move: Move,
  row: Row,
  edit reached: [u64],
  edit arriving: Block,
  edit jumpers: Jumpers,
) -> Visit {
  proved require jumpers.height == @jump_height
  proved require can_visit(@course(), move, row, state_in(move, reached, arriving, jumpers))
  claim is_visit(
    @course(),
    move,
    row,
    state_in(move, old reached, old arriving, old jumpers),
    state_in(move, reached, arriving, jumpers),
    result,
  )
  claim if move is :fall { jumpers == old jumpers }

  match (@way, move) {
    (:forward, :fall) => @fall(row, edit reached, edit arriving)
    (:forward, :jump) => @jump(row, edit reached, edit arriving, edit jumpers)
    (:backward, :fall) => @undo_fall(row, edit reached, edit arriving)
    (:backward, :jump) => @undo_jump(row, edit reached, edit arriving, edit jumpers)
  }
}

// Returns the row's open tiles, and those of them that are ledge.
inline fn Terrain.tiles(self, row: Row) -> (Block, Block) {
  proved require has_row(@course(), row)
  claim every tile in 0..strip_width {
    result.0.has(tile) == @course().world.is_open(row.spot(tile))
  }

  claim are_ledges(@course(), row, result.1)

  open = row.load(@open).within(row.inside)
  (open, open.within(row.load(@solid, 1)))
}

// Returns the ledges that the players stand on.
inline fn Terrain.along_ledges(self, row: Row, ledges: Block, players: Block) -> Block {
  proved require are_ledges(@course(), row, ledges)
  proved require every tile in 0..strip_width {
    if players.has(tile) and ledges.has(tile) { @course().is_due(row.spot(tile)) }
  }

  claim are_due(@course(), row, result)
  claim every tile in 0..strip_width {
    result.has(tile)
      == (ledges.has(tile) and (players.has(tile) or result.has(tile - 1) or result.has(tile + 1)))
  }

  found = ledge.flood(ledges, players)
  prove every tile in 0..strip_width {
    every from in 0..strip_width {
      if players.has(from) and ledge.is_unbroken(ledges, from, tile) {
        @course().is_due(row.spot(tile))
      }
    }
  } by {
    if players.has(from) and ledge.is_unbroken(ledges, from, tile) {
      spreads_along(@course(), row, ledges, from, tile)
    }
  }

  proof ledge.is_whole(found, ledges, players)
  found
}

// Adds the ledges that the players stand on, and the tiles that they can step off into.
inline fn Terrain.walked(self, row: Row, players: Block, open: Block, ledges: Block) -> Block {
  proved require @way is :forward
    and are_ledges(@course(), row, ledges)
    and are_due(@course(), row, players)
  proved require every tile in 0..strip_width {
    open.has(tile) == @course().world.is_open(row.spot(tile))
  }

  claim are_due(@course(), row, result)
  claim every tile in 0..strip_width {
    (if players.has(tile) {
      result.has(tile)
    } else if result.has(tile) {
      open.has(tile)
    } else {
      true
    })
      and if result.has(tile) and ledges.has(tile) {
        (if open.has(tile - 1) { result.has(tile - 1) })
          and (if open.has(tile + 1) { result.has(tile + 1) })
      }
  }

  proof spreads_sideways(@course(), row)
  players.union(@along_ledges(row, ledges, players).widened().within(open))
}

inline fn Terrain.fall(self, row: Row, edit reached: [u64], edit arriving: Block) -> Visit {
  proved require @way is :forward and can_visit(@course(), :fall, row, falling(reached, arriving))
  claim is_visit(
    @course(),
    :fall,
    row,
    falling(old reached, old arriving),
    falling(reached, arriving),
    result,
  )

  (open, ledges) = @tiles(row)
  before = row.load(reached)
  var players = before.union(arriving).within(open), has_landed = false
  if row.is_unwalked or not arriving.within(ledges).is_empty() {
    players = @walked(row, players, open, ledges)
    has_landed = not players.within(ledges).outside(before).is_empty()
  }

  row.add(players, edit reached)
  below = row.load(@open, 1).within(row.inside)
  unreached = below.outside(row.load(reached, 1))
  arriving = players.outside(ledges).within(below).widened().within(unreached)
  done = Visit { ..Visit.of(players.outside(before), arriving), needs_other_move: has_landed }
  spec change = Change {
    course: @course(),
    move: :fall,
    row,
    before: falling(old reached, old arriving),
    after: falling(reached, arriving),
    done,
  }

  prove has_only_due(@course(), reached)
  prove change.is_reported()
  prove change.walks_all()
  proof carries(change, players.outside(ledges), below, unreached)
  proof stays_on_map(change, arriving)
  done
}

inline fn Terrain.jump(
  self,
  row: Row,
  edit reached: [u64],
  edit arriving: Block,
  edit jumpers: Jumpers,
) -> Visit {
  proved require jumpers.height == @jump_height
  proved require @way is :forward
    and can_visit(@course(), :jump, row, jumping(reached, arriving, jumpers))
  claim is_visit(
    @course(),
    :jump,
    row,
    jumping(old reached, old arriving, old jumpers),
    jumping(reached, arriving, jumpers),
    result,
  )

  (open, ledges) = @tiles(row)
  before = row.load(reached)
  var players = before.union(arriving).within(open)
  if not arriving.within(ledges).outside(before).is_empty() {
    players = @walked(row, players, open, ledges)
  }

  row.add(players, edit reached)
  fresh = players.outside(before)
  ready = (if row.is_pending { players } else { fresh }).within(ledges)
  leaving = jumpers.launch(row, ready)
  spec logged = jumpers.log()
  above = row.load(@open, -1).within(row.inside)

  // A jump needn't be followed onto a ledge that's reached, since a whole one is made from there.
  passable = above.outside(row.load(reached, -1).within(row.load(@solid)))
  @fly_on(edit arriving, edit jumpers, leaving, from: above, into: passable)
  done = Visit.of(fresh, arriving)
  spec change = Change {
    course: @course(),
    move: :jump,
    row,
    before: jumping(old reached, old arriving, old jumpers),
    after: jumping(reached, arriving, jumpers),
    done,
  }

  prove has_only_due(@course(), reached)
  prove change.is_reported()
  prove change.walks_all()
  prove every tile in 0..strip_width {
    if arriving.has(tile) { above.has(tile) }
  } by {
    prove Flyers { arriving, jumpers }.has(tile, 0) == arriving.has(tile)
  }

  prove every tile in 0..strip_width {
    above.has(tile) == @course().world.is_open(change.ahead(tile))
      and passable.has(tile) == (above.has(tile) and not change.can_drop(tile))
  }

  proof launches_once(change, ready, leaving, (old jumpers).log(), logged)
  proof carries(change, leaving, above, passable)
  proof stays_on_map(change, arriving)
  done
}

// Takes the jumpers and those who are `leaving` into the next row. They have to be `from` before
// they drift, and `into` after.
inline fn Terrain.fly_on(
  self,
  edit arriving: Block,
  edit jumpers: Jumpers,
  leaving: Block,
  from: Block,
  into: Block,
) {
  proved require jumpers.height == @jump_height
  claim Flyers { arriving, jumpers }.come_from(old jumpers, leaving, from, into, @jump_height)
  claim Flyers { arriving, jumpers }.are_nested(@jump_height)
  claim jumpers.log() == (old jumpers).log()

  proof can_stop_sooner(jumpers)
  arriving = jumpers.fly_on(Step { leaving, from, into })
}

inline fn Terrain.undo_fall(self, row: Row, edit reached: [u64], edit arriving: Block) -> Visit {
  proved require @way is :backward and can_visit(@course(), :fall, row, falling(reached, arriving))
  claim is_visit(
    @course(),
    :fall,
    row,
    falling(old reached, old arriving),
    falling(reached, arriving),
    result,
  )

  (open, ledges) = @tiles(row)
  before = row.load(reached)
  var players = before.union(arriving).within(open)
  var beside = players.widened().within(open)
  if not beside.within(ledges).outside(players).is_empty() {
    proof spreads_sideways(@course(), row)
    prove are_due(@course(), row, players)
    prove every tile in 0..strip_width {
      if beside.has(tile) and ledges.has(tile) { @course().is_due(row.spot(tile)) }
    } by {
      prove if players.has(tile - 1) and ledges.has(tile) {
        @course().walks(row.spot(tile - 1), row.spot(tile))
      }

      prove if players.has(tile + 1) and ledges.has(tile) {
        @course().walks(row.spot(tile + 1), row.spot(tile))
      }
    }

    players = players.union(@along_ledges(row, ledges, beside))
    beside = players.widened().within(open)
  }

  prove every tile in 0..strip_width {
    beside.has(tile)
      == (open.has(tile) and (players.has(tile - 1) or players.has(tile) or players.has(tile + 1)))
  }

  prove every tile in 0..strip_width {
    if beside.has(tile) and ledges.has(tile) { players.has(tile) }
  }

  row.add(players, edit reached)
  prove every tile in 0..strip_width {
    @course().world.has(reached, row.spot(tile)) == players.has(tile)
  }

  // Nobody falls into a platform from above.
  ruled_out = row.load(@solid).union(row.load(reached, -1))
  passable = row.load(@open, -1).within(open).outside(ruled_out)
  arriving = beside.within(passable)
  done = Visit.of(players.outside(before), arriving)
  spec change = Change {
    course: @course(),
    move: :fall,
    row,
    before: falling(old reached, old arriving),
    after: falling(reached, arriving),
    done,
  }

  prove has_only_due(@course(), reached)
  prove change.is_reported()
  prove change.walks_all()

  prove every tile in 0..strip_width {
    passable.has(tile)
      == (@course().world.is_open(change.ahead(tile))
        and @course().world.is_open(row.spot(tile))
        and not @course().world.is_standing(change.ahead(tile))
        and not change.has(change.ahead(tile)))
  }

  proof carries(change, players, Block.full(), passable)
  proof stays_on_map(change, arriving)
  done
}

inline fn Terrain.undo_jump(
  self,
  row: Row,
  edit reached: [u64],
  edit arriving: Block,
  edit jumpers: Jumpers,
) -> Visit {
  proved require jumpers.height == @jump_height
  proved require @way is :backward
    and can_visit(@course(), :jump, row, jumping(reached, arriving, jumpers))
  claim is_visit(
    @course(),
    :jump,
    row,
    jumping(old reached, old arriving, old jumpers),
    jumping(reached, arriving, jumpers),
    result,
  )

  (open, ledges) = @tiles(row)
  before = row.load(reached)
  var fresh = arriving.within(ledges)
  if not fresh.is_empty() {
    fresh = @along_ledges(row, ledges, fresh).outside(before)
    row.add(fresh, edit reached)
  }

  // A jump needn't be followed through a tile that's reached, since a whole one is undone from it.
  ready = if row.is_pending { before.within(open).union(fresh) } else { fresh }
  leaving = jumpers.launch(row, ready)
  spec logged = jumpers.log()
  passable = row.load(@open, 1).within(open).outside(row.load(reached, 1))
  @fly_on(edit arriving, edit jumpers, leaving, from: Block.full(), into: passable)
  done = Visit.of(fresh, arriving)
  spec change = Change {
    course: @course(),
    move: :jump,
    row,
    before: jumping(old reached, old arriving, old jumpers),
    after: jumping(reached, arriving, jumpers),
    done,
  }

  prove has_only_due(@course(), reached)
  prove change.is_reported()
  prove change.lands_all()
  prove change.walks_all()
  prove every tile in 0..strip_width {
    if passable.has(tile) { @course().world.is_open(change.ahead(tile)) }
  }

  prove every tile in 0..strip_width {
    if arriving.has(tile) { passable.has(tile) }
  } by {
    prove Flyers { arriving, jumpers }.has(tile, 0) == arriving.has(tile)
  }

  proof launches_once(change, ready, leaving, (old jumpers).log(), logged)
  proof carries(change, leaving, Block.full(), passable)
  proof stays_on_map(change, arriving)
  done
}
