// Why a flood that has nothing left on its agenda has found just the tiles that are due.
//
// The invariant is that every reached tile has been moved on from, within each strip that it's in,
// unless its row is pending there. A flight that's still in midair counts as made.
part of flood

// Those who are about to enter a row.
spec data Front { strip: Int, move: Move, row: Int, flyers: Flyers }

spec fn Front.has(self, spot: Spot, rows: Int) -> Bool {
  spot.row == @row and @flyers.has(spot.column - left_of(@strip), rows)
}

spec fn Front.is_empty(self) -> Bool { @flyers.are_nested(0) }

// Between sweeps, there's no front.
spec data Progress { course: Course, reached: List<u64>, front: Front? }

spec fn Progress.has(self, spot: Spot) -> Bool { @course.world.has(@reached, spot) }

// Every flight of that many rows from the tile, within the strip, has landed or is under way.
spec fn Progress.has_flown(self, strip: Int, move: Move, spot: Spot, rows: Int) -> Bool {
  decreases rows

  if @front is some(front)
      and front.strip == strip
      and front.move == move
      and front.has(spot, rows) {
    return true
  }

  if rows <= 0 { return @has(spot) or not @course.lands(move, spot) }
  every drift in -1..=1 {
    next = @course.next(move, spot, drift)
    if @course.steps(move, spot, next) and is_in_strip(strip, next.column) {
      (stops_if_reached(@course, move, next) and @has(next))
        or @has_flown(strip, move, next, rows - 1)
    }
  }
}

spec fn Progress.has_done(self, chore: Chore, spot: Spot) -> Bool {
  opaque

  match chore.duty {
    :walk => every next: Spot {
      if @course.walks(spot, next) and is_in_strip(chore.strip, next.column) { @has(next) }
    }
    :make(move) => every rows in 1..=@course.longest(move) {
      if @course.launches(move, spot) { @has_flown(chore.strip, move, spot, rows) }
    }
  }
}

spec fn covers(course: Course, chore: Chore, spot: Spot) -> Bool {
  has_strip(course.world.grid.stride(), chore.strip)
    and spot.row == chore.row
    and is_in_strip(chore.strip, spot.column)
}

spec data Chores { agenda: Agenda, sweep: Sweep?, log: JumpLog }

spec fn Chores.has(self, chore: Chore) -> Bool {
  @agenda.has(chore) or (@sweep is some(sweep) and sweep.has(chore))
}

// No work is left undone, other than the chores.
spec fn Progress.owes_only(self, chores: Chores) -> Bool {
  opaque

  every chore: Chore {
    every spot: Spot {
      if covers(@course, chore, spot) and @has(spot) { chores.has(chore) or @has_done(chore, spot) }
    }
  }
}

spec fn jumps_from(strip: Int, spot: Spot) -> Chore {
  Chore { strip, row: spot.row, duty: :make(:jump) }
}

// The log only has tiles that really have been jumped from.
spec fn Progress.bears_out(self, log: JumpLog) -> Bool {
  opaque

  every strip: Int {
    every spot: Spot {
      if log.has(strip, spot) { @has_done(jumps_from(strip, spot), spot) }
    }
  }
}

// Everyone in midair can only land on tiles that are due.
spec fn Front.is_well_aimed(self, course: Course) -> Bool {
  opaque

  every from: Spot {
    every to: Spot {
      every rows in 0..=word_bits {
        if @has(from, rows) and course.flies(@move, from, to, rows) and course.lands(@move, to) {
          course.is_due(to)
        }
      }
    }
  }
}

spec fn Progress.is_on_track(self, chores: Chores) -> Bool {
  world = @course.world
  world.grid.holds(world.open)
    and 1 <= world.jump_height <= word_bits
    and chores.agenda.stride == world.grid.stride()
    and chores.agenda.height == world.grid.height
    and (every spot: Spot {
      if world.has(@course.seeds, spot) { @has(spot) }
    })
    and has_only_due(@course, @reached)
    and @owes_only(chores)
    and @bears_out(chores.log)
    and if @front is some(front) {
      front.flyers.are_nested(@course.longest(front.move)) and front.is_well_aimed(@course)
    }
}

spec fn is_between_sweeps(course: Course, reached: [u64], agenda: Agenda, log: JumpLog) -> Bool {
  Progress { course, reached, front: none }.is_on_track(Chores { agenda, sweep: none, log })
}

spec fn is_sweeping(
  course: Course,
  state: State,
  agenda: Agenda,
  sweep: Sweep,
  log: JumpLog,
) -> Bool {
  front = Front {
    strip: sweep.strip,
    move: sweep.move,
    row: sweep.row_number(),
    flyers: state.flyers,
  }

  Progress { course, reached: state.reached, front }.is_on_track(Chores { agenda, sweep, log })
}

// It has lost no tile, and nobody who was in midair.
spec fn Progress.follows(self, earlier: Progress) -> Bool {
  @course == earlier.course
    and (every spot: Spot {
      if earlier.has(spot) { @has(spot) }
    })
    and if earlier.front is some(front) {
      every spot: Spot {
        every rows in 0..=word_bits {
          if front.has(spot, rows) { @has_flown(front.strip, front.move, spot, rows) }
        }
      }
    }
}

proof fn stays_flown(
  earlier: Progress,
  later: Progress,
  strip: Int,
  move: Move,
  spot: Spot,
  rows: Int,
) {
  require later.follows(earlier), 0 <= rows <= word_bits
  claim if earlier.has_flown(strip, move, spot, rows) { later.has_flown(strip, move, spot, rows) }
  decreases rows

  if rows > 0 {
    stays_flown(earlier, later, strip, move, later.course.next(move, spot, -1), rows - 1)
    stays_flown(earlier, later, strip, move, later.course.next(move, spot, 0), rows - 1)
    stays_flown(earlier, later, strip, move, later.course.next(move, spot, 1), rows - 1)
  }
}

proof fn stays_done(earlier: Progress, later: Progress, chore: Chore, spot: Spot) {
  require later.follows(earlier), later.course.world.jump_height <= word_bits
  claim if earlier.has_done(chore, spot) { later.has_done(chore, spot) }

  if chore.duty is :make(move) {
    prove every rows in 1..=later.course.longest(move) {
      if earlier.has_flown(chore.strip, move, spot, rows) {
        later.has_flown(chore.strip, move, spot, rows)
      }
    } by {
      stays_flown(earlier, later, chore.strip, move, spot, rows)
    }
  }
}

// If nobody's in midair, it makes no difference where the front is, or who holds the chores.
proof fn regroups(earlier: Progress, held: Chores, front: Front?, chores: Chores) {
  require earlier.is_on_track(held)
  require earlier.front == front
    or ((if earlier.front is some(was) { was.is_empty() })
      and (if front is some(now) { now.is_empty() }))
  require chores.agenda.stride == held.agenda.stride and chores.agenda.height == held.agenda.height
  require chores.log == held.log
  require every chore: Chore {
    if held.has(chore) { chores.has(chore) }
  }

  claim Progress { ..earlier, front }.is_on_track(chores)

  later = Progress { ..earlier, front }
  prove every chore: Chore {
    every spot: Spot {
      if earlier.has_done(chore, spot) { later.has_done(chore, spot) }
    }
  } by {
    stays_done(earlier, later, chore, spot)
  }
}

spec fn Change.front_before(self) -> Front {
  Front { strip: @row.strip, move: @move, row: @row.number, flyers: @before.flyers }
}

spec fn Change.front_after(self) -> Front {
  Front { strip: @row.strip, move: @move, row: @ahead(0).row, flyers: @after.flyers }
}

spec fn Change.earlier(self) -> Progress {
  Progress { course: @course, reached: @before.reached, front: @front_before() }
}

spec fn Change.later(self) -> Progress {
  Progress { course: @course, reached: @after.reached, front: @front_after() }
}

spec fn Change.launches(self, spot: Spot) -> Bool {
  @has(spot) and @course.launches(@move, spot) and @owes_move(spot)
}

proof fn is_carried(change: Change, spot: Spot, rows: Int) {
  require change.carries_all(),
    spot.row == change.row.number,
    is_in_strip(change.row.strip, spot.column)
  require 1 <= rows <= change.course.longest(change.move)
  require change.launches(spot) or change.front_before().has(spot, rows)
  claim change.later().has_flown(change.row.strip, change.move, spot, rows)

  tile = spot.column - left_of(change.row.strip)
  prove spot == change.row.spot(tile)
  prove every drift in -1..=1 {
    next = change.course.next(change.move, spot, drift)
    if change.course.steps(change.move, spot, next) and is_in_strip(change.row.strip, next.column) {
      (stops_if_reached(change.course, change.move, next) and change.has(next))
        or change.later().has_flown(change.row.strip, change.move, next, rows - 1)
    }
  } by {
    prove change.course.next(change.move, spot, drift) == change.ahead(tile + drift)
  }
}

proof fn loses_nobody(change: Change) {
  require change.is_reported(), change.lands_all(), change.carries_all()
  require change.before.flyers.are_nested(change.course.longest(change.move))
  claim change.later().follows(change.earlier())

  prove every spot: Spot {
    every rows in 0..=word_bits {
      if change.front_before().has(spot, rows) {
        change.later().has_flown(change.row.strip, change.move, spot, rows)
      }
    }
  } by {
    if change.front_before().has(spot, rows) {
      if rows > 0 { is_carried(change, spot, rows) }
    }
  }
}

// The visit was told of this chore.
spec fn Change.is_told(self, chore: Chore) -> Bool {
  chore.strip == @row.strip and chore.row == @row.number and match chore.duty {
    :walk => @move is :fall and @row.is_unwalked
    :make(move) => move == @move and @row.is_pending
  }
}

// The visit gives rise to this chore.
spec fn Change.raises(self, chore: Chore) -> Bool {
  chore.row == @row.number
    and has_strip(@row.stride, chore.strip)
    and ((chore.strip == @row.strip
        and chore.duty == :make(@move.other())
        and @done.needs_other_move)
      or (chore.strip == @row.strip - 1 and has_bit(@done.changed, 0))
      or (chore.strip == @row.strip + 1 and has_bit(@done.changed, block.size - 1)))
}

spec fn Change.leaves_to_log(self, chore: Chore, spot: Spot) -> Bool {
  chore == jumps_from(@row.strip, spot) and @skips(spot)
}

proof fn does_chore(change: Change, chore: Chore, spot: Spot) {
  require change.is_reported(),
    change.walks_all(),
    change.carries_all(),
    has_row(change.course, change.row)
  require covers(change.course, chore, spot), change.has(spot)
  require not change.had(spot) or change.is_told(chore)
  require not change.raises(chore), not change.leaves_to_log(chore, spot)
  claim change.later().has_done(chore, spot)

  left = left_of(chore.strip)
  match chore.duty {
    :walk => {
      prove every next: Spot {
        if change.course.walks(spot, next) and is_in_strip(chore.strip, next.column) {
          change.has(next)
        }
      } by {
        prove spot == change.row.spot(spot.column - left)
          and next == change.row.spot(next.column - left)
      }
    }
    :make(move) => if change.course.launches(move, spot) {
      prove move == change.move
      prove every rows in 1..=change.course.longest(move) {
        change.later().has_flown(chore.strip, move, spot, rows)
      } by {
        is_carried(change, spot, rows)
      }
    }
  }
}

proof fn lands_well(change: Change, tile: Int, next: Int, to: Spot, rows: Int) {
  spec course = change.course

  require has_only_due(course, change.after.reached), change.front_before().is_well_aimed(course)
  require 0 <= rows < course.longest(change.move) <= word_bits
  require course.flies(change.move, change.ahead(next), to, rows), course.lands(change.move, to)

  claim if change.brings(tile, next, rows) { course.is_due(to) }

  from = change.row.spot(tile)
  if change.brings(tile, next, rows) {
    prove change.ahead(next) == course.next(change.move, from, next - tile)
    if change.before.flyers.has(tile, rows + 1) {} else {
      flight_is_move(course, change.move, from, to, rows + 1)
      spreads(course, from, to)
    }
  }
}

proof fn stays_well_aimed(change: Change) {
  spec course = change.course

  require has_only_due(course, change.after.reached), change.front_before().is_well_aimed(course)
  require change.carries_no_more(), change.after.flyers.are_nested(course.longest(change.move))
  require course.longest(change.move) <= word_bits

  claim change.front_after().is_well_aimed(course)

  prove every from: Spot {
    every to: Spot {
      every rows in 0..=word_bits {
        if change.front_after().has(from, rows)
            and course.flies(change.move, from, to, rows)
            and course.lands(change.move, to) {
          course.is_due(to)
        }
      }
    }
  } by {
    if change.front_after().has(from, rows)
        and course.flies(change.move, from, to, rows)
        and course.lands(change.move, to) {
      next = from.column - left_of(change.row.strip)
      lands_well(change, next - 1, next, to, rows)
    }
  }
}

// A jump has the log in its state, and a fall leaves it alone.
spec fn Change.keeps_log(self, before: JumpLog, after: JumpLog) -> Bool {
  if @move is :jump { before == @before.log() and after == @after.log() } else { after == before }
}

proof fn logs_truly(change: Change, before: JumpLog, after: JumpLog) {
  require change.is_reported(),
    change.walks_all(),
    change.carries_all(),
    has_row(change.course, change.row)
  require change.later().follows(change.earlier()), change.course.world.jump_height <= word_bits
  require change.earlier().bears_out(before), change.keeps_log(before, after)
  require change.logs_no_more()

  claim change.later().bears_out(after)
  claim every spot: Spot {
    if change.skips(spot) {
      change.earlier().has_done(jumps_from(change.row.strip, spot), spot)
    }
  }

  prove every strip: Int {
    every spot: Spot {
      if after.has(strip, spot) { change.later().has_done(jumps_from(strip, spot), spot) }
    }
  } by {
    if before.has(strip, spot) {
      stays_done(change.earlier(), change.later(), jumps_from(strip, spot), spot)
    } else if after.has(strip, spot) {
      does_chore(change, jumps_from(strip, spot), spot)
    }
  }
}

// A visit keeps the invariant, if the agenda keeps the chores that it leaves or gives rise to.
proof fn keeps_track(change: Change, held: Chores, chores: Chores) {
  require change.earlier().is_on_track(held), change.is_visit(), has_row(change.course, change.row)
  require chores.agenda.stride == held.agenda.stride and chores.agenda.height == held.agenda.height
  require change.keeps_log(held.log, chores.log)
  require every chore: Chore {
    if (held.has(chore) and not change.is_told(chore)) or change.raises(chore) { chores.has(chore) }
  }

  claim change.later().is_on_track(chores)
  claim if not change.done.goes_on { change.front_after().is_empty() }

  loses_nobody(change)
  stays_well_aimed(change)
  logs_truly(change, held.log, chores.log)
  prove every chore: Chore {
    every spot: Spot {
      if covers(change.course, chore, spot) and change.has(spot) and not chores.has(chore) {
        change.later().has_done(chore, spot)
      }
    }
  } by {
    if covers(change.course, chore, spot) and change.has(spot) and not chores.has(chore) {
      if (change.had(spot) and not change.is_told(chore)) or change.leaves_to_log(chore, spot) {
        stays_done(change.earlier(), change.later(), chore, spot)
      } else {
        does_chore(change, chore, spot)
      }
    }
  }
}

proof fn begins_sweep(
  course: Course,
  state: State,
  held: Agenda,
  agenda: Agenda,
  begun: Sweep?,
  log: JumpLog,
) {
  require is_between_sweeps(course, state.reached, held, log), state.flyers.are_nested(0)
  require agenda.stride == held.stride, agenda.height == held.height
  require every chore: Chore {
    if held.has(chore) { Chores { agenda, sweep: begun, log }.has(chore) }
  }

  claim if begun is some(sweep) { is_sweeping(course, state, agenda, sweep, log) }
  claim if begun is none { is_between_sweeps(course, state.reached, agenda, log) }

  front: Front? = if begun is some(sweep) {
    some(Front {
      strip: sweep.strip,
      move: sweep.move,
      row: sweep.row_number(),
      flyers: state.flyers,
    })
  } else {
    none
  }

  regroups(
    Progress { course, reached: state.reached, front: none },
    Chores { agenda: held, sweep: none, log },
    front,
    Chores { agenda, sweep: begun, log },
  )
}

proof fn is_ready(
  course: Course,
  row: Row,
  state: State,
  agenda: Agenda,
  sweep: Sweep,
  log: JumpLog,
) {
  require is_sweeping(course, state, agenda, sweep, log), has_row(course, row)
  require row.strip == sweep.strip, row.number == sweep.row_number()
  claim can_visit(course, sweep.move, row, state)

  front = Front {
    strip: sweep.strip,
    move: sweep.move,
    row: sweep.row_number(),
    flyers: state.flyers,
  }

  prove every tile in 0..strip_width {
    if state.flyers.arriving.has(tile) and course.lands(sweep.move, row.spot(tile)) {
      course.is_due(row.spot(tile))
    }
  } by {
    prove front.has(row.spot(tile), 0)
      and course.flies(sweep.move, row.spot(tile), row.spot(tile), 0)
  }
}

// Takes the invariant from one row of a sweep to the next, or to its end.
proof fn moves_on(
  change: Change,
  agenda: Agenda,
  sweep: Sweep,
  log: JumpLog,
  next_agenda: Agenda,
  next: Sweep,
  next_log: JumpLog,
  has_next: Bool,
) {
  require is_sweeping(change.course, change.before, agenda, sweep, log),
    change.is_visit(),
    has_row(change.course, change.row)
  require change.move == sweep.move,
    change.row.strip == sweep.strip,
    change.row.number == sweep.row_number()
  require change.row.stride == sweep.stride, next.strip == sweep.strip, next.move == sweep.move
  require next_agenda.stride == agenda.stride, next_agenda.height == agenda.height
  require change.keeps_log(log, next_log)
  require every chore: Chore {
    if sweep.is_at(chore) { change.is_told(chore) }
  }

  require if change.done.goes_on { has_next and next.row_number() == change.ahead(0).row }
  require every chore: Chore {
    if agenda.has(chore) or sweep.leaves(chore, change.done) {
      next_agenda.has(chore) or (has_next and next.has(chore))
    }
  }

  claim if has_next {
    is_sweeping(change.course, change.after, next_agenda, next, next_log)
  }

  claim if not has_next {
    is_between_sweeps(change.course, change.after.reached, next_agenda, next_log)
      and change.after.flyers.are_nested(0)
  }

  chores = Chores {
    agenda: next_agenda,
    sweep: if has_next { some(next) } else { none },
    log: next_log,
  }

  front = Front { ..change.front_after(), row: next.row_number() }
  keeps_track(change, Chores { agenda, sweep, log }, chores)
  regroups(change.later(), chores, if has_next { some(front) } else { none }, chores)
}
