// Why a flood that owes nothing has missed no move, although it treats a strip's sides as walls.
part of flood

spec fn Progress.owes_nothing(self) -> Bool {
  @front is none and every chore: Chore {
    every spot: Spot {
      if covers(@course, chore, spot) and @has(spot) { @has_done(chore, spot) }
    }
  }
}

// However a flight of that many rows weaves between the two columns, it stays in the strip. A side
// of the map stops it too.
spec fn holds_flight(stride: Int, strip: Int, from: Int, to: Int, rows: Int) -> Bool {
  has_strip(stride, strip)
    and (strip == 0 or 2 * left_of(strip) <= from + to - rows + 1)
    and (not has_strip(stride, strip + 1) or from + to + rows < 2 * (left_of(strip) + strip_width))
}

// Neighboring strips share a word, and no flight has more rows than a word has tiles.
spec fn strip_for(stride: Int, from: Int, to: Int, rows: Int) -> Int {
  claim if rows <= word_bits { holds_flight(stride, result, from, to, rows) }

  leftmost = max(from + to - rows + 1, 0) / 2
  min(leftmost / left_of(1), max(stride - 2, 0) / strip_spacing)
}

proof fn has_landed(progress: Progress, strip: Int, move: Move, from: Spot, to: Spot, rows: Int) {
  spec course = progress.course

  require progress.owes_nothing(), 0 <= rows <= course.longest(move)
  require holds_flight(course.world.grid.stride(), strip, from.column, to.column, rows)
  require course.flies(move, from, to, rows),
    course.lands(move, to),
    progress.has_flown(strip, move, from, rows)

  claim progress.has(to)

  decreases rows

  if rows > 0 {
    prove every drift in -1..=1 {
      next = course.next(move, from, drift)
      if course.steps(move, from, next) and course.flies(move, next, to, rows - 1) {
        progress.has(to)
      }
    } by {
      next = course.next(move, from, drift)
      stays_near(course, move, next, to, rows - 1)

      // If the flight was dropped here, a whole one was launched.
      if not progress.has_flown(strip, move, next, rows - 1) and rows > 1 {
        prove progress.has_done(Chore { strip, row: next.row, duty: :make(move) }, next)
      }

      if progress.has_flown(strip, move, next, rows - 1) {
        has_landed(progress, strip, move, next, to, rows - 1)
      }
    }
  }
}

proof fn misses_no_move(progress: Progress, from: Spot, to: Spot) {
  spec course = progress.course

  require progress.owes_nothing(), course.world.jump_height <= word_bits
  require progress.has(from), course.leads(from, to)

  claim progress.has(to)

  move_is_walk_or_flight(course, from, to)
  if course.walks(from, to) {
    strip = strip_for(course.world.grid.stride(), from.column, to.column, 1)
    prove progress.has_done(Chore { strip, row: from.row, duty: :walk }, from)
  } else {
    is_fall = course.is_flight(:fall, from, to, 1)
    move: Move = if is_fall { :fall } else { :jump }
    rows = if is_fall { 1 } else { (from.row - to.row).abs() }
    strip = strip_for(course.world.grid.stride(), from.column, to.column, rows)
    stays_near(course, move, from, to, rows)
    prove progress.has_done(Chore { strip, row: from.row, duty: :make(move) }, from)
    has_landed(progress, strip, move, from, to, rows)
  }
}

proof fn is_complete(course: Course, reached: [u64], agenda: Agenda, log: JumpLog) {
  require is_between_sweeps(course, reached, agenda, log),
    every chore: Chore { not agenda.has(chore) }
  claim every spot: Spot { course.world.has(reached, spot) == course.is_due(spot) }

  progress = Progress { course, reached, front: none }
  is_forward = course.way is :forward
  prove every from: Spot {
    every to: Spot {
      if progress.has(from) and course.leads(from, to) { progress.has(to) }
    }
  } by {
    if progress.has(from) and course.leads(from, to) { misses_no_move(progress, from, to) }
  }

  prove every from: Spot {
    every to: Spot {
      if course.world.can_get(from, to) and progress.has(from) == is_forward {
        progress.has(to) == is_forward
      }
    }
  } by {
    if course.world.can_get(from, to) {
      rules.keeps_side(course.world, reached, is_forward, from, to)
    }
  }
}

// A flood may begin with its seeds reached, and their rows pending.
proof fn begins(course: Course, agenda: Agenda) {
  spec world = course.world

  require world.grid.holds(world.open), 1 <= world.jump_height <= word_bits
  require agenda.stride == world.grid.stride(), agenda.height == world.grid.height
  require every spot: Spot {
    if world.has(course.seeds, spot) { world.is_open(spot) }
  }

  require are_pending(world.grid, course.seeds, agenda)

  claim every log: JumpLog {
    if log.is_empty() { is_between_sweeps(course, course.seeds, agenda, log) }
  }

  prove every spot: Spot {
    if world.has(course.seeds, spot) { course.is_due(spot) }
  } by {
    rules.can_stay(world, spot)
  }
}

spec fn are_pending(grid: Grid, tiles: [u64], agenda: Agenda) -> Bool {
  every chore: Chore {
    every spot: Spot {
      if has_tile(tiles, grid.stride(), spot)
          and has_strip(grid.stride(), chore.strip)
          and spot.row == chore.row
          and is_in_strip(chore.strip, spot.column) {
        agenda.has(chore)
      }
    }
  }
}

spec fn are_pending_before(grid: Grid, tiles: [u64], agenda: Agenda, end: Spot) -> Bool {
  every chore: Chore {
    every spot: Spot {
      if has_tile(tiles, grid.stride(), spot)
          and spot.is_before(end)
          and has_strip(grid.stride(), chore.strip)
          and spot.row == chore.row
          and is_in_strip(chore.strip, spot.column) {
        agenda.has(chore)
      }
    }
  }
}

proof fn escapes_are_due(level: Level, jump_height: Int, among: [u64], course: Course) {
  spec world = world_of(level, jump_height)

  require world.is_region(among), course.world == world.within(among), course.way is :backward
  require every spot: Spot {
    world.has(course.seeds, spot) == (world.has(among, spot) and has_exit(level.exits, spot))
  }

  claim every spot: Spot {
    course.is_due(spot) == (world.has(among, spot) and can_escape(level, jump_height, spot))
  }

  prove every spot: Spot {
    every exit: Spot {
      (course.world.can_get(spot, exit) and world.has(among, exit))
        == (world.has(among, spot) and world.can_get(spot, exit))
    }
  } by {
    rules.gets_within(world, among, spot, exit)
  }
}
