// Describes the moves as a flood makes them, and proves that they're the ones in rules.stet.
//
// A flood takes falls and jumps alike, forward or backward, as a flight: it's launched from a tile,
// steps from row to row, and lands. Nothing here is compiled but `Way` and `direction_of`.
import ./agenda { Direction, Move }
import ./grid { Spot }
import ./rules { World, is_drift }

pub type Way = forward | backward

pub table direction_of(way: Way, move: Move) -> Direction {
  :forward  | :fall => :down
  :forward  | :jump => :up
  :backward | :fall => :up
  :backward | :jump => :down
}

// What a flood has to do. It spreads from the tiles in `seeds`.
pub spec data Course { world: World, way: Way, seeds: List<u64> }

pub spec fn Course.leads(self, from: Spot, to: Spot) -> Bool {
  if @way is :forward { @world.is_move(from, to) } else { @world.is_move(to, from) }
}

// The tiles that the flood has to end up with.
pub spec fn Course.is_due(self, spot: Spot) -> Bool {
  opaque

  any seed: Spot {
    @world.has(@seeds, seed)
      and if @way is :forward { @world.can_get(seed, spot) } else { @world.can_get(spot, seed) }
  }
}

pub spec fn Course.walks(self, from: Spot, to: Spot) -> Bool {
  is_drift(from, to, 0)
    and from != to
    and @world.is_open(from)
    and @world.is_open(to)
    and @world.is_standing(if @way is :forward { from } else { to })
}

pub spec fn Course.longest(self, move: Move) -> Int {
  if move is :fall { 1 } else { @world.jump_height }
}

pub spec fn Course.launches(self, move: Move, spot: Spot) -> Bool {
  @world.is_open(spot) and (@way is :backward or @world.is_standing(spot) == (move is :jump))
}

pub spec fn Course.steps(self, move: Move, from: Spot, to: Spot) -> Bool {
  is_drift(from, to, direction_of(@way, move).rows) and @world.is_open(to) and match (@way, move) {
    (:forward, :fall) => @world.is_open(from.moved(1, 0))
    (:forward, :jump) => @world.is_open(from.moved(-1, 0))
    (:backward, :fall) => not @world.is_standing(to) and @world.is_open(to.moved(1, 0))
    (:backward, :jump) => @world.is_open(to.moved(-1, 0))
  }
}

pub spec fn Course.lands(self, move: Move, spot: Spot) -> Bool {
  if @way is :backward and move is :jump { @world.is_standing(spot) } else { @world.is_open(spot) }
}

pub spec fn Course.next(self, move: Move, spot: Spot, drift: Int) -> Spot {
  spot.moved(direction_of(@way, move).rows, drift)
}

pub spec fn Course.flies(self, move: Move, from: Spot, to: Spot, rows: Int) -> Bool {
  decreases rows

  if rows <= 0 { return from == to }
  any drift in -1..=1 {
    @steps(move, from, @next(move, from, drift))
      and @flies(move, @next(move, from, drift), to, rows - 1)
  }
}

pub spec fn Course.is_flight(self, move: Move, from: Spot, to: Spot, rows: Int) -> Bool {
  1 <= rows <= @longest(move)
    and @launches(move, from)
    and @flies(move, from, to, rows)
    and @lands(move, to)
}

// A flight drifts no more columns than it has rows.
pub proof fn stays_near(course: Course, move: Move, from: Spot, to: Spot, rows: Int) {
  require rows >= 0
  claim if course.flies(move, from, to, rows) {
    to.row
        == (if direction_of(course.way, move) is :down { from.row + rows } else { from.row - rows })
      and -rows <= to.column - from.column <= rows
  }

  decreases rows

  if rows > 0 {
    stays_near(course, move, course.next(move, from, -1), to, rows - 1)
    stays_near(course, move, course.next(move, from, 0), to, rows - 1)
    stays_near(course, move, course.next(move, from, 1), to, rows - 1)
  }
}

proof fn flies_as_it_rises(course: Course, from: Spot, to: Spot, rows: Int) {
  claim if course.way is :forward {
    course.flies(:jump, from, to, rows) == course.world.can_rise(from, to, rows)
  }

  claim if course.way is :backward and course.world.is_open(to) {
    (course.world.is_open(from) and course.flies(:jump, from, to, rows))
      == course.world.can_rise(to, from, rows)
  }

  decreases rows

  if rows > 0 {
    flies_as_it_rises(course, course.next(:jump, from, -1), to, rows - 1)
    flies_as_it_rises(course, course.next(:jump, from, 0), to, rows - 1)
    flies_as_it_rises(course, course.next(:jump, from, 1), to, rows - 1)
    rules.rises_last(course.world, to, from, rows)
  }
}

pub proof fn flight_is_move(course: Course, move: Move, from: Spot, to: Spot, rows: Int) {
  require course.is_flight(move, from, to, rows)
  claim course.leads(from, to)

  flies_as_it_rises(course, from, to, rows)
}

pub proof fn move_is_walk_or_flight(course: Course, from: Spot, to: Spot) {
  require course.leads(from, to)
  claim course.walks(from, to)
    or course.is_flight(:fall, from, to, 1)
    or course.is_flight(:jump, from, to, (from.row - to.row).abs())

  flies_as_it_rises(course, from, to, (from.row - to.row).abs())
}

pub proof fn spreads(course: Course, from: Spot, to: Spot) {
  require course.is_due(from), course.leads(from, to) or course.walks(from, to)
  claim course.is_due(to)

  prove every seed: Spot {
    if course.way is :forward and course.world.can_get(seed, from) {
      course.world.can_get(seed, to)
    }
  } by {
    rules.adds_last_move(course.world, seed, from, to)
  }

  prove every seed: Spot {
    if course.way is :backward and course.world.can_get(from, seed) {
      course.world.can_get(to, seed)
    }
  } by {
    rules.adds_first_move(course.world, to, from, seed)
  }
}
