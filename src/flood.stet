// Floods a level by the rules of movement, which README.md gives.
//
// A flood takes turns to sweep along with the falls and along with the jumps, a block of a row at a
// time. Those who are in midair are handed on from row to row, so one sweep follows a whole fall,
// or climbs a whole ladder. Sweeping every row until nothing changes would be slow in a winding
// level, so an Agenda keeps to the rows that have gained tiles.
//
// The proof reads in this order: rules.stet, course.stet, flood_visits.stet, flood_sweeps.stet and
// flood_ends.stet.
part flood_moves, flood_visits, flood_sweeps, flood_ends

import ./agenda { Agenda, Chore, Move, PatchPlace, Sweep, Visit }
import ./block { Block }
import ./course {
  Course, Way, direction_of, flight_is_move, move_is_walk_or_flight, spreads, stays_near,
}
import ./grid { Bitmap, Grid, Spot, Tile, has_tile, is_in_word, word_bits }
import ./jump_log { JumpLog }
import ./jumpers { JumpHeight, Jumpers, Step, can_stop_sooner }
import ./ledge
import ./level { Level, has_exit }
import ./rules { can_escape, is_reachable, world_of }
import ./strips { Row, has_strip, is_in_strip, left_of, strip_spacing }

// Returns every tile that the player can get to from the start, standing or in the air.
pub simd fn from_start(level: Level, jump_height: JumpHeight) -> Bitmap {
  claim result.size == level.open.size
  claim every spot: Spot {
    has_tile(result, level.grid.stride(), spot) == is_reachable(level, jump_height, spot)
  }

  var reached = level.grid.empty_bitmap(), agenda = Agenda.new(level.grid)
  level.grid.add_to_word(edit reached, level.start, level.start.bit())
  agenda.add_tile(level.start)

  work_through(
    level.grid,
    level.open,
    level.solid,
    jump_height,
    :forward,
    edit reached,
    edit agenda,
  )
  reached
}

// Returns the tiles of `among` from which a player who isn't in the middle of a jump can get to an
// exit. No move may lead out of `among`. It makes each move backward, so the drift is undone first,
// and then the rise or the fall.
pub simd fn to_exits(level: Level, among: [u64], jump_height: JumpHeight) -> Bitmap {
  spec world = world_of(level, jump_height)
  proved require world.is_region(among)
  claim result.size == level.open.size
  claim every spot: Spot {
    world.has(result, spot) == (world.has(among, spot) and can_escape(level, jump_height, spot))
  }

  var reached = level.grid.empty_bitmap(), agenda = Agenda.new(level.grid)
  for at, exits in level.exits {
    // The exits so far are reached, and their rows are on the agenda.
    invariant are_pending(level.grid, reached, agenda)
    invariant every spot: Spot {
      world.has(reached, spot)
        == (world.has(among, spot) and any k in 0..at { is_in_word(level.exits[k], spot) })
    }

    level.grid.add_to_word(
      edit reached,
      exits.first,
      level.grid.word_with(among, exits.first) & exits.bits,
    )
    agenda.add_tile(exits.first)
  }

  spec course = Course { world: world.within(among), way: :backward, seeds: reached }
  work_through(level.grid, among, level.solid, jump_height, :backward, edit reached, edit agenda)
  proof escapes_are_due(level, jump_height, among, course)
  reached
}

// Adds to `reached` every tile that can be got to from it or, going backward, that leads to it. A
// tile may be neither open nor solid. Then nobody can stand on it, or fall past it.
pub simd fn spread(
  grid: Grid,
  open: [u64],
  solid: [u64],
  jump_height: JumpHeight,
  way: Way,
  edit reached: [u64],
) {
  spec world = rules.World { grid, open, solid, jump_height }
  proved require grid.holds(open) and every spot: Spot {
    if world.has(reached, spot) { world.is_open(spot) }
  }

  claim every spot: Spot {
    world.has(reached, spot) == Course { world, way, seeds: old reached }.is_due(spot)
  }

  var agenda = agenda_for(grid, reached)
  work_through(grid, open, solid, jump_height, way, edit reached, edit agenda)
}

// Returns an agenda on which all the tiles are pending.
fn agenda_for(grid: Grid, tiles: [u64]) -> Agenda {
  proved require grid.holds(tiles)
  claim result.stride == grid.stride() and result.height == grid.height
  claim are_pending(grid, tiles, result)

  var agenda = Agenda.new(grid)
  for row in 0..grid.height {
    for at in 0..grid.stride() {
      invariant are_pending_before(grid, tiles, agenda, Spot { row, column: at * word_bits })

      first = Tile { row, column: at * word_bits }
      if grid.word_with(tiles, first) != 0 { agenda.add_tile(first) }
    }
  }

  agenda
}

type Terrain {
  open: [u64],
  solid: [u64],
  jump_height: JumpHeight,
  way: Way,
  grid: ProofOnly<Grid>,
  seeds: ProofOnly<List<u64>>,
}

// Does what `spread` does, given an agenda on which the tiles that are reached so far are pending.
inline fn work_through(
  grid: Grid,
  open: [u64],
  solid: [u64],
  jump_height: JumpHeight,
  way: Way,
  edit reached: [u64],
  edit agenda: Agenda,
) {
  spec world = rules.World { grid, open, solid, jump_height }
  proved require grid.holds(open) and every spot: Spot {
    if world.has(reached, spot) { world.is_open(spot) }
  }

  proved require agenda.stride == grid.stride() and agenda.height == grid.height
  proved require are_pending(grid, reached, agenda)
  claim every spot: Spot {
    world.has(reached, spot) == Course { world, way, seeds: old reached }.is_due(spot)
  }

  terrain = Terrain {
    open,
    solid,
    jump_height,
    way,
    grid: proof_only(grid),
    seeds: proof_only(reached),
  }

  spec course = terrain.course()
  var jumpers = Jumpers.nobody(jump_height, agenda.height)
  proof begins(course, agenda)
  while agenda.next_place() is some(place) {
    // All the work that's left is on the agenda, and nobody's in midair.
    invariant is_between_sweeps(course, reached, agenda, jumpers.log()) and are_empty(jumpers)

    terrain.sweep(:fall, place, edit reached, edit agenda, edit jumpers)
    terrain.sweep(:jump, place, edit reached, edit agenda, edit jumpers)
  }

  proof is_complete(course, reached, agenda, jumpers.log())
}

inline fn Terrain.sweep(
  self,
  move: Move,
  place: PatchPlace,
  edit reached: [u64],
  edit agenda: Agenda,
  edit jumpers: Jumpers,
) {
  proved require is_between_sweeps(@course(), reached, agenda, jumpers.log()) and are_empty(jumpers)
  proved require agenda.has_patch(place.strip, place.depth) and jumpers.height == @jump_height
  claim is_between_sweeps(@course(), reached, agenda, jumpers.log()) and are_empty(jumpers)
  claim agenda.has_patch(place.strip, place.depth)

  begun = agenda.begin_sweep(place, move, direction_of(@way, move))
  var arriving = Block.empty()
  proof begins_sweep(
    @course(),
    state_in(move, reached, arriving, jumpers),
    old agenda,
    agenda,
    begun,
    jumpers.log(),
  )
  var sweep = copy begun else return
  loop {
    // All the work that's left is on the agenda, in the sweep's hands or in midair.
    invariant is_sweeping(
      @course(),
      state_in(move, reached, arriving, jumpers),
      agenda,
      sweep,
      jumpers.log(),
    )
    invariant move is :jump or are_empty(jumpers)

    row = sweep.current()
    spec logged = jumpers.log()
    spec before = state_in(move, reached, arriving, jumpers)
    spec held = agenda
    spec was = sweep
    proof is_ready(@course(), row, before, agenda, sweep, logged)
    done = @visit(move, row, edit reached, edit arriving, edit jumpers)
    has_next = sweep.advance(edit agenda, done)
    spec after = state_in(move, reached, arriving, jumpers)
    proof moves_on(
      Change { course: @course(), move, row, before, after, done },
      held,
      was,
      logged,
      agenda,
      sweep,
      jumpers.log(),
      has_next,
    )
    if not has_next { return }
  }
}
