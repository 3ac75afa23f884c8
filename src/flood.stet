// Floods a level by the rules of movement, which README.md gives.
//
// A flood takes turns to sweep along with the falls and along with the jumps, a block of a row at a
// time. Those who are in midair are handed on from row to row, so one sweep follows a whole fall,
// or climbs a whole ladder. Sweeping every row until nothing changes would be slow in a winding
// level, so an Agenda keeps to the rows that have gained tiles.
import ./agenda { Agenda, Move, PatchPlace, Visit }
import ./block { Block }
import ./course { Way, direction_of }
import ./grid { Bitmap, word_bits }
import ./ledge
import ./level { Level }
import ./strips { Row }

// How many rows a jump can rise. It drifts at most as many columns, so it fits in a strip.
pub type JumpHeight = Int where 1 <= it <= word_bits

// Item n has the tiles of those who can keep jumping for more than n rows. So each item includes
// the next, and they're all empty between sweeps.
type Jumpers = [Block; word_bits]

// Returns every tile that the player can get to from the start, standing or in the air.
pub simd fn from_start(level: Level, jump_height: JumpHeight) -> Bitmap {
  terrain = Terrain { open: level.open, solid: level.solid, jump_height, way: :forward }
  var reached = level.grid.empty_bitmap(), to_do = Agenda.new(level.grid)
  reached[level.grid.word_of(level.start)] = level.start.bit()
  to_do.add_tile(level.start)
  terrain.flood(edit reached, edit to_do)
  reached
}

// Returns every tile from which a player who isn't in the middle of a jump can get to an exit,
// without leaving `among`, which has no walls. It makes each move backward, so the drift is undone
// first, and then the rise or the fall.
pub simd fn to_exits(level: Level, among: [u64], jump_height: JumpHeight) -> Bitmap {
  terrain = Terrain { open: among, solid: level.solid, jump_height, way: :backward }
  var reached = level.grid.empty_bitmap(), to_do = Agenda.new(level.grid)
  for exits in level.exits {
    at = level.grid.word_of(exits.first)
    reached[at] = among[at] & exits.tiles
    to_do.add_tile(exits.first)
  }

  terrain.flood(edit reached, edit to_do)
  reached
}

type Terrain { open: [u64], solid: [u64], jump_height: JumpHeight, way: Way }

inline fn Terrain.flood(self, edit reached: [u64], edit agenda: Agenda) {
  var jumpers: Jumpers = [Block.empty(); word_bits]
  while agenda.next_place() is some(place) {
    @sweep(:fall, place, edit reached, edit agenda, edit jumpers)
    @sweep(:jump, place, edit reached, edit agenda, edit jumpers)
  }
}

inline fn Terrain.sweep(
  self,
  move: Move,
  place: PatchPlace,
  edit reached: [u64],
  edit agenda: Agenda,
  edit jumpers: Jumpers,
) {
  var sweep = agenda.begin_sweep(place, move, direction_of(@way, move)) else return
  var arriving = Block.empty()
  loop {
    done = @visit(move, sweep.current(), edit reached, edit arriving, edit jumpers)
    if not sweep.advance(edit agenda, done) { return }
  }
}

// Enters the tiles that are `arriving` in a row, walks along their ledges, and leaves in `arriving`
// the tiles that the move comes to in the next row.
inline fn Terrain.visit(
  self,
  move: Move,
  row: Row,
  edit reached: [u64],
  edit arriving: Block,
  edit jumpers: Jumpers,
) -> Visit {
  match (@way, move) {
    (:forward, :fall) => @fall(row, edit reached, edit arriving)
    (:forward, :jump) => @jump(row, edit reached, edit arriving, edit jumpers)
    (:backward, :fall) => @undo_fall(row, edit reached, edit arriving)
    (:backward, :jump) => @undo_jump(row, edit reached, edit arriving, edit jumpers)
  }
}

// Returns the row's open tiles, and those of them that are ledge.
inline fn Terrain.tiles(self, row: Row) -> (Block, Block) {
  open = row.load(@open).within(row.inside)
  (open, open.within(row.load(@solid, 1)))
}

// Adds the ledges that the players stand on, and the tiles that they can step off into.
inline fn walked(players: Block, open: Block, ledges: Block) -> Block {
  players.union(ledge.flood(ledges, players).widened().within(open))
}

inline fn Terrain.fall(self, row: Row, edit reached: [u64], edit arriving: Block) -> Visit {
  (open, ledges) = @tiles(row)
  before = row.load(reached)
  var players = before.union(arriving).within(open), has_landed = false
  if row.is_unwalked or not arriving.within(ledges).is_empty() {
    players = walked(players, open, ledges)
    has_landed = not players.within(ledges).outside(before).is_empty()
  }

  row.add(players, edit reached)
  unreached = row.load(@open, 1).within(row.inside).outside(row.load(reached, 1))
  arriving = players.outside(ledges).widened().within(unreached)
  Visit {
    changed: players.outside(before).occupied(),
    needs_other_move: has_landed,
    goes_on: not arriving.is_empty(),
  }
}

inline fn Terrain.jump(
  self,
  row: Row,
  edit reached: [u64],
  edit arriving: Block,
  edit jumpers: Jumpers,
) -> Visit {
  (open, ledges) = @tiles(row)
  before = row.load(reached)
  var players = before.union(arriving).within(open)
  if not arriving.within(ledges).outside(before).is_empty() {
    players = walked(players, open, ledges)
  }

  row.add(players, edit reached)
  fresh = players.outside(before)
  leaving = (if row.is_pending { players } else { fresh }).within(ledges)
  above = row.load(@open, -1).within(row.inside)
  rising = jumpers[0].union(leaving).within(above)
  arriving = rising.widened().within(above)
  for n in 1..@jump_height {
    jumpers[n - 1] = jumpers[n].union(leaving).within(above).widened().within(above)
  }

  Visit.of(fresh, rising)
}

inline fn Terrain.undo_fall(self, row: Row, edit reached: [u64], edit arriving: Block) -> Visit {
  (open, ledges) = @tiles(row)
  before = row.load(reached)
  var players = before.union(arriving).within(open)
  var beside = players.widened().within(open)
  if not beside.within(ledges).outside(players).is_empty() {
    players = players.union(ledge.flood(ledges, beside))
    beside = players.widened().within(open)
  }

  row.add(players, edit reached)

  // Nobody falls into a platform from above.
  ruled_out = row.load(@solid).union(row.load(reached, -1))
  arriving = beside.within(row.load(@open, -1)).outside(ruled_out)
  Visit.of(players.outside(before), arriving)
}

inline fn Terrain.undo_jump(
  self,
  row: Row,
  edit reached: [u64],
  edit arriving: Block,
  edit jumpers: Jumpers,
) -> Visit {
  (open, ledges) = @tiles(row)
  before = row.load(reached)
  var fresh = arriving.within(ledges)
  if not fresh.is_empty() {
    fresh = ledge.flood(ledges, fresh).outside(before)
    row.add(fresh, edit reached)
  }

  // A jump needn't be followed through a tile that's reached, since a whole one is undone from it.
  leaving = if row.is_pending { before.within(open).union(fresh) } else { fresh }
  passable = row.load(@open, 1).within(open).outside(row.load(reached, 1))
  arriving = jumpers[0].union(leaving).widened().within(passable)
  for n in 1..@jump_height {
    jumpers[n - 1] = jumpers[n].union(leaving).widened().within(passable)
  }

  Visit.of(fresh, arriving)
}
