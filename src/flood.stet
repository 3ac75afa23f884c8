// Floods a level by the rules of movement, which README.md gives.
//
// A flood takes turns to sweep along with the falls and along with the jumps, a block of a row at a
// time. Those who are in midair are handed on from row to row, so one sweep follows a whole fall,
// or climbs a whole ladder. Sweeping every row until nothing changes would be slow in a winding
// level, so an Agenda keeps to the rows that have gained tiles.
import ./agenda { Agenda, Row, Visit }
import ./block { Block }
import ./grid { Bitmap, word_bits }
import ./ledge
import ./level { Level }

// How many rows a jump can rise. It drifts at most as many columns, so it fits in a strip.
pub type JumpHeight = Int where 1 <= it <= word_bits

// Item n has the tiles of those who can keep jumping for more than n rows. So each item includes
// the next, and they're all empty between sweeps.
type Jumpers = [Block; word_bits]

// Returns every tile that the player can get to from the start, standing or in the air.
pub simd fn from_start(level: Level, jump_height: JumpHeight) -> Bitmap {
  terrain = Terrain { open: level.open, solid: level.solid, stride: level.grid.stride() }
  var reached = level.grid.empty_bitmap(), to_do = Agenda.new(level.grid)
  reached[level.grid.word_of(level.start)] = level.start.bit()
  to_do.add_tile(level.start)

  var jumpers: Jumpers = [Block.empty(); word_bits]
  to_do.work_through((edit agenda, place) => {
    var arriving = Block.empty()
    agenda.sweep(place, :fall, :down, row => terrain.fall(row, edit reached, edit arriving))
    agenda.sweep(
      place,
      :jump,
      :up,
      row => terrain.jump(row, edit reached, edit arriving, edit jumpers, jump_height),
    )
  })

  reached
}

// Returns every tile from which a player who isn't in the middle of a jump can get to an exit,
// without leaving `among`, which has no walls. It makes each move backward, so the drift is undone
// first, and then the rise or the fall.
pub simd fn to_exits(level: Level, among: [u64], jump_height: JumpHeight) -> Bitmap {
  terrain = Terrain { open: among, solid: level.solid, stride: level.grid.stride() }
  var reached = level.grid.empty_bitmap(), to_do = Agenda.new(level.grid)
  for exits in level.exits {
    at = level.grid.word_of(exits.first)
    reached[at] = among[at] & exits.tiles
    to_do.add_tile(exits.first)
  }

  var jumpers: Jumpers = [Block.empty(); word_bits]
  to_do.work_through((edit agenda, place) => {
    var arriving = Block.empty()
    agenda.sweep(place, :fall, :up, row => terrain.undo_fall(row, edit reached, edit arriving))
    agenda.sweep(
      place,
      :jump,
      :down,
      row => terrain.undo_jump(row, edit reached, edit arriving, edit jumpers, jump_height),
    )
  })

  reached
}

// Each of the moves below enters the tiles that are `arriving` in a row, walks along their ledges,
// and leaves in `arriving` the tiles that it comes to in the next row.
type Terrain { open: [u64], solid: [u64], stride: Int }

// Returns the row's open tiles, and those of them that are ledge.
inline fn Terrain.tiles(self, row: Row) -> (Block, Block) {
  open = Block.load(@open, row.at).within(row.inside)
  (open, open.within(Block.load(@solid, row.at + @stride)))
}

// Adds the ledges that the players stand on, and the tiles that they can step off into.
inline fn walked(players: Block, open: Block, ledges: Block) -> Block {
  players.union(ledge.flood(ledges, players).widened().within(open))
}

inline fn Terrain.fall(self, row: Row, edit reached: [u64], edit arriving: Block) -> Visit {
  (open, ledges) = @tiles(row)
  before = Block.load(reached, row.at)
  var players = before.union(arriving).within(open), has_landed = false
  if row.is_unwalked or not arriving.within(ledges).is_empty() {
    players = walked(players, open, ledges)
    has_landed = not players.within(ledges).outside(before).is_empty()
  }

  players.add_to(edit reached, row.at)
  below = row.at + @stride
  unreached = Block.load(@open, below).within(row.inside).outside(Block.load(reached, below))
  arriving = players.outside(ledges).widened().within(unreached)
  Visit {
    changed: players.outside(before).occupied(),
    needs_other_move: has_landed,
    goes_on: not arriving.is_empty(),
  }
}

inline fn Terrain.jump(
  self,
  row: Row,
  edit reached: [u64],
  edit arriving: Block,
  edit jumpers: Jumpers,
  height: JumpHeight,
) -> Visit {
  (open, ledges) = @tiles(row)
  before = Block.load(reached, row.at)
  var players = before.union(arriving).within(open)
  if not arriving.within(ledges).outside(before).is_empty() {
    players = walked(players, open, ledges)
  }

  players.add_to(edit reached, row.at)
  fresh = players.outside(before)
  leaving = (if row.is_pending { players } else { fresh }).within(ledges)
  above = Block.load(@open, row.at - @stride).within(row.inside)
  rising = jumpers[0].union(leaving).within(above)
  arriving = rising.widened().within(above)
  for n in 1..height {
    jumpers[n - 1] = jumpers[n].union(leaving).within(above).widened().within(above)
  }

  Visit.of(fresh, rising)
}

inline fn Terrain.undo_fall(self, row: Row, edit reached: [u64], edit arriving: Block) -> Visit {
  (open, ledges) = @tiles(row)
  before = Block.load(reached, row.at)
  var players = before.union(arriving).within(open)
  var beside = players.widened().within(open)
  if not beside.within(ledges).outside(players).is_empty() {
    players = players.union(ledge.flood(ledges, beside))
    beside = players.widened().within(open)
  }

  players.add_to(edit reached, row.at)

  // Nobody falls into a platform from above.
  above = row.at - @stride
  ruled_out = Block.load(@solid, row.at).union(Block.load(reached, above))
  arriving = beside.within(Block.load(@open, above)).outside(ruled_out)
  Visit.of(players.outside(before), arriving)
}

inline fn Terrain.undo_jump(
  self,
  row: Row,
  edit reached: [u64],
  edit arriving: Block,
  edit jumpers: Jumpers,
  height: JumpHeight,
) -> Visit {
  (open, ledges) = @tiles(row)
  before = Block.load(reached, row.at)
  var fresh = arriving.within(ledges)
  if not fresh.is_empty() {
    fresh = ledge.flood(ledges, fresh).outside(before)
    fresh.add_to(edit reached, row.at)
  }

  // A jump needn't be followed through a tile that's reached, since a whole one is undone from it.
  leaving = if row.is_pending { before.within(open).union(fresh) } else { fresh }
  below = row.at + @stride
  passable = Block.load(@open, below).within(open).outside(Block.load(reached, below))
  arriving = jumpers[0].union(leaving).widened().within(passable)
  for n in 1..height {
    jumpers[n - 1] = jumpers[n].union(leaving).widened().within(passable)
  }

  Visit.of(fresh, arriving)
}
