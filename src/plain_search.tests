// The plain tile-by-tile search that the floods are compared with. It's written from the rules in
// README.md, reads the map's text itself, and has to share no code with the program.

// A row and a column.
pub type Place = (Int, Int)

pub data World { rows: List<List<u8>>, jump_height: Int }

// `lift` is how many more rows the jump that's under way may rise.
type Player { row: Int, column: Int, lift: Int }

pub fn World.new(text: Str, jump_height: Int) -> World {
  World { rows: text.lines().map(line => copy line.bytes), jump_height }
}

fn World.tile(self, row: Int, column: Int) -> u8 {
  is_inside = 0 <= row < @rows.size and 0 <= column < @rows[row].size
  if is_inside { @rows[row][column] } else { '#' }
}

// Lists the places that have a symbol, in reading order.
pub fn World.find(self, symbol: u8) -> List<Place> {
  var places = List<Place>()
  for row, tiles in @rows {
    for column, tile in tiles {
      if tile == symbol { places.push((row, column)) }
    }
  }

  places
}

pub fn World.has_floor(self, place: Place) -> Bool { @tile(place.0 + 1, place.1) is '#' | '=' }

fn World.moves(self, player: Player) -> List<Player> {
  Player { row, column, lift } = player
  var moves = List<Player>()
  if lift > 0 {
    moves.push(Player { row, column, lift: 0 })
    if @tile(row - 1, column) != '#' {
      for step in -1..=1 {
        moves.push(Player { row: row - 1, column: column + step, lift: lift - 1 })
      }
    }
  } else if @has_floor((row, column)) {
    moves.push(Player { row, column, lift: @jump_height })
    for step in [-1, 1] { moves.push(Player { row, column: column + step, lift: 0 }) }
  } else {
    for step in -1..=1 {
      moves.push(Player { row: row + 1, column: column + step, lift: 0 })
    }
  }

  moves.filter(move => @tile(move.row, move.column) != '#')
}

// Returns every place that a player who's let go at `from` can touch.
pub fn World.reachable(self, from: Place) -> Set<Place> {
  first = Player { row: from.0, column: from.1, lift: 0 }
  var seen = Set.of([first]), waiting: List<Player> = [first]
  while waiting.pop() is some(player) {
    for move in @moves(player) {
      if not seen.has(move) {
        seen.add(move)
        waiting.push(move)
      }
    }
  }

  Set.of(seen.map(player => (player.row, player.column)))
}

pub fn World.reachable_from_start(self) -> Set<Place> { @reachable(@find('S')[0]) }

pub fn World.can_escape(self, from: Place) -> Bool { @reachable(from).has_any(Set.of(@find('E'))) }

pub fn World.unreachable_gems(self) -> List<Place> {
  reached = @reachable_from_start()
  @find('*').filter(gem => not reached.has(gem))
}

// This searches forward from each place in turn, so it doesn't depend on reversing any move.
pub fn World.traps(self) -> List<Place> {
  standing = @reachable_from_start().filter(place => @has_floor(place))
  standing.keys().filter(place => not @can_escape(place)).sorted()
}

// Gives the same answer as `traps`, and is quick enough for a large map. It lists every move that
// can be made from the start, and follows that list backward from the exits.
pub fn World.traps_by_listed_moves(self) -> List<Place> {
  (row, column) = @find('S')[0]
  first = Player { row, column, lift: 0 }
  var sources = Map<Player, List<Player>>(), waiting: List<Player> = [first]
  sources[first] = []
  while waiting.pop() is some(player) {
    for move in @moves(player) {
      if not sources.has(move) { waiting.push(move) }
      sources.get_or_insert(move, []).push(player)
    }
  }

  waiting = sources.keys().filter(player => @tile(player.row, player.column) == 'E')
  var escapes = Set.of(waiting)
  while waiting.pop() is some(player) {
    for source in sources.get(player) else panic("every source was reached") {
      if not escapes.has(source) {
        escapes.add(source)
        waiting.push(source)
      }
    }
  }

  stuck = sources.keys().filter(player => player.lift == 0 and not escapes.has(player))
  stuck.map(player => (player.row, player.column)).filter(place => @has_floor(place)).sorted()
}
