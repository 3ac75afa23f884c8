// The plain tile-by-tile search that the floods are compared with. It's written from the rules in
// README.md, reads the map's text itself, and has to share no code with the program.

// A row and a column.
pub type Place = (Int, Int)

pub data World { rows: List<List<u8>>, jump_height: Int }

// `lift` is how many more rows the jump that's under way may rise. `keys` says which of a, b, c and
// d are held.
type Player { row: Int, column: Int, lift: Int, keys: [Bool; 4] = [false; 4] }

pub fn World.new(text: Str, jump_height: Int) -> World {
  World { rows: text.lines().map(line => copy line.bytes), jump_height }
}

fn World.tile(self, row: Int, column: Int) -> u8 {
  is_inside = 0 <= row < @rows.size and 0 <= column < @rows[row].size
  if is_inside { @rows[row][column] } else { '#' }
}

// Lists the places that have a symbol, in reading order.
pub fn World.find(self, symbol: u8) -> List<Place> {
  var places = List<Place>()
  for row, tiles in @rows {
    for column, tile in tiles {
      if tile == symbol { places.push((row, column)) }
    }
  }

  places
}

// Lists the places that have any of the symbols, in reading order.
pub fn World.find_any(self, symbols: Str) -> List<Place> {
  symbols.bytes.flat_map(symbol => @find(symbol)).sorted()
}

// A door is a wall or air, by the keys that the player holds.
fn World.tile_for(self, player: Player, row: Int, column: Int) -> u8 {
  tile = @tile(row, column)
  if tile is not 'A'..='D' { return tile }
  if player.keys[Int(tile - 'A')] { '.' } else { '#' }
}

fn World.has_floor(self, player: Player) -> Bool {
  @tile_for(player, player.row + 1, player.column) is '#' | '='
}

// Goes to a neighboring tile, unless that's a wall, and picks up any key in it.
fn World.step(self, player: Player, rows: Int, columns: Int) -> Player? {
  var next = Player { ..player, row: player.row + rows, column: player.column + columns }
  tile = @tile_for(player, next.row, next.column)
  if tile == '#' { return none }
  if tile is 'a'..='d' { next.keys[Int(tile - 'a')] = true }
  next
}

fn World.step_and_drift(self, player: Player, rows: Int) -> List<Player> {
  next = @step(player, rows, 0) else return []
  [-1, 0, 1].filter_map(columns => @step(next, 0, columns))
}

fn World.moves(self, player: Player) -> List<Player> {
  if player.lift > 0 {
    var moves = @step_and_drift(Player { ..player, lift: player.lift - 1 }, -1)
    moves.push(Player { ..player, lift: 0 })
    moves
  } else if @has_floor(player) {
    var moves = [-1, 1].filter_map(columns => @step(player, 0, columns))
    moves.push(Player { ..player, lift: @jump_height })
    moves
  } else {
    @step_and_drift(player, 1)
  }
}

fn let_go_at(place: Place) -> Player { Player { row: place.0, column: place.1, lift: 0 } }

fn Player.place(self) -> Place { (@row, @column) }

fn World.search(self, first: Player) -> Set<Player> {
  var seen = Set.of([first]), waiting: List<Player> = [first]
  while waiting.pop() is some(player) {
    for move in @moves(player) {
      if not seen.has(move) {
        seen.add(move)
        waiting.push(move)
      }
    }
  }

  seen
}

fn World.start(self) -> Player { let_go_at(@find('S')[0]) }

fn World.is_at_exit(self, player: Player) -> Bool { @tile(player.row, player.column) == 'E' }

fn World.is_standing(self, player: Player) -> Bool { player.lift == 0 and @has_floor(player) }

pub fn World.reachable_from_start(self) -> Set<Place> {
  Set.of(@search(@start()).map(player => player.place()))
}

// Says whether a player who's let go at `from`, with no keys, can touch an exit.
pub fn World.can_escape(self, from: Place) -> Bool {
  @search(let_go_at(from)).any(player => @is_at_exit(player))
}

pub fn World.unreachable_gems(self) -> List<Place> { @unreachable("*") }

pub fn World.unreachable_keys(self) -> List<Place> { @unreachable("abcd") }

fn World.unreachable(self, symbols: Str) -> List<Place> {
  places = @find_any(symbols)
  if places.is_empty() { return [] }
  reached = @reachable_from_start()
  places.filter(place => not reached.has(place))
}

// This searches forward from each player in turn, so it doesn't depend on reversing any move.
pub fn World.traps(self) -> List<Place> {
  standing = @search(@start()).keys().filter(player => @is_standing(player))
  stuck = standing.filter(player => not @search(player).any(later => @is_at_exit(later)))
  Set.of(stuck.map(player => player.place())).keys().sorted()
}

// Gives the same answer as `traps`, and is quick enough for a large map.
pub fn World.traps_by_listed_moves(self) -> List<Place> { @stuck_holding().keys().sorted() }

// Gives each trap tile, and the letters of each set of keys with which one can be stuck on it.
pub fn World.stuck_holding(self) -> Map<Place, List<Text>> {
  (reached, escapes) = @reached_and_escapes()
  var stuck = Map<Place, List<Text>>()
  for player in reached {
    if @is_standing(player) and not escapes.has(player) {
      stuck.get_or_insert(player.place(), []).push(player.letters())
    }
  }

  stuck
}

// Lists every move that can be made from the start, and follows that list backward from the exits.
fn World.reached_and_escapes(self) -> (List<Player>, Set<Player>) {
  first = @start()
  var sources = Map<Player, List<Player>>(), waiting: List<Player> = [first]
  sources[first] = []
  while waiting.pop() is some(player) {
    for move in @moves(player) {
      if not sources.has(move) { waiting.push(move) }
      sources.get_or_insert(move, []).push(player)
    }
  }

  waiting = sources.keys().filter(player => @is_at_exit(player))
  var escapes = Set.of(waiting)
  while waiting.pop() is some(player) {
    for source in sources.get(player) else panic("every source was reached") {
      if not escapes.has(source) {
        escapes.add(source)
        waiting.push(source)
      }
    }
  }

  (sources.keys(), escapes)
}

fn Player.letters(self) -> Text {
  List.filled_by(4, n => if @keys[n] { "abcd"[n..n + 1] } else { "" }).join("")
}

// Leaves out anyone who's in the middle of a jump, since they may stop where they are.
fn at_rest(players: [Player]) -> Set<(Place, Text)> {
  Set.of(
    players.filter(player => player.lift == 0).map(player => (player.place(), player.letters()))
  )
}

pub fn World.players_from_start(self) -> Set<(Place, Text)> { at_rest(@search(@start()).keys()) }

pub fn World.players_who_escape(self) -> Set<(Place, Text)> {
  at_rest(@reached_and_escapes().1.keys())
}

test "the search opens a door only with its key" {
  expect World.new("S.a.A*E", 3).traps() == []
  world = World.new("S.A.a*E", 3)
  expect world.unreachable_keys() == [(0, 4)] and world.unreachable_gems() == [(0, 5)]
  expect world.traps() == [(0, 0), (0, 1)]
}

test "the search carries a jump on past a key, and loses the floor that the key opens" {
  world = World.new("#E#\n#A#\n#a#\n#S#\n#A#\n#.#\n#.#", 3)
  expect world.can_escape((3, 1))
  expect world.traps() == [(6, 1)]
  expect world.stuck_holding().get((6, 1)) is some(["a"])
}
