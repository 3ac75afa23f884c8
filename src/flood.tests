import ./plain_search { Place, World }
import ./random_maps
import ./sample_levels { agreed_answer, exit_tiles, parse }

fn places(parsed: Level, bitmap: [u64]) -> Set<Place> {
  found = parsed.grid.tiles(bitmap)
  expect found.size == bitmap.sum(word => word.count_ones())  // Nothing is in the border.
  Set.of(found.map(tile => (tile.row, tile.column)))
}

fn reaches_exit(rows: [Str], jump_height: JumpHeight = 3) -> Bool {
  agreed_answer(rows, (parsed, exit) => [
    parsed.grid.has(from_start(parsed, jump_height), exit),
    parsed.grid.has(to_exits(parsed, parsed.open, jump_height), parsed.start),
  ])
}

test "walking stops at a wall, and at a gap" {
  expect reaches_exit(["S...E"])
  expect not reaches_exit(["S.#.E"])
  expect not reaches_exit(["S...E", "##.##", "##.##"], jump_height: 1)
}

test "a jump climbs as many rows as its height" {
  expect reaches_exit([".E", ".#", ".#", "S#"])
  expect not reaches_exit([".E", ".#", ".#", ".#", "S#"])
  expect reaches_exit([".E", ".#", ".#", ".#", "S#"], jump_height: 4)
}

test "a jump of three clears a gap of five, and no more" {
  for gap in [5, 6] {
    sky = ".".repeat(gap + 2)
    pit = "#{".".repeat(gap)}#"
    expect reaches_exit([sky, sky, sky, "S{".".repeat(gap)}E", pit, pit, pit, pit]) == (gap == 5)
  }
}

test "a jump can turn in the air, to get around an overhang" {
  expect reaches_exit([".E", ".#", "..", ".S", ".#"])
  expect not reaches_exit([".E", ".#", "..", ".S", ".#"], jump_height: 2)
}

test "a platform lets the player up, and not down" {
  expect reaches_exit(["E", ".", "=", ".", "S"])
  expect not reaches_exit(["E", ".", ".", ".", "S"])
  expect not reaches_exit(["S", "=", "E"])
}

test "a jump goes on through air that's reached, and from a ledge that's reached" {
  // The fall from the start reaches the air, and then the ledge, before any jump does.
  expect reaches_exit(["#E", "S.", "..", ".."])
  expect reaches_exit(["#E", "#.", "S.", "..", ".=", ".."])
}

test "a fall drifts one column for each row" {
  expect reaches_exit(["S...", "....", "..E.", "....", "....", "....", "...."])
  expect not reaches_exit(["S...", "....", "...E", "....", "....", "....", "...."])
}

test "nobody squeezes between two corners" {
  expect not reaches_exit(["#E", "S#"])
  expect not reaches_exit(["S#", "#E"])
}

// The start is a ledge of one tile, over a drop that's too deep to jump from the bottom to the
// exit.
test "the highest jump drifts a whole word, and no further" {
  distance = each(64, 65)
  air = ".".repeat(distance)
  var rows: List<Text> = ["{air}E"]
  rows.grow_by(63, "{air}.")
  rows.extend(["S{air}", "#{air}"])
  expect reaches_exit(rows.map(row => row[..]), jump_height: 64) == (distance == 64)
}

test "the highest jump is made from any column where two strips meet" {
  column = each(383, 384, 447, 448, 449, 511, 512, 513)
  drift = each(-64, 64)
  var rows = List.filled(66, List.filled(640, u8('.')))
  rows[0][column + drift] = 'E'
  rows[64][column] = 'S'
  rows[65][column] = '#'
  rows.push(List.filled(640, u8('.')))
  parsed = parse(rows.map(row => row.utf8_lossy()).join("\n"))
  expect parsed.grid.has(from_start(parsed, 64), Tile { row: 0, column: column + drift })
  expect parsed.grid.has(to_exits(parsed, parsed.open, 64), parsed.start)
}

test "a ledge is walked through any number of strips, up to a wall" {
  wall = each(447, 448, 511, 512, 896, 959, 960, 1499)
  row = "SE{".".repeat(wall - 2)}#{".".repeat(1499 - wall)}"
  parsed = parse(each(row, row.bytes.reversed().utf8_lossy()))
  expect places(parsed, from_start(parsed, 1)).size == wall
  expect places(parsed, to_exits(parsed, parsed.open, 1)).size == wall
}

type TestedHeight = Int where 1 <= it <= 5

test "the flood from the start matches the plain search" (seed: u64, jump_height: TestedHeight) {
  text = random_maps.scattered(seed)
  parsed = parse(text)
  expected = World.new(text, jump_height).reachable_from_start()
  expect places(parsed, from_start(parsed, jump_height)) == expected
}

// A search from every tile would be slow, so this tries some, in the air as well as on ledges.
test "the flood from the exits matches the plain search" (
  seed: u64,
  jump_height: TestedHeight,
  picks: [u16; 12],
) {
  text = random_maps.scattered(seed)
  parsed = parse(text)
  world = World.new(text, jump_height)
  escapes = places(parsed, to_exits(parsed, parsed.open, jump_height))
  open = parsed.grid.tiles(parsed.open)
  for pick in picks {
    tile = open[Int(pick) % open.size]
    expect escapes.has((tile.row, tile.column)) == world.can_escape((tile.row, tile.column))
  }
}

// Spreads from one tile, with the level's gems neither open nor solid.
fn spread_around_gems(text: Str, way: Way, from: Tile) -> Set<Place> {
  parsed = parse(text)
  open = List.filled_by(parsed.open.size, at => parsed.open[at] & ~parsed.gems[at])
  var reached = parsed.grid.empty_bitmap()
  parsed.grid.add_to_word(edit reached, from, from.bit())
  spread(parsed.grid, open, parsed.solid, 3, way, edit reached)
  places(parsed, reached)
}

test "nobody stands on a tile that's neither open nor solid, or falls past it" {
  text = "S#\n*E"
  expect spread_around_gems(text, :forward, Tile { row: 0, column: 0 }) == Set.of([(0, 0)])
  expect spread_around_gems(text, :backward, Tile { row: 1, column: 1 }) == Set.of([(1, 1)])
  expect spread_around_gems("S.\n*E", :forward, Tile { row: 0, column: 0 }) == Set.of([(0, 0)])
}

test "spreading from the start or the exits gives what their floods do" (
  seed: u64,
  jump_height: TestedHeight,
) {
  parsed = parse(random_maps.scattered(seed))
  grid = parsed.grid
  var reached = grid.empty_bitmap(), escapes = grid.empty_bitmap()
  grid.add_to_word(edit reached, parsed.start, parsed.start.bit())
  for exit in exit_tiles(parsed) { grid.add_to_word(edit escapes, exit, exit.bit()) }
  spread(grid, parsed.open, parsed.solid, jump_height, :forward, edit reached)
  spread(grid, parsed.open, parsed.solid, jump_height, :backward, edit escapes)
  expect reached == from_start(parsed, jump_height)
  expect escapes == to_exits(parsed, parsed.open, jump_height)
}
