import ./plain_search { Place, World }
import ./random_maps
import ./sample_levels { parse }

data Listed {
  gems: List<Place>,
  keys: List<Place> = [],
  traps: List<Place>,
  reaches_exit: Bool,
  passes: Bool,
}

fn check(text: Str, jump_height: JumpHeight = 3) -> Listed {
  parsed = parse(text)
  findings = Findings.of(parsed, Floods.of(parsed, jump_height))
  listing = findings.listing
  Listed {
    gems: listing.unreachable_gems.map(tile => (tile.row, tile.column)),
    keys: listing.keys.map(keys => keys.unreachable.map(key => (key.tile.row, key.tile.column)))
      else [],
    traps: listing.traps.flat_map(
      trap => List.filled_by(trap.width, n => (trap.first.row, trap.first.column + n))
    ),
    reaches_exit: findings.reaches_exit,
    passes: findings.passes(),
  }
}

test "a pit is a trap only if it's deeper than a jump" {
  text = ".....\n.....\nS...E\n#..##\n#..##\n#..##\n#*.##"
  expect check(text)
    == Listed { gems: [], traps: [(6, 1), (6, 2)], reaches_exit: true, passes: false }
  expect check(text, jump_height: 4)
    == Listed { gems: [], traps: [], reaches_exit: true, passes: true }
}

test "a low ceiling shortens a jump" {
  expect check(".....\nS...E\n#..##\n#..##\n#..##\n#*.##")
    == Listed { gems: [], traps: [(1, 0), (5, 1), (5, 2)], reaches_exit: false, passes: false }
}

test "a sealed room isn't a trap, but its gem can't be reached" {
  expect check("S*E#.*") == Listed { gems: [(0, 5)], traps: [], reaches_exit: true, passes: false }
}

test "the player may walk past the exit, to a gem or into a pit" {
  expect check("SE*.\n###.\n###.", jump_height: 1)
    == Listed { gems: [], traps: [(2, 3)], reaches_exit: true, passes: false }
}

test "one exit that can be reached is enough" { expect check("SE#E").passes }

test "with no way to an exit, every ledge that's reached is a trap" {
  expect check("S.#E")
    == Listed { gems: [], traps: [(0, 0), (0, 1)], reaches_exit: false, passes: false }
}

test "an exit that can only be touched while falling doesn't save the floor below it" {
  expect check("S\nE\n.\n.", jump_height: 1)
    == Listed { gems: [], traps: [(3, 0)], reaches_exit: true, passes: false }
}

fn expect_plain_findings(text: Str, jump_height: JumpHeight, traps: [Place]) {
  world = World.new(text, jump_height)
  (gems, keys) = (world.unreachable_gems(), world.unreachable_keys())
  reaches_exit = world.can_escape(world.find('S')[0])
  passes = reaches_exit and gems.is_empty() and keys.is_empty() and traps.is_empty()
  expect check(text, jump_height) == Listed { gems, keys, traps, reaches_exit, passes }
}

type TestedHeight = Int where 1 <= it <= 5

test "the gems and traps match the plain search exactly" (seed: u64, jump_height: TestedHeight) {
  set_time_limit(120s)
  text = random_maps.scattered(seed)
  world = World.new(text, jump_height)
  traps = world.traps()
  expect_plain_findings(text, jump_height, traps)
  expect world.traps_by_listed_moves() == traps
}

type Offset = Int where 0 <= it < 140

// The first two strips share columns 448 to 511, and the second patch begins at row 64.
test "a map's findings are the same wherever strips and patches meet in it" (
  seed: u64,
  jump_height: JumpHeight,
  offset: Offset,
) {
  set_time_limit(120s)
  text = random_maps.scattered(seed)
  (top, left) = (56 + offset % 9, 380 + offset)
  alone = check(text, jump_height)
  expect check(random_maps.walled_in(text, left, top), jump_height) == Listed {
    ..alone,
    gems: alone.gems.map(((row, column)) => (row + top, column + left)),
    traps: alone.traps.map(((row, column)) => (row + top, column + left)),
  }
}

test "a wide or a tall cave's gems and traps match the plain search" {
  set_time_limit(120s)
  seed = each(0..16)
  text = random_maps.cave(u64(seed))
  jump_height = [2, 3, 6, 9][seed % 4]
  world = World.new(text, jump_height)
  found = check(text, jump_height)
  expect found.gems == world.unreachable_gems()
  expect found.traps == world.traps_by_listed_moves()
}

// Each map lies across a side of the word that the first two strips share.
test "the gems and traps match the plain search for a jump of every height" {
  set_time_limit(120s)
  jump_height = each(1..=64)
  for seed in 3 * jump_height..3 * jump_height + 3 {
    drawn = random_maps.airy(u64(seed), jump_height)
    left = [448, 512][seed % 2] - drawn.lines()[0].size / 2
    text = random_maps.walled_in(drawn, left, top: seed % 5)
    world = World.new(text, jump_height)
    found = check(text, jump_height)
    expect found.gems == world.unreachable_gems()
    expect found.traps == world.traps_by_listed_moves()
  }
}

// Seven tiles are each air, a wall or a platform, and a word boundary runs between two columns.
test "every map of three by three matches the plain search" {
  set_time_limit(120s)
  start = each(0, 4, 7)
  exit = each(0, 2, 7)
  for number in 0..3.pow(7) {
    var tiles = List.filled_by(7, i => ".#=".bytes[number / 3.pow(i) % 3])
    tiles.insert(start, 'S')
    tiles.insert(exit, 'E')
    text = tiles.chunks(3).map(row => "#".repeat(62) + row.utf8_lossy()).join("\n")
    expect check(text, jump_height: 1).traps == World.new(text, 1).traps()
  }
}

test "an unreachable key fails a level, even if it's a spare" {
  expect check("SaAE#a")
    == Listed { gems: [], keys: [(0, 5)], traps: [], reaches_exit: true, passes: false }
}

test "a tile is a trap with some keys, though it's safe with others" {
  expect check("aS.#\n##.#\n##.#\n##.#\nEA.#", jump_height: 1)
    == Listed { gems: [], traps: [(4, 2)], reaches_exit: true, passes: false }
}

test "sets of keys are tried by size, and then in alphabetical order" {
  names = simplest_first.map(keys => "abcd".bytes.filter(key => locks.holds(keys, Int(key - 'a'))))
  expect Set.of(names).size == 16 and names.map(name => (name.size, name)).is_sorted()
}

test "with keys and doors, the findings match the plain search exactly" (
  seed: u64,
  jump_height: TestedHeight,
) {
  set_time_limit(120s)
  text = random_maps.with_locks(random_maps.room(seed), seed)
  expect_plain_findings(text, jump_height, World.new(text, jump_height).traps())
}

test "with keys and doors, wide caves and high jumps match the plain search" {
  set_time_limit(120s)
  seed = each(0..12)
  jump_height = [2, 3, 5, 11, 4, 30][seed % 6]
  drawn = if seed % 2 == 0 {
    random_maps.cave(u64(seed))
  } else {
    random_maps.walled_in(random_maps.airy(u64(seed), jump_height), left: 440, top: 58)
  }

  text = random_maps.with_locks(drawn, u64(seed))
  expect_plain_findings(text, jump_height, World.new(text, jump_height).traps_by_listed_moves())
}
