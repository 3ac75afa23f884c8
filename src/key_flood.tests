import ./plain_search { Place, World }
import ./random_maps
import ./sample_levels { agreed_answer, parse }

// Lists the players' places, each with the letters of its keys.
fn listed(found: Players) -> Set<(Place, Text)> {
  var all = Set<(Place, Text)>()
  for keys in 0..set_count {
    letters = List.filled_by(4, n => if locks.holds(keys, n) { "abcd"[n..n + 1] } else { "" })
    for tile in found.grid.tiles(found.tiles_with(keys)) {
      all.add(((tile.row, tile.column), letters.join("")))
    }
  }

  all
}

fn reaches_exit(rows: [Str], jump_height: JumpHeight = 3) -> Bool {
  agreed_answer(rows, (parsed, exit) => {
    reached = from_start(parsed, jump_height)
    [
      listed(reached).any(((place, _)) => place == (exit.row, exit.column)),
      to_exits(parsed, reached, jump_height).has_at(parsed.start, 0),
    ]
  })
}

test "a door opens only to its own key, which is never used up" {
  expect reaches_exit(["SaAAE"])
  expect reaches_exit(["SdDcCbBaAE"])
  expect not reaches_exit(["SAaE"])
  expect not reaches_exit(["SaBbE"])
}

test "a jump carries on past a key with the rows that it has left, and no more" {
  expect reaches_exit(["E", "A", "a", "S"])
  expect not reaches_exit(["E", ".", "A", "a", "S"])
  expect reaches_exit(["E", "D", "C", "B", "A", "d", "c", "b", "a", "S"], jump_height: 9)
  expect not reaches_exit(["E", "D", "C", "B", "A", "d", "c", "b", "a", "S"], jump_height: 8)
}

test "a key opens its door to the drift that follows, in a jump or a fall" {
  expect reaches_exit(["aAE", "S##"], jump_height: 1)
  expect reaches_exit(["S##", "aAE", ".##", ".##"], jump_height: 1)
}

test "a door is a floor until its key is picked up, which can't be avoided in a fall" {
  expect reaches_exit(["S...E", "#AAA#", "#...#", "#..a#"], jump_height: 1)
  expect not reaches_exit(["Sa..E", "#AAA#", "#...#", "#...#"], jump_height: 1)
  expect not reaches_exit(["S###", "a.##", "...E", "AAA#", "...#", "...#"], jump_height: 1)
}

type TestedHeight = Int where 1 <= it <= 6

test "both floods match the plain search, for each set of keys" (
  seed: u64,
  jump_height: TestedHeight,
) {
  set_time_limit(120s)
  text = random_maps.with_locks(random_maps.room(seed), seed)
  parsed = parse(text)
  if parsed.locks.is_empty() { return }  // The map had no air.

  world = World.new(text, jump_height)
  reached = from_start(parsed, jump_height)
  expect listed(reached) == world.players_from_start()
  expect listed(to_exits(parsed, reached, jump_height)).intersection(listed(reached))
    == world.players_who_escape()
}
