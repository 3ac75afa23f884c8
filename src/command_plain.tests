// Compares what `check` prints with the plain version, on random levels.
import random
import server/scenarios { run_command }
import ./command { with_tool }
import ./plain_check
import ./plain_search { Place, World }
import ./random_maps

fn expect_plain_output(file: [u8], options: plain_check.Options) {
  with_tool(() => {
    scenarios.write_file("levels", file)
    expect run_command("check {options.arguments()} levels")
      == plain_check.check("levels", file, options)
  })
}

fn options_from(style: u16) -> plain_check.Options {
  plain_check.Options {
    jump: 1 + Int(style) % 7,
    map: ["all", "problems", "off"][Int(style) % 3],
    columns: 10 + Int(style) % 131,
  }
}

test "the printed gems and traps are the plain search's" (seed: u64) with scenarios {
  set_time_limit(120s)
  text = random_maps.scattered(seed)
  world = World.new(text, 3)
  with_tool(() => {
    result = run_command("check", input: text)
    var gems = List<Place>(), traps = List<Place>()
    for line in result.stdout.lines() {
      ["stdin", row, column, problem] = line.split(':').list() else continue
      place = ((row.to_int() else 0) - 1, (column.to_int() else 0) - 1)
      if problem == " unreachable gem" { gems.push(place) }
      if problem.words().list() is ["trap,", width, ..] {
        for offset in 0..(width.to_int() else 0) { traps.push((place.0, place.1 + offset)) }
      }
    }

    expect gems == world.unreachable_gems()
    expect traps == world.traps()
    passes = gems.is_empty() and traps.is_empty() and world.can_escape(world.find('S')[0])
    expect result.exit_code == if passes { 0 } else { 1 }
  })
}

test "all that's printed is what the plain version prints" (seed: u64, style: u16) with scenarios {
  set_time_limit(120s)
  expect_plain_output(random_maps.file(seed), options_from(style))
}

test "with keys and doors, it prints what the plain version does" (seed: u64, style: u16)
    with scenarios {
  set_time_limit(120s)
  expect_plain_output(random_maps.file_with_locks(seed), options_from(style))
}

test "a mistyped level gets the message that the plain version gives" (seed: u64) with scenarios {
  set_time_limit(120s)
  expect_plain_output(random_maps.mistyped(seed), plain_check.Options { map: "off" })
}

// Most ranges begin inside the levels, which are up to 131 tiles wide, and many near a word's end.
test "with a range, it prints what the plain version does" (seed: u64, style: u16) with scenarios {
  set_time_limit(120s)
  var rng = random.new(seed +% 2)
  file = if rng.below(2) == 0 { random_maps.file(seed) } else { random_maps.file_with_locks(seed) }
  from = [1 + rng.below(12), 56 + rng.below(16), 1 + rng.below(135)][rng.below(3)]
  to = from + rng.below([1, 8, 150][rng.below(3)])
  expect_plain_output(file, plain_check.Options { ..options_from(style), only: (from, to) })
}
