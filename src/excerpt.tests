import ./findings { Findings, Floods }
import ./sample_levels { parse }

fn found_in(text: Str, only: Str) -> Listing {
  parsed = parse(text)
  whole = Findings.of(parsed, Floods.of(parsed, 1))
  Excerpt.of(whole.listing, parsed, Range.read(only) else panic("that's no range")).listing
}

test "both ends of the range are included" {
  found = found_in("SE#*a*a*a*a", "6-9")
  expect found.unreachable_gems.map(gem => gem.column + 1) == [6, 8]
  expect found.keys.map(keys => keys.unreachable.map(key => key.tile.column + 1)) == [7, 9]
  expect found_in("SE#*a*a*a*a", "7-8").unreachable_gems.size == 1
}

// The pit on the left is entered without the key, and the one on the right with it.
const two_pits = """
  ...SEa...
  ...###...
  ...###...
  ...###...
  """

test "a trap is kept whole, with its own keys, if any of its tiles is in the range" {
  left = (1, 3, 0b0000)
  right = (7, 3, 0b0001)
  cases: List<(Text, List<(Int, Int, Int)>)> = [
    ("1-1", [left]),
    ("2-2", [left]),
    ("3-6", [left]),
    ("4-6", []),
    ("4-7", [right]),
    ("9-99", [right]),
    ("10-99", []),
    ("3-7", [left, right]),
  ]

  for (only, expected) in cases {
    found = found_in(two_pits, only)
    expect found.keys is not none
    expect expected == found.traps.map(trap => (trap.first.column + 1, trap.width, Int(trap.held)))
  }
}

test "gems and keys are counted in the range, wherever words end" {
  width = each(63, 64, 128, 130)
  from = each(1, 2, 63, 64, 65, 66, 128, 129, 130, 131)
  to = from + each(0, 1, 62, 63, 64, 200)
  rows = ["*".repeat(width), "a".repeat(width), "*".repeat(width), "SE".pad_end(width, '.')]
  found = found_in(rows.join("\n"), "{from}-{to}")
  columns = max(min(to, width) - from + 1, 0)
  expect found.gem_count == 2 * columns and found.keys.map(keys => keys.count) == columns
}
