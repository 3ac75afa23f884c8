import ./parser
import ./plain_search { World }
import ./random_maps
import ./sample_levels { parse }

fn drawn(text: Str, panels: Panels, panel_width: PanelWidth, only: Range? = none) -> Text {
  first_line = parser.parse(text).entries[0].lines_before + 1
  parsed = parse(text)
  var out = Printout.new()
  style = Style { panels, panel_width }
  floods = Floods.of(parsed, 1)
  MarkedMap.of(parsed, floods).draw(first_line, only, style, edit out)
  out.finish()
    .filter_map(part => if part is :page(page) { some(copy page) } else { none })
    .flatten()
    .utf8_lossy()
}

const pit = """
  ; a pit and a sealed room
  ..............#..
  S*.=......E...#*.
  ###########..####
  ###########.*####
  """

test "it marks where the player can go, and each problem" {
  expect drawn(pit, :all, 100) == """
       1         11
    2 |............  #  |
    3 |S*.=......E.. #! |
    4 |###########..####|
    5 |###########X$####|

    {legend}

    """
  expect drawn("S.#E", :all, 100).lines()[1] == "1 |sX#E|"
}

test "it can leave out the panels that have no problem, or all of them" {
  expect drawn(pit, :problems, 10) == """
       11
    2 |..  #  |
    3 |E.. #! |
    4 |#..####|
    5 |#X$####|

    {legend}

    """
  expect drawn("S*E", :problems, 10) == ""
  expect drawn(pit, :off, 10) == ""
}

test "line numbers are lined up, and the widest panel is allowed" {
  lines = drawn("\n".repeat(8) + "SE\n##", :all, Int.max_value()).lines()
  expect lines[..3] == ["    1", " 9 |SE|", "10 |##|"]
}

test "a range's panels begin at its first column, and end at its last or the level's" {
  expect drawn(pit, :all, 10, Range.read("4-15")) == """
       4
    2 |......... |
    3 |=......E..|
    4 |########..|
    5 |########X$|

       14
    2 | #|
    3 | #|
    4 |##|
    5 |##|

    {legend}

    """
  expect drawn("S.#E", :all, Int.max_value(), Range.read("2-99")).lines()[..2]
    == ["   2", "1 |X#E|"]
  expect drawn("S.#E", :all, 10, Range.read("4-99")).lines()[..2] == ["   4", "1 |E|"]
  expect drawn("S.#E", :all, 10, Range.read("5-99")) == ""
}

test "a problem that's just outside the range doesn't get a panel printed" {
  level = "SE#{".".repeat(60)}*.*{".".repeat(64)}"
  expect drawn(level, :problems, 100, Range.read(each("1-63", "65-65", "67-200"))) == ""
  expect drawn(level, :problems, 100, Range.read("65-66")).lines()[..2] == ["   65", "1 | !|"]
}

test "the panels join up into the map that the plain search marks" (seed: u64, extra_width: u8) {
  set_time_limit(120s)
  text = random_maps.scattered(seed)
  world = World.new(text, 1)
  reached = world.reachable_from_start()
  var expected = copy world.rows
  for (row, column) in world.find('.') {
    if not reached.has((row, column)) { expected[row][column] = ' ' }
  }

  for (row, column) in world.unreachable_gems() { expected[row][column] = '!' }
  for (row, column) in world.traps() {
    expected[row][column] = match world.rows[row][column] {
      '*' => '$'
      'S' => 's'
      else => 'X'
    }
  }

  var joined = List.filled(expected.size, List<u8>())
  for line in drawn(text, :all, 10 + Int(extra_width)).lines() {
    [label, tiles, _] = line.split('|').list() else continue
    joined[(label.trim().to_int() else 0) - 1].extend(tiles)
  }

  expect joined == expected
}
