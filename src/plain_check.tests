// The plain version of `ledges check`, which the whole program's output is compared with. It holds
// the text whole, works a character at a time, and has to share no code with the program.
import server/scenarios { CommandResult }
import ./plain_search { Place, World }

pub data Options { jump: Int = 3, map: Text = "all", columns: Int = 100, only: (Int, Int)? = none }

pub fn Options.arguments(self) -> Text {
  only = if @only is some((from, to)) { " --only {from}-{to}" } else { "" }
  "--jump {@jump} --map {@map} --columns {@columns}{only}"
}

fn Options.shows(self, tile: Place) -> Bool {
  (from, to) = @only else return true
  from <= tile.1 + 1 <= to
}

data Drawing { first_line: Int, rows: List<[u8]> }

// Returns what checking a file should print, and its exit code.
pub fn check(name: Str, file: [u8], options: Options) -> CommandResult {
  var stdout = "", stderr = "", has_failed = false
  found = drawings(file)
  if found.is_empty() { stderr = "ledges: {name}: there's no level in it\n" }
  for drawing in found {
    if flaw(drawing.rows) is some((tile, message)) {
      stderr.add("ledges: {place(name, drawing, tile)}: {message}\n")
      continue
    }

    world = World { rows: drawing.rows.map(row => copy row), jump_height: options.jump }
    report = describe(name, drawing, world, options)
    stdout.add(draw(world, drawing.first_line, options) + report)
    if report.contains(": FAILED: ") { has_failed = true }
  }

  CommandResult {
    stdout,
    stderr,
    exit_code: if stderr != "" { 2 } else if has_failed { 1 } else { 0 },
  }
}

fn drawings(file: [u8]) -> List<Drawing> {
  var found = List<Drawing>(), is_in_level = false
  for index, line in (file.strip_prefix("\u{feff}") else file).lines() {
    is_row = not line.is_empty() and line[0] != ';'
    if is_row and is_in_level {
      found[found.size - 1].rows.push(line)
    } else if is_row {
      found.push(Drawing { first_line: index + 1, rows: [line] })
    }

    is_in_level = is_row
  }

  found
}

fn flaw(rows: [[u8]]) -> (Place, Text)? {
  for row, tiles in rows {
    if tiles.find_where(tile => not ".#=*SEabcdABCD".bytes.has(tile)) is some(column) {
      return ((row, column), "a tile has to be one of . # = * S E a b c d A B C D")
    }

    if tiles.size != rows[0].size {
      return ((row, min(tiles.size, rows[0].size)), "this row isn't as wide as the level's first")
    }
  }

  world = World { rows: rows.map(row => copy row), jump_height: 1 }
  if world.find('S').is_empty() { return ((0, 0), "this level has no start (S)") }
  if world.find('S').get(1) is some(second) { return (second, "this level already has a start") }
  if world.find('E').is_empty() { return ((0, 0), "this level has no exit (E)") }
  for door in world.find_any("ABCD") {
    letter = rows[door.0][door.1]
    if world.find(letter.lower_ascii()).is_empty() {
      return (door, "door {Char(letter)} has no key")
    }
  }

  none
}

fn place(name: Str, drawing: Drawing, tile: Place) -> Text {
  "{name}:{drawing.first_line + tile.0}:{tile.1 + 1}"
}

fn describe(name: Str, drawing: Drawing, world: World, options: Options) -> Text {
  var text = ""
  start = world.find('S')[0]
  if not world.can_escape(start) {
    text.add("{place(name, drawing, start)}: no exit can be reached from the start\n")
  }

  all_lost_gems = world.unreachable_gems()
  lost_gems = all_lost_gems.filter(gem => options.shows(gem))
  for gem in lost_gems { text.add("{place(name, drawing, gem)}: unreachable gem\n") }

  all_lost_keys = world.unreachable_keys()
  lost_keys = all_lost_keys.filter(key => options.shows(key))
  for key in lost_keys {
    text.add("{place(name, drawing, key)}: unreachable key {Char(world.rows[key.0][key.1])}\n")
  }

  has_keys = not world.find_any("abcd").is_empty()
  trapped = world.stuck_holding()
  traps = trapped.keys().sorted().filter(((row, column)) => not trapped.has((row, column - 1)))
  var listed_traps = 0
  for (row, column) in traps {
    var width = 0, sets = List<Text>(), is_shown = false
    while trapped.get((row, column + width)) is some(more) {
      sets.extend(more)
      if options.shows((row, column + width)) { is_shown = true }
      width += 1
    }

    if not is_shown { continue }
    listed_traps += 1
    held = sets.sorted().sorted_by(set => set.size)[0]
    text.add("{place(name, drawing, (row, column))}: trap, {width.with_noun("tile")} wide")
    text.add(
      if not has_keys {
        "\n"
      } else if held == "" {
        ", holding no keys\n"
      } else {
        ", holding {held}\n"
      }
    )
  }

  passes = text == "" and all_lost_gems.is_empty() and all_lost_keys.is_empty() and traps.is_empty()
  if not passes and text == "" and options.only is some((from, to)) {
    text = "{name}:{drawing.first_line}: this level fails outside columns {from}-{to}\n"
  }

  gems = world.find('*').count(gem => options.shows(gem))
  keys = world.find_any("abcd").count(key => options.shows(key))
  key_count = "{(keys - lost_keys.size).with_commas()} of {keys.with_noun("key")} reachable, "
  text
    + "{name}:{drawing.first_line}: {if passes { "ok" } else { "FAILED" }}: "
    + "{world.rows[0].size} x {world.rows.size}, "
    + (if options.only is some((from, to)) { "columns {from}-{to}, " } else { "" })
    + "{(gems - lost_gems.size).with_commas()} of {gems.with_noun("gem")} reachable, "
    + (if has_keys { key_count[..] } else { "" })
    + "{listed_traps.with_noun("trap")}\n"
}

fn marked_rows(world: World) -> List<List<u8>> {
  var rows = copy world.rows
  reached = world.reachable_from_start()
  for (row, column) in world.find('.') {
    if not reached.has((row, column)) { rows[row][column] = ' ' }
  }

  for (row, column) in world.unreachable_gems() { rows[row][column] = '!' }
  for (row, column) in world.unreachable_keys() { rows[row][column] = '?' }
  for (row, column) in world.traps_by_listed_moves() {
    rows[row][column] = match rows[row][column] {
      '*' => '$'
      'S' => 's'
      else => 'X'
    }
  }

  rows
}

fn draw(world: World, first_line: Int, options: Options) -> Text {
  if options.map == "off" { return "" }

  var text = ""
  rows = marked_rows(world)
  gutter = "{first_line + rows.size - 1}".size
  shown =
    List.filled_by(rows[0].size, column => column).filter(column => options.shows((0, column)))
  for panel in shown.chunks(options.columns) {
    from = panel[0]
    parts = rows.map(row => row[from..][..panel.size])
    has_problem = parts.any(part => part.any(tile => "!?X$s".bytes.has(tile)))
    if options.map == "problems" and not has_problem { continue }

    var ruler = ""
    for offset in 0..parts[0].size by 10 {
      if offset == 0 or ruler.size < offset {
        ruler = ruler.pad_end(offset) + "{from + offset + 1}"
      }
    }

    text.add("{" ".repeat(gutter + 2)}{ruler}\n")
    for row, part in parts {
      text.add("{"{first_line + row}".pad_start(gutter)} |{part.utf8_lossy()}|\n")
    }

    text.add("\n")
  }

  if text == "" { return "" }
  text += ". reachable   * gem   ! unreachable gem   X trap   $ gem in a trap   s start in a trap\n"
  if not world.find_any("abcd").is_empty() { text += "a-d key   A-D door   ? unreachable key\n" }
  text
}
