// Draws a level with its findings marked on it, in panels that are narrow enough for a terminal.
import ./findings { Findings }
import ./grid { Tile, word_bits }
import ./level { Drawing, Level }
import ./symbols

// Air that the player can reach stays as it was drawn, so the dots show where they can go.
const unreached_air: u8 = ' '
const unreachable_gem: u8 = '!'
const trap: u8 = 'X'
const gem_in_trap: u8 = '$'
const start_in_trap: u8 = 's'
const problem_marks = ascii_set("!X$s")

const legend =
  ". reachable   * gem   ! unreachable gem   X trap   $ gem in a trap   s start in a trap"

const ruler_step = 10

pub type Panels = all | problems | off
pub type PanelWidth = Int where it >= ruler_step
pub data Style { panels: Panels, panel_width: PanelWidth }

// Passes `print` each panel that the style asks for, and then a legend if there were any.
pub fn draw<E>(
  drawing: Drawing,
  level: Level,
  findings: Findings,
  style: Style,
  print: fn([u8]) fails E,
) {
  if style.panels is :off { return }

  rows = marked_rows(drawing, level, findings)
  var has_drawn = false
  for from in 0..level.grid.width by style.panel_width {
    width = min(style.panel_width, level.grid.width - from)
    parts = rows.map(row => row[from..from + width])
    if style.panels is :all or parts.any(part => part.find_in(problem_marks) is not none) {
      print(panel(parts, level.first_line, from + 1))
      has_drawn = true
    }
  }

  if has_drawn { print("{legend}\n") }
}

fn marked_rows(drawing: Drawing, level: Level, findings: Findings) -> List<List<u8>> {
  var rows = drawing.rows.map(text => copy text)
  for row, edit text in rows {
    first_word = level.grid.word_of(Tile { row, column: 0 })
    blank_unreached_air(edit text, findings.reached[first_word..])
  }

  for tile in level.grid.tiles(findings.unreachable_gems) {
    rows[tile.row][tile.column] = unreachable_gem
  }

  for tile in level.grid.tiles(findings.traps) {
    edit symbol = rows[tile.row][tile.column]
    symbol = match symbol {
      symbols.gem => gem_in_trap
      symbols.start => start_in_trap
      else => trap
    }
  }

  rows
}

fn blank_unreached_air(edit text: [u8], reached: [u64]) {
  for column, edit symbol in text {
    is_reached = (reached[column / word_bits] >> (column % word_bits)) & 1 == 1
    symbol = if (symbol == symbols.air) & (not is_reached) { unreached_air } else { symbol }
  }
}

// Labels the rows and columns with their numbers in the file, as the report does.
fn panel(parts: [[u8]], first_line: Int, first_column: Int) -> List<u8> {
  gutter = "{first_line + parts.size - 1}".size
  var out = concat([" ".repeat(gutter + 2), ruler(first_column, parts[0].size), "\n"])
  for row, part in parts {
    out.extend("{first_line + row}".pad_start(gutter))
    out.extend(" |")
    out.extend(part)
    out.extend("|\n")
  }

  out.push('\n')
  out
}

// Each number begins above the column that it names.
fn ruler(first_column: Int, width: Int) -> Text {
  var text = ""
  for offset in 0..width by ruler_step {
    if offset == 0 or text.size < offset { text = text.pad_end(offset) + "{first_column + offset}" }
  }

  text
}
