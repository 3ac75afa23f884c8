// Draws a level with its findings marked on it, in panels that are narrow enough for a terminal.
//
// The map is drawn from bitmaps, so that the level's text needn't be kept.
import ./findings { Floods }
import ./grid { Bitmap, Grid, Tile, without_lowest, word_bits }
import ./level { Level, Parts }
import ./locks { Locks }
import ./printout { Printout }
import ./range { Range }

// Each tile has a code of four bits, which is its symbol's position here. Air that the player can
// reach stays as it was drawn, so the dots show where they can go. The last eight are problems.
const symbols_by_code: [u8; 16] = [
  ' ', '.', '#', '=', '*', 'E', 'S', ' ', '!', 'X', '$', 's', '?', ' ', ' ', ' ',
]

const legend =
  ". reachable   * gem   ! unreachable gem   X trap   $ gem in a trap   s start in a trap"

const key_legend = "a-d key   A-D door   ? unreachable key"

const ruler_step = 10

pub type Panels = all | problems | off
pub type PanelWidth = Int where it >= ruler_step
pub data Style { panels: Panels, panel_width: PanelWidth }

// There's a bitmap for each bit of the tiles' codes. The one for 8 has the problems. Keys and
// doors have no codes, and are written over the tiles that aren't problems.
pub type MarkedMap {
  grid: Grid,
  ones: Bitmap,
  twos: Bitmap,
  fours: Bitmap,
  eights: Bitmap,
  locks: Locks,
}

// Turns the level's own bitmaps into the codes.
pub simd fn MarkedMap.of(take level: Level, take floods: Floods) -> MarkedMap {
  Parts { grid, start, open, solid, gems, exits, locks } = level.into_parts()
  Floods { reached, traps, .. } = take floods
  is_start_trapped = grid.has(traps, start)
  var map = MarkedMap { grid, ones: reached, twos: solid, fours: gems, eights: traps, locks }
  encode(open, edit map.ones, edit map.twos, edit map.fours, edit map.eights)
  if not map.locks.is_empty() {
    // Keys were encoded as air, so `ones` has those that are reached.
    for at, keys in map.locks.keys(grid) { map.set(at, keys & ~map.ones[at], symbol: '?') }
  }

  for word in exits { map.set(grid.word_of(word.first), word.bits, symbol: 'E') }
  map.set(grid.word_of(start), start.bit(), symbol: if is_start_trapped { 's' } else { 'S' })
  map
}

// Replaces four bitmaps with the codes' bits, lowest first. It draws exits and the start as air.
inline fn encode(
  open: [u64],
  edit reached: [u64],
  edit solid: [u64],
  edit gems: [u64],
  edit traps: [u64],
) {
  require reached.size == open.size, solid.size == open.size
  require gems.size == open.size, traps.size == open.size

  for at in 0..open.size {
    (gem, trap) = (gems[at], traps[at])
    (reached[at], solid[at], gems[at], traps[at]) = (
      (reached[at] | (open[at] & solid[at])) & ~gem,  // . = X
      (solid[at] & ~trap) | (gem & trap),             // # = $
      gem & reached[at] & ~trap,                      // *
      trap | (gem & ~reached[at]),                    // ! X $
    )
  }
}

inline fn MarkedMap.set(edit self, at: Int, tiles: u64, symbol: u8) {
  code = symbols_by_code.find(symbol) else panic("a map has no such symbol")
  set_bits(edit @ones[at], tiles, code & 1 != 0)
  set_bits(edit @twos[at], tiles, code & 2 != 0)
  set_bits(edit @fours[at], tiles, code & 4 != 0)
  set_bits(edit @eights[at], tiles, code & 8 != 0)
}

inline fn set_bits(edit word: u64, bits: u64, is_set: Bool) {
  word = if is_set { word | bits } else { word & ~bits }
}

// Adds the panels that the style asks for, and then a legend if there were any. Rows and columns
// are labeled with their numbers in the file, as in the report.
pub fn MarkedMap.draw(self, first_line: Int, only: Range?, style: Style, edit out: Printout) {
  if style.panels is :off { return }

  joints = Joints.new(first_line, @grid.height)
  (first, end) = if only is some(range) { range.clipped(@grid.width) } else { (0, @grid.width) }
  var has_drawn = false
  for from in first..end by style.panel_width {
    width = min(style.panel_width, end - from)
    if style.panels is :problems and not @has_problem(from, width) { continue }
    @draw_panel(from, width, joints, edit out)
    has_drawn = true
  }

  if has_drawn { out.add("{legend}\n") }
  if has_drawn and not @locks.is_empty() { out.add("{key_legend}\n") }
}

fn MarkedMap.has_problem(self, from: Int, width: Int) -> Bool {
  for offset in 0..width by word_bits {
    var found: u64 = 0, at = @grid.word_of(Tile { row: 0, column: from + offset })
    stride = @grid.stride()
    for _ in 0..@grid.height {
      found |= bits_from(@eights, at, from % word_bits)
      at += stride
    }

    if found != 0 and offset + found.trailing_zeros() < width { return true }
  }

  false
}

// Returns 64 bits, beginning `shift` bits into the word `at`. The next word is shifted in two
// steps, since a `shift` of 0 would move it by 64, which a single shift doesn't allow.
inline fn bits_from(bitmap: [u64], at: Int, shift: Int) -> u64 {
  (bitmap[at] >> shift) | ((bitmap[at + 1] <<% 1) <<% (word_bits - 1 - shift))
}

// A joint ends one line and labels the next, as in "|\n 9 |". `text` has one for each row, and each
// is `size` bytes. Spaces follow, so that `joint_copy` bytes can be read after the last.
type Joints { text: List<u8>, size: Size }

// This many bytes hold any joint, since a line's number has at most 19 digits.
const joint_copy = 32

fn Joints.new(first_line: Int, height: Int) -> Joints {
  gutter = "{first_line + height - 1}".size
  var text = ""
  for line in first_line..first_line + height {
    text.add("|\n")
    for _ in u64(line).ilog10() + 1..gutter { text.push(' ') }
    text.add("{line} |")
  }

  text.add(" ".repeat(joint_copy))
  Joints { text: text.into_bytes(), size: gutter + 4 }
}

fn MarkedMap.draw_panel(self, from: Int, width: Int, joints: Joints, edit out: Printout) {
  var heading = ruler(joints.size - 2, from + 1, width)
  heading.extend(joints.text[1..joints.size])
  rows_size = @grid.height * (width + joints.size) - joints.size
  ending = "|\n\n"

  // Rows are written in whole vectors, which run on past their ends.
  out.add_in_place(heading.size + rows_size + ending.size, word_bits + joint_copy, (edit panel) => {
    panel[..heading.size].copy_from(heading)
    @draw_rows(from, width, joints.text[joints.size..], joints.size, edit panel[heading.size..])
    if not @locks.is_empty() {
      @draw_locks(from, width, joints.size, edit panel[heading.size..])
    }

    panel[heading.size + rows_size..][..ending.size].copy_from(ending)
  })
}

// Writes each row's part of a panel, and a joint after it. It goes down the panel once for each 64
// columns, which makes for long and simple loops.
simd fn MarkedMap.draw_rows(
  self,
  from: Size,
  width: Size,
  joints: [u8],
  joint_size: Size,
  edit out: [u8],
) {
  // The last columns come first, so that the others overwrite what runs on into the next line.
  line_size = width + joint_size
  last = (width - 1) / word_bits * word_bits
  var written = last, joint = 0
  @each_row_from(from + last, drawn => {
    edit line = out[written..][..word_bits + joint_copy]
    for k in 0..word_bits { line[k] = drawn[k] }
    line[width - last..][..joint_copy].copy_from(joints[joint..][..joint_copy])
    (written, joint) = (written + line_size, joint + joint_size)
  })

  for offset in 0..last by word_bits {
    written = offset
    @each_row_from(from + offset, drawn => {
      edit line = out[written..][..word_bits]
      for k in 0..word_bits { line[k] = drawn[k] }
      written += line_size
    })
  }
}

// Writes the letters of keys and doors over the rows that `draw_rows` wrote.
fn MarkedMap.draw_locks(self, from: Size, width: Size, joint_size: Size, edit out: [u8]) {
  for row in 0..@grid.height {
    for column in from / word_bits * word_bits..from + width by word_bits {
      first = Tile { row, column }
      word = @locks.word_with(@grid, first)
      var rest = (word.keys | word.doors) & ~@grid.word_with(@eights, first)
      while rest != 0 {
        tile = first.lowest_of(rest)
        rest = without_lowest(rest)
        if from <= tile.column < from + width {
          out[row * (width + joint_size) + tile.column - from] = @locks.symbol_at(@grid, tile)
        }
      }
    }
  }
}

// Passes `visit` the symbols of 64 tiles in each row.
inline fn MarkedMap.each_row_from(self, column: Size, visit: fn([u8; word_bits])) {
  (stride, shift) = (@grid.stride(), column % word_bits)
  first = @grid.word_of(Tile { row: 0, column })
  size = @grid.height * stride
  (ones, twos) = (@ones[first..][..size + 1], @twos[first..][..size + 1])
  (fours, eights) = (@fours[first..][..size + 1], @eights[first..][..size + 1])
  for at in 0..size by stride {
    visit(
      symbols_of(
        bits_from(ones, at, shift),
        bits_from(twos, at, shift),
        bits_from(fours, at, shift),
        bits_from(eights, at, shift),
      )
    )
  }
}

// Written this way, each `if` is one vector addition, with its word as the mask, and the lookup is
// one shuffle. `+%` and `& 15` change nothing, but keep guards out of the vectors.
inline fn symbols_of(ones: u64, twos: u64, fours: u64, eights: u64) -> [u8; word_bits] {
  var codes = [u8(0); word_bits], drawn = [u8(0); word_bits]
  for k in 0..word_bits {
    codes[k] = if (ones >> k) & 1 == 1 { 1 } else { 0 }
    codes[k] = if (twos >> k) & 1 == 1 { codes[k] +% 2 } else { codes[k] }
    codes[k] = if (fours >> k) & 1 == 1 { codes[k] +% 4 } else { codes[k] }
    codes[k] = if (eights >> k) & 1 == 1 { codes[k] +% 8 } else { codes[k] }
  }

  for k in 0..word_bits { drawn[k] = symbols_by_code[Int(codes[k] & 15)] }
  drawn
}

// Each number begins above the column that it names.
fn ruler(indent: Int, first_column: Int, width: Int) -> List<u8> {
  var text = List.filled(indent, u8(' '))
  text.reserve(width + 2 * joint_copy)
  for offset in 0..width by ruler_step {
    if offset > 0 and text.size >= indent + offset { continue }
    text.grow_to(indent + offset, ' ')
    text.extend_number(first_column + offset, 10)
  }

  text
}
