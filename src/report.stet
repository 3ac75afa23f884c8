// Words a level's findings. Places are given as FILE:LINE:COLUMN, so that an editor can go to them.
import ./findings { Findings }
import ./grid { Tile }
import ./locks { KeySet, holds, key_symbol, letter_count }
import ./printout { Printout }
import ./range { Range }

// Where a level is: its file's name, and the line of its top row, counting from 1.
pub data Origin { file: Str, first_line: Int }

pub fn Origin.place(self, tile: Tile) -> Text {
  var text = ""
  @add_place(edit text, tile)
  text
}

fn Origin.add_place(self, edit text: Text, tile: Tile) {
  text.add("{@file}:{@first_line + tile.row}:{tile.column + 1}")
}

// Adds a line for each problem, and then one with the verdict. With a range, `findings` has
// just what's in it, but `passes` is still about the whole level.
pub fn describe(
  origin: Origin,
  findings: Findings,
  only: Range?,
  passes: Bool,
  edit out: Printout,
) {
  var text = ""
  if not findings.reaches_exit {
    origin.add_place(edit text, findings.start)
    text.add(": no exit can be reached from the start\n")
  }

  for gem in findings.unreachable_gems {
    origin.add_place(edit text, gem)
    text.add(": unreachable gem\n")
    pass_on(edit text, edit out)
  }

  if findings.keys is some(keys) {
    for key in keys.unreachable {
      origin.add_place(edit text, key.tile)
      text.add(": unreachable key {Char(key_symbol(key.letter))}\n")
      pass_on(edit text, edit out)
    }
  }

  for number, trap in findings.traps {
    origin.add_place(edit text, trap.first)

    // A level with no way out has thousands of traps, and `with_noun` allocates.
    if 1 < trap.width < 1000 {
      text.add(": trap, {trap.width} tiles wide")
    } else {
      text.add(": trap, {trap.width.with_noun("tile")} wide")
    }

    if findings.keys is some(keys) { add_holding(edit text, keys.holdings[number]) }
    text.push('\n')
    pass_on(edit text, edit out)
  }

  // If the range by itself would pass, nothing was listed above.
  if not passes and findings.passes() and only is some(range) {
    text.add("{origin.file}:{origin.first_line}: this level fails outside columns {range}\n")
  }

  verdict = if passes { "ok" } else { "FAILED" }
  reachable = findings.gem_count - findings.unreachable_gems.size
  text.add("{origin.file}:{origin.first_line}: {verdict}: ")
  text.add("{findings.grid.width} x {findings.grid.height}, ")
  if only is some(range) { text.add("columns {range}, ") }
  text.add("{reachable.with_commas()} of {findings.gem_count.with_noun("gem")} reachable, ")
  if findings.keys is some(keys) {
    found = keys.count - keys.unreachable.size
    text.add("{found.with_commas()} of {keys.count.with_noun("key")} reachable, ")
  }

  text.add("{findings.traps.size.with_noun("trap")}\n")
  out.add(text)
}

fn add_holding(edit text: Text, keys: KeySet) {
  text.add(if keys == 0 { ", holding no keys" } else { ", holding " })
  for letter in 0..letter_count {
    if holds(keys, letter) { text.push_char(Char(key_symbol(letter))) }
  }
}

// Keeps a long report from being held twice.
inline fn pass_on(edit text: Text, edit out: Printout) {
  if text.size < 4096 { return }
  out.add(text)
  text.clear()
}
