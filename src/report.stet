// Words a level's findings. Places are given as FILE:LINE:COLUMN, so that an editor can go to them.
import ./excerpt { Excerpt }
import ./findings { Findings, Key, Listing }
import ./grid { Tile }
import ./level { Level }
import ./locks { KeySet, holds, key_symbol, letter_count }
import ./printout { Printout }
import ./range { Range }
import ./traps { Trap }

// Where a level is: its file's name, and the line of its top row, counting from 1.
pub data Origin { file: Str, first_line: Int }

pub fn Origin.place(self, tile: Tile) -> Text {
  var text = ""
  @add_place(edit text, tile)
  text
}

inline fn Origin.add_place(self, edit text: Text, tile: Tile) {
  text.add("{@file}:{@first_line + tile.row}:{tile.column + 1}")
}

// The findings give the verdict. If there's an excerpt, only that is listed and counted.
pub type Report {
  pub readonly findings: Findings,
  // Without the Box, every report would be larger, and a file of tiny levels about 5% slower.
  pub readonly excerpt: Box<Excerpt>?,
}
  claim if @excerpt is some(excerpt) { excerpt.is_of(@findings.listing) }

pub fn Report.of(take findings: Findings, level: Level, only: Range?) -> Report {
  proved require every trap in findings.listing.traps { trap.width > 0 }
  claim result.findings == old findings and result.is_for(only)

  excerpt = only.map(range => Box.of(Excerpt.of(findings.listing, level, range)))
  Report { findings, excerpt }
}

pub spec fn Report.is_for(self, only: Range?) -> Bool {
  match only {
    some(range) => @excerpt is some(excerpt) and excerpt.range == range
    none => @excerpt is none
  }
}

fn Report.shown(self) -> read Listing {
  if @excerpt is some(excerpt) { excerpt.listing } else { @findings.listing }
}

// Adds a line for each problem, and then one with the verdict.
pub fn Report.describe(self, origin: Origin, edit out: Printout) {
  shown = @shown()
  var lines = Lines { origin }
  if not @findings.reaches_exit { lines.add_no_exit(@findings.start) }
  for gem in shown.unreachable_gems {
    lines.add_gem(gem)
    lines.pass_on(edit out)
  }

  if shown.keys is some(keys) {
    for key in keys.unreachable {
      lines.add_key(key)
      lines.pass_on(edit out)
    }
  }

  for trap in shown.traps {
    lines.add_trap(trap, has_keys: shown.keys is not none)
    lines.pass_on(edit out)
  }

  has_reason = not @findings.reaches_exit or shown.has_problem()
  if @excerpt is some(excerpt) and not @findings.passes() and not has_reason {
    lines.add_fails_outside(excerpt.range)
  }

  lines.add_verdict(self)
  out.add(lines.text)
}

// The lines of a report that haven't been passed on yet.
type Lines { origin: Origin, text: Text = "" }

fn Lines.add_no_exit(edit self, start: Tile) {
  @origin.add_place(edit @text, start)
  @text.add(": no exit can be reached from the start\n")
}

fn Lines.add_gem(edit self, gem: Tile) {
  @origin.add_place(edit @text, gem)
  @text.add(": unreachable gem\n")
}

fn Lines.add_key(edit self, key: Key) {
  @origin.add_place(edit @text, key.tile)
  @text.add(": unreachable key {Char(key_symbol(key.letter))}\n")
}

inline fn Lines.add_trap(edit self, trap: Trap, has_keys: Bool) {
  @origin.add_place(edit @text, trap.first)

  // A level with no way out has thousands of traps, and `with_noun` allocates.
  if trap.width == 1 {
    @text.add(": trap, 1 tile wide")
  } else if trap.width < 1000 {
    @text.add(": trap, {trap.width} tiles wide")
  } else {
    @text.add(": trap, {trap.width.with_noun("tile")} wide")
  }

  if has_keys { @add_holding(trap.held) }
  @text.push('\n')
}

fn Lines.add_holding(edit self, keys: KeySet) {
  @text.add(if keys == 0 { ", holding no keys" } else { ", holding " })
  for letter in 0..letter_count {
    if holds(keys, letter) { @text.push_char(Char(key_symbol(letter))) }
  }
}

fn Lines.add_fails_outside(edit self, range: Range) {
  @text.add("{@origin.file}:{@origin.first_line}: this level fails outside columns {range}\n")
}

fn Lines.add_verdict(edit self, report: Report) {
  (grid, shown) = (report.findings.grid, report.shown())
  verdict = if report.findings.passes() { "ok" } else { "FAILED" }
  @text.add("{@origin.file}:{@origin.first_line}: {verdict}: {grid.width} x {grid.height}, ")
  if report.excerpt is some(excerpt) { @text.add("columns {excerpt.range}, ") }
  @add_reachable("gem", shown.gem_count, shown.unreachable_gems.size)
  if shown.keys is some(keys) { @add_reachable("key", keys.count, keys.unreachable.size) }
  @text.add("{shown.traps.size.with_noun("trap")}\n")
}

fn Lines.add_reachable(edit self, noun: Str, count: Int, unreachable: Int) {
  @text.add("{(count - unreachable).with_commas()} of {count.with_noun(noun)} reachable, ")
}

// Keeps a long report from being held twice.
inline fn Lines.pass_on(edit self, edit out: Printout) {
  if @text.size < 4096 { return }
  out.add(@text)
  @text.clear()
}
