// What parser.stet's claims mean: each level is read whole, and apart from the others.
part of parser

spec fn is_first_line(text: [u8], size: Int) -> Bool {
  0 < size <= text.size and text[size - 1] == '\n' and every at in 0..size - 1 { text[at] != '\n' }
}

spec fn without_return(line: [u8]) -> [u8] {
  if line.size > 0 and line[line.size - 1] == '\r' { line[..line.size - 1] } else { line }
}

spec fn without_mark(line: [u8], is_at_file_start: Bool) -> [u8] {
  if is_at_file_start and appears_at(line, "\u{feff}", 0) { line[3..] } else { line }
}

spec fn is_row(line: [u8]) -> Bool { line.size > 0 and line[0] != ';' }

spec fn is_row_at(lines: [List<u8>], at: Int) -> Bool { 0 <= at < lines.size and is_row(lines[at]) }

spec fn begins_level(lines: [List<u8>], at: Int) -> Bool {
  is_row_at(lines, at) and not is_row_at(lines, at - 1)
}

spec fn is_even(rows: [List<u8>]) -> Bool {
  every at in 0..rows.size { rows[at].size == rows[0].size }
}

// Just the malformed levels are refused, for the right reason, and the others have the tiles that
// their text does.
spec fn Parsed.is_of(self, rows: [List<u8>]) -> Bool {
  opaque

  match self {
    :sound(level) => is_well_formed(rows) and is_drawn_by(level, rows)
    :malformed(e) => not (is_even(rows) and is_well_formed(rows)) and e.blames_rightly(rows)
  }
}

// The entry is made from all the rows up to the next line that separates levels.
spec fn Entry.is_in(self, lines: [List<u8>]) -> Bool {
  opaque

  begins_level(lines, @lines_before) and any end in @lines_before + 1..lines.size {
    not is_row(lines[end])
      and (every at in @lines_before..end { is_row(lines[at]) })
      and @parsed.is_of(lines[@lines_before..end])
  }
}

// There's one entry for each level that begins before line `end`, and they're in order.
pub spec fn are_levels_before(entries: [Entry], lines: [List<u8>], end: Int) -> Bool {
  (every entry in entries { entry.is_in(lines) and entry.lines_before < end })
    and (every at in 1..entries.size { entries[at - 1].lines_before < entries[at].lines_before })
    and every at in 0..end {
      if begins_level(lines, at) {
        any entry in entries { entry.lines_before == at }
      }
    }
}

spec fn has_rows(draft: Draft, rows: [List<u8>]) -> Bool {
  rows.size > 0 and rows[0].size == draft.width and match draft.stopped_by {
    none => draft.rows == rows
    some(e) => not is_even(rows)
      and e.tile.row == draft.rows.size
      and draft.rows.size < rows.size
      and draft.rows == rows[..draft.rows.size]
      and e.is_first_in(rows[draft.rows.size], draft.width)
  }
}

// The draft has been given all the lines from `from` on.
spec fn is_drafted(lines: [List<u8>], from: Int, draft: Draft) -> Bool {
  begins_level(lines, from)
    and (every at in from..lines.size { is_row(lines[at]) })
    and has_rows(draft, lines[from..])
}

proof fn keeps_levels(entries: [Entry], lines: [List<u8>], end: Int, line: [u8]) {
  require are_levels_before(entries, lines, end), end <= lines.size
  claim are_levels_before(entries, lines + [line], end)

  prove every entry in entries { entry.is_in(lines + [line]) }
}

proof fn ends_level(entries: [Entry], lines: [List<u8>], entry: Entry, line: [u8]) {
  spec from = entry.lines_before

  require begins_level(lines, from), every at in from..lines.size { is_row(lines[at]) }
  require are_levels_before(entries, lines, from),
    entry.parsed.is_of(lines[from..]),
    not is_row(line)

  claim are_levels_before(entries + [entry], lines + [line], lines.size + 1)

  keeps_levels(entries, lines, from, line)
}
