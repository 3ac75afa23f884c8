// Splits text into levels, which empty lines and comments separate. It takes the text as it's read,
// and keeps none of it.
part parser_proofs

import ./draft { Draft }
import ./flaws { Malformed }
import ./grid { word_bits }
import ./level { Level }
import ./map_format { is_drawn_by, is_well_formed }
import ./symbols

pub type Parsed = sound(Level) | malformed(Malformed)

// `lines_before` counts from the start of the piece.
pub data Entry { lines_before: Int, parsed: Parsed }

// The levels in a whole file, or in a part of one that doesn't begin or end inside a level.
pub data Piece { entries: List<Entry> = [], line_count: Int = 0 }

pub type Parser {
  pub readonly is_at_file_start: Bool,
  bytes_left: Int,
  piece: Piece = Piece {},
  draft: Draft? = none,
  lines_before_draft: Int = 0,
  // These are without their endings.
  pub readonly lines: ProofOnly<List<List<u8>>> = proof_only([]),
}
  claim @piece.line_count == @lines.size
  claim if @is_at_file_start { @draft is none }
  claim match @draft {
    some(draft) => is_drafted(@lines, @lines_before_draft, draft)
      and are_levels_before(@piece.entries, @lines, @lines_before_draft)
    none => not is_row_at(@lines, @lines.size - 1)
      and are_levels_before(@piece.entries, @lines, @lines.size)
  }

// `size` is the piece's, or 0 if that isn't known. It only saves moving bitmaps as they grow.
pub fn Parser.new(is_at_file_start: Bool, size: Int = 0) -> Parser {
  claim result.lines == [] and result.is_at_file_start == is_at_file_start

  Parser { is_at_file_start, bytes_left: size }
}

pub fn Parser.is_between_levels(self) -> Bool {
  claim result == not is_row_at(@lines, @lines.size - 1)

  @draft is none
}

// Takes the first line of `text`, and returns its size with its ending. If that hasn't been read
// yet, it takes nothing and returns none.
pub fn Parser.take_line(edit self, text: [u8]) -> Int? {
  claim match result {
    some(size) => is_first_line(text, size)
      and not @is_at_file_start
      and @lines
        == old @lines + [without_mark(without_return(text[..size - 1]), old @is_at_file_start)]
    none =>
      not text.has('\n') and @lines == old @lines and @is_at_file_start == old @is_at_file_start
  }

  // A row that's all tiles has no line ending inside it, so there's no need to search for one.
  if edit @draft is some(draft) and ending_at(text, draft.width) is some(ending) {
    if draft.add_ordinary_row(text) {
      proof keeps_levels(@piece.entries, @lines, @lines_before_draft, text[..draft.width])
      @lines = proof_only(@lines + [text[..draft.width]])
      @piece.line_count += 1
      @bytes_left -= draft.width + ending
      return draft.width + ending
    }
  }

  end = try text.find('\n')
  @add_line(text[..end].strip_suffix("\r") else text[..end])
  @bytes_left -= end + 1
  end + 1
}

// Returns the size of the line ending that begins at `at`, if one does.
fn ending_at(text: [u8], at: Int) -> Int? {
  match try text.get(at) {
    '\n' => 1
    '\r' if text.get(at + 1) == '\n' => 2
    else => none
  }
}

// `rest` is the last line if it has no ending, and is otherwise empty.
pub fn Parser.finish(take self, rest: [u8]) -> Piece {
  spec lines = if rest.is_empty() {
    old @lines
  } else {
    old @lines + [without_mark(rest, old @is_at_file_start)]
  }

  claim result.line_count == lines.size

  // The end of the piece ends a level, as an empty line would.
  claim are_levels_before(result.entries, lines + [[]], lines.size + 1)

  var parser = self
  if not rest.is_empty() { parser.add_line(rest) }
  line_count = parser.piece.line_count
  parser.add_line([])
  Piece { entries: take parser.piece.entries, line_count }
}

fn Parser.add_line(edit self, text: [u8]) {
  claim @lines == old @lines + [without_mark(text, old @is_at_file_start)] and not @is_at_file_start

  line = if replace(edit @is_at_file_start, false) {
    text.strip_prefix("\u{feff}") else text
  } else {
    text
  }

  if line.is_empty() or line[0] == symbols.comment {
    if @draft.take() is some(draft) {
      entry = Entry {
        lines_before: @lines_before_draft,
        parsed: parsed_from(draft, proof_only(@lines[@lines_before_draft..])),
      }

      proof ends_level(@piece.entries, @lines, entry, line)
      @piece.entries.push(entry)
    } else {
      proof keeps_levels(@piece.entries, @lines, @lines.size, line)
    }
  } else if edit @draft is some(draft) {
    draft.add_row(line)
  } else {
    // A piece is mostly its last level. A narrow row takes a whole word, so it's counted as one, or
    // a wrong guess could ask for many times the text's size.
    likely_height = max(@bytes_left + 1, 0) / max(line.size + 1, word_bits)
    var draft = Draft.new(line.size, likely_height)
    draft.add_row(line)
    (@draft, @lines_before_draft) = (draft, @piece.line_count)
  }

  @lines = proof_only(@lines + [line])
  @piece.line_count += 1
}

fn parsed_from(take draft: Draft, rows: ProofOnly<List<List<u8>>>) -> Parsed {
  proved require has_rows(draft, rows)
  claim result.is_of(rows)

  Parsed.sound(draft.finish()) catch e { :malformed(e) }
}

// Parses a whole file that's in memory.
pub fn parse(file: [u8]) -> Piece {
  var parser = Parser.new(is_at_file_start: true, file.size), at = 0
  while parser.take_line(file[at..]) is some(size) { at += size }
  parser.finish(file[at..])
}
