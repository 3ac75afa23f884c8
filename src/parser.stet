// Splits text into levels, which empty lines and comments separate. It takes the text as it's read,
// and keeps none of it.
import ./grid { word_bits }
import ./level { Draft, Level, Malformed }
import ./symbols

pub type Parsed = sound(Level) | malformed(Malformed)

// `lines_before` counts from the start of the piece.
pub data Entry { lines_before: Int, parsed: Parsed }

// The levels in a whole file, or in a part of one that doesn't begin or end inside a level.
pub data Piece { entries: List<Entry> = [], line_count: Int = 0 }

pub type Parser {
  is_at_file_start: Bool,
  bytes_left: Int,
  piece: Piece = Piece {},
  draft: Draft? = none,
  lines_before_draft: Int = 0,
}

// `size` is the piece's, or 0 if that isn't known. It only saves moving bitmaps as they grow.
pub fn Parser.new(is_at_file_start: Bool, size: Int = 0) -> Parser {
  Parser { is_at_file_start, bytes_left: size }
}

pub fn Parser.is_between_levels(self) -> Bool { @draft is none }

// Takes the first line of `text`, and returns its size with its ending. If that hasn't been read
// yet, it takes nothing and returns none.
pub fn Parser.take_line(edit self, text: [u8]) -> Int? {
  // A row that's all tiles has no line ending inside it, so there's no need to search for one.
  if edit @draft is some(draft) and ending_at(text, draft.width) is some(ending) {
    if draft.add_ordinary_row(text) {
      @piece.line_count += 1
      @bytes_left -= draft.width + ending
      return draft.width + ending
    }
  }

  end = try text.find('\n')
  @add_line(text[..end].strip_suffix("\r") else text[..end])
  @bytes_left -= end + 1
  end + 1
}

// Returns the size of the line ending that begins at `at`, if one does.
fn ending_at(text: [u8], at: Int) -> Int? {
  match try text.get(at) {
    '\n' => 1
    '\r' if text.get(at + 1) == '\n' => 2
    else => none
  }
}

// `rest` is the last line if it has no ending, and is otherwise empty.
pub fn Parser.finish(take self, rest: [u8]) -> Piece {
  var parser = self
  if not rest.is_empty() { parser.add_line(rest) }
  parser.end_level()
  take parser.piece
}

fn Parser.add_line(edit self, text: [u8]) {
  line = if replace(edit @is_at_file_start, false) {
    text.strip_prefix("\u{feff}") else text
  } else {
    text
  }

  if line.is_empty() or line[0] == symbols.comment {
    @end_level()
  } else if edit @draft is some(draft) {
    draft.add_row(line)
  } else {
    // A piece is mostly its last level. A narrow row takes a whole word, so it's counted as one, or
    // a wrong guess could ask for many times the text's size.
    likely_height = max(@bytes_left + 1, 0) / max(line.size + 1, word_bits)
    var draft = Draft.new(line.size, likely_height)
    draft.add_row(line)
    (@draft, @lines_before_draft) = (draft, @piece.line_count)
  }

  @piece.line_count += 1
}

fn Parser.end_level(edit self) {
  draft = @draft.take() else return
  parsed = Parsed.sound(draft.finish()) catch e { :malformed(e) }
  @piece.entries.push(Entry { lines_before: @lines_before_draft, parsed })
}

// Parses a whole file that's in memory.
pub fn parse(file: [u8]) -> Piece {
  var parser = Parser.new(is_at_file_start: true, file.size), at = 0
  while parser.take_line(file[at..]) is some(size) { at += size }
  parser.finish(file[at..])
}
