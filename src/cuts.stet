// Finds where a long file can be cut between two levels, while reading very little of it.
//
// A level's rows are all the same size, so its line endings come at a fixed pitch. A search for
// where that pattern stops guesses the level's end. The guess is only used if the line there is
// seen to separate levels. Otherwise the level is read through, so a bad guess only costs time.
import io
import ./symbols

// A line begins at this offset.
spec fn is_line_start(contents: [u8], at: Int) -> Bool {
  0 < at <= contents.size and contents[at - 1] == '\n'
}

// An empty line or a comment would begin like this.
spec fn is_separator(contents: [u8], at: Int) -> Bool {
  contents.get(at) is some(';' | '\n')
    or (contents.get(at) == '\r' and contents.get(at + 1) == '\n')
}

// The file could be cut somewhere from `from` up to but not including `to`.
spec fn has_cut(contents: [u8], from: Int, to: Int) -> Bool {
  any at in from..to { is_line_start(contents, at) and is_separator(contents, at) }
}

// Returns the start of an empty line or a comment that's at least `gap` bytes after `from`, or else
// the file's `size`.
pub fn next(file: io.File, from: Size, gap: Int, size: Int) -> Int {
  require gap > 0
  claim never uses files except [files.read]
  claim every contents: List<u8> {
    if succeeds and io.holds(file.name, contents) and result != size {
      result > from and is_line_start(contents, result) and is_separator(contents, result)
    }
  }

  // Whatever is in the file, a piece ends within 8 MB of the first place where it could.
  claim every contents: List<u8> {
    if succeeds and io.holds(file.name, contents) {
      not has_cut(contents, from + gap + 1, result - (8 << 20))
    }
  }

  if size - from <= gap { return size }

  row = next_line(file, from + gap) else return size
  if separates(file, row) { return row }

  next_row = next_line(file, row) else return size
  pitch = next_row - row
  if end_of_pattern(file, next_row, pitch) is some(guess) {
    if size - guess < pitch { return size }  // The file's last row may have no ending.
    if separates(file, guess) { return guess }
  }

  next_separator(file, row) else size
}

// Returns the offset after the first line ending from `from` on.
fn next_line(file: io.File, from: Int) -> Int? {
  claim every contents: List<u8> {
    if succeeds and io.holds(file.name, contents) {
      match result {
        some(line) =>
          line > from and is_line_start(contents, line) and is_in_one_line(contents, from, line)
        none => is_in_one_line(contents, from, contents.size + 1)
      }
    }
  }

  var buffer = [u8(0); 4096], at = from
  loop {
    invariant at >= from
    invariant every contents: List<u8> {
      if io.holds(file.name, contents) { is_in_one_line(contents, from, at + 1) }
    }

    count = file.read_at(at, edit buffer)
    if buffer[..count].find('\n') is some(end) { return at + end + 1 }
    if count == 0 { return none }
    at += count
  }
}

// No line begins after `from` and before `to`.
spec fn is_in_one_line(contents: [u8], from: Int, to: Int) -> Bool {
  every at in from + 1..to { not is_line_start(contents, at) }
}

// Given the start of a line, returns the start of one that's a multiple of `pitch` further on. It
// doubles its steps until one misses, and then halves them. It gives up if none misses.
fn end_of_pattern(file: io.File, from: Int, pitch: Int) -> Int? {
  claim if succeeds and pitch > 0 and result is some(end) {
    from <= end <= from + 2 * longest_step - pitch
  }

  claim every contents: List<u8> {
    if succeeds
        and io.holds(file.name, contents)
        and is_line_start(contents, from)
        and result is some(end) {
      is_line_start(contents, end)
    }
  }

  var at = from, step = pitch
  loop {
    invariant if pitch > 0 { from <= at and at == from + step - pitch }
    invariant every contents: List<u8> {
      if io.holds(file.name, contents) and is_line_start(contents, from) {
        is_line_start(contents, at)
      }
    }

    if step >= longest_step { return none }
    if not begins_line(file, at + step) { break }
    (at, step) = (at + step, 2 * step)
  }

  while step > pitch {
    invariant if pitch > 0 {
      step >= 0 and from <= at and at + step + pitch <= from + 2 * longest_step
    }

    step /= 2
    if begins_line(file, at + step) { at += step }
  }

  at
}

// Levels may happen to keep to one another's pitch. This stops a search from passing over them all.
const longest_step = 4 << 20

// Reads on to the first empty line or comment that begins after `from`.
fn next_separator(file: io.File, from: Int) -> Int? {
  claim every contents: List<u8> {
    if succeeds and io.holds(file.name, contents) {
      match result {
        some(line) => line > from
          and is_line_start(contents, line)
          and is_separator(contents, line)
          and not has_cut(contents, from + 1, line)
        none => not has_cut(contents, from + 1, contents.size)
      }
    }
  }

  var buffer = [u8(0); 16384], at = from
  loop {
    invariant at >= from
    invariant every contents: List<u8> {
      if io.holds(file.name, contents) { not has_cut(contents, from + 1, at + 1) }
    }

    count = file.read_at(at, edit buffer)
    if find_separator(buffer[..count]) is some(line) { return at + line }
    if count < buffer.size { return none }

    // The reads overlap, since it can take three bytes to see a separator.
    at += count - 2
  }
}

fn find_separator(text: [u8]) -> Int? {
  claim match result {
    some(line) =>
      is_line_start(text, line) and is_separator(text, line) and not has_cut(text, 0, line)
    none => not has_cut(text, 0, text.size)
  }

  var line = 0
  loop {
    invariant 0 <= line <= text.size and not has_cut(text, 0, line + 1)

    line += (try text[line..].find('\n')) + 1
    if begins_with_separator(text[line..]) { return line }
  }
}

fn begins_line(file: io.File, at: Int) -> Bool {
  var before = [u8(0); 1]
  file.read_at(at - 1, edit before) == 1 and before[0] == '\n'
}

fn separates(file: io.File, line: Int) -> Bool {
  var start = [u8(0); 2]
  count = file.read_at(line, edit start)
  begins_with_separator(start[..count])
}

fn begins_with_separator(text: [u8]) -> Bool {
  text is [symbols.comment | '\n', ..] | ['\r', '\n', ..]
}
