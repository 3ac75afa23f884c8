// Finds where a long file can be cut between two levels, while reading very little of it.
//
// A level's rows are all the same size, so its line endings come at a fixed pitch. A search for
// where that pattern stops guesses the level's end. The guess is only used if the line there is
// seen to separate levels, so a bad one costs time and never changes an answer.
import io
import ./symbols

// A line begins at this offset.
spec fn is_line_start(contents: [u8], at: Int) -> Bool {
  0 < at <= contents.size and contents[at - 1] == '\n'
}

// An empty line or a comment would begin like this.
spec fn is_separator(contents: [u8], at: Int) -> Bool {
  contents.get(at) is some(';' | '\n')
    or (contents.get(at) == '\r' and contents.get(at + 1) == '\n')
}

// The file could be cut somewhere from `from` up to but not including `to`.
spec fn has_cut(contents: [u8], from: Int, to: Int) -> Bool {
  any at in from..to { is_line_start(contents, at) and is_separator(contents, at) }
}

// Returns the start of an empty line or a comment that's at least `gap` bytes after `from`, or else
// the file's `size`.
pub fn next(file: io.File, from: Size, gap: Int, size: Int) -> Int {
  require gap > 0
  claim never uses files except [files.read]
  claim every contents: List<u8> {
    if succeeds and io.holds(file.name, contents) and result != size {
      result > from and is_line_start(contents, result) and is_separator(contents, result)
    }
  }

  // Whatever is in the file, a piece ends within 8 MB of the first place where it could.
  claim every contents: List<u8> {
    if succeeds and io.holds(file.name, contents) {
      not has_cut(contents, from + gap + 1, result - (8 << 20))
    }
  }

  var at = from
  while size - at > gap {
    invariant every contents: List<u8> {
      if io.holds(file.name, contents) { at >= from }
    }

    row = next_line(file, at + gap) else return size
    if separates(file, row) { return row }

    at = next_line(file, row) else return size
    at = end_of_pattern(file, at, pitch: at - row)
    if at < size and separates(file, at) { return at }
  }

  size
}

// Returns the offset after the first line ending from `from` on.
fn next_line(file: io.File, from: Int) -> Int? {
  claim every contents: List<u8> {
    if succeeds and io.holds(file.name, contents) and result is some(line) {
      line > from and is_line_start(contents, line)
    }
  }

  var buffer = [u8(0); 4096], at = from
  loop {
    invariant at >= from

    count = file.read_at(at, edit buffer)
    if buffer[..count].find('\n') is some(end) { return at + end + 1 }
    if count == 0 { return none }
    at += count
  }
}

// Given the start of a line, returns the start of one that's a multiple of `pitch` further on. It
// doubles its steps until one misses, and then halves them.
fn end_of_pattern(file: io.File, from: Int, pitch: Int) -> Int {
  claim every contents: List<u8> {
    if succeeds and io.holds(file.name, contents) and pitch > 0 and is_line_start(contents, from) {
      result >= from and is_line_start(contents, result)
    }
  }

  var at = from, step = pitch
  while step < longest_step and begins_line(file, at + step) {
    invariant every contents: List<u8> {
      if io.holds(file.name, contents) and pitch > 0 and is_line_start(contents, from) {
        at >= from and step >= 0 and is_line_start(contents, at)
      }
    }

    (at, step) = (at + step, 2 * step)
  }

  while step > pitch {
    step /= 2
    if begins_line(file, at + step) { at += step }
  }

  at
}

// Levels may happen to keep to one another's pitch. This stops a search from passing over them all.
const longest_step = 4 << 20

fn begins_line(file: io.File, at: Int) -> Bool {
  var before = [u8(0); 1]
  file.read_at(at - 1, edit before) == 1 and before[0] == '\n'
}

fn separates(file: io.File, line: Int) -> Bool {
  var start = [u8(0); 2]
  count = file.read_at(line, edit start)
  start[..count] is [symbols.comment | '\n', ..] | ['\r', '\n']
}
