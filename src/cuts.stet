// Finds where a long file can be cut between two levels, while reading very little of it.
//
// A level's rows are all the same size, so its line endings come at a fixed pitch. A search for
// where that pattern stops guesses the level's end. The guess is only used if the line there is
// seen to separate levels, so a bad one costs time and never changes an answer.
import ./symbols

// Returns the start of an empty line or a comment that's at least `gap` bytes after `from`, or else
// the file's `size`. `read` fills a buffer from an offset, and returns how many bytes it got.
pub fn next<E>(from: Int, gap: Int, size: Int, read: fn(Int, edit [u8]) -> Int fails E) -> Int {
  require gap > 0

  var at = from
  while size - at > gap {
    row = next_line(at + gap, read) else return size
    if separates(row, read) { return row }

    at = next_line(row, read) else return size
    at = end_of_pattern(at, pitch: at - row, read)
    if at < size and separates(at, read) { return at }
  }

  size
}

// Returns the offset after the first line ending from `from` on.
fn next_line<E>(from: Int, read: fn(Int, edit [u8]) -> Int fails E) -> Int? {
  var buffer = [u8(0); 4096], at = from
  loop {
    count = read(at, edit buffer)
    if buffer[..count].find('\n') is some(end) { return at + end + 1 }
    if count == 0 { return none }
    at += count
  }
}

// Given the start of a line, returns the start of one that's a multiple of `pitch` further on. It
// doubles its steps until one misses, and then halves them.
fn end_of_pattern<E>(from: Int, pitch: Int, read: fn(Int, edit [u8]) -> Int fails E) -> Int {
  var at = from, step = pitch
  while step < longest_step and begins_line(at + step, read) { (at, step) = (at + step, 2 * step) }
  while step > pitch {
    step /= 2
    if begins_line(at + step, read) { at += step }
  }

  at
}

// Levels may happen to keep to one another's pitch. This stops a search from passing over them all.
const longest_step = 4 << 20

fn begins_line<E>(at: Int, read: fn(Int, edit [u8]) -> Int fails E) -> Bool {
  var before = [u8(0); 1]
  read(at - 1, edit before) == 1 and before[0] == '\n'
}

fn separates<E>(line: Int, read: fn(Int, edit [u8]) -> Int fails E) -> Bool {
  var start = [u8(0); 2]
  count = read(line, edit start)
  start[..count] is [symbols.comment | '\n', ..] | ['\r', '\n']
}
