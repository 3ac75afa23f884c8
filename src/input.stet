// Reads files a piece at a time, so that a long one is never held whole.
import io
import ./parser { Parser, Piece }

// A piece ends with the first level that takes it past this many bytes.
pub const piece_bytes = 256 * 1024

// Reads at least `enough` bytes, and on to the end of a level. Also says if the input has ended.
pub fn read_piece(edit reader: io.Reader, enough: Int, is_at_file_start: Bool) -> (Piece, Bool) {
  var parser = Parser.new(is_at_file_start), taken = 0, has_ended = false
  loop {
    while parser.take_line(reader.buffered()) is some(size) {
      reader.skip(size)
      taken += size
      if taken >= enough and parser.is_between_levels() and not has_ended {
        return (parser.finish([]), false)
      }
    }

    if has_ended { return (parser.finish(reader.buffered()), true) }

    // Doubling keeps a very long line from being searched over and over.
    wanted = 2 * reader.buffered().size + 1
    has_ended = reader.fill(wanted) < wanted
  }
}
