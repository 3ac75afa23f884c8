// Deals out the input in pieces, so that cores can share it and a long file is never held whole.
import io
import ./cuts
import ./parser { Parser, Piece }

// A piece ends with the first level that takes it past this many bytes.
const usual_piece_bytes = 64 * 1024

// Standard input has no path.
pub data Input { name: Text, path: Path? }

// One piece of an input. Pieces are numbered from 0, straight through all the inputs.
pub data Job { label: Label, content: Content }
pub data Label { name: Text, number: Int, is_first: Bool, is_last: Bool }

// A part of a regular file is left for the core that gets it to read. A stream has to be read in
// turn.
pub type Content = unread(Part) | parsed(Piece) | unreadable(io.Error)

pub type Part { opened: Opened, from: Size, size: Size }

// `stat` is from before any of the file was read.
type Opened { file: io.File, stat: io.Stat }

fn Opened.of(take file: io.File) -> Opened { Opened { stat: file.stat(), file } }

// A piece that was read from a changed file may have only part of a level. A pipe's time changes
// whenever it's written to, so that says nothing.
fn Opened.fail_if_changed(self) {
  if @stat.kind is :file and @file.stat() != @stat { fail @file.error(:changed) }
}

pub fn Content.piece(take self, is_first: Bool) -> Piece {
  match take self {
    :unread(part) => part.read(is_first)
    :parsed(piece) => piece
    :unreadable(e) => fail e
  }
}

fn Part.read(self, is_first: Bool) -> Piece {
  var reader = @opened.file.reader(at: @from, max_bytes: @size)
  (piece, _) = read_piece(edit reader, Int.max_value(), Parser.new(is_first, @size))
  @opened.fail_if_changed()
  piece
}

// `opened` is what the reader reads. Standard input only has one if it's redirected from a file.
type Stream { reader: io.Reader, opened: Opened? }

fn Stream.of(take opened: Opened) -> Stream { Stream { reader: opened.file.reader(), opened } }

fn Stream.stdin() -> Stream {
  file = io.open_stdin() else return Stream { reader: io.stdin(), opened: none }
  Stream.of(Opened.of(file))
}

type Progress = unopened | in_file(io.Stat, at: Int) | in_stream(Stream)

pub type Source {
  inputs: List<Input>,
  piece_bytes: Int,
  finished: Int = 0,
  dealt: Int = 0,
  progress: Progress = :unopened,
}

pub fn Source.new(take inputs: List<Input>, piece_bytes: Int = usual_piece_bytes) -> Source {
  Source { inputs, piece_bytes }
}

pub fn Source.next(edit self) -> Job? {
  input = copy try @inputs.get(@finished)
  is_first = @progress is :unopened
  content = @next_content(input.path) catch e { :unreadable(e) }
  is_last = @progress is :unopened
  if is_last { @finished += 1 }
  @dealt += 1
  Job { label: Label { name: input.name, number: @dealt - 1, is_first, is_last }, content }
}

// Leaves the progress at `:unopened` if the input has ended or failed.
fn Source.next_content(edit self, path: Path?) -> Content {
  match replace(edit @progress, :unopened) {
    :unopened => {
      opened = Opened.of(io.open(path else return @next_of_stream(Stream.stdin(), is_first: true)))
      if opened.stat.kind is :file and opened.stat.size > 0 {
        return @next_of_file(opened, from: 0)
      }

      @next_of_stream(Stream.of(opened), is_first: true)
    }
    :in_file(stat, at) => {
      // An open file has one owner, so it's opened again for each piece.
      opened = Opened { file: io.open(path else panic("standard input is a stream")), stat }
      opened.fail_if_changed()
      @next_of_file(opened, from: at)
    }
    :in_stream(stream) => @next_of_stream(stream, is_first: false)
  }
}

fn Source.next_of_file(edit self, take opened: Opened, from: Int) -> Content {
  to = cuts.next(opened.file, from, @piece_bytes, opened.stat.size)
  if to < opened.stat.size { @progress = :in_file(opened.stat, to) }
  :unread(Part { opened, from, size: to - from })
}

fn Source.next_of_stream(edit self, take unread: Stream, is_first: Bool) -> Content {
  var stream = unread
  (piece, has_ended) = read_piece(edit stream.reader, @piece_bytes, Parser.new(is_first))
  if stream.opened is some(opened) { opened.fail_if_changed() }
  if not has_ended { @progress = :in_stream(stream) }
  :parsed(piece)
}

// Reads at least `enough` bytes, and on to the end of a level. Also says if the input has ended.
fn read_piece(edit reader: io.Reader, enough: Int, take parser: Parser) -> (Piece, Bool) {
  var taken = 0, has_ended = false
  loop {
    while parser.take_line(reader.buffered()) is some(size) {
      reader.skip(size)
      taken += size
      if taken >= enough and parser.is_between_levels() and not has_ended {
        return (parser.finish([]), false)
      }
    }

    if has_ended { return (parser.finish(reader.buffered()), true) }

    // Doubling keeps a very long line from being searched over and over.
    wanted = 2 * reader.buffered().size + 1
    has_ended = reader.fill(wanted) < wanted
  }
}
