// The command line of `ledges`. This is the only module that prints.
import cli
import io
import printf
import system
import ./findings { Findings, Floods }
import ./flood { JumpHeight }
import ./generate
import ./input
import ./level { Level }
import ./marked_map { MarkedMap }
import ./parser
import ./report

// Checks platform-game levels for gems that can't be reached and pits that can't be escaped.
data Options {
  jump: JumpHeight = 3,                  // how many rows a jump rises
  map: marked_map.Panels = :all,         // which panels of the marked map to print
  columns: marked_map.PanelWidth = 100,  // how many tiles wide a panel is
  command: Command,
}

type Command =
  | check(files: List<cli.FileOrDash>)  // check the levels in files, or on standard input
  | generate(Batch)                     // make up levels, and print them

// A made-up level's text, with its line ends, has to fit in one list.
const max_list_size = 1 << 48

data Batch {
  seed: Int = 1,                 // the first level's seed, which each later one adds 1 to
  count: Count = 1,              // how many levels to make
  width: generate.Width = 100,   // in tiles
  height: generate.Height = 16,  // in tiles
  flaws: generate.Percent = 15,  // the chance that a pit, chasm, tower or hut is flawed
  check: Bool,                   // check the levels, instead of printing them
} where width < max_list_size / height, "a level of that size can't be held in memory"

type Count = Int where it >= 1

Batch is cli.Cli { count as "-n --count", flaws as "--flaws PERCENT" }

Options is cli.Cli {
  jump as "-j --jump ROWS", map as "-m --map", columns as "-c --columns", command as "COMMAND"
}

// A run exits with the highest code that it met.
table Outcome | exit_code: u8 {
  passed      | 0
  failed      | 1
  bad_input   | 2
  output_lost | 3
}

type Run { jump_height: JumpHeight, style: marked_map.Style, outcome: Outcome = :passed }

fn Run.note(edit self, outcome: Outcome) {
  if outcome.exit_code > @outcome.exit_code { @outcome = outcome }
}

fn Run.complain(edit self, outcome: Outcome, message: Str) {
  Log.line("ledges: {system.unquoted_line(message)}")
  @note(outcome)
}

// Reads standard input if there's no path.
fn Run.check_file(edit self, name: Str, path: Path?) {
  var reader = io.reader_or_stdin(path) catch e { return @complain(:bad_input, "{e}") }
  var lines_before = 0, has_level = false
  loop {
    (piece, has_ended) = input.read_piece(
      edit reader,
      input.piece_bytes,
      lines_before == 0,
    ) catch e {
      return @complain(:bad_input, "{e}")
    }

    has_level = has_level or not piece.entries.is_empty()
    line_count = piece.line_count
    @check_piece(name, lines_before, piece)
    lines_before += line_count
    if has_ended { break }
  }

  if not has_level { @complain(:bad_input, "{name}: there's no level in it") }
}

fn Run.check_piece(edit self, name: Str, lines_before: Int, take piece: parser.Piece) {
  for entry in take piece.entries {
    origin = report.Origin { file: name, first_line: lines_before + entry.lines_before + 1 }
    match take entry.parsed {
      :sound(level) => @check_level(origin, level)
      :malformed(e) => @complain(:bad_input, "{origin.place(e.tile)}: {e.flaw.message}")
    }
  }
}

fn Run.check_level(edit self, origin: report.Origin, take parsed: Level) {
  floods = Floods.of(parsed, @jump_height)
  found = Findings.of(parsed, floods)
  if not found.passes() { @note(:failed) }
  if @style.panels is not :off {
    MarkedMap.of(parsed, floods).draw(origin.first_line, @style, panels => io.write_stdout(panels))
  }

  io.write_stdout(report.describe(origin, found))
}

fn Run.check_files(edit self, files: [cli.FileOrDash]) {
  if files.is_empty() { @check_file("stdin", none) }
  for file in files {
    name = if file.file() is none { "stdin" } else { printf.replace_control_chars(file.text()) }
    @check_file(name, file.path())
  }
}

fn Run.make_up(edit self, batch: Batch) {
  plan = generate.Plan { width: batch.width, height: batch.height, flaw_percent: batch.flaws }
  for index in 0..batch.count {
    seed = i128(batch.seed) + index
    text = concat(["; seed {seed}\n", generate.level(seed, plan)])
    if batch.check {
      @check_piece("seed-{seed}", 0, parser.parse(text))
    } else {
      io.write_stdout(text)
    }
  }
}

fn main() -> u8 {
  options = cli.read<Options>("ledges") catch e { return cli.report(e) }
  style = marked_map.Style { panels: options.map, panel_width: options.columns }
  var run = Run { jump_height: options.jump, style }
  match options.command {
    :check(files) => run.check_files(files)
    :generate(batch) => run.make_up(batch)
  } catch e {
    run.complain(:output_lost, "the output is incomplete: {e}")
  }

  run.outcome.exit_code
}
