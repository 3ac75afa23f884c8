// The command line of `ledges`. This is the only module that prints.
import cli
import cores
import io
import printf
import system
import ./check { Checked, Settings }
import ./jumpers { JumpHeight }
import ./generate
import ./input { Input, Source }
import ./line_counts { Ledger, LineCounts }
import ./marked_map
import ./range { Range }

// Checks platform-game levels for gems that can't be reached and pits that can't be escaped.
data Options {
  jump: JumpHeight = 3,                  // how many rows a jump rises
  map: marked_map.Panels = :all,         // which panels of the marked map to print
  columns: marked_map.PanelWidth = 100,  // how many tiles wide a panel is
  only: Range?,                          // show just these columns, such as 120-180
  command: Command,
}

type Command =
  | check(files: List<cli.FileOrDash>)  // check the levels in files, or on standard input
  | generate(Batch)                     // make up levels, and print them

// A made-up level's text, with its line ends, has to fit in one list.
const max_list_size = 1 << 48

data Batch {
  seed: Int = 1,                 // the first level's seed, which each later one adds 1 to
  count: Count = 1,              // how many levels to make
  width: generate.Width = 100,   // in tiles
  height: generate.Height = 16,  // in tiles
  flaws: generate.Percent = 15,  // the chance that a pit, chasm, tower or hut is flawed
  check: Bool,                   // check the levels, instead of printing them
} where width < max_list_size / height, "a level of that size can't be held in memory"

type Count = Int where it >= 1

Batch is cli.Cli { count as "-n --count", flaws as "--flaws PERCENT" }

Options is cli.Cli {
  jump as "-j --jump ROWS",
  map as "-m --map",
  columns as "-c --columns",
  only as "--only FROM-TO",
  command as "COMMAND"
}

// A run exits with the highest code that it met.
table Outcome | exit_code: u8 {
  passed      | 0
  failed      | 1
  bad_input   | 2
  output_lost | 3
}

// `input` is about the input that's being printed.
type Run { outcome: Outcome = :passed, input: Seen = :no_level }
  claim if @input is :read_failure { @outcome is not :passed }

type Seen = no_level | levels | read_failure

fn Run.note(edit self, outcome: Outcome) {
  if outcome.exit_code > @outcome.exit_code { @outcome = outcome }
}

fn Run.refuse(edit self, message: Str) {
  complain(message)
  @note(:bad_input)
}

fn complain(message: Str) { Log.line("ledges: {system.unquoted_line(message)}") }

fn Run.print(edit self, checked: Checked) {
  claim @input == old @input and @outcome.exit_code >= old @outcome.exit_code
  claim if succeeds {
    (@outcome is :passed) == (old @outcome is :passed and checked.is_clean())
  }

  if checked.has_failed_level { @note(:failed) }
  for part in checked.parts {
    match part {
      :page(text) => io.write_stdout(text)
      :complaint(message) => @refuse(message)
    }
  }
}

// The pieces come in order. Those after one that couldn't be read are left out, since their lines
// can't be numbered.
fn Run.print_piece(edit self, done: check.Done) {
  // Whatever order the pieces came in, one that's bad or unread can't be made up for by another.
  claim @outcome.exit_code >= old @outcome.exit_code
  claim if succeeds and @outcome is :passed {
    done.result is :checked(checked) and checked.is_clean()
  }

  if done.label.is_first { @input = :no_level }
  if @input is :read_failure { return }

  match done.result {
    :checked(checked) => {
      if checked.has_level { @input = :levels }
      @print(checked)
    }
    :unreadable(e) => {
      @refuse("{e}")
      @input = :read_failure
    }
  }

  if done.label.is_last and @input is :no_level {
    @refuse("{done.label.name}: there's no level in it")
  }
}

fn input_of(file: cli.FileOrDash) -> Input {
  name = if file.file() is none { "stdin" } else { printf.replace_control_chars(file.text()) }
  Input { name, path: file.path() }
}

fn check_files(files: [cli.FileOrDash], settings: Settings) -> Outcome {
  var inputs = files.map(input_of)
  if files.is_empty() { inputs.push(Input { name: "stdin", path: none }) }
  with LineCounts = Ledger.new() {
    (run, _) = cores.fold_stream(
      Source.new(inputs),
      Source.next,
      :in_order,
      Run {},
      job => check.run(job, settings),
      (edit run, take done) => run.print_piece(done),
    )
    run.outcome
  }
}

fn make_up(batch: Batch, settings: Settings) -> Outcome {
  var run = Run {}
  plan = generate.Plan { width: batch.width, height: batch.height, flaw_percent: batch.flaws }
  for index in 0..batch.count {
    seed = i128(batch.seed) + index
    text = concat(["; seed {seed}\n", generate.level(seed, plan)])
    if batch.check {
      run.print(check.text("seed-{seed}", text, settings))
    } else {
      io.write_stdout(text)
    }
  }

  run.outcome
}

fn main() -> u8 {
  options = cli.read<Options>("ledges") catch e { return cli.report(e) }
  style = marked_map.Style { panels: options.map, panel_width: options.columns }
  settings = Settings { jump_height: options.jump, only: options.only, style }
  outcome = match options.command {
    :check(files) => check_files(files, settings)
    :generate(batch) => make_up(batch, settings)
  } catch e {
    complain("the output is incomplete: {e}")
    :output_lost
  }

  outcome.exit_code
}
