// Checks one piece of the input, and words all that has to be printed about it. Cores do this side
// by side.
import io
import ./findings { Findings, Floods }
import ./flaws { Malformed }
import ./input { Job }
import ./jumpers { JumpHeight }
import ./line_counts { LineCounts }
import ./marked_map { MarkedMap, Style }
import ./parser { Parsed, Piece }
import ./printout { Part, Printout }
import ./range { Range }
import ./report { Origin, Report }

pub data Settings { jump_height: JumpHeight, only: Range?, style: Style }

pub data Checked { parts: List<Part>, has_level: Bool, has_failed_level: Bool }

// No level failed, and there's no complaint.
pub spec fn Checked.is_clean(self) -> Bool {
  not @has_failed_level and every part in @parts { part is :page(_) }
}

pub data Done { label: input.Label, result: Result }

pub type Result = checked(Checked) | unreadable(io.Error)

pub fn run(take job: Job, settings: Settings) -> Done {
  Job { label, content } = take job
  piece = content.piece(label.is_first) catch e {
    LineCounts.record(label.number, 0, label.is_first)
    return Done { label, result: :unreadable(e) }
  }

  LineCounts.record(label.number, piece.line_count, label.is_first)
  judged = judge(piece, settings)

  // Only a failure to print cancels the work.
  lines_before = line_counts.wait_for_lines_before(label.number, label.is_first) else return Done {
    label,
    result: :unreadable(io.Error { path: label.name, reason: :canceled }),
  }

  Done { result: :checked(word(judged, label.name, lines_before, settings)), label }
}

// Checks a whole file that's in memory.
pub fn text(name: Str, file: [u8], settings: Settings) -> Checked {
  word(judge(parser.parse(file), settings), name, 0, settings)
}

// There's no map if none is to be printed.
type Verdict = flooded(report: Report, map: MarkedMap?) | malformed(Malformed)
data Judged { lines_before: Int, verdict: Verdict }

fn judge(take piece: Piece, settings: Settings) -> List<Judged> {
  var judged = List<Judged>()
  for entry in take piece.entries {
    judged.push(Judged {
      lines_before: entry.lines_before,
      verdict: verdict(take entry.parsed, settings),
    })
  }

  judged
}

fn verdict(take parsed: Parsed, settings: Settings) -> Verdict {
  claim match old parsed {
    :sound(level) =>
      result is :flooded(report, _) and report.findings.are_of(level, settings.jump_height)
    :malformed(e) => result is :malformed(reported) and reported == e
  }

  claim if result is :flooded(report, _) { report.is_for(settings.only) }

  match take parsed {
    :sound(level) => {
      floods = Floods.of(level, settings.jump_height)
      report = Report.of(Findings.of(level, floods), level, settings.only)
      if settings.style.panels is :off { return :flooded(report, none) }
      :flooded(report, MarkedMap.of(level, floods))
    }
    :malformed(e) => :malformed(e)
  }
}

fn word(levels: [Judged], name: Str, lines_before: Int, settings: Settings) -> Checked {
  claim result.has_failed_level == any judged in levels {
    judged.verdict is :flooded(report, _) and not report.findings.passes()
  }

  var out = Printout.new(), has_failed_level = false
  for judged in levels {
    origin = Origin { file: name, first_line: lines_before + judged.lines_before + 1 }
    match judged.verdict {
      :flooded(report, map) => {
        if not report.findings.passes() { has_failed_level = true }
        if map is some(marked) {
          marked.draw(origin.first_line, settings.only, settings.style, edit out)
        }

        report.describe(origin, edit out)
      }
      :malformed(e) => out.complain("{origin.place(e.tile)}: {e.flaw.message()}")
    }
  }

  Checked { parts: out.finish(), has_level: not levels.is_empty(), has_failed_level }
}
