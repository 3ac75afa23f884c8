import system { FakeDisk, FakeStdin }
import ./parser { Entry }
import ./random_maps

with Fs, Disk, FileInfo, FileControl = FakeDisk.new()

// Reads all of an input's pieces, and joins them into one.
fn joined(path: Path?, piece_bytes: Int) -> Piece {
  joined_pausing(path, piece_bytes, _ => {})
}

// Between two pieces, it calls `pause` with the number of the one that was read.
fn joined_pausing(path: Path?, piece_bytes: Int, pause: fn(Int)) -> Piece {
  var source = Source.new([Input { name: "levels", path }], piece_bytes), whole = Piece {}
  var has_ended = false
  while source.next() is some(job) {
    Job { label, content } = take job
    expect not has_ended and label.is_first == (label.number == 0)
    has_ended = label.is_last
    piece = content.piece(label.is_first)
    for entry in piece.entries {
      whole.entries.push(Entry { ..entry, lines_before: whole.line_count + entry.lines_before })
    }

    whole.line_count += piece.line_count
    if not has_ended { pause(label.number) }
  }

  expect has_ended
  whole
}

test "a file's pieces join up into the whole" (seed: u64, less_than_size: u8) {
  file = random_maps.file(seed)
  io.save("levels", file)
  expect joined("levels", Int(less_than_size) + 1) == parser.parse(file)
}

test "a stream's pieces join up into the whole" (seed: u64, less_than_size: u8) {
  file = random_maps.file(seed)
  with Stdin = FakeStdin.new(file) {
    expect joined(none, Int(less_than_size) + 1) == parser.parse(file)
  }
}

test "a file that changes between two pieces is given up" {
  io.save("levels", "SE\n\n".repeat(10))
  var source = Source.new([Input { name: "levels", path: "levels" }], piece_bytes: 8)
  expect source.next() is some(Job { content: :unread(_), label: Label { is_last: false, .. } })
  io.save("levels", "S.E\n\n".repeat(10))
  expect source.next() is some(Job {
    content: :unreadable(io.Error { reason: :changed, .. }),
    label: Label { is_last: true, .. },
  })

  expect source.next() is none
}

test "a piece that's cut short after it was dealt isn't taken for a whole one" {
  io.save("levels", "SE\n..\n..\n")
  var source = Source.new([Input { name: "levels", path: "levels" }])
  Job { content, .. } = source.next() else panic("there's one piece")
  io.open_to_write("levels").resize(3)
  expect content.piece(is_first: true) fails io.Error { .. }
}

// The cuts were between levels when they were found, but now the first is inside one. Its top half
// would pass, and no later piece is left to notice.
test "a file that's rewritten after its last piece was dealt is given up" {
  io.save("levels", "SE\n..\n\nSE\n")
  var source = Source.new([Input { name: "levels", path: "levels" }], piece_bytes: 1)
  first = source.next() else panic("there are two pieces")
  expect source.next() is some(Job { label: Label { is_last: true, .. }, .. })
  io.open_to_write("levels").write_at(0, "SE\n..\n#?\nSE\n")
  Job { content, .. } = take first
  expect content.piece(is_first: true) fails io.Error { reason: :changed, .. }
}

test "a file that's still being written isn't taken for a whole one" {
  io.save("levels", "SE\n..\n")
  var source = Source.new([Input { name: "levels", path: "levels" }])
  Job { content, .. } = source.next() else panic("there's one piece")
  io.open_to_write("levels").add("#?\n")
  expect content.piece(is_first: true) fails io.Error { reason: :changed, .. }
}

// Has the next look at the file miss a change, as if that had come just after it.
fn change_after_first_look(change: fn()) {
  stat = io.open("levels").stat()
  change()
  Disk.stat_file.answer_next(:ok(stat))
}

test "a file that was empty when it was opened is given up, if it's being written" {
  io.save("levels", "")
  change_after_first_look(() => io.open_to_write("levels").add("SE\n..\n"))
  expect joined("levels", usual_piece_bytes) fails io.Error { reason: :changed, .. }
}

type Change = grows | shrinks | is_overwritten

fn Change.make(self) {
  Disk.time += 1_000_000_000  // A change that keeps both the size and the time can't be seen.
  file = io.open_to_write("levels")
  match self {
    :grows => file.add("#?\n")
    :shrinks => file.resize(file.size() / 2)
    :is_overwritten => file.write_at(0, "?")
  }
}

// Returns the path to give for the file, which is none if standard input comes from it.
fn route_to_levels(is_redirected: Bool) -> Path? {
  if not is_redirected { return "levels" }

  file = io.open("levels")
  Stdin.stat_file.answer_next(:ok(file.stat()))
  Stdin.open_file.answer_next(:ok(file.into_handle()))
  none
}

test "however a file is given, it's read in full unless it changes, and then it's given up" (
  seed: u64,
  less_than_size: u8,
  change: Change,
  is_redirected: Bool,
  is_empty: Bool,
  after_piece: u8?,
) with Stdin = FakeStdin.new("") {
  file = if is_empty { List<u8>() } else { random_maps.file(seed) }
  if is_empty and change is :shrinks { return }
  io.save("levels", file)
  path = route_to_levels(is_redirected)
  var has_changed = after_piece is none
  if has_changed { change_after_first_look(() => change.make()) }

  whole = joined_pausing(path, Int(less_than_size) + 1, number => {
    expect not has_changed
    if after_piece is some(drawn) and number == Int(drawn) % 4 {
      change.make()
      has_changed = true
    }
  }) catch e {
    expect has_changed and e.reason is :changed | :busy
    return
  }

  expect not has_changed and whole == parser.parse(file)
}
