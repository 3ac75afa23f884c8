import system { FakeDisk }
import ./random_maps

with Fs, Disk, FileInfo, FileControl = FakeDisk.new()

// Returns the cut, and how many bytes were read to find it.
fn search(file: [u8], from: Int, gap: Int) -> (Int, Int) {
  Fs.files["levels"] = copy file
  before = bytes_read()
  cut = next(io.open("levels"), from, gap, file.size)
  (cut, bytes_read() - before)
}

fn bytes_read() -> Int {
  Int(Disk.read_at.calls.sum(call => if call.result is :ok(count) { count } else { 0 }))
    + Int(Disk.read_at_yielding.calls.sum(call => if call.result is :ok(count) {
      count
    } else {
      0
    }))
}

test "it finds the end of a large level, and reads little of it" {
  ending = each("\n", "\r\n")
  level = "{".".repeat(3000)}{ending}".repeat(each(20, 63, 64, 65))
  (cut, read) = search("{level}{each("", "; next")}{ending}{level}", 0, 10_000)
  expect cut == level.size
  expect 0 < read < 10_000
}

test "a file is left whole if it's short, or has only one level" {
  expect search("SE\n\nSE\n", 0, 7) == (7, 0)
  expect search("SE\n".repeat(100), 0, 7).0 == 300
  expect search(".".repeat(10_000), 0, 7).0 == 10_000
}

test "little is read of a file's last level, even if its last row has no ending" {
  file = "{".".repeat(3000)}\n".repeat(60) + ".".repeat(3000) + each("", "\n")
  (cut, read) = search(file, 0, 10_000)
  expect cut == file.size and read < 10_000
}

test "a cut is never inside a level, even a damaged one" (seed: u64, less_than_gap: u8) {
  file = random_maps.file(seed)
  var from = 0
  while from < file.size {
    (cut, _) = search(file, from, Int(less_than_gap) + 1)
    expect from < cut <= file.size
    if cut < file.size {
      expect file[cut - 1] == '\n'
      line = file[cut..].lines()[0]
      expect line.is_empty() or line[0] == ';'
    }

    from = cut
  }
}

test "a long file is cut, though its comments are as wide as its rows" {
  level = ";{"-".repeat(4999)}\n" + "{".".repeat(5000)}\n".repeat(40)
  expect search(level.repeat(100), 0, 10_000).0 == level.size
}

// The short row spoils the guess, so the level is read through.
test "an empty line is found wherever it falls among the reads" {
  level = "SE\r\n.\r\n{".".repeat(16_370 + each(0..20))}\r\n"
  expect search("{level}\r\nSE\r\n", 0, 1).0 == level.size
}
