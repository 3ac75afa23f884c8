fn read(text: Str) -> (Int, Int, Text)? {
  range = try Range.read(text)
  (range.from, range.to, "{range}")
}

test "a range is two whole numbers, in order" (from: u8, to: u8) {
  text = "{from}-{to}"
  expect read(text) == if 1 <= from <= to { some((Int(from), Int(to), text)) } else { none }
}

test "numbers are compared by value, whatever their length" {
  expect read("9-10") == (9, 10, "9-10")
  expect read("20-20") == (20, 20, "20-20")
  expect read("007-10") == (7, 10, "7-10")
  expect read("10-009") is none
}

test "anything else is refused" {
  text = each(
    "",
    "-",
    "5",
    "5-",
    "-5",
    "0-5",
    "00-5",
    "0-0",
    "1-0",
    "-1-5",
    "1--5",
    "1-2-3",
    "+1-55",
    "1-+5",
    " 1-55",
    "1-5 ",
    "1.0-500",
    "1-1e3",
    "1-1,000",
    "1-1_000",
    "a-b",
    "1..5",
    "1:5",
  )
  expect read(text) is none
}

test "a number may be of any size" {
  (huge, larger) = ("9".repeat(30), "1" + "0".repeat(30))
  expect read("3-{huge}") == (3, Size.largest(), "3-{huge}")
  expect read("{huge}-{larger}") == (Size.largest(), Size.largest(), "{huge}-{larger}")
  expect read("{larger}-{huge}") is none
}
