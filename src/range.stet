// The columns that `--only` asks to be shown.

// `from` and `to` count from 1, and both are included. A number that's too large for a Size is held
// as the largest, which is also past every level's edge, so `label` has the range as asked for.
pub type Range { pub readonly from: Size, pub readonly to: Size, label: Text } where 1 <= from <= to

pub Range is Shown {
  fn text(self) -> Text { @label }
}

pub Range is FromText {
  misfit = "must be two whole numbers FROM-TO, with 1 <= FROM <= TO"

  fn read(text: Str) -> Range? {
    (first, some(last)) = text.cut('-') else return none

    // Without leading zeros, a longer number is a larger one, and 0 has no digits to parse.
    (from, to) = (first.trim_start_chars("0"), last.trim_start_chars("0"))
    if (from.size, from) > (to.size, to) { return none }
    Range {
      from: try from.parse_size_clamped(),
      to: try to.parse_size_clamped(),
      label: "{from}-{to}",
    }
  }
}
