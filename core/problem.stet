// The ways that reading a number or calculating with one can fail.

// No digit may be further than this from the ones place. Arithmetic writes its numbers out in full,
// so without a limit, text as short as 1e9999999999 would fill the memory.
pub const max_place = 10_000

pub type Problem = not_a_number(Text) | out_of_range | division_by_zero

pub Problem is Shown {
  fn text(self) -> Text {
    match self {
      :not_a_number(text) => "\"{text}\" isn't a number such as 2.50 or 1.2e-3"
      :out_of_range => "the number needs digits more than {max_place} places from the ones place"
      :division_by_zero => "the divisor is zero, or can't be told from zero"
    }
  }
}
