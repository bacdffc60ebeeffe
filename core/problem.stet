// The ways that reading a number or calculating with one can fail.

// No digit may be further than this from the ones place. Arithmetic writes its numbers out in full,
// so without a limit, text as short as 1e9999999999 would fill the memory.
pub const max_place = 10_000

// The most that a root's degree times its count of digits can be. Finding a root means working with
// a number of that many digits, so without a limit, a large degree would fill the memory too.
pub const max_root_size = 1_000_000

pub type Problem =
  | not_a_number(Text)
  | out_of_range
  | division_by_zero
  | negative_root
  | root_too_large
  | irrational_sum
  | cannot_stay_exact
  | no_logarithm
  | coarse_exponent

pub Problem is Shown {
  fn text(self) -> Text {
    match self {
      :not_a_number(text) => "\"{text}\" isn't a number such as 2.50 or 1.2e-3"
      :out_of_range => "the number needs digits more than {max_place} places from the ones place"
      :division_by_zero => "the divisor is zero, or can't be told from zero"
      :negative_root => "a negative number has no root of even degree"
      :root_too_large => "the root's degree times its count of digits is over {max_root_size}"
      :irrational_sum => "a sum of unlike exact roots, such as 1 + √2, can't be kept exact"
      :cannot_stay_exact => "a result such as 1 + ln 2 or log √2 can't be kept exact"
      :no_logarithm => "a number that's negative, or can't be told from zero, has no logarithm"
      :coarse_exponent =>
        "the exponent isn't known to the ones place, so the answer's size is unknown"
    }
  }
}
