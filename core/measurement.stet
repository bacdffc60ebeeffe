// A value that's known only to some decimal place.

import big { Integer }
import ./numeral { Numeral }
import ./problem { Problem }
import ./ratio { Ratio }
import ./whole_root { Degree }

// How many digits are kept beyond the last known place.
pub const guard_digits = 50

pub type Measurement {
  pub readonly value: Ratio,    // What arithmetic works from. It includes the guard digits.
  pub readonly shown: Numeral,  // The value, rounded for display.
  pub readonly source: Text,    // The name of the input that limited its precision.
  pub readonly is_cancelled: Bool = false,
  // How large a product with no significant digits could be. Its place is this, rounded up, so
  // working from the place instead would lose up to a place with each factor.
  bound: Ratio? = none,
}
  claim not @is_cancelled or @shown.digits.is_empty()

pub fn Measurement.parse(text: Str, source: Str) -> Measurement {
  shown = Numeral.parse(text)
  Measurement { value: Ratio.from_numeral(shown), shown, source }
}

// `is_subtraction` says whether cancellation is to blame if the value has no digits at that place.
pub fn Measurement.to_place(
  value: Ratio,
  place: Int,
  source: Str,
  is_subtraction: Bool,
) -> Measurement {
  shown = value.round_to_place(place)
  is_cancelled = is_subtraction and shown.digits.is_empty()
  Measurement { value: trimmed(value, place), shown, source, is_cancelled }
}

pub fn Measurement.to_digits(value: Ratio, digits: Int, source: Str) -> Measurement {
  shown = value.round_to_digits(digits)
  Measurement { value: trimmed(value, shown.place), shown, source }
}

// Returns a value that can't be told from zero, and is no further from it than `bound`. It's known
// to the finest place at which all such values round to zero.
pub fn Measurement.near_zero(
  value: Ratio,
  bound: Ratio,
  source: Str,
  is_cancelled: Bool,
) -> Measurement {
  leading = bound.leading_place()
  place = if bound.units(leading, :up).sub_int(5).sign() <= 0 { leading + 1 } else { leading + 2 }
  shown = Numeral(false, "", place)
  Measurement {
    // An earlier cut can leave the value just past its bound, where it might not round to zero.
    value: trimmed(value.within(bound), place),
    shown,
    source,
    is_cancelled,
    bound: trimmed(bound, place),
  }
}

// A value stays exact until its denominator is longer than its guard digits would be. Left alone,
// it could double in length with each product.
fn trimmed(value: Ratio, place: Int) -> Ratio {
  is_short = value.denominator_is_within(guard_digits + max(-place, 0))
  if is_short { value } else { value.cut_at(place - guard_digits) }
}

pub fn Measurement.digits(self) -> Size { @shown.digits.size }

pub fn Measurement.place(self) -> Int { @shown.place }

// Returns how large the value is or, if it has no significant digits, how large it could be.
pub fn Measurement.magnitude(self) -> Ratio {
  if @digits() > 0 { return @value.abs() }
  @bound else Ratio.from_units(Integer.from_int(5), @place() - 1)
}

pub fn Measurement.neg(self) -> Measurement {
  Measurement { ..self, value: @value.neg(), shown: @shown.neg() }
}

pub fn Measurement.root(self, degree: Degree) -> Measurement {
  has_root = @value.sign() >= 0 or degree % 2 == 1
  if @digits() > 0 {
    if not has_root { fail Problem.negative_root }
    return Measurement.to_digits(@value.root(degree, @digits() + guard_digits), @digits(), @source)
  }

  // This prints as zero, and may really be zero, so the sign of its guard digits is no reason to
  // fail.
  value = if has_root { @value.root(degree, guard_digits) } else { Ratio.from_int(0) }
  Measurement.near_zero(value, @magnitude().root(degree, guard_digits), @source, @is_cancelled)
}

// Says in words how much is known.
pub fn Measurement.precision(self) -> Text {
  if @digits() > 0 {
    return @digits().with_noun("significant digit", "significant digits")
  }

  reason = if @is_cancelled { "every significant digit cancelled" } else { "no significant digits" }
  "{reason}, known to the nearest {@shown.unit().plain()}"
}
