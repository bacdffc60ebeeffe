// A value that's known only to some decimal place.

import ./numeral { Numeral }
import ./ratio { Ratio }

pub type Measurement {
  pub readonly value: Ratio,    // What arithmetic works from. It includes the guard digits.
  pub readonly shown: Numeral,  // The value, rounded for display.
  pub readonly source: Text,    // The name of the input that limited its precision.
  pub readonly is_cancelled: Bool = false,
}

pub fn Measurement.parse(text: Str, source: Str) -> Measurement {
  shown = Numeral.parse(text)
  Measurement { value: Ratio.from_numeral(shown), shown, source }
}

// `is_subtraction` says whether cancellation is to blame if the value has no digits at that place.
pub fn Measurement.to_place(
  value: Ratio,
  place: Int,
  source: Str,
  is_subtraction: Bool,
) -> Measurement {
  shown = value.round_to_place(place)
  Measurement { value, shown, source, is_cancelled: is_subtraction and shown.digits.is_empty() }
}

pub fn Measurement.digits(self) -> Size { @shown.digits.size }

pub fn Measurement.place(self) -> Int { @shown.place }

pub fn Measurement.neg(self) -> Measurement {
  Measurement { ..self, value: @value.neg(), shown: @shown.neg() }
}

// Says in words how much is known.
pub fn Measurement.precision(self) -> Text {
  if @digits() > 0 {
    return @digits().with_noun("significant digit", "significant digits")
  }

  reason = if @is_cancelled { "every significant digit cancelled" } else { "no significant digits" }
  "{reason}, known to the nearest {@shown.unit().plain()}"
}
