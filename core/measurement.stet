// A value that's known only to some decimal place.

import ./numeral { Numeral }
import ./ratio { Ratio }

pub type Measurement {
  pub readonly value: Ratio,    // What arithmetic works from. It includes the guard digits.
  pub readonly shown: Numeral,  // The value, rounded for display.
  pub readonly source: Text,    // The name of the input that limited its precision.
}

pub fn Measurement.parse(text: Str, source: Str) -> Measurement {
  shown = Numeral.parse(text)
  Measurement { value: Ratio.from_numeral(shown), shown, source }
}

pub fn Measurement.digits(self) -> Size { @shown.digits.size }

pub fn Measurement.place(self) -> Int { @shown.place }
