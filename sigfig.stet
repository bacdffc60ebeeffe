// Decimal values that remember how precisely they were written, and carry that precision through
// sums, products and powers. They're rounded only for display.

pub module

import ./core/exact as exact_numbers { ExactNumber }
import ./core/measurement { Measurement }
import ./core/problem

// Why a number couldn't be read, or a calculation has no answer.
pub type Problem = problem.Problem

// A number that's either measured, and so has a precision, or exact.
pub type Figure { kind: Kind }

type Kind = exact(ExactNumber) | measured(Measurement)

// An exact number prints with this after it. Otherwise it would read back as a measurement.
const exact_mark = "(exact)"

// Reads a measurement, such as "2.50", "1200." or "6.02e23". The results that it limits will give
// its name, or its text if it has none.
pub fn measured(text: Str, name: Str? = none) -> Figure fails Problem {
  Figure { kind: :measured(Measurement.parse(text, name else text.trim())) }
}

// Reads a defined constant, such as "2.54" or "5/9".
pub fn exact(text: Str) -> Figure fails Problem {
  Figure { kind: :exact(ExactNumber.parse(text.trim().trim_suffix(exact_mark))) }
}

// Returns a count of things, which is exact.
pub fn count(number: Int) -> Figure { Figure { kind: :exact(ExactNumber.from_int(number)) } }

// Reads what `plain` or `scientific` printed. It's a measurement unless it ends in "(exact)".
pub fn parse(text: Str, name: Str? = none) -> Figure fails Problem {
  if text.trim().ends_with(exact_mark) { exact(text) } else { measured(text, name) }
}

// Returns true if no measurement limits the figure's precision.
pub fn Figure.is_exact(self) -> Bool { @kind is :exact(_) }

// Returns how many significant digits there are, or none if it's exact. A measured zero has 0.
pub fn Figure.significant_digits(self) -> Int? {
  if @kind is :measured(measurement) { measurement.digits() } else { none }
}

// Returns the last known decimal place as a power of ten, such as -2 for 2.50 and 2 for 1200, or
// none if it's exact.
pub fn Figure.last_place(self) -> Int? {
  if @kind is :measured(measurement) { measurement.place() } else { none }
}

// Returns the name of the input that limited the precision, or none if it's exact.
pub fn Figure.limited_by(self) -> Text? {
  if @kind is :measured(measurement) { measurement.source } else { none }
}

// Prints as "0.0250", "1200" or "1200.". Where that would change the count of significant digits,
// as for 1200 to three, it prints in scientific form.
pub fn Figure.plain(self) -> Text {
  match @kind {
    :exact(number) => "{number.plain()} {exact_mark}"
    :measured(measurement) => measurement.shown.plain()
  }
}

// Prints as "2.50e-2".
pub fn Figure.scientific(self) -> Text {
  match @kind {
    :exact(number) => "{number.scientific()} {exact_mark}"
    :measured(measurement) => measurement.shown.scientific()
  }
}

pub Figure is Shown {
  fn text(self) -> Text { @plain() }
}
