// Decimal values that remember how precisely they were written, and carry that precision through
// sums, products, powers and logarithms. They're rounded only for display.
//
// This file has the public calls. The rules that they claim are defined in figure/rules.stet, and
// their private workings are in figure/workings.stet.

pub module

part figure/rules, figure/workings

import ./core/cut { Hidden, Ties, guard_digits }
import ./core/exact as exact_numbers { ExactNumber }
import ./core/formula { Base }
import ./core/fraction { digits_fit, ties_after }
import ./core/measurement { Measurement }
import ./core/numeral { Numeral, is_in_engineering_form }
import ./core/pasted { as_typed, with_plain_spaces }
import ./core/problem
import ./core/ratio { Ratio, Scaling }
import ./core/whole_root

// Why a number couldn't be read, or a calculation has no answer.
pub type Problem = problem.Problem

// Which root to take. It's at least 1, and `Degree.of(n)` tests a number that comes from outside.
pub type Degree = whole_root.Degree

// A number that's either measured, and so has a precision, or exact.
pub type Figure { kind: Kind }

Figure is Equal

type Kind = exact(ExactNumber) | measured(Measurement)

// An exact number prints with this after it. Otherwise it would read back as a measurement.
const exact_mark = "(exact)"

// Reads a measurement, such as "2.50", "1200." or "6.02e23". The results that it limits will give
// its name, or its text if it has none.
pub fn measured(text: Str, name: Str? = none) -> Figure fails Problem {
  claim succeeds == (Numeral.parse(as_typed(text)) succeeds)
  claim if fails :not_a_number(quoted) { quoted == text }
  claim if succeeds {
    result.is_just(Numeral.parse(as_typed(text)))
      and result.limited_by() == (name else with_plain_spaces(text).trim())
  }

  spaced = with_plain_spaces(text)
  measurement = Measurement.parse(as_typed(text), name else spaced.trim()) catch :not_a_number(_) {
    fail :not_a_number(text)
  }

  Figure { kind: :measured(measurement) }
}

// Reads a defined constant, such as "2.54", "5/9" or "ln(2)".
pub fn exact(text: Str) -> Figure fails Problem {
  claim if fails :not_a_number(quoted) { quoted == text }

  typed = as_typed(text)
  unmarked = typed.trim().trim_suffix(exact_mark).trim()
  number = ExactNumber.parse(unmarked) catch :not_a_number(_) { fail :not_a_number(text) }
  Figure { kind: :exact(number) }
}

// Returns a count of things, which is exact.
pub fn count(number: Int) -> Figure {
  claim result.is_exact() and result.ratio() == Ratio.from_int(number)

  Figure { kind: :exact(ExactNumber.from_int(number)) }
}

// Reads what `plain`, `scientific` or `engineering` printed. It's a measurement unless it ends in
// "(exact)".
pub fn parse(text: Str, name: Str? = none) -> Figure fails Problem {
  claim if fails :not_a_number(quoted) { quoted == text }
  claim if succeeds and text.ends_with(exact_mark) { result.is_exact() }
  claim if text.bytes.is_ascii() and not text.has(')') and Numeral.parse(text) succeeds {
    succeeds and result.is_just(Numeral.parse(text))
  }

  typed = as_typed(text)
  prove exact_mark.bytes.is_ascii()
  if typed.trim().ends_with(exact_mark) { exact(text) } else { measured(text, name) }
}

// Returns true if no measurement limits the figure's precision.
pub fn Figure.is_exact(self) -> Bool { @kind is :exact(_) }

// Returns how many significant digits there are, or none if it's exact. A measured zero has 0.
pub fn Figure.significant_digits(self) -> Int? {
  if @kind is :measured(measurement) { measurement.digits() } else { none }
}

// Returns the last known decimal place as a power of ten, such as -2 for 2.50 and 2 for 1200, or
// none if it's exact.
pub fn Figure.last_place(self) -> Int? {
  if @kind is :measured(measurement) { measurement.place() } else { none }
}

// Returns the name of the input that limited the precision, or none if it's exact.
pub fn Figure.limited_by(self) -> Text? {
  if @kind is :measured(measurement) { measurement.source } else { none }
}

// Returns true if the figure is exactly zero, or has no significant digits to tell it from zero.
pub fn Figure.is_zero(self) -> Bool { @is_exact_zero() or @significant_digits() == 0 }

// Returns true if the figure has no significant digits because a subtraction cancelled them all.
pub fn Figure.is_cancelled(self) -> Bool {
  @kind is :measured(measurement) and measurement.is_cancelled
}

// Changes the sign, and nothing else.
pub inline fn Figure.neg(self) -> Figure {
  // It's inline so that `sub` can read the negated figure without copying its digits.
  claim result.has_place_of(self) and result.has_digits_of(self)
  claim result.is_cancelled() == @is_cancelled() and result.is_cut() == @is_cut()
  claim if @ratio() is some(a) { result.ratio() == a.neg() }
  claim result.bound() == @bound()

  match @kind {
    :exact(number) => Figure { kind: :exact(number.neg()) }
    :measured(measurement) => Figure { kind: :measured(measurement.neg()) }
  }
}

// A sum keeps the coarsest decimal place of its measured terms.
pub fn Figure.add(self, other: Figure) -> Figure fails Problem {
  claim if succeeds { result.keeps_coarsest_place(self, other) }
  claim if succeeds { result.bound() is none }
  claim if succeeds {
    result.is_cancelled_by(self, other, subtracts: @sign() * other.sign() < 0)
  }

  claim if succeeds { result.keeps_cuts_of(self, other) }
  claim if @ratio() is some(a) and other.ratio() is some(b) {
    if is_sum_in_range(a.add(b), self, other) {
      succeeds and result.rounds_sum_once(a.add(b), self, other)
    } else {
      fails :out_of_range
    }
  }

  claim if succeeds and @ratio() is some(a) and other.ratio() is some(b) {
    result.never_vanishes_silently(a.add(b), self, other)
  }

  limit = match (@kind, other.kind) {
    (:exact(a), :exact(b)) => return Figure { kind: :exact(a.add(b)) }
    (:measured(only), :exact(_)) | (:exact(_), :measured(only)) => only
    (:measured(a), :measured(b)) => if b.place() > a.place() { b } else { a }
  }

  sum = @as_term(limit.place()).add(other.as_term(limit.place()))
  proof limit.keeps_digits_in(sum.value)
  is_subtraction = @sign() * other.sign() < 0 or @is_cancelled() or other.is_cancelled()
  total =
    Measurement.shown_to_place(sum, @ties_with(other), limit.place(), limit.source, is_subtraction)
  Figure { kind: :measured(total) }
}

// A difference keeps the coarsest decimal place too, even if no significant digit is left.
pub fn Figure.sub(self, other: Figure) -> Figure fails Problem {
  claim if succeeds { result.keeps_coarsest_place(self, other) }
  claim if succeeds { result.bound() is none }
  claim if succeeds {
    result.is_cancelled_by(self, other, subtracts: @sign() * other.sign() > 0)
  }

  claim if succeeds { result.keeps_cuts_of(self, other) }
  claim if @ratio() is some(a) and other.ratio() is some(b) {
    if is_sum_in_range(a.add(b.neg()), self, other) {
      succeeds and result.rounds_sum_once(a.add(b.neg()), self, other)
    } else {
      fails :out_of_range
    }
  }

  @add(other.neg())
}

// A product keeps the fewest significant digits of its measured factors. An exact zero times
// anything is an exact zero, and an exact power of ten only moves a measurement's point.
pub fn Figure.mul(self, other: Figure) -> Figure fails Problem {
  claim if succeeds { result.keeps_fewest_digits(self, other) }
  claim if succeeds { result.is_cancelled_by(self, other, subtracts: false) }
  claim if succeeds { result.keeps_cuts_of(self, other) }
  claim if succeeds {
    result.only_moves_point_for_power_of_ten(self, :times, other)
  }

  claim if succeeds { result.rounds_any_other_product_once(self, :times, other) }
  claim if is_product_in_range(self, :times, other) is some(is_in_range) {
    if is_in_range { succeeds } else { fails :out_of_range }
  }

  @scale(:times, other)
}

// A quotient keeps digits as a product does. It fails if the divisor has no significant digits.
pub fn Figure.div(self, other: Figure) -> Figure fails Problem {
  claim if succeeds { result.keeps_fewest_digits(self, other) }
  claim if succeeds { result.is_cancelled_by(self, other, subtracts: false) }
  claim if succeeds { result.keeps_cuts_of(self, other) }
  claim if succeeds { result.only_moves_point_for_power_of_ten(self, :over, other) }
  claim if succeeds { result.rounds_any_other_product_once(self, :over, other) }
  claim if other.is_zero() {
    fails :division_by_zero
  } else if is_product_in_range(self, :over, other) is some(is_in_range) {
    if is_in_range { succeeds } else { fails :out_of_range }
  }

  if other.is_zero() { fail :division_by_zero }
  @scale(:over, other)
}

// A power keeps the significant digits of its base. Anything to the power 0 is exactly 1.
pub fn Figure.pow(self, exponent: Int) -> Figure fails Problem {
  claim if succeeds {
    if exponent == 0 { result.is_exact() } else { result.has_digits_of(self) }
  }

  claim if succeeds and exponent != 0 { result.is_cancelled() == @is_cancelled() }
  claim if exponent == 0 { succeeds and result == count(1) }
  claim if exponent == 1 { succeeds and result == self }
  claim if succeeds { result.keeps_cuts_of(self, self) }
  claim if exponent < 0 and @is_zero() { fails :division_by_zero }

  if exponent == 0 { return count(1) }
  if exponent == 1 { return self }
  if @kind is :exact(number) { return Figure { kind: :exact(number.pow(exponent)) } }

  // A power is one step, so only a cut in its base comes before it.
  ties = Ties.for_call(@is_cut())
  var square = if exponent < 0 { count(1).div(self) } else { self }
  var power = count(1), remaining = exponent
  while remaining != 0 {
    invariant square.has_digits_of(self)
    invariant power.has_digits_of(self) or (power.is_exact() and not power.is_exact_zero())
    invariant power.has_digits_of(self) or remaining != 0
    invariant square.is_cancelled() == @is_cancelled()
    invariant power.is_exact() or power.is_cancelled() == @is_cancelled()
    invariant square.is_cut() or not @is_cut()
    invariant power.is_exact() or power.is_cut() or not @is_cut()
    decreases max(remaining, -remaining)

    if remaining % 2 != 0 { power = power.rounded_product(:times, square, ties) }
    remaining /= 2
    if remaining != 0 { square = square.rounded_product(:times, square, ties) }
  }

  power
}

// A root keeps the significant digits of its base. For x to the power 1.4, write
// `x.root(5).pow(7)`.
pub fn Figure.root(self, degree: Degree) -> Figure fails Problem {
  claim if succeeds {
    result.has_digits_of(self) and result.is_cancelled() == @is_cancelled()
  }

  claim if degree == 1 and not @is_exact() { succeeds and result == self }
  claim if succeeds and degree > 1 and @kind is :measured(base) and base.digits() > 0 {
    result.kind is :measured(root) and root.shows_root_of(base, degree)
  }

  claim if succeeds { result.keeps_cuts_of(self, self) }

  claim (fails :negative_root) == (degree % 2 == 0 and @sign() < 0 and not @is_zero())
  claim if @significant_digits() is some(digits) and fails :root_too_large {
    (digits + 50) * degree > 1_000_000
  }

  proof if @kind is :measured(base) { base.has_shown_sign() }
  match @kind {
    :exact(number) => Figure { kind: :exact(number.root(degree)) }
    :measured(measurement) => Figure { kind: :measured(measurement.root(degree)) }
  }
}

// Returns the square root.
pub fn Figure.sqrt(self) -> Figure fails Problem {
  claim if succeeds {
    result.has_digits_of(self) and result.is_cancelled() == @is_cancelled()
  }

  claim if succeeds and @kind is :measured(base) and base.digits() > 0 {
    result.kind is :measured(root) and root.shows_root_of(base, 2)
  }

  claim if succeeds { result.keeps_cuts_of(self, self) }

  @root(2)
}

// Returns the common logarithm. It's known to as many decimal places as the figure has significant
// digits.
pub fn Figure.log(self) -> Figure fails Problem {
  claim if succeeds { result.is_as_precise_as_logarithm_of(self) }
  claim if succeeds { result.keeps_cuts_of(self, self) }
  claim (fails :no_logarithm) == (@sign() < 0 or @is_zero())
  claim @is_exact() or succeeds or fails :no_logarithm | :out_of_range

  @logarithm(:ten)
}

// Returns the natural logarithm, which is as precise as `log`.
pub fn Figure.ln(self) -> Figure fails Problem {
  claim if succeeds { result.is_as_precise_as_logarithm_of(self) }
  claim if succeeds { result.keeps_cuts_of(self, self) }
  claim (fails :no_logarithm) == (@sign() < 0 or @is_zero())
  claim @is_exact() or succeeds or fails :no_logarithm | :out_of_range

  @logarithm(:e)
}

// Returns 10 to the power of the figure. It has as many significant digits as the figure has
// decimal places, or one if the figure is known just to the ones place. A coarser one is refused.
pub fn Figure.exp10(self) -> Figure fails Problem {
  claim if succeeds { result.is_as_precise_as_antilogarithm_of(self) }
  claim if succeeds { result.keeps_cuts_of(self, self) }
  claim (fails :coarse_exponent) == (@last_place() is some(place) and place > 0)
  claim @is_exact() or succeeds or fails :coarse_exponent | :out_of_range

  @antilogarithm(:ten)
}

// Returns e to the power of the figure, which is as precise as `exp10`.
pub fn Figure.exp(self) -> Figure fails Problem {
  claim if succeeds { result.is_as_precise_as_antilogarithm_of(self) }
  claim if succeeds { result.keeps_cuts_of(self, self) }
  claim (fails :coarse_exponent) == (@last_place() is some(place) and place > 0)
  claim @is_exact() or succeeds or fails :coarse_exponent | :out_of_range

  @antilogarithm(:e)
}

// Prints as "0.0250", "1200" or "1200.". Where that would change the count of significant digits,
// as for 1200 to three, it prints in scientific form.
pub fn Figure.plain(self) -> Text {
  claim if @kind is :measured(measurement) { Numeral.parse(result) == measurement.shown }

  match @kind {
    :exact(number) => "{number.plain()} {exact_mark}"
    :measured(measurement) => measurement.shown.plain()
  }
}

// Prints as "2.50e-2".
pub fn Figure.scientific(self) -> Text {
  claim if @kind is :measured(measurement) { Numeral.parse(result) == measurement.shown }

  match @kind {
    :exact(number) => "{number.scientific()} {exact_mark}"
    :measured(measurement) => measurement.shown.scientific()
  }
}

// Prints as "25.0e-3", with an exponent that's a multiple of three. To keep its count of
// significant digits, 1.20e5 prints as "120.e3", and 1.0e5 as "0.10e6".
pub fn Figure.engineering(self) -> Text {
  claim if @kind is :measured(measurement) { Numeral.parse(result) == measurement.shown }
  claim @is_exact() or is_in_engineering_form(result)

  match @kind {
    :exact(number) => "{number.engineering()} {exact_mark}"
    :measured(measurement) => measurement.shown.engineering()
  }
}

// Prints as "2.70 (3 significant digits, limited by volume)". This is for people, and not for
// `parse`.
pub fn Figure.explain(self) -> Text {
  :measured(measurement) = @kind else return @plain()
  "{@plain()} ({measurement.precision()}, limited by {measurement.source})"
}

// Returns the value with its guard digits as the nearest float, for a plot or to show the working.
// Returns none if it's too large for a float, or too small to be told from zero in one.
pub fn Figure.unrounded(self) -> F64? fails Problem {
  value = @as_factor(0).value
  float = try value.numerator.divide_to_float(value.denominator)
  if float == 0.0 and value.sign() != 0 { none } else { float }
}

pub Figure is Shown {
  fn text(self) -> Text { @plain() }
}
