// Counts and defined constants, and the results that come from those alone. None is ever rounded.

part exact_text

import ./cut { Hidden }
import ./display { shown_to_place }
import ./formula { Base, Formula }
import ./numeral { Numeral, is_in_engineering_form }
import ./problem { Problem, max_place, max_root_size }
import ./ratio { Ratio }
import ./root { cut_irrational_root, rounded_root }
import ./whole_root { Degree }

// A root of a fraction's magnitude, with the fraction's sign. Any fixed count of digits for √2
// would limit some measurement, so a root isn't worked out until one says how many digits it needs.
// The degree is the lowest possible, so it's 1 for a rational number, and `==` compares the values
// of fractions and roots.
pub type ExactNumber {
  radicand: Ratio,
  degree: Degree = 1,
  // A positive, irrational logarithm or antilogarithm, which the fraction multiplies. It waits for
  // a measurement as a root does.
  factor: Formula? = none,
}
  claim @factor is none or (@degree == 1 and @radicand.sign() != 0)

ExactNumber is Equal

pub fn ExactNumber.from_int(number: Int) -> ExactNumber {
  ExactNumber { radicand: Ratio.from_int(number) }
}

fn ExactNumber.new(take radicand: Ratio, degree: Degree = 1) -> ExactNumber {
  claim if degree == 1 and succeeds { result.ratio() == old radicand }
  claim if degree == 1 {
    if (old radicand).fraction().fits_exactly() { succeeds } else { fails :out_of_range }
  }

  if degree > max_root_size { fail Problem.root_too_large }

  var number = ExactNumber { radicand, degree }
  for factor in 2..=degree {
    while number.degree % factor == 0 and number.radicand.exact_root(factor) is some(root) {
      decreases number.degree

      number = ExactNumber { radicand: root, degree: number.degree / factor }
    }
  }

  // Both halves of the fraction have to be in range, so that it can be read back.
  if number.radicand.longest_half() - 1 > max_place { fail Problem.out_of_range }
  number
}

// The formula's value has to be positive, unless it's a fraction.
fn ExactNumber.from_formula(formula: Formula) -> ExactNumber {
  if formula.as_fraction() is some(value) { return ExactNumber(value) }
  ExactNumber.multiple(Ratio.from_int(1), formula)
}

fn ExactNumber.multiple(multiplier: Ratio, take factor: Formula) -> ExactNumber {
  fraction = ExactNumber(multiplier)
  if fraction.sign() == 0 { return fraction }

  // Its digits never end, so it's the first that has to be in range.
  if factor.to_digits(1, multiplier).value.leading_place().abs() > max_place {
    fail Problem.out_of_range
  }

  ExactNumber { ..fraction, factor }
}

pub fn ExactNumber.sign(self) -> Int { @radicand.sign() }

fn ExactNumber.is_rational(self) -> Bool { @degree == 1 and @factor is none }

// Returns n if the number is 10^n or -10^n, and otherwise none.
pub fn ExactNumber.tens(self) -> Int? {
  if @is_rational() and @sign() != 0 { @radicand.abs().whole_logarithm() } else { none }
}

// Returns the number itself if it's rational, and otherwise that many of its digits.
pub fn ExactNumber.to_digits(self, digits: Int) -> Hidden {
  if @factor is some(factor) { return factor.to_digits(digits, @radicand) }
  if @degree == 1 { return Hidden { value: @radicand } }
  cut_irrational_root(@radicand, @degree, digits)
}

// Returns the number itself if it's rational, and otherwise its digits at least as far as that
// place.
pub fn ExactNumber.to_place(self, place: Int) -> Hidden {
  if @factor is some(factor) { return factor.to_place(place, @radicand) }
  if @degree == 1 { return Hidden { value: @radicand } }
  leading = @radicand.leading_place().floor_div(@degree)
  @to_digits(max(leading - place, 0) + 1)
}

// Returns the number's size. If that's irrational, it's rounded to that many digits.
pub fn ExactNumber.magnitude(self, digits: Int, rounding: Round) -> Ratio {
  claim if @ratio() is some(ratio) { succeeds and result == ratio.abs() }

  size = @radicand.abs()
  if @factor is some(factor) {
    return factor.to_digits(digits, size).value.rounded_after(digits, rounding)
  }

  if @degree == 1 { size } else { rounded_root(size, @degree, digits, rounding) }
}

pub fn ExactNumber.neg(self) -> ExactNumber { ExactNumber { ..self, radicand: @radicand.neg() } }

pub fn ExactNumber.add(self, other: ExactNumber) -> ExactNumber {
  if @is_rational() and other.is_rational() { return ExactNumber(@radicand.add(other.radicand)) }
  if @sign() == 0 { return other }
  if other.sign() == 0 { return self }
  if @factor is not none or other.factor is not none { fail Problem.cannot_stay_exact }

  // Two roots add up to a third only if one is a rational multiple of the other, as in √8 + √2.
  if @degree != other.degree { fail Problem.irrational_sum }
  multiple =
    @radicand.mul(other.radicand.reciprocal()).exact_root(@degree) else fail Problem.irrational_sum
  ExactNumber(multiple.add(Ratio.from_int(1))).mul(other)
}

pub fn ExactNumber.mul(self, other: ExactNumber) -> ExactNumber {
  claim if succeeds and @ratio() is some(a) and other.ratio() is some(b) {
    result.ratio() == a.mul(b)
  }

  claim if @ratio() is some(a) and other.ratio() is some(b) {
    if a.mul(b).fraction().fits_exactly() { succeeds } else { fails :out_of_range }
  }

  if ((copy @factor) else copy other.factor) is some(factor) {
    if not (@is_rational() or other.is_rational()) { fail Problem.cannot_stay_exact }
    return ExactNumber.multiple(@radicand.mul(other.radicand), factor)
  }

  degree = @degree / @degree.gcd(other.degree) * other.degree
  ExactNumber(
    @radicand.signed_pow(degree / @degree).mul(other.radicand.signed_pow(degree / other.degree)),
    degree,
  )
}

// What the exponent shares with the degree is cancelled first. Otherwise a cube root's cube would
// go by way of its square, which can be out of range when the answer isn't.
pub fn ExactNumber.pow(self, exponent: Int) -> ExactNumber {
  require exponent != 0

  if @factor is not none {
    if exponent != 1 { fail Problem.cannot_stay_exact }
    return self
  }

  base = if exponent < 0 { @radicand.reciprocal() } else { @radicand }
  common = @degree.gcd(exponent % @degree)
  times = i128(exponent / common)
  power = base.signed_pow(max(times, -times))
  ExactNumber(if exponent % 2 == 0 { power.abs() } else { power }, @degree / common)
}

pub fn ExactNumber.reciprocal(self) -> ExactNumber {
  if @factor is not none { fail Problem.cannot_stay_exact }
  ExactNumber { radicand: @radicand.reciprocal(), degree: @degree }
}

pub fn ExactNumber.root(self, degree: Degree) -> ExactNumber {
  if @sign() < 0 and degree % 2 == 0 { fail Problem.negative_root }
  if @factor is not none {
    if degree != 1 { fail Problem.cannot_stay_exact }
    return self
  }

  ExactNumber(@radicand, @degree.checked_mul(degree) else fail Problem.root_too_large)
}

pub fn ExactNumber.logarithm(self, base: Base) -> ExactNumber {
  if @sign() <= 0 { fail Problem.no_logarithm }
  if not @is_rational() { fail Problem.cannot_stay_exact }

  // A factor is kept positive, so ln(1/2) is held as -ln(2).
  if @radicand.leading_place() < 0 {
    return ExactNumber.from_formula(Formula.logarithm(base, @radicand.reciprocal())).neg()
  }

  ExactNumber.from_formula(Formula.logarithm(base, @radicand))
}

// Even 10^(1/2) is held as a formula, since a root has limits on the measurements and fractions
// that it can meet.
pub fn ExactNumber.antilogarithm(self, base: Base) -> ExactNumber {
  if not @is_rational() { fail Problem.cannot_stay_exact }
  ExactNumber.from_formula(Formula.antilogarithm(base, @radicand))
}

// Returns the number as a fraction, or none if it's held as a root or a formula.
pub spec fn ExactNumber.ratio(self) -> Ratio? {
  if @degree == 1 and @factor is none { @radicand } else { none }
}
