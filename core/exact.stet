// Counts and defined constants, and the results that come from those alone. None is ever rounded.

part exact_text

import ./cut { Hidden }
import ./display { shown_to_place }
import ./formula { Base, Formula }
import ./numeral { Numeral, is_in_engineering_form }
import ./problem { Problem, max_place, max_root_size }
import ./ratio { Ratio }
import ./root { bound_of_root, cut_irrational_root }
import ./whole_root { Degree }

// Any fixed count of digits for √2 or ln 2 would limit some measurement, so an irrational number
// isn't worked out until one says how many digits it needs.
pub type ExactNumber = fraction(Ratio) | radical(Radical) | multiple(Multiple)

// An irrational root of the radicand's magnitude, with the radicand's sign. The degree is the
// lowest possible, so `==` compares values.
type Radical { radicand: Ratio, degree: Degree }

Radical is Equal

// A multiple of a positive, irrational logarithm or antilogarithm.
type Multiple { multiplier: Ratio, formula: Formula }
  claim @multiplier.sign() != 0

Multiple is Equal

pub fn ExactNumber.from_int(number: Int) -> ExactNumber { :fraction(Ratio.from_int(number)) }

fn ExactNumber.from_fraction(take value: Ratio) -> ExactNumber {
  claim if succeeds { result.ratio() == old value }
  claim if (old value).fraction().fits_exactly() { succeeds } else { fails :out_of_range }

  check_range(value)
  :fraction(value)
}

// Lowers the degree as far as it goes, which can leave a fraction.
fn ExactNumber.from_root(take radicand: Ratio, degree: Degree) -> ExactNumber {
  if degree > max_root_size { fail Problem.root_too_large }

  var root = Radical { radicand, degree }
  for factor in 2..=degree {
    while root.degree % factor == 0 and root.radicand.exact_root(factor) is some(smaller) {
      decreases root.degree

      root = Radical { radicand: smaller, degree: root.degree / factor }
    }
  }

  check_range(root.radicand)
  if root.degree == 1 { :fraction(take root.radicand) } else { :radical(root) }
}

// The formula's value has to be positive, unless it's a fraction.
fn ExactNumber.from_formula(take formula: Formula) -> ExactNumber {
  if formula.as_fraction() is some(value) { return ExactNumber.from_fraction(value) }
  ExactNumber.from_multiple(Ratio.from_int(1), formula)
}

fn ExactNumber.from_multiple(take multiplier: Ratio, take formula: Formula) -> ExactNumber {
  check_range(multiplier)
  if multiplier.sign() == 0 { return :fraction(multiplier) }

  // Its digits never end, so it's the first that has to be in range.
  leading = formula.cut_multiple_to_digits(multiplier, 1).value.leading_place()
  if leading.abs() > max_place { fail Problem.out_of_range }
  :multiple(Multiple { multiplier, formula })
}

// Both halves of a fraction have to be in range, so that it can be read back.
fn check_range(value: Ratio) {
  if value.longest_half() - 1 > max_place { fail Problem.out_of_range }
}

pub fn ExactNumber.sign(self) -> Int {
  match self {
    :fraction(value) => value.sign()
    :radical(root) => root.radicand.sign()
    :multiple(multiple) => multiple.multiplier.sign()
  }
}

// Returns n if the number is 10^n or -10^n, and otherwise none.
pub fn ExactNumber.tens(self) -> Int? {
  if self is :fraction(value) and value.sign() != 0 { value.abs().whole_logarithm() } else { none }
}

// Returns a fraction whole, and anything else cut after that many digits.
pub fn ExactNumber.cut_to_digits(self, digits: Int) -> Hidden {
  match self {
    :fraction(value) => Hidden { value: copy value }
    :radical(root) => cut_irrational_root(root.radicand, root.degree, digits)
    :multiple(multiple) => multiple.formula.cut_multiple_to_digits(multiple.multiplier, digits)
  }
}

// Does what `cut_to_digits` does, but keeps the digits at least as far as that place.
pub fn ExactNumber.cut_to_place(self, place: Int) -> Hidden {
  match self {
    :fraction(value) => Hidden { value: copy value }
    :radical(root) => {
      leading = root.radicand.leading_place().floor_div(root.degree)
      cut_irrational_root(root.radicand, root.degree, max(leading - place, 0) + 1)
    }
    :multiple(multiple) => multiple.formula.cut_multiple_to_place(multiple.multiplier, place)
  }
}

// Returns the number's size. If that's irrational, it's rounded to that many digits.
pub fn ExactNumber.magnitude(self, digits: Int, rounding: Round) -> Ratio {
  claim if @ratio() is some(ratio) { succeeds and result == ratio.abs() }

  match self {
    :fraction(value) => value.abs()
    :radical(root) => bound_of_root(root.radicand.abs(), root.degree, digits, rounding)
    :multiple(multiple) => {
      size = multiple.formula.cut_multiple_to_digits(multiple.multiplier.abs(), digits)
      size.value.bound_to_digits(digits, rounding)
    }
  }
}

pub fn ExactNumber.neg(self) -> ExactNumber {
  match self {
    :fraction(value) => :fraction(value.neg())
    :radical(root) => :radical(Radical { ..root, radicand: root.radicand.neg() })
    :multiple(multiple) => :multiple(Multiple { ..multiple, multiplier: multiple.multiplier.neg() })
  }
}

pub fn ExactNumber.add(self, other: ExactNumber) -> ExactNumber {
  match (self, other) {
    (:fraction(a), :fraction(b)) => ExactNumber.from_fraction(a.add(b))
    (:fraction(a), _) if a.sign() == 0 => other
    (_, :fraction(b)) if b.sign() == 0 => self
    (:multiple(_), _) | (_, :multiple(_)) => fail Problem.cannot_stay_exact
    (:fraction(_), :radical(_)) | (:radical(_), :fraction(_)) => fail Problem.irrational_sum
    (:radical(a), :radical(b)) => {
      // Two roots add up to a third only if one is a rational multiple of the other, as in √8 + √2.
      if a.degree != b.degree { fail Problem.irrational_sum }
      quotient = a.radicand.mul(b.radicand.reciprocal())
      times = quotient.exact_root(a.degree) else fail Problem.irrational_sum
      ExactNumber.from_fraction(times.add(Ratio.from_int(1))).mul(other)
    }
  }
}

pub fn ExactNumber.mul(self, other: ExactNumber) -> ExactNumber {
  claim if succeeds and @ratio() is some(a) and other.ratio() is some(b) {
    result.ratio() == a.mul(b)
  }

  claim if @ratio() is some(a) and other.ratio() is some(b) {
    if a.mul(b).fraction().fits_exactly() { succeeds } else { fails :out_of_range }
  }

  match (self, other) {
    (:fraction(a), :fraction(b)) => ExactNumber.from_fraction(a.mul(b))
    (:fraction(a), :radical(b)) | (:radical(b), :fraction(a)) =>
      ExactNumber.from_root(a.signed_pow(b.degree).mul(b.radicand), b.degree)
    (:radical(a), :radical(b)) => {
      degree = a.degree / a.degree.gcd(b.degree) * b.degree
      ExactNumber.from_root(a.radicand_under(degree).mul(b.radicand_under(degree)), degree)
    }
    (:fraction(a), :multiple(b)) | (:multiple(b), :fraction(a)) =>
      ExactNumber.from_multiple(a.mul(b.multiplier), copy b.formula)
    (:multiple(_), :radical(_) | :multiple(_)) | (:radical(_), :multiple(_)) =>
      fail Problem.cannot_stay_exact
  }
}

// Returns the radicand that gives the same root under a multiple of its degree.
fn Radical.radicand_under(self, degree: Degree) -> Ratio { @radicand.signed_pow(degree / @degree) }

pub fn ExactNumber.pow(self, exponent: Int) -> ExactNumber {
  require exponent != 0

  match self {
    :fraction(value) => ExactNumber.from_fraction(power_of(value, exponent))
    :radical(root) => {
      // What the exponent shares with the degree is cancelled first. Otherwise a cube root's cube
      // would go by way of its square, which can be out of range when the answer isn't.
      common = root.degree.gcd(exponent % root.degree)
      ExactNumber.from_root(power_of(root.radicand, exponent, common), root.degree / common)
    }
    :multiple(_) => if exponent == 1 { self } else { fail Problem.cannot_stay_exact }
  }
}

// Raises the value to exponent ÷ cancelled, with the sign that the whole exponent gives.
fn power_of(value: Ratio, exponent: Int, cancelled: Int = 1) -> Ratio {
  base = if exponent < 0 { value.reciprocal() } else { value }
  times = i128(exponent / cancelled)
  power = base.signed_pow(max(times, -times))
  if exponent % 2 == 0 { power.abs() } else { power }
}

pub fn ExactNumber.reciprocal(self) -> ExactNumber {
  match self {
    :fraction(value) => :fraction(value.reciprocal())
    :radical(root) => :radical(Radical { ..root, radicand: root.radicand.reciprocal() })
    :multiple(_) => fail Problem.cannot_stay_exact
  }
}

pub fn ExactNumber.root(self, degree: Degree) -> ExactNumber {
  if @sign() < 0 and degree % 2 == 0 { fail Problem.negative_root }

  match self {
    :fraction(value) => ExactNumber.from_root(value, degree)
    :radical(root) => {
      combined = root.degree.checked_mul(degree) else fail Problem.root_too_large
      ExactNumber.from_root(root.radicand, combined)
    }
    :multiple(_) => if degree == 1 { self } else { fail Problem.cannot_stay_exact }
  }
}

pub fn ExactNumber.logarithm(self, base: Base) -> ExactNumber {
  if @sign() <= 0 { fail Problem.no_logarithm }
  :fraction(value) = self else fail Problem.cannot_stay_exact

  // A formula is kept positive, so ln(1/2) is held as -ln(2).
  if value.leading_place() < 0 {
    return ExactNumber.from_formula(Formula.logarithm(base, value.reciprocal())).neg()
  }

  ExactNumber.from_formula(Formula.logarithm(base, value))
}

// Even 10^(1/2) is held as a formula, since a root has limits on the measurements and fractions
// that it can meet.
pub fn ExactNumber.antilogarithm(self, base: Base) -> ExactNumber {
  :fraction(value) = self else fail Problem.cannot_stay_exact
  ExactNumber.from_formula(Formula.antilogarithm(base, value))
}

// Returns the number as a fraction, or none if it's irrational.
pub spec fn ExactNumber.ratio(self) -> Ratio? {
  if self is :fraction(value) { value } else { none }
}
