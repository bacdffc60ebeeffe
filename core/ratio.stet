// Exact fractions, which hold a figure's value before it's rounded for display. In a fraction, a
// third times three is exactly one, so a result that should land on a tie does.

import big { Integer, Nat, is_rounded_quotient, power }
import ./fraction { Fraction }
import ./numeral { Numeral }
import ./problem { Problem, max_place }
import ./whole_root { Degree, whole_root }

// It's kept in lowest terms, so `==` compares values.
pub type Ratio { pub readonly numerator: Integer, pub readonly denominator: Integer }
  claim @denominator.value() > 0

// Whether a second number multiplies the first, or divides it.
pub type Scaling = times | over

pub fn Ratio.from_int(number: Int) -> Ratio {
  claim result.equals(number, 1)

  Ratio { numerator: Integer.from_int(number), denominator: Integer.from_int(1) }
}

pub fn Ratio.from_numeral(numeral: Numeral) -> Ratio {
  claim result.fraction().versus(numeral.units(), numeral.place) == 0

  if numeral.digits.is_empty() { return Ratio.from_int(0) }
  units =
    Nat.parse_decimal(numeral.digits, numeral.digits.size) else panic("a numeral has only digits")
  Ratio.from_units(Integer.from_sign_and_magnitude(numeral.is_negative, units), numeral.place)
}

// Returns units × 10^place.
pub fn Ratio.from_units(units: Integer, place: Int) -> Ratio {
  claim result.fraction().versus(units.value(), place) == 0

  reduced(units.mul(power_of_ten(max(place, 0))), power_of_ten(max(-place, 0)))
}

pub fn Ratio.sign(self) -> Int {
  claim result == if @above() < 0 { -1 } else if @above() > 0 { 1 } else { 0 }

  @numerator.sign()
}

pub fn Ratio.neg(self) -> Ratio {
  claim result.fraction() == @fraction().neg()

  Ratio { ..self, numerator: @numerator.neg() }
}

pub fn Ratio.abs(self) -> Ratio {
  claim result.fraction() == @fraction().abs()

  Ratio { ..copy self, numerator: @numerator.abs() }
}

pub fn Ratio.add(self, other: Ratio) -> Ratio {
  claim result.equals(@above() * other.below() + other.above() * @below(), @below() * other.below())
  claim if @sign() * other.sign() >= 0 {
    @fraction().is_within(result.fraction()) and other.fraction().is_within(result.fraction())
  } by {
    result.fraction().outgrows_its_term(@fraction(), other.fraction())
    result.fraction().outgrows_its_term(other.fraction(), @fraction())
  }

  numerator = @numerator.mul(other.denominator).add(other.numerator.mul(@denominator))
  reduced(numerator, @denominator.mul(other.denominator))
}

pub fn Ratio.mul(self, other: Ratio) -> Ratio {
  claim result.equals(@above() * other.above(), @below() * other.below())
  claim if @sign() > 0 and other.sign() > 0 { result.sign() > 0 }

  reduced(@numerator.mul(other.numerator), @denominator.mul(other.denominator))
}

pub fn Ratio.times_ten_to(self, tens: Int) -> Ratio {
  claim result.fraction().is_moved_from(@fraction(), tens)
  claim result.sign() == @sign()

  (numerator, denominator) = @in_units(-tens)
  reduced(numerator, denominator)
}

pub fn Ratio.reciprocal(self) -> Ratio {
  claim if @above() == 0 {
    fails :division_by_zero
  } else {
    succeeds and result.equals(@below(), @above())
  }

  claim if succeeds { result.sign() == @sign() }

  if @sign() == 0 { fail Problem.division_by_zero }
  Ratio { numerator: @denominator.mul_int(@sign()), denominator: @numerator.abs() }
}

pub fn Ratio.scale(self, scaling: Scaling, other: Ratio) -> Ratio {
  match scaling {
    :times => @mul(other)
    :over => @mul(other.reciprocal())
  }
}

// Returns a power of the number's magnitude, with the number's sign. It refuses one that no factor
// in range could bring back into range, before it takes the time and memory to work it out.
pub fn Ratio.signed_pow(self, exponent: i128) -> Ratio {
  require exponent > 0

  bits = max(@numerator.magnitude.bit_length(), @denominator.magnitude.bit_length())
  if exponent == 1 or bits <= 1 { return self }

  // A digit takes less than four bits, and a factor can cancel as many digits as are left.
  if i128(bits - 1) * exponent > 2 * 4 * max_place { fail Problem.out_of_range }
  numerator = @numerator.abs().pow(Int(exponent)).mul_int(@sign())
  Ratio { numerator, denominator: @denominator.pow(Int(exponent)) }
}

// Returns the root of the number's magnitude, with the number's sign, or none if it's irrational.
pub fn Ratio.exact_root(self, degree: Degree) -> Ratio? {
  claim if result is some(root) {
    root.fraction().is_root_of(@fraction(), degree) and root.sign() == @sign()
  }

  above = whole_root(@numerator.magnitude, degree)
  if above.pow(degree) != @numerator.magnitude { return none }
  below = whole_root(@denominator.magnitude, degree)
  if below.pow(degree) != @denominator.magnitude { return none }

  spec halves = Fraction { above: above.value(), below: below.value() }
  root = reduced(above.to_integer().mul_int(@sign()), below.to_integer())
  proof root.fraction().root_from_halves(@fraction(), degree, halves)
  root
}

// Returns how many times 10^place goes into the number.
pub fn Ratio.units(self, place: Int, rounding: Round) -> Integer {
  spec scaled = @fraction().in_units(place)
  claim is_rounded_quotient(result.value(), scaled.above, scaled.below, rounding)

  (dividend, divisor) = @in_units(place)
  dividend.div_rounded(divisor, rounding) else panic("a denominator is never zero")
}

// Returns both halves of the number divided by 10^place.
pub fn Ratio.in_units(self, place: Int) -> (Integer, Integer) {
  (@numerator.mul(power_of_ten(max(-place, 0))), @denominator.mul(power_of_ten(max(place, 0))))
}

// Returns the place of the first digit that isn't zero.
pub fn Ratio.leading_place(self) -> Int {
  require @sign() != 0
  claim @fraction().leads_at(result)

  highest = digit_count(@numerator) - digit_count(@denominator)
  units = @units(highest, :down)
  proof @fraction().lead_from_lengths(highest)
  proof @fraction().truncating(units.value(), highest)
  if units.is_zero() { highest - 1 } else { highest }
}

// Returns the place of the last digit that isn't zero, or none if the digits never end. For zero,
// it returns the ones place.
pub fn Ratio.final_place(self) -> Int? {
  if @sign() == 0 { return 0 }

  // Digits that end need a place for each 2 or 5 in the denominator, which has more bits than that.
  furthest = -@denominator.magnitude.bit_length()
  units = @units(furthest, :down)
  if units != @units(furthest, :up) { return none }
  digits = units.magnitude.decimal()
  furthest + digits.size - digits.trim_chars("0").size
}

// Returns the number as an Int, or none if it isn't whole or doesn't fit in one.
pub fn Ratio.to_int(self) -> Int? {
  if @denominator.to_int() == 1 { @numerator.to_int() } else { none }
}

// Returns n if the number is 10^n, and otherwise none.
pub fn Ratio.whole_logarithm(self) -> Int? {
  claim if @sign() > 0 {
    every tens: Int { (result == tens) == (@fraction().versus(1, tens) == 0) }
  }

  leading = @leading_place()
  units = @units(leading, :up)
  proof if @sign() > 0 { @fraction().is_power_by_lead(units.value(), leading) }
  if units.to_int() == 1 { leading } else { none }
}

// Returns the count of digits in the numerator or the denominator, whichever has more.
pub fn Ratio.longest_half(self) -> Int { max(digit_count(@numerator), digit_count(@denominator)) }

// Returns true if the denominator is at most 10^places.
pub fn Ratio.denominator_is_within(self, places: Size) -> Bool {
  @denominator.compare(power_of_ten(places)) <= 0
}

// Rounds to a multiple of 10^place in the given direction, so that a zero's bound errs on a known
// side. Rounding for display is in display.stet.
pub fn Ratio.bound_to_place(self, place: Int, rounding: Round) -> Ratio {
  claim if @fraction().versus(1, place) >= 0 { result.sign() > 0 }
  claim if @sign() > 0 and rounding is :down {
    result.fraction().is_within(@fraction())
      and result.fraction().versus(@fraction().floor_at(place), place) == 0
  }

  units = @units(place, rounding)
  rounded = Ratio.from_units(units, place)
  proof if @sign() > 0 and rounding is :down {
    rounded.fraction().is_floor_of(@fraction(), units.value(), place)
  }

  rounded
}

// Does what `bound_to_place` does, to a count of digits.
pub fn Ratio.bound_to_digits(self, digits: Int, rounding: Round) -> Ratio {
  require digits > 0, @sign() > 0
  claim result.sign() > 0

  leading = @leading_place()
  proof @fraction().reaches_finer_place(leading, leading - digits + 1)
  @bound_to_place(leading - digits + 1, rounding)
}

// Prints as "5/9", or as "5" if the number is whole.
pub fn Ratio.text(self) -> Text {
  if @denominator.to_int() == 1 { "{@numerator}" } else { "{@numerator}/{@denominator}" }
}

fn reduced(numerator: Integer, denominator: Integer) -> Ratio {
  require denominator.sign() > 0
  claim result.equals(numerator.value(), denominator.value())

  common = numerator.magnitude.gcd(denominator.magnitude).to_integer()
  Ratio { numerator: quotient(numerator, common), denominator: quotient(denominator, common) }
}

fn quotient(multiple: Integer, factor: Integer) -> Integer {
  division = multiple.div_rem_truncated(factor) else panic("a factor is never zero")
  if not division.remainder.is_zero() { panic("a factor leaves no remainder") }
  division.quotient
}

pub fn power_of_ten(exponent: Size) -> Integer { Integer.from_int(10).pow(exponent) }

pub fn digit_count(number: Integer) -> Int { number.magnitude.decimal().size }

spec fn Ratio.above(self) -> Int { @numerator.value() }

spec fn Ratio.below(self) -> Int { @denominator.value() }

spec fn Ratio.equals(self, above: Int, below: Int) -> Bool { @above() * below == above * @below() }

pub spec fn Ratio.fraction(self) -> Fraction { Fraction { above: @above(), below: @below() } }

// Returns true if this is the original number, or else that one's denominator has over 50 digits,
// and the two agree for 50 digits beyond the place. README.md gives that count.
pub spec fn Ratio.stands_for(self, original: Ratio, place: Int) -> Bool {
  self == original
    or (original.below() > power(10, 50)
      and @fraction().agrees_with(original.fraction(), place - 50))
}

// Does what `stands_for` does for a positive number that a cut must never make larger.
pub spec fn Ratio.stands_under(self, original: Ratio, place: Int) -> Bool {
  self == original
    or (original.below() > power(10, 50)
      and @fraction().is_within(original.fraction())
      and @fraction().versus(original.fraction().floor_at(place - 50), place - 50) >= 0)
}
