// Logarithms and antilogarithms of fractions, and their digits.

import big { Integer }
import ./cut { Hidden, just_past }
import ./fixed
import ./problem { Problem, max_place }
import ./ratio { Ratio, digit_count, power_of_ten }

pub type Base = ten | e

type Function = logarithm | antilogarithm

// A number such as ln 2 or 10^(1/3), which isn't worked out until it's known how far to go.
pub type Formula { function: Function, base: Base, argument: Ratio }

Formula is Equal

// How many more bits are worked with than the digits need. `estimate` loses fewer than 40.
const spare_bits = 64

pub fn Formula.logarithm(base: Base, take number: Ratio) -> Formula {
  require number.sign() > 0

  Formula { function: :logarithm, base, argument: number }
}

// Refuses a power that's far out of range, before it takes the time and memory to work it out.
pub fn Formula.antilogarithm(base: Base, take exponent: Ratio) -> Formula {
  // e³ is more than 10.
  if exponent.units(0, :down).abs().sub_int(3 * max_place).sign() > 0 { fail Problem.out_of_range }
  Formula { function: :antilogarithm, base, argument: exponent }
}

// Prints as "ln(2)" or "10^(1/3)".
pub fn Formula.text(self) -> Text { "{symbol(@function, @base)}({@argument.text()})" }

table symbol(function: Function, base: Base) -> Str {
  :logarithm     | :ten => "log"
  :logarithm     | :e   => "ln"
  :antilogarithm | :ten => "10^"
  :antilogarithm | :e   => "e^"
}

// Returns the value, or none if it's irrational.
pub fn Formula.as_fraction(self) -> Ratio? {
  whole = try if @function is :logarithm { @argument.whole_logarithm() } else { @argument.to_int() }

  // The only power of e that's a fraction is e^0.
  if @base is :e and whole != 0 { return none }
  match @function {
    :logarithm => Ratio.from_int(whole)
    :antilogarithm => Ratio.from_units(Integer.from_int(1), whole)
  }
}

// Returns the value whole if it's a fraction, and otherwise cut after that many digits.
pub fn Formula.cut_to_digits(self, digits: Int) -> Hidden {
  if @as_fraction() is some(value) { return Hidden { value } }
  @cut_multiple_to_digits(Ratio.from_int(1), digits)
}

// Does what `cut_to_digits` does, but keeps the digits at least as far as that place, and the
// first.
pub fn Formula.cut_to_place(self, place: Int) -> Hidden {
  if @as_fraction() is some(value) { return Hidden { value } }
  @cut_multiple_to_place(Ratio.from_int(1), place)
}

// Does what `cut_to_digits` does, for a multiple of a value that's known to be irrational.
pub fn Formula.cut_multiple_to_digits(self, multiplier: Ratio, digits: Int) -> Hidden {
  place = @lowest_start(multiplier) - digits + 1
  units = @units(multiplier, place)
  surplus = digit_count(units) - digits
  kept = units.div_rounded(power_of_ten(surplus), :down) else panic("no power of ten is zero")
  Hidden { value: just_past(kept, place + surplus, side: kept.sign()), is_cut: true }
}

// Does the same for `cut_to_place`.
pub fn Formula.cut_multiple_to_place(self, multiplier: Ratio, place: Int) -> Hidden {
  finest = min(place, @lowest_start(multiplier))
  kept = @units(multiplier, finest)
  Hidden { value: just_past(kept, finest, side: kept.sign()), is_cut: true }
}

// Returns a place that the product's first digit isn't below, and is only a few places above.
fn Formula.lowest_start(self, multiplier: Ratio) -> Int {
  start = match @function {
    :logarithm => min(@argument.add(Ratio.from_int(-1)).leading_place(), 0) - 1
    :antilogarithm => @tens_in_power()
  }

  start + multiplier.leading_place()
}

// Returns how many factors of ten to take out of an antilogarithm, to leave from 1 to 1,000.
fn Formula.tens_in_power(self) -> Int {
  whole = @argument.units(0, :floor).to_int() else panic("a huge exponent was refused")

  // log e is 0.43429….
  if @base is :ten { whole } else { (whole * 4343).floor_div(10_000) - 1 }
}

// Returns how many times 10^place goes into the product, rounded toward zero. The value has to be
// irrational. Then its digits can't end in zeros or nines, so enough of them settle the answer.
fn Formula.units(self, multiplier: Ratio, place: Int) -> Integer {
  var extra_digits = 10
  loop {
    estimate = @estimate(multiplier, place - extra_digits)
    unit = power_of_ten(extra_digits)
    lowest = estimate.sub_int(2).div_rounded(unit, :down) else panic("no power of ten is zero")
    if estimate.add_int(2).div_rounded(unit, :down) == lowest { return lowest }
    extra_digits *= 4
  }
}

// Returns the product as a count of 10^place, off by less than 2.
fn Formula.estimate(self, multiplier: Ratio, place: Int) -> Integer {
  tens = if @function is :antilogarithm { @tens_in_power() } else { 0 }
  digits = max(multiplier.leading_place() + 1 + tens - place, 0)
  bits = (digits * 10).ceil_div(3) + spare_bits
  value = match @function {
    :logarithm => fixed_logarithm(@base, @argument, bits)
    :antilogarithm => fixed_power(@base, @argument, tens, bits)
  }

  fixed.mul(value, to_fixed(multiplier, place - tens, bits), bits).shr(bits)
}

fn fixed_logarithm(base: Base, number: Ratio, bits: Size) -> Integer {
  tens = number.leading_place() + 1
  ln_of_ten = fixed.ln_of_ten(bits)
  natural = fixed.ln(to_fixed(number, tens, bits), bits).add(ln_of_ten.mul_int(tens))
  if base is :e { natural } else { fixed.quotient(natural, ln_of_ten, bits) }
}

// Returns base^exponent ÷ 10^tens.
fn fixed_power(base: Base, exponent: Ratio, tens: Int, bits: Size) -> Integer {
  ln_of_ten = fixed.ln_of_ten(bits)
  given = to_fixed(exponent, 0, bits)
  natural = if base is :e { given } else { fixed.mul(given, ln_of_ten, bits) }
  fixed.exp(natural.sub(ln_of_ten.mul_int(tens)), bits)
}

// Returns number ÷ 10^tens, as a count of 2^-bits.
fn to_fixed(number: Ratio, tens: Int, bits: Size) -> Integer {
  (dividend, divisor) = number.in_units(tens)
  fixed.quotient(dividend, divisor, bits)
}
