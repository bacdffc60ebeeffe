// How many digits a number has, and where the first one is.

part of fraction

pub proof fn powers_grow(low: Int, high: Int) {
  require low <= high
  decreases high - low
  claim power(10, low) <= power(10, high)

  if low < high { powers_grow(low, high - 1) }
}

pub proof fn size_of_decimal(number: Int) {
  require number > 0
  decreases number
  claim power(10, decimal(number).size - 1) <= number < power(10, decimal(number).size)

  if number >= 10 { size_of_decimal(number / 10) }
}

// A number has more than `count` digits just when it reaches 10^count.
pub proof fn length_against_power(number: Int, count: Int) {
  require number > 0, count >= 0
  claim (decimal(number).size > count) == (number >= power(10, count))
}

pub proof fn leading_digits(number: Int, count: Int) {
  require count > 0, power(10, count - 1) <= number <= power(10, count)
  claim decimal(number).size == if number < power(10, count) { count } else { count + 1 }
  claim value_of_digits(decimal(number)[..count], 10)
    == if number < power(10, count) { number } else { power(10, count - 1) }
}

proof fn Fraction.against_powers(self, a: Int, b: Int) {
  require a >= 0, b >= 0
  claim if @above < power(10, a) and @below >= power(10, b) { @versus(1, a - b) < 0 }
  claim if @above >= power(10, a) and @below <= power(10, b) { @versus(1, a - b) >= 0 }

  if a >= b { big.exponents_add(10, b, a - b) } else { big.exponents_add(10, a, b - a) }
}

// The lengths of a fraction's halves leave two places where it could begin.
pub proof fn Fraction.lead_from_lengths(self, highest: Int) {
  require @below > 0, @above != 0
  require highest == decimal(@abs().above).size - decimal(@below).size
  claim @abs().versus(1, highest - 1) >= 0 and @abs().versus(1, highest + 1) < 0

  (a, b) = (decimal(@abs().above).size, decimal(@below).size)
  size_of_decimal(@abs().above)
  @abs().against_powers(a, b - 1)
  @abs().against_powers(a - 1, b)
}

// A power of ten is just 1 in the place where it starts.
pub proof fn Fraction.is_power_by_lead(self, units: Int, leading: Int) {
  require @below > 0, @above > 0, @leads_at(leading)
  require is_rounded_quotient(units, @in_units(leading).above, @in_units(leading).below, :up)
  claim (units == 1) == (@versus(1, leading) == 0)
  claim every tens: Int {
    if tens != leading { @versus(1, tens) != 0 }
  } by {
    if tens > leading {
      if @versus(1, tens) >= 0 { @reaches_finer_place(tens, leading + 1) }
    } else {
      @reaches_finer_place(leading, tens + 1)
    }
  }
}
