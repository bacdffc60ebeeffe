// Lemmas about fractions. Most turn a fact into comparisons by `versus`, which can then be moved
// to a common place, so that little is left to multiply.

part of fraction

pub proof fn Fraction.one_place_finer(self, units: Int, place: Int) {
  claim @versus(10 * units, place - 1) == @versus(units, place)
}

pub proof fn Fraction.finer_by(self, steps: Int, units: Int, place: Int) {
  require steps >= 0
  decreases steps
  claim @versus(units * power(10, steps), place - steps) == @versus(units, place)

  if steps > 0 {
    @finer_by(steps - 1, units, place)
    @one_place_finer(units * power(10, steps - 1), place - steps + 1)
  }
}

pub proof fn Fraction.is_ordered(self, low: Int, high: Int, place: Int) {
  require @below > 0
  claim if low <= high { @versus(low, place) >= @versus(high, place) }
  claim if low < high { @versus(low, place) > 0 or @versus(high, place) < 0 }
}

pub proof fn Fraction.reaches_finer_place(self, place: Int, finer: Int) {
  require @below > 0, finer <= place, @versus(1, place) >= 0
  claim @versus(1, finer) >= 0

  @finer_by(place - finer, 1, place)
}

// Rounding goes by the two halfway points on either side.
pub proof fn Fraction.rounding_by_halves(self, units: Int, place: Int) {
  require @below > 0
  claim @rounds_to(units, place)
    == (@versus(10 * units - 5, place - 1) >= (if units % 2 == 0 { 0 } else { 1 })
      and @versus(10 * units + 5, place - 1) <= if units % 2 == 0 { 0 } else { -1 })
}

pub proof fn Fraction.rounding_ignores_sign(self, units: Int, place: Int) {
  require @below > 0
  claim @rounds_to(units, place) == @abs().rounds_to(if @above < 0 { -units } else { units }, place)
  claim if @rounds_to(units, place) { (units <= 0 or @above > 0) and (units >= 0 or @above < 0) }
}

// `overflows` says what it's meant to, of the number that rounding gives.
pub proof fn Fraction.overflow_by_rounding(self, units: Int, count: Int, place: Int) {
  require @below > 0, @rounds_to(units, place)
  claim @overflows(count, place) == (max(units, -units) >= power(10, count))

  size = max(units, -units)
  @rounding_ignores_sign(units, place)
  @abs().rounding_by_halves(size, place)
}

// A number that's rounded `count` digits from its start has that many, unless it carries.
pub proof fn Fraction.rounding_from_lead(self, units: Int, count: Int, place: Int) {
  require @below > 0, count > 0, @leads_at(place + count - 1), @rounds_to(units, place)
  claim power(10, count - 1) <= max(units, -units) <= power(10, count)
  claim if max(units, -units) < power(10, count) {
    @is_last_place(count, place)
  } else {
    @is_last_place(count, place + 1)
      and @rounds_to(
        if units < 0 { -power(10, count - 1) } else { power(10, count - 1) },
        place + 1,
      )
  }

  (x, size, least) = (@abs(), max(units, -units), power(10, count - 1))
  prove power(10, count) == 10 * least and power(10, count + 1) == 100 * least
  @rounding_ignores_sign(units, place)
  @overflow_by_rounding(units, count, place)
  x.rounding_by_halves(size, place)
  x.finer_by(count, 1, place + count - 1)
  x.finer_by(count + 1, 1, place + count)
  if size < 10 * least {
    x.one_place_finer(10 * least, place - 1)
    x.is_ordered(100 * least - 5, 100 * least, place - 2)
  } else {
    rounded = if units < 0 { -least } else { least }
    @rounding_ignores_sign(rounded, place + 1)
  }
}

pub proof fn powers_grow(low: Int, high: Int) {
  require low <= high
  decreases high - low
  claim power(10, low) <= power(10, high)

  if low < high { powers_grow(low, high - 1) }
}

pub proof fn size_of_decimal(number: Int) {
  require number > 0
  decreases number
  claim power(10, decimal(number).size - 1) <= number < power(10, decimal(number).size)

  if number >= 10 { size_of_decimal(number / 10) }
}

// The lengths of a fraction's halves leave two places where it could begin.
pub proof fn Fraction.lead_from_lengths(self, highest: Int) {
  require @below > 0, @above != 0
  require highest == decimal(@abs().above).size - decimal(@below).size
  claim @abs().versus(1, highest - 1) >= 0 and @abs().versus(1, highest + 1) < 0

  (a, b) = (decimal(@abs().above).size, decimal(@below).size)
  size_of_decimal(@abs().above)
  @abs().against_powers(a, b - 1)
  @abs().against_powers(a - 1, b)
}

proof fn Fraction.against_powers(self, a: Int, b: Int) {
  require a >= 0, b >= 0
  claim if @above < power(10, a) and @below >= power(10, b) { @versus(1, a - b) < 0 }
  claim if @above >= power(10, a) and @below <= power(10, b) { @versus(1, a - b) >= 0 }

  if a >= b { big.exponents_add(10, b, a - b) } else { big.exponents_add(10, a, b - a) }
}

pub proof fn Fraction.truncating(self, units: Int, place: Int) {
  require @below > 0
  require is_rounded_quotient(units, @in_units(place).above, @in_units(place).below, :down)
  claim (units == 0) == (@abs().versus(1, place) < 0)
  claim @abs().versus(max(units, -units), place) >= 0
  claim @abs().versus(max(units, -units) + 1, place) < 0
}

// Dropping a positive number's digits beyond a place never makes it larger.
pub proof fn Fraction.is_floor_of(self, other: Fraction, units: Int, place: Int) {
  require @below > 0, other.below > 0, other.above > 0, @versus(units, place) == 0
  require is_rounded_quotient(
    units,
    other.in_units(place).above,
    other.in_units(place).below,
    :down,
  )
  claim other.floor_at(place) == units
  claim @is_within(other)

  (up, down) = (power(10, -place), power(10, place))
  prove units >= 0 and @above * up == units * (@below * down)
  prove units * (other.below * down) <= other.above * up
}

// A number has more than `count` digits just when it reaches 10^count.
pub proof fn length_against_power(number: Int, count: Int) {
  require number > 0, count >= 0
  claim (decimal(number).size > count) == (number >= power(10, count))
}

pub proof fn leading_digits(number: Int, count: Int) {
  require count > 0, power(10, count - 1) <= number <= power(10, count)
  claim decimal(number).size == if number < power(10, count) { count } else { count + 1 }
  claim value_of_digits(decimal(number)[..count], 10)
    == if number < power(10, count) { number } else { power(10, count - 1) }
}

pub proof fn Fraction.equals_compare_alike(self, other: Fraction, units: Int, place: Int) {
  require @below > 0, other.below > 0, @equals(other)
  claim @versus(units, place) == other.versus(units, place)

  (up, down) = (power(10, -place), power(10, place))
  (mine, theirs) =
    (@above * up - units * (@below * down), other.above * up - units * (other.below * down))
  prove (mine < 0) == (theirs < 0) and (mine > 0) == (theirs > 0)
}

// Numbers that agree beyond a place round alike at that place, even next to a tie.
pub proof fn Fraction.rounds_like(self, other: Fraction, cut: Int, units: Int, place: Int) {
  require @below > 0, other.below > 0, cut < place, @agrees_with(other, cut)
  claim @rounds_to(units, place) == other.rounds_to(units, place)

  @compares_like(other, cut, 10 * units - 5, place - 1)
  @compares_like(other, cut, 10 * units + 5, place - 1)
}

proof fn Fraction.compares_like(self, other: Fraction, cut: Int, units: Int, place: Int) {
  require @below > 0, other.below > 0, cut <= place, @agrees_with(other, cut)
  claim @versus(units, place) == other.versus(units, place)

  if @equals(other) {
    @equals_compare_alike(other, units, place)
  } else {
    floor = other.floor_at(cut)
    mark = units * power(10, place - cut)
    @finer_by(place - cut, units, place)
    other.finer_by(place - cut, units, place)
    @is_ordered(mark, floor, cut)
    @is_ordered(floor + 1, mark, cut)
    other.is_ordered(floor + 1, mark, cut)
  }
}

// A 5 after the digits that are kept stands for any digits that aren't all zeros.
pub proof fn Fraction.agrees_when_cut(self, other: Fraction, units: Int, rest: Int, place: Int) {
  require @below > 0, other.below > 0, @versus(10 * units + 5, place - 1) == 0
  require 0 < rest < other.in_units(place).below
  require other.in_units(place).above == units * other.in_units(place).below + rest
  claim @agrees_with(other, place)

  prove other.in_units(place).above.floor_div(other.in_units(place).below) == units
}

pub proof fn Fraction.smaller_compares_lower(self, limit: Fraction, units: Int, place: Int) {
  require @below > 0, limit.below > 0, @is_within(limit)
  claim @abs().versus(units, place) <= limit.abs().versus(units, place)

  (up, down) = (power(10, -place), power(10, place))
  (a, b) = (@abs().above, limit.abs().above)
  (mine, theirs) = (a * up - units * (@below * down), b * up - units * (limit.below * down))
  prove (theirs >= 0 or mine < 0) and (theirs > 0 or mine <= 0)
}

pub proof fn Fraction.smaller_rounds_to_zero(self, limit: Fraction, place: Int) {
  require @below > 0, limit.below > 0, @is_within(limit), not limit.overflows(0, place)
  claim @rounds_to(0, place)

  @smaller_compares_lower(limit, 5, place - 1)
}

// A number first rounds to zero one place above its start, or two if it's more than 5 there.
pub proof fn Fraction.vanishing_place(self, units: Int, leading: Int) {
  require @below > 0, @above > 0, @leads_at(leading)
  require is_rounded_quotient(units, @in_units(leading).above, @in_units(leading).below, :up)
  claim @is_last_place(0, if units <= 5 { leading + 1 } else { leading + 2 })
}

proof fn Fraction.overflows_when_finer(self, count: Int, fine: Int, coarse: Int) {
  require @below > 0, fine <= coarse
  decreases coarse - fine
  claim if @overflows(count, coarse) { @overflows(count, fine) }

  if fine < coarse {
    mark = 10 * power(10, count) - 5
    @overflows_when_finer(count, fine + 1, coarse)
    @abs().one_place_finer(mark, fine)
  }
}

// There's only one last place for each count of digits, so it settles whether they're in range.
pub proof fn Fraction.fits_by_last_place(self, count: Int, place: Int) {
  require @below > 0, @is_last_place(count, place)
  claim @fits_with(count) == (-furthest <= place <= furthest + 1 - max(count, 1))

  @only_last_place(count, place, -furthest - 1)
}

proof fn Fraction.only_last_place(self, count: Int, place: Int, other: Int) {
  require @below > 0, @is_last_place(count, place)
  claim @overflows(count, other) == (other < place)

  if other < place { @overflows_when_finer(count, other, place - 1) }
}

pub proof fn Fraction.fits_by_length(self, units: Int, place: Int) {
  require @below > 0, @rounds_to(units, place)
  claim @fits_at(place)
    == (-furthest <= place <= furthest
      and (units == 0 or place + decimal(max(units, -units)).size - 1 <= furthest))

  @overflow_by_rounding(units, furthest + 1 - place, place)
  if units != 0 and place <= furthest {
    length_against_power(max(units, -units), furthest + 1 - place)
  }
}

pub proof fn Fraction.outgrows_its_term(self, a: Fraction, b: Fraction) {
  require @below > 0, a.below > 0, b.below > 0
  require (a.above >= 0 and b.above >= 0) or (a.above <= 0 and b.above <= 0)
  require @equals(Fraction {
    above: a.above * b.below + b.above * a.below,
    below: a.below * b.below,
  })

  claim a.is_within(self)
}
