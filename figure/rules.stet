// The terms that the claims in sigfig.stet are written in. None of this runs.

part of sigfig

// What a figure holds.

// Returns the unrounded value, or none for an exact irrational number, whose value is only tested.
spec fn Figure.ratio(self) -> Ratio? {
  match @kind {
    :exact(number) => number.ratio()
    :measured(measurement) => measurement.hidden.value
  }
}

// Returns the most that a zero could be, or none if that's just half of its last place.
spec fn Figure.bound(self) -> Ratio? {
  if @kind is :measured(measurement) { measurement.bound } else { none }
}

// Returns true if the figure is exactly 10^tens or -10^tens.
internal spec fn Figure.is_power_of_ten(self, tens: Int) -> Bool {
  @is_exact() and @ratio() is some(ratio) and ratio.fraction().abs().versus(1, tens) == 0
}

// Returns the significant digits that a measurement prints, or none if it's exact.
internal spec fn Figure.printed_digits(self) -> [u8]? {
  if @kind is :measured(measurement) { measurement.shown.digits.bytes } else { none }
}

// A reading has no hidden digits, and hasn't been cancelled or cut.
spec fn Figure.is_just(self, numeral: Numeral) -> Bool {
  :measured(reading) = @kind else return false
  reading.shown == numeral
    and reading.hidden.value.fraction().versus(numeral.units(), numeral.place) == 0
    and not reading.is_cancelled
    and not reading.hidden.is_cut
    and reading.bound is none
}

// Rules that several calls share.

// Each of these two says both how precise a result is, and which input it names.
spec fn Figure.has_place_of(self, term: Figure) -> Bool {
  @last_place() == term.last_place() and @limited_by() == term.limited_by()
}

spec fn Figure.has_digits_of(self, factor: Figure) -> Bool {
  @significant_digits() == factor.significant_digits() and @limited_by() == factor.limited_by()
}

// A result is cancelled just when it has no significant digits, and either this step subtracted or
// an operand was cancelled already.
spec fn Figure.is_cancelled_by(self, a: Figure, b: Figure, subtracts: Bool) -> Bool {
  @is_cancelled()
    == (@significant_digits() == 0 and (subtracts or a.is_cancelled() or b.is_cancelled()))
}

// A measured result shows the value rounded once, and an exact one is the value.
spec fn Figure.is_rounding_of(self, value: Ratio, ties: Ties) -> Bool {
  if @kind is :measured(measurement) {
    measurement.is_rounding_of(value, ties)
  } else {
    @ratio() == value
  }
}

// A measured result never forgets that an operand was cut, or had to be.
spec fn Figure.keeps_cuts_of(self, a: Figure, b: Figure) -> Bool {
  @is_exact()
    or @is_cut()
    or not (a.is_cut() or b.is_cut() or a.ratio() is none or b.ratio() is none)
}

// Nor is it marked as cut for any other reason than that it doesn't hold all of its value.
spec fn Figure.is_cut_just_if(self, was_cut: Bool, value: Ratio) -> Bool {
  @is_exact() or @is_cut() == (was_cut or @ratio() != value)
}

spec fn ties_between(a: Figure, b: Figure) -> Ties { ties_after(a.is_cut() or b.is_cut()) }

// Sums and differences.

// It has the last place and the name of its least precise term.
spec fn Figure.keeps_coarsest_place(self, a: Figure, b: Figure) -> Bool {
  (@has_place_of(a) or @has_place_of(b)) and @is_no_finer_than(a) and @is_no_finer_than(b)
}

spec fn Figure.is_no_finer_than(self, term: Figure) -> Bool {
  limit = term.last_place() else return true
  @last_place() is some(place) and place >= limit
}

spec fn Figure.rounds_sum_once(self, sum: Ratio, a: Figure, b: Figure) -> Bool {
  @is_rounding_of(sum, ties_between(a, b)) and @is_cut_just_if(a.is_cut() or b.is_cut(), sum)
}

// Whatever the signs, two numbers that had digits never lose them all without saying so, unless
// their sum is over half a unit, and a cut made it count as that tie.
spec fn Figure.never_vanishes_silently(self, sum: Ratio, a: Figure, b: Figure) -> Bool {
  a.is_zero()
    or b.is_zero()
    or @significant_digits() != 0
    or @is_cancelled()
    or ((a.is_cut() or b.is_cut()) and not @is_rounding_of(sum, :strict))
}

spec fn is_sum_in_range(sum: Ratio, a: Figure, b: Figure) -> Bool {
  ties = ties_between(a, b)
  match (a.last_place(), b.last_place()) {
    (none, none) => sum.fraction().fits_exactly()
    (some(only), none) | (none, some(only)) => sum.fraction().fits_at(only, ties)
    (some(left), some(right)) => sum.fraction().fits_at(max(left, right), ties)
  }
}

// Products and quotients.

// It has the digits and the name of its least precise factor, unless an exact zero makes it one
// too.
spec fn Figure.keeps_fewest_digits(self, a: Figure, b: Figure) -> Bool {
  if a.is_exact_zero() or b.is_exact_zero() { return @is_exact_zero() }
  (@has_digits_of(a) or @has_digits_of(b)) and @is_no_longer_than(a) and @is_no_longer_than(b)
}

spec fn Figure.is_no_longer_than(self, factor: Figure) -> Bool {
  limit = factor.significant_digits() else return true
  @significant_digits() is some(digits) and digits <= limit
}

// A measurement, and what an exact power of ten does to it.
spec data Move { measurement: Measurement, tens: Int, is_negated: Bool }

// Returns none unless a measurement is multiplied or divided by an exact power of ten.
spec fn point_move(a: Figure, scaling: Scaling, b: Figure) -> Move? {
  if a.kind is :measured(measurement) and b.tens() is some(tens) {
    signed_tens = if scaling is :over { -tens } else { tens }
    return Move { measurement, tens: signed_tens, is_negated: b.sign() < 0 }
  }

  if scaling is :times and b.kind is :measured(measurement) and a.tens() is some(tens) {
    return Move { measurement, tens, is_negated: a.sign() < 0 }
  }

  none
}

spec fn Figure.only_moves_point_for_power_of_ten(
  self,
  a: Figure,
  scaling: Scaling,
  b: Figure,
) -> Bool {
  move = point_move(a, scaling, b) else return true
  @kind is :measured(moved) and moved.is_moved_from(move.measurement, move.tens, move.is_negated)
}

spec fn Figure.rounds_any_other_product_once(self, a: Figure, scaling: Scaling, b: Figure) -> Bool
    fails Problem {
  point_move(a, scaling, b) is not none or @is_rounded_product(a, scaling, b, ties_between(a, b))
}

// It shows the product of the hidden values, rounded once. Its last place follows from its count of
// digits or, if a factor is a zero, from the product of the bounds.
spec fn Figure.is_rounded_product(self, a: Figure, scaling: Scaling, b: Figure, ties: Ties) -> Bool
    fails Problem {
  if a.is_exact_zero() or b.is_exact_zero() { return @is_exact_zero() }
  value = hidden_product(a, scaling, b) else return true
  @is_rounding_of(value, ties)
    and @is_cut_just_if(a.is_cut() or b.is_cut(), value)
    and if a.is_zero() or b.is_zero() {
      @kind is :measured(zero)
        and zero.is_zero_for(value, product_of(a.magnitude(), scaling, b.magnitude()), ties)
    } else if @kind is :measured(product) {
      product.ends_as(value, ties)
    } else {
      true
    }
}

// Returns none if that depends on an exact irrational number.
spec fn is_product_in_range(a: Figure, scaling: Scaling, b: Figure) -> Bool? fails Problem {
  if point_move(a, scaling, b) is some(move) {
    return digits_fit(move.measurement.digits(), move.measurement.place() + move.tens)
  }

  rounded_product_fits(a, scaling, b, ties_between(a, b))
}

spec fn rounded_product_fits(a: Figure, scaling: Scaling, b: Figure, ties: Ties) -> Bool?
    fails Problem {
  if a.is_exact_zero() or b.is_exact_zero() { return true }
  value = hidden_product(a, scaling, b) else return none
  if a.is_zero() or b.is_zero() {
    return value.fraction()
      .fits_as_zero(product_of(a.magnitude(), scaling, b.magnitude()).fraction(), ties)
  }

  match (a.significant_digits(), b.significant_digits()) {
    (none, none) => value.fraction().fits_exactly()
    (some(only), none) | (none, some(only)) => value.fraction().fits_with(only, ties)
    (some(left), some(right)) => value.fraction().fits_with(min(left, right), ties)
  }
}

spec fn hidden_product(a: Figure, scaling: Scaling, b: Figure) -> Ratio? fails Problem {
  if a.ratio() is some(left) and b.ratio() is some(right) {
    product_of(left, scaling, right)
  } else {
    none
  }
}

spec fn product_of(a: Ratio, scaling: Scaling, b: Ratio) -> Ratio fails Problem {
  a.mul(if scaling is :over { b.reciprocal() } else { b })
}

// Logarithms and antilogarithms.

spec fn Figure.is_as_precise_as_logarithm_of(self, number: Figure) -> Bool {
  digits = number.significant_digits() else return @is_exact()
  @last_place() == -digits and @limited_by() == number.limited_by() and not @is_cancelled()
}

spec fn Figure.is_as_precise_as_antilogarithm_of(self, exponent: Figure) -> Bool {
  place = exponent.last_place() else return @is_exact()
  @significant_digits() == (if place == 0 { 1 } else { -place })
    and @limited_by() == exponent.limited_by()
    and not @is_cancelled()
}
