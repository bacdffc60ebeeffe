// The terms that the claims in sigfig.stet are written in. None of this runs.

part of sigfig

spec fn Figure.has_place_of(self, term: Figure) -> Bool {
  @last_place() == term.last_place() and @limited_by() == term.limited_by()
}

spec fn Figure.has_digits_of(self, factor: Figure) -> Bool {
  @significant_digits() == factor.significant_digits() and @limited_by() == factor.limited_by()
}

spec fn Figure.has_coarsest_place_of(self, a: Figure, b: Figure) -> Bool {
  (@has_place_of(a) or @has_place_of(b)) and @is_no_finer_than(a) and @is_no_finer_than(b)
}

spec fn Figure.has_fewest_digits_of(self, a: Figure, b: Figure) -> Bool {
  (@has_digits_of(a) or @has_digits_of(b)) and @is_no_longer_than(a) and @is_no_longer_than(b)
}

spec fn Figure.is_no_finer_than(self, term: Figure) -> Bool {
  limit = term.last_place() else return true
  @last_place() is some(place) and place >= limit
}

spec fn Figure.is_no_longer_than(self, factor: Figure) -> Bool {
  limit = factor.significant_digits() else return true
  @significant_digits() is some(digits) and digits <= limit
}

spec fn Figure.is_as_precise_as_logarithm_of(self, number: Figure) -> Bool {
  digits = number.significant_digits() else return @is_exact()
  @last_place() == -digits and @limited_by() == number.limited_by() and not @is_cancelled()
}

spec fn Figure.is_as_precise_as_antilogarithm_of(self, exponent: Figure) -> Bool {
  place = exponent.last_place() else return @is_exact()
  @significant_digits() == (if place == 0 { 1 } else { -place })
    and @limited_by() == exponent.limited_by()
    and not @is_cancelled()
}

// A result is cancelled just when it has no significant digits, and either this step subtracted or
// an operand was cancelled already.
spec fn Figure.is_cancelled_by(self, a: Figure, b: Figure, subtracts: Bool) -> Bool {
  @is_cancelled()
    == (@significant_digits() == 0 and (subtracts or a.is_cancelled() or b.is_cancelled()))
}

// Returns the unrounded value, or none for an exact irrational number, whose value is only tested.
spec fn Figure.ratio(self) -> Ratio? {
  match @kind {
    :exact(number) => number.ratio()
    :measured(measurement) => measurement.hidden.value
  }
}

// Returns the most that a zero could be, or none if that's just half of its last place.
spec fn Figure.bound(self) -> Ratio? {
  if @kind is :measured(measurement) { measurement.bound } else { none }
}

// A reading has no hidden digits, and hasn't been cancelled or cut.
spec fn Figure.is_just(self, numeral: Numeral) -> Bool {
  :measured(reading) = @kind else return false
  reading.shown == numeral
    and reading.hidden.value.fraction().versus(numeral.units(), numeral.place) == 0
    and not reading.is_cancelled
    and not reading.hidden.is_cut
    and reading.bound is none
}

// A measured result shows the value rounded once, and an exact one is the value.
spec fn Figure.is_rounding_of(self, value: Ratio, ties: Ties) -> Bool {
  if @kind is :measured(measurement) {
    measurement.is_rounding_of(value, ties)
  } else {
    @ratio() == value
  }
}

// A product's last place follows from its value and its count of digits.
spec fn Figure.is_product(self, value: Ratio, ties: Ties) -> Bool {
  @is_rounding_of(value, ties)
    and (@kind is not :measured(_)
      or (@kind is :measured(product) and product.ends_as(value, ties)))
}

spec fn Figure.is_zero_for(self, value: Ratio, most: Ratio, ties: Ties) -> Bool {
  @kind is :measured(zero) and zero.is_zero_for(value, most, ties)
}

// A measured result never forgets that an operand was cut, or had to be.
spec fn Figure.keeps_cuts_of(self, a: Figure, b: Figure) -> Bool {
  @is_exact()
    or @is_cut()
    or not (a.is_cut() or b.is_cut() or a.ratio() is none or b.ratio() is none)
}

// Nor is it marked as cut for any other reason than that it doesn't hold all of its value.
spec fn Figure.is_cut_just_if(self, was_cut: Bool, value: Ratio) -> Bool {
  @is_exact() or @is_cut() == (was_cut or @ratio() != value)
}

// Returns true if the figure is exactly 10^tens or -10^tens.
internal spec fn Figure.is_power_of_ten(self, tens: Int) -> Bool {
  @is_exact() and @ratio() is some(ratio) and ratio.fraction().abs().versus(1, tens) == 0
}

// Returns the significant digits that a measurement prints, or none if it's exact.
internal spec fn Figure.printed_digits(self) -> [u8]? {
  if @kind is :measured(measurement) { measurement.shown.digits.bytes } else { none }
}

spec fn Figure.is_moved_by(self, factor: Figure) -> Bool {
  not @is_exact() and factor.tens() is not none
}

spec fn Figure.can_move(self, tens: Int) -> Bool {
  @kind is :measured(measurement) and digits_fit(measurement.digits(), measurement.place() + tens)
}

spec fn Figure.is_moved_from(self, original: Figure, tens: Int, sign: Int) -> Bool {
  @kind is :measured(moved)
    and original.kind is :measured(measurement)
    and moved.is_moved_from(measurement, tens, is_negated: sign < 0)
}

spec fn is_sum_in_range(sum: Ratio, a: Figure, b: Figure) -> Bool {
  ties = ties_after(a.is_cut() or b.is_cut())
  match (a.last_place(), b.last_place()) {
    (none, none) => sum.fraction().fits_exactly()
    (some(only), none) | (none, some(only)) => sum.fraction().fits_at(only, ties)
    (some(left), some(right)) => sum.fraction().fits_at(max(left, right), ties)
  }
}

spec fn is_product_in_range(product: Ratio, a: Figure, b: Figure, ties: Ties) -> Bool {
  match (a.significant_digits(), b.significant_digits()) {
    (none, none) => product.fraction().fits_exactly()
    (some(only), none) | (none, some(only)) => product.fraction().fits_with(only, ties)
    (some(left), some(right)) => product.fraction().fits_with(min(left, right), ties)
  }
}
