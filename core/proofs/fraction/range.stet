// When a rounded number's digits are all in range.

part of fraction

pub proof fn Fraction.fits_by_length(self, units: Int, place: Int, ties: Ties) {
  require @below > 0, @rounds_to(units, place, ties)
  claim @fits_at(place, ties)
    == (-furthest <= place <= furthest
      and (units == 0 or place + decimal(max(units, -units)).size - 1 <= furthest))

  @overflow_by_rounding(units, furthest + 1 - place, place, ties)
  if units != 0 and place <= furthest {
    length_against_power(max(units, -units), furthest + 1 - place)
  }
}

// There's only one last place for each count of digits, so it settles whether they're in range.
pub proof fn Fraction.fits_by_last_place(self, count: Int, place: Int, ties: Ties) {
  require @below > 0, count > 0, @is_last_place(count, place, ties)
  claim @fits_with(count, ties) == digits_fit(count, place)

  @overflows_when_finer(count, -furthest - 1, place - 1, ties)
}

// The same goes for a zero.
pub proof fn Fraction.fits_by_zero_place(self, bound: Fraction, place: Int, ties: Ties) {
  require @below > 0, bound.below > 0
  require @is_zero_at(bound, place, ties), not @is_zero_at(bound, place - 1, ties)
  claim @fits_as_zero(bound, ties) == digits_fit(0, place)

  @only_zero_place(bound, place, furthest, ties)
}
