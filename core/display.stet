// Rounds a hidden value for display. No arithmetic works from what these return.

import ./cut { Ties, nearest_units }
import ./fraction { leading_digits }
import ./numeral { Numeral }
import ./ratio { Ratio }

// Rounds to the nearest multiple of 10^place.
pub fn shown_to_place(value: Ratio, place: Int, ties: Ties) -> Numeral {
  claim if succeeds {
    result.place == place and value.fraction().rounds_to(result.units(), place, ties)
  }

  claim if value.fraction().fits_at(place, ties) { succeeds } else { fails :out_of_range }

  units = nearest_units(value, place, ties)
  proof value.fraction().fits_by_length(units.value(), place, ties)
  Numeral(units.negative, if units.is_zero() { "" } else { units.magnitude.decimal() }, place)
}

// Rounds to a count of significant digits.
pub fn shown_to_digits(value: Ratio, count: Int, ties: Ties) -> Numeral {
  require value.sign() != 0, count > 0
  claim if succeeds { result.digits.size == count }
  claim if succeeds { value.fraction().is_last_place(count, result.place, ties) }
  claim if succeeds {
    value.fraction().rounds_to(result.units(), result.place, ties)
  }

  claim if value.fraction().fits_with(count, ties) { succeeds } else { fails :out_of_range }

  place = value.leading_place() - count + 1
  units = nearest_units(value, place, ties)
  digits = units.magnitude.decimal()
  proof value.fraction().rounding_from_lead(units.value(), count, place, ties)
  proof leading_digits(units.magnitude.value(), count)
  proof value.fraction().fits_by_last_place(count, place + digits.size - count, ties)

  // A carry, as from 9.96 to 10.0, leaves one zero too many.
  Numeral(units.negative, digits[..count], place + digits.size - count)
}

// Returns the first place, from `finest` up, at which the number rounds to zero.
pub fn vanishing_place(value: Ratio, finest: Int, ties: Ties) -> Int {
  claim result >= finest and not value.fraction().overflows(0, result, ties)
  claim result == finest or value.fraction().overflows(0, result - 1, ties)

  if vanishes_at(value, finest, ties) { return finest }
  above = value.leading_place() + 1
  proof value.fraction().vanishes_near_lead(above - 1, ties)
  proof value.fraction().overflows_when_finer(0, above, finest, ties)
  if vanishes_at(value, above, ties) { above } else { above + 1 }
}

fn vanishes_at(value: Ratio, place: Int, ties: Ties) -> Bool {
  claim result == not value.fraction().overflows(0, place, ties)
  claim result or value.sign() != 0

  units = nearest_units(value, place, ties)
  proof value.fraction().overflow_by_rounding(units.value(), 0, place, ties)
  units.is_zero()
}
