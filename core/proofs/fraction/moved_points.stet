// Why moving a number's point changes none of its digits.

part of fraction

proof fn Fraction.compares_when_moved(self, other: Fraction, tens: Int, units: Int, place: Int) {
  require @below > 0, other.below > 0, @is_moved_from(other, tens)
  claim @versus(units, place + tens) == other.versus(units, place)

  moved = other.in_units(-tens)
  @equals_compare_alike(moved, units, place + tens)
  if tens >= 0 {
    other.versus_when_finer(tens, units, place + tens)
  } else {
    moved.versus_when_finer(-tens, units, place)
    excess = other.in_units(place).above - units * other.in_units(place).below
    prove moved.in_units(place).above * power(10, -tens) - units * moved.in_units(place).below
      == excess * power(10, -tens)
  }
}

// Moving a number's point moves the place at which it rounds to the same digits.
pub proof fn Fraction.rounding_when_moved(
  self,
  other: Fraction,
  tens: Int,
  units: Int,
  place: Int,
  ties: Ties,
) {
  require @below > 0, other.below > 0, @is_moved_from(other, tens)
  claim @rounds_to(units, place + tens, ties) == other.rounds_to(units, place, ties)

  @compares_when_moved(other, tens, tie_above(units - 1) - reach(ties), place - 30)
}
