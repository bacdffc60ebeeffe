// What's left when the digits beyond a place are dropped, or replaced with a 5.

part of fraction

pub proof fn Fraction.truncating(self, units: Int, place: Int) {
  require @below > 0
  require is_rounded_quotient(units, @in_units(place).above, @in_units(place).below, :down)
  claim (units == 0) == (@abs().versus(1, place) < 0)
  claim @abs().versus(max(units, -units), place) >= 0
  claim @abs().versus(max(units, -units) + 1, place) < 0
}

// Dropping a positive number's digits beyond a place never makes it larger.
pub proof fn Fraction.is_floor_of(self, other: Fraction, units: Int, place: Int) {
  require @below > 0, other.below > 0, other.above > 0, @versus(units, place) == 0
  require is_rounded_quotient(
    units,
    other.in_units(place).above,
    other.in_units(place).below,
    :down,
  )
  claim other.floor_at(place) == units
  claim @is_within(other)

  (up, down) = (power(10, -place), power(10, place))
  prove units >= 0 and @above * up == units * (@below * down)
  prove units * (other.below * down) <= other.above * up
}

// A number that has another's digits down to one place has them down to any coarser place too.
pub proof fn Fraction.reaches_coarser_floor(self, other: Fraction, fine: Int, coarse: Int) {
  require @below > 0, other.below > 0, fine <= coarse
  claim if @versus(other.floor_at(fine), fine) >= 0 { @versus(other.floor_at(coarse), coarse) >= 0 }

  mark = other.floor_at(coarse) * power(10, coarse - fine)
  other.finer_by(coarse - fine, other.floor_at(coarse), coarse)
  other.is_ordered(other.floor_at(fine) + 1, mark, fine)
  @finer_by(coarse - fine, other.floor_at(coarse), coarse)
  @is_ordered(mark, other.floor_at(fine), fine)
}

// A 5 after the digits that are kept stands for any digits that aren't all zeros.
pub proof fn Fraction.agrees_when_cut(self, other: Fraction, units: Int, rest: Int, place: Int) {
  require @below > 0, other.below > 0, @versus(10 * units + 5, place - 1) == 0
  require 0 < rest < other.in_units(place).below
  require other.in_units(place).above == units * other.in_units(place).below + rest
  claim @agrees_with(other, place)

  prove other.in_units(place).above.floor_div(other.in_units(place).below) == units
}

// A number that ends in an added 5 is just past the digits before it.
pub proof fn Fraction.is_past_its_digits(self, sign: Int, units: Int, place: Int) {
  require @below > 0, units >= 0, sign == 1 or sign == -1
  require @versus((10 * units + 5) * sign, place - 1) == 0
  claim @abs().is_just_past(units, place) and @abs().floor_at(place) == units
  claim if sign > 0 { @above > 0 } else { @above < 0 }

  prove @abs().versus(10 * units + 5, place - 1) == 0

  @abs().one_place_finer(units, place)
  @abs().one_place_finer(units + 1, place)
  @abs().is_ordered(10 * units, 10 * units + 5, place - 1)
  @abs().is_ordered(10 * units + 5, 10 * units + 10, place - 1)
}

proof fn Fraction.compares_like(self, other: Fraction, cut: Int, units: Int, place: Int) {
  require @below > 0, other.below > 0, cut <= place, @agrees_with(other, cut)
  claim @versus(units, place) == other.versus(units, place)

  if @equals(other) {
    @equals_compare_alike(other, units, place)
  } else {
    floor = other.floor_at(cut)
    mark = units * power(10, place - cut)
    @finer_by(place - cut, units, place)
    other.finer_by(place - cut, units, place)
    @is_ordered(mark, floor, cut)
    @is_ordered(floor + 1, mark, cut)
    other.is_ordered(floor + 1, mark, cut)
  }
}

// Numbers that agree far enough beyond a place round alike at that place, even next to a tie.
pub proof fn Fraction.rounds_like(
  self,
  other: Fraction,
  cut: Int,
  units: Int,
  place: Int,
  ties: Ties,
) {
  require @below > 0, other.below > 0, cut <= place - 30, @agrees_with(other, cut)
  claim @rounds_to(units, place, ties) == other.rounds_to(units, place, ties)

  @compares_like(other, cut, tie_above(units - 1) - reach(ties), place - 30)
}
