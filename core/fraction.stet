// The arithmetic that the claims are written in: what it means to round a fraction, and how many
// digits that leaves. None of it runs, and it shares no code with what it judges.

// The lemmas are filed by subject, and each part rests only on those before it.
part proofs/fraction/comparing
part proofs/fraction/digits
part proofs/fraction/ties
part proofs/fraction/rounding
part proofs/fraction/moved_points
part proofs/fraction/cuts
part proofs/fraction/zeros
part proofs/fraction/range
part proofs/fraction/roots

import big { is_rounded_quotient, power }
import ./cut { Ties }
import ./whole_root { is_whole_root, power_of_power, power_of_product, powers_keep_order }

// It needn't be in lowest terms. Everything here is for a `below` that's more than zero.
pub spec data Fraction { above: Int, below: Int }

pub spec fn Fraction.equals(self, other: Fraction) -> Bool {
  @above * other.below == other.above * @below
}

pub spec fn Fraction.neg(self) -> Fraction { Fraction { above: -@above, below: @below } }

pub spec fn Fraction.abs(self) -> Fraction {
  Fraction { above: max(@above, -@above), below: @below }
}

pub spec fn Fraction.is_within(self, limit: Fraction) -> Bool {
  @abs().above * limit.below <= limit.abs().above * @below
}

// Returns the fraction divided by 10^place. `power` is 1 for a negative exponent.
pub spec fn Fraction.in_units(self, place: Int) -> Fraction {
  Fraction { above: @above * power(10, -place), below: @below * power(10, place) }
}

// Returns -1, 0 or 1 as the fraction is less than, equal to or more than units × 10^place.
pub spec fn Fraction.versus(self, units: Int, place: Int) -> Int {
  opaque

  claim -1 <= result <= 1

  excess = @in_units(place).above - units * @in_units(place).below
  if excess < 0 { -1 } else if excess > 0 { 1 } else { 0 }
}

// Returns true if the first digit that isn't zero is in that place.
pub spec fn Fraction.leads_at(self, place: Int) -> Bool {
  @abs().versus(1, place) >= 0 and @abs().versus(1, place + 1) < 0
}

// Returns true if it's the other fraction times 10^tens.
pub spec fn Fraction.is_moved_from(self, other: Fraction, tens: Int) -> Bool {
  @equals(other.in_units(-tens))
}

// Returns true if the two are equal, or have the same digits down to that place and both have more.
pub spec fn Fraction.agrees_with(self, other: Fraction, place: Int) -> Bool {
  units = other.floor_at(place)
  @equals(other) or (@is_just_past(units, place) and other.is_just_past(units, place))
}

pub spec fn Fraction.floor_at(self, place: Int) -> Int {
  @in_units(place).above.floor_div(max(@in_units(place).below, 1))
}

pub spec fn Fraction.is_just_past(self, units: Int, place: Int) -> Bool {
  @versus(units, place) > 0 and @versus(units + 1, place) < 0
}

// Returns the point halfway from units to units + 1, as a count of 10^-30 of a unit.
pub spec fn tie_above(units: Int) -> Int {
  (10 * units + 5) * 100_000_000_000_000_000_000_000_000_000
}

// README.md counts a result that's next to a tie as that tie just when an operand was cut.
pub spec fn ties_after(was_cut: Bool) -> Ties {
  if was_cut { :loose } else { :strict }
}

// Returns how far a tie reaches to either side, in the same terms. README.md gives that distance.
pub spec fn reach(ties: Ties) -> Int {
  if ties is :loose { 1 } else { 0 }
}

// Returns -1, 0 or 1 as the fraction is short of the tie above units × 10^place, counts as that
// tie, or is past it.
pub spec fn Fraction.versus_tie(self, units: Int, place: Int, ties: Ties) -> Int {
  if @versus(tie_above(units) - reach(ties), place - 30) < 0 { return -1 }
  if @versus(tie_above(units) + reach(ties), place - 30) > 0 { 1 } else { 0 }
}

// Returns true if units × 10^place is the nearest such number, or the even one beside a tie.
pub spec fn Fraction.rounds_to(self, units: Int, place: Int, ties: Ties) -> Bool {
  lower = @versus_tie(units - 1, place, ties)
  upper = @versus_tie(units, place, ties)
  if units % 2 == 0 { lower >= 0 and upper <= 0 } else { lower > 0 and upper < 0 }
}

// Returns true if rounding to that place leaves more than `count` digits. For a count of 2 in the
// ones place that starts at 99.5, and for a count of 0, just past 0.5.
pub spec fn Fraction.overflows(self, count: Int, place: Int, ties: Ties) -> Bool {
  @abs().versus_tie(power(10, count) - 1, place, ties) >= if count > 0 { 0 } else { 1 }
}

// Returns true if that's the finest place at which the fraction shows no more than `count` digits.
pub spec fn Fraction.is_last_place(self, count: Int, place: Int, ties: Ties) -> Bool {
  not @overflows(count, place, ties) and @overflows(count, place - 1, ties)
}

// Returns true if the fraction is at most 1.6 units of that place.
pub spec fn Fraction.is_small_at(self, place: Int) -> Bool { @versus(16, place - 1) <= 0 }

// Returns true if a zero with this hidden value and that bound can be known to that place.
pub spec fn Fraction.is_zero_at(self, bound: Fraction, place: Int, ties: Ties) -> Bool {
  bound.is_small_at(place) and not @overflows(0, place, ties)
}

// Does what `versus` does for the root of the fraction's magnitude, by raising the other side to
// that power. `units` mustn't be negative.
pub spec fn Fraction.root_versus(self, degree: Int, units: Int, place: Int) -> Int {
  @abs().versus(power(units, degree), place * degree)
}

// Returns true if the magnitudes are a root and its power.
pub spec fn Fraction.is_root_of(self, base: Fraction, degree: Int) -> Bool {
  base.abs().equals(Fraction { above: power(@abs().above, degree), below: power(@below, degree) })
}

// Returns true if the magnitude has the true root's digits down to that place, and that's at least
// `count` digits.
pub spec fn Fraction.is_cut_root_of(
  self,
  base: Fraction,
  degree: Int,
  count: Int,
  place: Int,
) -> Bool {
  units = @abs().floor_at(place)
  units >= power(10, count - 1)
    and @abs().is_just_past(units, place)
    and base.root_versus(degree, units, place) >= 0
    and base.root_versus(degree, units + 1, place) < 0
}

// Returns true if no number of `count` digits is nearer to the true root than size × 10^place, or
// the root counts as a tie beside it. The last part rules out 10. for a root of 9.6, which is the
// nearest in its own place.
pub spec fn Fraction.root_rounds_to(
  self,
  degree: Int,
  size: Int,
  count: Int,
  place: Int,
  ties: Ties,
) -> Bool {
  @root_versus(degree, tie_above(size - 1) - reach(ties), place - 30) >= 0
    and @root_versus(degree, tie_above(size) + reach(ties), place - 30) <= 0
    and @root_versus(degree, tie_above(power(10, count) - 1) - reach(ties), place - 31) >= 0
}

// The furthest that README.md lets a digit be from the ones place. It's apart from the code's own
// limit, so that the claims would notice if that one shrank.
const furthest = 10_000

// Returns true if that many digits are all in range, when the last is in that place.
pub spec fn digits_fit(count: Int, place: Int) -> Bool {
  -furthest <= place <= furthest + 1 - max(count, 1)
}

// Returns true if every digit is in range, once it's rounded to that place.
pub spec fn Fraction.fits_at(self, place: Int, ties: Ties) -> Bool {
  -furthest <= place <= furthest and not @overflows(furthest + 1 - place, place, ties)
}

// Returns true if every digit is in range, once it's rounded to that many.
pub spec fn Fraction.fits_with(self, count: Int, ties: Ties) -> Bool {
  @overflows(count, -furthest - 1, ties) and not @overflows(count, furthest + 1 - count, ties)
}

// Returns true if a zero with this hidden value and that bound has its last place in range.
pub spec fn Fraction.fits_as_zero(self, bound: Fraction, ties: Ties) -> Bool {
  @is_zero_at(bound, furthest, ties) and not @is_zero_at(bound, -furthest - 1, ties)
}

// Returns true if every digit of both halves is in range.
pub spec fn Fraction.fits_exactly(self) -> Bool {
  max(decimal(@abs().above).size, decimal(max(@below, 0)).size) <= furthest + 1
}
