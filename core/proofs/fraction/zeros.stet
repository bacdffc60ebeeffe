// When a number shows no digits, and which place a zero's bound allows.

part of fraction

pub proof fn Fraction.rounds_to_zero(self, place: Int, ties: Ties) {
  require @below > 0, not @overflows(0, place, ties)
  claim @rounds_to(0, place, ties)
}

// A number that shows a digit, by either rule for ties, is more than half a unit from zero.
pub proof fn Fraction.is_past_half(self, units: Int, place: Int, ties: Ties) {
  require @below > 0, @rounds_to(units, place, ties), units != 0
  claim @overflows(0, place, :strict)

  @overflow_by_rounding(units, 0, place, ties)
}

pub proof fn Fraction.larger_overflows(self, larger: Fraction, place: Int) {
  require @below > 0, larger.below > 0, @is_within(larger), @overflows(0, place, :strict)
  claim larger.overflows(0, place, :strict)

  @smaller_compares_lower(larger, tie_above(0), place - 30)
}

// A number shows a digit in the place where it starts, and none two places above.
pub proof fn Fraction.vanishes_near_lead(self, leading: Int, ties: Ties) {
  require @below > 0, @leads_at(leading)
  claim @overflows(0, leading, ties) and not @overflows(0, leading + 2, ties)

  @abs().tie_from_whole(1, 0, leading, ties)
  @abs().tie_from_whole(1, 1, leading + 1, ties)
  @abs().tie_when_coarser(0, 1, leading + 2, ties)
}

// A bound is first small in the place where it starts, or the next if it's more than 1.6 there.
pub proof fn Fraction.is_small_near_lead(self, tenths: Int, leading: Int) {
  require @below > 0, @above > 0, @leads_at(leading)
  require is_rounded_quotient(
    tenths,
    @in_units(leading - 1).above,
    @in_units(leading - 1).below,
    :up,
  )
  claim @is_small_at(leading) == (tenths <= 16)
  claim @is_small_at(leading + 1) and not @is_small_at(leading - 1)
}

pub proof fn Fraction.is_small_when_coarser(self, fine: Int, coarse: Int) {
  require @below > 0
  decreases coarse - fine
  claim if fine <= coarse and @is_small_at(fine) { @is_small_at(coarse) }

  if fine < coarse { @is_small_when_coarser(fine + 1, coarse) }
}

proof fn Fraction.only_zero_place(self, bound: Fraction, place: Int, other: Int, ties: Ties) {
  require @below > 0, bound.below > 0
  require @is_zero_at(bound, place, ties), not @is_zero_at(bound, place - 1, ties)
  claim @is_zero_at(bound, other, ties) == (other >= place)

  @overflows_when_finer(0, other, place - 1, ties)
  bound.is_small_when_coarser(other, place - 1)
}
