// What a number rounds to, and how many digits that leaves.

part of fraction

// A number rounds to its whole part or the next, as its remainder says.
pub proof fn Fraction.rounding_by_remainder(self, whole: Int, rest: Int, place: Int, ties: Ties) {
  spec scaled = @in_units(place)

  require @below > 0, 0 <= rest < scaled.below, scaled.above == whole * scaled.below + rest

  spec excess = 2 * rest - scaled.below
  spec is_tie =
    excess == 0 or (ties is :loose and max(excess, -excess) * power(10, 30) <= 2 * scaled.below)
  spec goes_up = if is_tie { whole % 2 != 0 } else { excess > 0 }
  claim @rounds_to(if goes_up { whole + 1 } else { whole }, place, ties)

  @tie_by_distance(whole - 1, place, ties)
  @tie_by_distance(whole, place, ties)
}

pub proof fn Fraction.whole_rounds_to_itself(self, units: Int, place: Int) {
  require @below > 0, @versus(units, place) == 0
  claim @rounds_to(units, place, :strict)

  @tie_from_whole(units, units - 1, place, :strict)
  @tie_from_whole(units, units, place, :strict)
}

pub proof fn Fraction.rounding_when_negated(self, units: Int, place: Int, ties: Ties) {
  require @below > 0
  claim @neg().rounds_to(-units, place, ties) == @rounds_to(units, place, ties)
}

pub proof fn Fraction.rounding_ignores_sign(self, units: Int, place: Int, ties: Ties) {
  require @below > 0
  claim @rounds_to(units, place, ties)
    == @abs().rounds_to(if @above < 0 { -units } else { units }, place, ties)
  claim if @rounds_to(units, place, ties) {
    (units <= 0 or @above > 0) and (units >= 0 or @above < 0)
  }

  @rounding_when_negated(units, place, ties)
  @tie_from_whole(0, units - 1, place, ties)
}

// `overflows` says what it's meant to, of the number that rounding gives.
pub proof fn Fraction.overflow_by_rounding(self, units: Int, count: Int, place: Int, ties: Ties) {
  require @below > 0, @rounds_to(units, place, ties)
  claim @overflows(count, place, ties) == (max(units, -units) >= power(10, count))

  size = max(units, -units)
  @rounding_ignores_sign(units, place, ties)
  @abs().ties_are_ordered(size, power(10, count) - 1, place, ties)
}

pub proof fn Fraction.overflows_when_finer(self, count: Int, fine: Int, coarse: Int, ties: Ties) {
  require @below > 0
  decreases coarse - fine
  claim if fine <= coarse and @overflows(count, coarse, ties) { @overflows(count, fine, ties) }

  if fine < coarse {
    @overflows_when_finer(count, fine + 1, coarse, ties)
    @abs().tie_when_coarser(power(10, count) - 1, power(10, count) - 1, fine + 1, ties)
  }
}

// A number that's rounded `count` digits from its start has that many, unless it carries.
pub proof fn Fraction.rounding_from_lead(self, units: Int, count: Int, place: Int, ties: Ties) {
  require @below > 0, count > 0, @leads_at(place + count - 1), @rounds_to(units, place, ties)
  claim power(10, count - 1) <= max(units, -units) <= power(10, count)
  claim if max(units, -units) < power(10, count) {
    @is_last_place(count, place, ties)
  } else {
    @is_last_place(count, place + 1, ties)
      and @rounds_to(
        if units < 0 { -power(10, count - 1) } else { power(10, count - 1) },
        place + 1,
        ties,
      )
  }

  (x, size, least) = (@abs(), max(units, -units), power(10, count - 1))
  @rounding_ignores_sign(units, place, ties)
  @overflow_by_rounding(units, count, place, ties)
  x.finer_by(count - 1, 1, place + count - 1)
  x.finer_by(count, 1, place + count)
  x.tie_from_whole(least, size, place, ties)
  x.tie_from_whole(10 * least, size - 1, place, ties)
  if size < 10 * least {
    x.one_place_finer(least, place)
    x.tie_from_whole(10 * least, 10 * least - 1, place - 1, ties)
  } else {
    rounded = if units < 0 { -least } else { least }
    x.one_place_finer(least, place + 1)
    x.tie_from_whole(least, least, place + 1, ties)
    x.tie_when_coarser(least - 1, size - 1, place + 1, ties)
    @rounding_ignores_sign(rounded, place + 1, ties)
  }
}
