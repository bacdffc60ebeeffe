// Lemmas about fractions. Most turn a fact into comparisons by `versus`, which can then be moved
// to a common place, so that little is left to multiply.

part of fraction

pub proof fn Fraction.one_place_finer(self, units: Int, place: Int) {
  claim @versus(10 * units, place - 1) == @versus(units, place)
}

pub proof fn Fraction.finer_by(self, steps: Int, units: Int, place: Int) {
  require steps >= 0
  decreases steps
  claim @versus(units * power(10, steps), place - steps) == @versus(units, place)

  if steps > 0 {
    @finer_by(steps - 1, units, place)
    @one_place_finer(units * power(10, steps - 1), place - steps + 1)
  }
}

pub proof fn Fraction.is_ordered(self, low: Int, high: Int, place: Int) {
  require @below > 0
  claim if low <= high { @versus(low, place) >= @versus(high, place) }
  claim if low < high { @versus(low, place) > 0 or @versus(high, place) < 0 }
}

pub proof fn Fraction.reaches_finer_place(self, place: Int, finer: Int) {
  require @below > 0, finer <= place, @versus(1, place) >= 0
  claim @versus(1, finer) >= 0

  @finer_by(place - finer, 1, place)
}

// A comparison at a finer place can be made without leaving the coarser one.
proof fn Fraction.versus_when_finer(self, steps: Int, units: Int, place: Int) {
  require steps >= 0

  spec excess = @in_units(place).above * power(10, steps) - units * @in_units(place).below
  claim @versus(units, place - steps) == if excess < 0 { -1 } else if excess > 0 { 1 } else { 0 }

  if place <= 0 {
    big.exponents_add(10, -place, steps)
  } else if steps <= place {
    big.exponents_add(10, place - steps, steps)
    finer = @above - units * (@below * power(10, place - steps))
    prove excess == finer * power(10, steps)
  } else {
    big.exponents_add(10, steps - place, place)
    finer = @above * power(10, steps - place) - units * @below
    prove excess == finer * power(10, place)
  }
}

// Which side of a tie a number is on follows from twice its distance past it.
proof fn Fraction.tie_by_distance(self, units: Int, place: Int, ties: Ties) {
  require @below > 0

  spec scaled = @in_units(place)
  spec excess = (2 * scaled.above - (2 * units + 1) * scaled.below) * power(10, 30)
  spec most = if ties is :loose { 2 * scaled.below } else { 0 }
  claim @versus_tie(units, place, ties)
    == if excess < -most { -1 } else if excess > most { 1 } else { 0 }

  @versus_when_finer(30, tie_above(units) - reach(ties), place)
  @versus_when_finer(30, tie_above(units) + reach(ties), place)
}

// A number rounds to its whole part or the next, as its remainder says.
pub proof fn Fraction.rounding_by_remainder(self, whole: Int, rest: Int, place: Int, ties: Ties) {
  spec scaled = @in_units(place)

  require @below > 0, 0 <= rest < scaled.below, scaled.above == whole * scaled.below + rest

  spec excess = 2 * rest - scaled.below
  spec is_tie =
    excess == 0 or (ties is :loose and max(excess, -excess) * power(10, 30) <= 2 * scaled.below)
  spec goes_up = if is_tie { whole % 2 != 0 } else { excess > 0 }
  claim @rounds_to(if goes_up { whole + 1 } else { whole }, place, ties)

  prove power(10, 30) == 1_000_000_000_000_000_000_000_000_000_000
  @tie_by_distance(whole - 1, place, ties)
  @tie_by_distance(whole, place, ties)
}

pub proof fn Fraction.rounding_when_negated(self, units: Int, place: Int, ties: Ties) {
  require @below > 0
  claim @neg().rounds_to(-units, place, ties) == @rounds_to(units, place, ties)
}

// A number that's not past a whole count is short of the tie above it, and the other way round.
proof fn Fraction.tie_from_whole(self, whole: Int, units: Int, place: Int, ties: Ties) {
  require @below > 0
  claim if whole <= units and @versus(whole, place) <= 0 { @versus_tie(units, place, ties) < 0 }

  claim if whole > units and @versus(whole, place) >= 0 { @versus_tie(units, place, ties) > 0 }

  prove power(10, 30) == 1_000_000_000_000_000_000_000_000_000_000

  mark = whole * 1_000_000_000_000_000_000_000_000_000_000
  @finer_by(30, whole, place)
  @is_ordered(mark, tie_above(units) - reach(ties), place - 30)
  @is_ordered(tie_above(units) - reach(ties), mark, place - 30)
  @is_ordered(tie_above(units) + reach(ties), mark, place - 30)
}

proof fn Fraction.ties_are_ordered(self, low: Int, high: Int, place: Int, ties: Ties) {
  require @below > 0
  claim if low < high {
    @versus_tie(low, place, ties) > 0 or @versus_tie(high, place, ties) < 0
  }
}

pub proof fn Fraction.whole_rounds_to_itself(self, units: Int, place: Int) {
  require @below > 0, @versus(units, place) == 0
  claim @rounds_to(units, place, :strict)

  @tie_from_whole(units, units - 1, place, :strict)
  @tie_from_whole(units, units, place, :strict)
}

pub proof fn Fraction.rounding_ignores_sign(self, units: Int, place: Int, ties: Ties) {
  require @below > 0
  claim @rounds_to(units, place, ties)
    == @abs().rounds_to(if @above < 0 { -units } else { units }, place, ties)
  claim if @rounds_to(units, place, ties) {
    (units <= 0 or @above > 0) and (units >= 0 or @above < 0)
  }

  @rounding_when_negated(units, place, ties)
  prove @versus(0, place) == if @above < 0 { -1 } else if @above > 0 { 1 } else { 0 }
  @tie_from_whole(0, units - 1, place, ties)
}

pub proof fn Fraction.rounds_to_zero(self, place: Int, ties: Ties) {
  require @below > 0, not @overflows(0, place, ties)
  claim @rounds_to(0, place, ties)
}

// `overflows` says what it's meant to, of the number that rounding gives.
pub proof fn Fraction.overflow_by_rounding(self, units: Int, count: Int, place: Int, ties: Ties) {
  require @below > 0, @rounds_to(units, place, ties)
  claim @overflows(count, place, ties) == (max(units, -units) >= power(10, count))

  size = max(units, -units)
  @rounding_ignores_sign(units, place, ties)
  @abs().ties_are_ordered(power(10, count) - 1, size - 1, place, ties)
  @abs().ties_are_ordered(size, power(10, count) - 1, place, ties)
}

// A number that's rounded `count` digits from its start has that many, unless it carries.
pub proof fn Fraction.rounding_from_lead(self, units: Int, count: Int, place: Int, ties: Ties) {
  require @below > 0, count > 0, @leads_at(place + count - 1), @rounds_to(units, place, ties)
  claim power(10, count - 1) <= max(units, -units) <= power(10, count)
  claim if max(units, -units) < power(10, count) {
    @is_last_place(count, place, ties)
  } else {
    @is_last_place(count, place + 1, ties)
      and @rounds_to(
        if units < 0 { -power(10, count - 1) } else { power(10, count - 1) },
        place + 1,
        ties,
      )
  }

  (x, size, least) = (@abs(), max(units, -units), power(10, count - 1))
  @rounding_ignores_sign(units, place, ties)
  @overflow_by_rounding(units, count, place, ties)
  x.finer_by(count - 1, 1, place + count - 1)
  x.finer_by(count, 1, place + count)
  x.tie_from_whole(least, size, place, ties)
  x.tie_from_whole(10 * least, size - 1, place, ties)
  if size < 10 * least {
    x.one_place_finer(least, place)
    x.tie_from_whole(10 * least, 10 * least - 1, place - 1, ties)
  } else {
    rounded = if units < 0 { -least } else { least }
    x.one_place_finer(least, place + 1)
    x.tie_from_whole(least, least, place + 1, ties)
    x.tie_when_coarser(least - 1, size - 1, place + 1, ties)
    @rounding_ignores_sign(rounded, place + 1, ties)
  }
}

// Compares a tie with one in the next place down, which is more than a unit there from it.
proof fn Fraction.tie_when_coarser(self, units: Int, finer: Int, place: Int, ties: Ties) {
  require @below > 0
  claim if finer > 10 * units + 5 and @versus_tie(finer, place - 1, ties) >= 0 {
    @versus_tie(units, place, ties) > 0
  }

  claim if finer < 10 * units + 4 and @versus_tie(units, place, ties) >= 0 {
    @versus_tie(finer, place - 1, ties) > 0
  }

  (low, high) = (tie_above(units) - reach(ties), tie_above(units) + reach(ties))
  (finer_low, finer_high) = (tie_above(finer) - reach(ties), tie_above(finer) + reach(ties))
  @one_place_finer(low, place - 30)
  @one_place_finer(high, place - 30)
  @is_ordered(10 * low, finer_low, place - 31)
  @is_ordered(finer_low, 10 * low, place - 31)
}

pub proof fn powers_grow(low: Int, high: Int) {
  require low <= high
  decreases high - low
  claim power(10, low) <= power(10, high)

  if low < high { powers_grow(low, high - 1) }
}

pub proof fn size_of_decimal(number: Int) {
  require number > 0
  decreases number
  claim power(10, decimal(number).size - 1) <= number < power(10, decimal(number).size)

  if number >= 10 { size_of_decimal(number / 10) }
}

// The lengths of a fraction's halves leave two places where it could begin.
pub proof fn Fraction.lead_from_lengths(self, highest: Int) {
  require @below > 0, @above != 0
  require highest == decimal(@abs().above).size - decimal(@below).size
  claim @abs().versus(1, highest - 1) >= 0 and @abs().versus(1, highest + 1) < 0

  (a, b) = (decimal(@abs().above).size, decimal(@below).size)
  size_of_decimal(@abs().above)
  @abs().against_powers(a, b - 1)
  @abs().against_powers(a - 1, b)
}

proof fn Fraction.against_powers(self, a: Int, b: Int) {
  require a >= 0, b >= 0
  claim if @above < power(10, a) and @below >= power(10, b) { @versus(1, a - b) < 0 }
  claim if @above >= power(10, a) and @below <= power(10, b) { @versus(1, a - b) >= 0 }

  if a >= b { big.exponents_add(10, b, a - b) } else { big.exponents_add(10, a, b - a) }
}

pub proof fn Fraction.truncating(self, units: Int, place: Int) {
  require @below > 0
  require is_rounded_quotient(units, @in_units(place).above, @in_units(place).below, :down)
  claim (units == 0) == (@abs().versus(1, place) < 0)
  claim @abs().versus(max(units, -units), place) >= 0
  claim @abs().versus(max(units, -units) + 1, place) < 0
}

// Dropping a positive number's digits beyond a place never makes it larger.
pub proof fn Fraction.is_floor_of(self, other: Fraction, units: Int, place: Int) {
  require @below > 0, other.below > 0, other.above > 0, @versus(units, place) == 0
  require is_rounded_quotient(
    units,
    other.in_units(place).above,
    other.in_units(place).below,
    :down,
  )
  claim other.floor_at(place) == units
  claim @is_within(other)

  (up, down) = (power(10, -place), power(10, place))
  prove units >= 0 and @above * up == units * (@below * down)
  prove units * (other.below * down) <= other.above * up
}

// A number has more than `count` digits just when it reaches 10^count.
pub proof fn length_against_power(number: Int, count: Int) {
  require number > 0, count >= 0
  claim (decimal(number).size > count) == (number >= power(10, count))
}

pub proof fn leading_digits(number: Int, count: Int) {
  require count > 0, power(10, count - 1) <= number <= power(10, count)
  claim decimal(number).size == if number < power(10, count) { count } else { count + 1 }
  claim value_of_digits(decimal(number)[..count], 10)
    == if number < power(10, count) { number } else { power(10, count - 1) }
}

pub proof fn Fraction.equals_compare_alike(self, other: Fraction, units: Int, place: Int) {
  require @below > 0, other.below > 0, @equals(other)
  claim @versus(units, place) == other.versus(units, place)

  (up, down) = (power(10, -place), power(10, place))
  (mine, theirs) =
    (@above * up - units * (@below * down), other.above * up - units * (other.below * down))
  prove (mine < 0) == (theirs < 0) and (mine > 0) == (theirs > 0)
}

// Numbers that agree far enough beyond a place round alike at that place, even next to a tie.
pub proof fn Fraction.rounds_like(
  self,
  other: Fraction,
  cut: Int,
  units: Int,
  place: Int,
  ties: Ties,
) {
  require @below > 0, other.below > 0, cut <= place - 30, @agrees_with(other, cut)
  claim @rounds_to(units, place, ties) == other.rounds_to(units, place, ties)

  @compares_like(other, cut, tie_above(units - 1) - reach(ties), place - 30)
}

proof fn Fraction.compares_when_moved(self, other: Fraction, tens: Int, units: Int, place: Int) {
  require @below > 0, other.below > 0, @is_moved_from(other, tens)
  claim @versus(units, place + tens) == other.versus(units, place)

  moved = other.in_units(-tens)
  @equals_compare_alike(moved, units, place + tens)
  if tens >= 0 {
    other.versus_when_finer(tens, units, place + tens)
  } else {
    moved.versus_when_finer(-tens, units, place)
    excess = other.in_units(place).above - units * other.in_units(place).below
    prove moved.in_units(place).above * power(10, -tens) - units * moved.in_units(place).below
      == excess * power(10, -tens)
  }
}

// Moving a number's point moves the place at which it rounds to the same digits.
pub proof fn Fraction.rounding_when_moved(
  self,
  other: Fraction,
  tens: Int,
  units: Int,
  place: Int,
  ties: Ties,
) {
  require @below > 0, other.below > 0, @is_moved_from(other, tens)
  claim @rounds_to(units, place + tens, ties) == other.rounds_to(units, place, ties)

  @compares_when_moved(other, tens, tie_above(units - 1) - reach(ties), place - 30)
}

proof fn Fraction.compares_like(self, other: Fraction, cut: Int, units: Int, place: Int) {
  require @below > 0, other.below > 0, cut <= place, @agrees_with(other, cut)
  claim @versus(units, place) == other.versus(units, place)

  if @equals(other) {
    @equals_compare_alike(other, units, place)
  } else {
    floor = other.floor_at(cut)
    mark = units * power(10, place - cut)
    @finer_by(place - cut, units, place)
    other.finer_by(place - cut, units, place)
    @is_ordered(mark, floor, cut)
    @is_ordered(floor + 1, mark, cut)
    other.is_ordered(floor + 1, mark, cut)
  }
}

// A 5 after the digits that are kept stands for any digits that aren't all zeros.
pub proof fn Fraction.agrees_when_cut(self, other: Fraction, units: Int, rest: Int, place: Int) {
  require @below > 0, other.below > 0, @versus(10 * units + 5, place - 1) == 0
  require 0 < rest < other.in_units(place).below
  require other.in_units(place).above == units * other.in_units(place).below + rest
  claim @agrees_with(other, place)

  prove other.in_units(place).above.floor_div(other.in_units(place).below) == units
}

pub proof fn Fraction.smaller_compares_lower(self, limit: Fraction, units: Int, place: Int) {
  require @below > 0, limit.below > 0, @is_within(limit)
  claim @abs().versus(units, place) <= limit.abs().versus(units, place)

  (up, down) = (power(10, -place), power(10, place))
  (a, b) = (@abs().above, limit.abs().above)
  (mine, theirs) = (a * up - units * (@below * down), b * up - units * (limit.below * down))
  prove (theirs >= 0 or mine < 0) and (theirs > 0 or mine <= 0)
}

// A number that shows a digit, by either rule for ties, is more than half a unit from zero.
pub proof fn Fraction.is_past_half(self, units: Int, place: Int, ties: Ties) {
  require @below > 0, @rounds_to(units, place, ties), units != 0
  claim @overflows(0, place, :strict)

  @overflow_by_rounding(units, 0, place, ties)
}

pub proof fn Fraction.larger_overflows(self, larger: Fraction, place: Int) {
  require @below > 0, larger.below > 0, @is_within(larger), @overflows(0, place, :strict)
  claim larger.overflows(0, place, :strict)

  @smaller_compares_lower(larger, tie_above(0), place - 30)
}

// A number shows a digit in the place where it starts, and none two places above.
pub proof fn Fraction.vanishes_near_lead(self, leading: Int, ties: Ties) {
  require @below > 0, @leads_at(leading)
  claim @overflows(0, leading, ties) and not @overflows(0, leading + 2, ties)

  @abs().tie_from_whole(1, 0, leading, ties)
  @abs().tie_from_whole(1, 1, leading + 1, ties)
  @abs().tie_when_coarser(0, 1, leading + 2, ties)
}

// A bound is first small in the place where it starts, or the next if it's more than 1.6 there.
pub proof fn Fraction.is_small_near_lead(self, tenths: Int, leading: Int) {
  require @below > 0, @above > 0, @leads_at(leading)
  require is_rounded_quotient(
    tenths,
    @in_units(leading - 1).above,
    @in_units(leading - 1).below,
    :up,
  )
  claim @is_small_at(leading) == (tenths <= 16)
  claim @is_small_at(leading + 1) and not @is_small_at(leading - 1)
}

// A power of ten is just 1 in the place where it starts.
pub proof fn Fraction.is_power_by_lead(self, units: Int, leading: Int) {
  require @below > 0, @above > 0, @leads_at(leading)
  require is_rounded_quotient(units, @in_units(leading).above, @in_units(leading).below, :up)
  claim (units == 1) == (@versus(1, leading) == 0)
  claim every tens: Int {
    if tens != leading { @versus(1, tens) != 0 }
  } by {
    if tens > leading {
      if @versus(1, tens) >= 0 { @reaches_finer_place(tens, leading + 1) }
    } else {
      @reaches_finer_place(leading, tens + 1)
    }
  }
}

pub proof fn Fraction.is_small_when_coarser(self, fine: Int, coarse: Int) {
  require @below > 0
  decreases coarse - fine
  claim if fine <= coarse and @is_small_at(fine) { @is_small_at(coarse) }

  if fine < coarse { @is_small_when_coarser(fine + 1, coarse) }
}

pub proof fn Fraction.overflows_when_finer(self, count: Int, fine: Int, coarse: Int, ties: Ties) {
  require @below > 0
  decreases coarse - fine
  claim if fine <= coarse and @overflows(count, coarse, ties) { @overflows(count, fine, ties) }

  if fine < coarse {
    @overflows_when_finer(count, fine + 1, coarse, ties)
    @abs().tie_when_coarser(power(10, count) - 1, power(10, count) - 1, fine + 1, ties)
  }
}

// There's only one last place for each count of digits, so it settles whether they're in range.
pub proof fn Fraction.fits_by_last_place(self, count: Int, place: Int, ties: Ties) {
  require @below > 0, count > 0, @is_last_place(count, place, ties)
  claim @fits_with(count, ties) == digits_fit(count, place)

  @overflows_when_finer(count, -furthest - 1, place - 1, ties)
}

// The same goes for a zero.
pub proof fn Fraction.fits_by_zero_place(self, bound: Fraction, place: Int, ties: Ties) {
  require @below > 0, bound.below > 0
  require @is_zero_at(bound, place, ties), not @is_zero_at(bound, place - 1, ties)
  claim @fits_as_zero(bound, ties) == digits_fit(0, place)

  @only_zero_place(bound, place, furthest, ties)
}

proof fn Fraction.only_zero_place(self, bound: Fraction, place: Int, other: Int, ties: Ties) {
  require @below > 0, bound.below > 0
  require @is_zero_at(bound, place, ties), not @is_zero_at(bound, place - 1, ties)
  claim @is_zero_at(bound, other, ties) == (other >= place)

  @overflows_when_finer(0, other, place - 1, ties)
  bound.is_small_when_coarser(other, place - 1)
}

// A number that has another's digits down to one place has them down to any coarser place too.
pub proof fn Fraction.reaches_coarser_floor(self, other: Fraction, fine: Int, coarse: Int) {
  require @below > 0, other.below > 0, fine <= coarse
  claim if @versus(other.floor_at(fine), fine) >= 0 { @versus(other.floor_at(coarse), coarse) >= 0 }

  mark = other.floor_at(coarse) * power(10, coarse - fine)
  other.finer_by(coarse - fine, other.floor_at(coarse), coarse)
  other.is_ordered(other.floor_at(fine) + 1, mark, fine)
  @finer_by(coarse - fine, other.floor_at(coarse), coarse)
  @is_ordered(mark, other.floor_at(fine), fine)
}

pub proof fn Fraction.fits_by_length(self, units: Int, place: Int, ties: Ties) {
  require @below > 0, @rounds_to(units, place, ties)
  claim @fits_at(place, ties)
    == (-furthest <= place <= furthest
      and (units == 0 or place + decimal(max(units, -units)).size - 1 <= furthest))

  @overflow_by_rounding(units, furthest + 1 - place, place, ties)
  if units != 0 and place <= furthest {
    length_against_power(max(units, -units), furthest + 1 - place)
  }
}

pub proof fn Fraction.outgrows_its_term(self, a: Fraction, b: Fraction) {
  require @below > 0, a.below > 0, b.below > 0
  require (a.above >= 0 and b.above >= 0) or (a.above <= 0 and b.above <= 0)
  require @equals(Fraction {
    above: a.above * b.below + b.above * a.below,
    below: a.below * b.below,
  })

  claim a.is_within(self)
}
