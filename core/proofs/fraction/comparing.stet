// How `versus` behaves. Most other lemmas turn a fact into such comparisons, and move them to a
// common place, so that little is left to multiply.

part of fraction

pub proof fn Fraction.one_place_finer(self, units: Int, place: Int) {
  claim @versus(10 * units, place - 1) == @versus(units, place)
}

pub proof fn Fraction.finer_by(self, steps: Int, units: Int, place: Int) {
  require steps >= 0
  decreases steps
  claim @versus(units * power(10, steps), place - steps) == @versus(units, place)

  if steps > 0 {
    @finer_by(steps - 1, units, place)
    @one_place_finer(units * power(10, steps - 1), place - steps + 1)
  }
}

// A comparison at a finer place can be made without leaving the coarser one.
proof fn Fraction.versus_when_finer(self, steps: Int, units: Int, place: Int) {
  require steps >= 0

  spec excess = @in_units(place).above * power(10, steps) - units * @in_units(place).below
  claim @versus(units, place - steps) == if excess < 0 { -1 } else if excess > 0 { 1 } else { 0 }

  if place <= 0 {
    big.exponents_add(10, -place, steps)
  } else if steps <= place {
    big.exponents_add(10, place - steps, steps)
    finer = @above - units * (@below * power(10, place - steps))
    prove excess == finer * power(10, steps)
  } else {
    big.exponents_add(10, steps - place, place)
    finer = @above * power(10, steps - place) - units * @below
    prove excess == finer * power(10, place)
  }
}

pub proof fn Fraction.reaches_finer_place(self, place: Int, finer: Int) {
  require @below > 0, finer <= place, @versus(1, place) >= 0
  claim @versus(1, finer) >= 0

  @finer_by(place - finer, 1, place)
}

pub proof fn Fraction.is_ordered(self, low: Int, high: Int, place: Int) {
  require @below > 0
  claim if low <= high { @versus(low, place) >= @versus(high, place) }
  claim if low < high { @versus(low, place) > 0 or @versus(high, place) < 0 }
}

pub proof fn Fraction.equals_compare_alike(self, other: Fraction, units: Int, place: Int) {
  require @below > 0, other.below > 0, @equals(other)
  claim @versus(units, place) == other.versus(units, place)

  (up, down) = (power(10, -place), power(10, place))
  (mine, theirs) =
    (@above * up - units * (@below * down), other.above * up - units * (other.below * down))
  prove (mine < 0) == (theirs < 0) and (mine > 0) == (theirs > 0)
}

pub proof fn Fraction.smaller_compares_lower(self, limit: Fraction, units: Int, place: Int) {
  require @below > 0, limit.below > 0, @is_within(limit)
  claim @abs().versus(units, place) <= limit.abs().versus(units, place)

  (up, down) = (power(10, -place), power(10, place))
  (a, b) = (@abs().above, limit.abs().above)
  (mine, theirs) = (a * up - units * (@below * down), b * up - units * (limit.below * down))
  prove (theirs >= 0 or mine < 0) and (theirs > 0 or mine <= 0)
}

pub proof fn Fraction.outgrows_its_term(self, a: Fraction, b: Fraction) {
  require @below > 0, a.below > 0, b.below > 0
  require (a.above >= 0 and b.above >= 0) or (a.above <= 0 and b.above <= 0)
  require @equals(Fraction {
    above: a.above * b.below + b.above * a.below,
    below: a.below * b.below,
  })

  claim a.is_within(self)
}
