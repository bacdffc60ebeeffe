// Why a root that's cut after its guard digits rounds as the true root does.

part of fraction

proof fn Fraction.root_finer_by(self, degree: Int, steps: Int, units: Int, place: Int) {
  require steps >= 0, degree >= 1
  claim @root_versus(degree, units * power(10, steps), place - steps)
    == @root_versus(degree, units, place)

  power_of_product(units, power(10, steps), degree)
  power_of_power(10, steps, degree)
  @abs().finer_by(steps * degree, power(units, degree), place * degree)
}

proof fn Fraction.root_is_ordered(self, degree: Int, low: Int, high: Int, place: Int) {
  require @below > 0, degree >= 1, low >= 0, high >= 0
  claim if low <= high {
    @root_versus(degree, low, place) >= @root_versus(degree, high, place)
  }

  powers_keep_order(low, high, degree)
}

proof fn Fraction.compares_as_root(self, base: Fraction, degree: Int, units: Int, place: Int) {
  require @below > 0, base.below > 0, degree >= 1, units >= 0, @is_root_of(base, degree)
  claim @abs().versus(units, place) == base.root_versus(degree, units, place)

  (up, down) = (power(10, -place), power(10, place))
  raised = Fraction { above: power(@abs().above, degree), below: power(@below, degree) }
  base.abs().equals_compare_alike(raised, power(units, degree), place * degree)
  power_of_power(10, max(-place, 0), degree)
  power_of_product(@abs().above, up, degree)
  power_of_product(@below, down, degree)
  powers_keep_order(@abs().above * up, units * (@below * down), degree)
}

proof fn Fraction.compares_as_cut_root(
  self,
  base: Fraction,
  degree: Int,
  digits: Int,
  cut: Int,
  units: Int,
  place: Int,
) {
  require @below > 0, base.below > 0, degree >= 1, units >= 0, cut <= place
  require @is_cut_root_of(base, degree, digits, cut)
  claim if @abs().versus(units, place) >= 0 { base.root_versus(degree, units, place) >= 0 }
  claim if @abs().versus(units, place) <= 0 { base.root_versus(degree, units, place) <= 0 }

  (floor, mark) = (@abs().floor_at(cut), units * power(10, place - cut))
  @abs().finer_by(place - cut, units, place)
  base.root_finer_by(degree, place - cut, units, place)
  @abs().is_ordered(mark, floor, cut)
  base.root_is_ordered(degree, mark, floor, cut)
  base.root_is_ordered(degree, floor + 1, mark, cut)
}

pub proof fn Fraction.rounds_as_root(
  self,
  base: Fraction,
  degree: Int,
  count: Int,
  units: Int,
  place: Int,
  ties: Ties,
) {
  require @below > 0, base.below > 0, degree >= 1, count > 0, units != 0
  require @rounds_to(units, place, ties), @is_last_place(count, place, ties)

  spec size = max(units, -units)
  claim if @is_root_of(base, degree) { base.root_rounds_to(degree, size, count, place, ties) }
  claim every cut: Int {
    if @is_cut_root_of(base, degree, count + 50, cut) {
      base.root_rounds_to(degree, size, count, place, ties)
    }
  } by {
    @rounds_as_cut_root(base, degree, count, size, place, cut, ties)
  }

  @rounding_ignores_sign(units, place, ties)
  if @is_root_of(base, degree) {
    @compares_as_root(base, degree, tie_above(size - 1) - reach(ties), place - 30)
    @abs().is_ordered(tie_above(size) - reach(ties), tie_above(size) + reach(ties), place - 30)
  }
}

proof fn Fraction.rounds_as_cut_root(
  self,
  base: Fraction,
  degree: Int,
  count: Int,
  size: Int,
  place: Int,
  cut: Int,
  ties: Ties,
) {
  require @below > 0, base.below > 0, degree >= 1, count > 0, size > 0
  require @abs().rounds_to(size, place, ties), @is_last_place(count, place, ties)
  require @is_cut_root_of(base, degree, count + 50, cut)
  claim base.root_rounds_to(degree, size, count, place, ties)

  // The cut is finer than the edges of a tie, or the number would have too many digits.
  (floor, limit) = (@abs().floor_at(cut), power(10, count))
  if place - 31 < cut {
    @abs().is_ordered(power(10, count + 49), floor, cut)
    @abs().finer_by(count + 49, 1, cut + count + 49)
    @abs().reaches_finer_place(cut + count + 49, place + count)
    @abs().finer_by(count, 1, place + count)
    @abs().tie_from_whole(limit, limit - 1, place, ties)
  }

  @abs().is_ordered(tie_above(size) - reach(ties), tie_above(size) + reach(ties), place - 30)
  @compares_as_cut_root(
    base,
    degree,
    count + 50,
    cut,
    tie_above(size - 1) - reach(ties),
    place - 30,
  )
  @compares_as_cut_root(base, degree, count + 50, cut, tie_above(size) + reach(ties), place - 30)
  @compares_as_cut_root(
    base,
    degree,
    count + 50,
    cut,
    tie_above(limit - 1) - reach(ties),
    place - 31,
  )
}

// The whole root of the base's leading digits gives the root's leading digits.
pub proof fn Fraction.root_from_digits(
  self,
  degree: Int,
  count: Int,
  leading: Int,
  place: Int,
  scaled: Int,
  units: Int,
) {
  require @below > 0, degree >= 1, count > 0, units >= 0, @leads_at(leading)
  require place == leading.floor_div(degree) - count + 1
  require is_rounded_quotient(
    scaled,
    @in_units(place * degree).above,
    @in_units(place * degree).below,
    :down,
  )
  require is_whole_root(units, max(scaled, -scaled), degree)
  claim units >= power(10, count - 1)
  claim @root_versus(degree, units, place) >= 0 and @root_versus(degree, units + 1, place) < 0

  (at, size) = (place * degree, max(scaled, -scaled))
  @truncating(scaled, at)

  @abs().finer_by(leading - at, 1, leading)
  powers_grow((count - 1) * degree, leading - at)
  power_of_power(10, count - 1, degree)
  powers_keep_order(power(10, count - 1), units + 1, degree)
}

pub proof fn Fraction.root_from_halves(self, base: Fraction, degree: Int, halves: Fraction) {
  require @below > 0, halves.below > 0, halves.above >= 0, degree >= 1, @abs().equals(halves)
  require base.abs().above == power(halves.above, degree), base.below == power(halves.below, degree)
  claim @is_root_of(base, degree)
  claim (@above == 0) == (base.above == 0)

  power_of_product(@abs().above, halves.below, degree)
  power_of_product(halves.above, @below, degree)
}
