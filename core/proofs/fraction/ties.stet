// Which side of a tie a number is on.

part of fraction

// Which side of a tie a number is on follows from twice its distance past it.
proof fn Fraction.tie_by_distance(self, units: Int, place: Int, ties: Ties) {
  require @below > 0

  spec scaled = @in_units(place)
  spec excess = (2 * scaled.above - (2 * units + 1) * scaled.below) * power(10, 30)
  spec most = if ties is :loose { 2 * scaled.below } else { 0 }
  claim @versus_tie(units, place, ties)
    == if excess < -most { -1 } else if excess > most { 1 } else { 0 }

  @versus_when_finer(30, tie_above(units) - reach(ties), place)
  @versus_when_finer(30, tie_above(units) + reach(ties), place)
}

// A number that's not past a whole count is short of the tie above it, and the other way round.
proof fn Fraction.tie_from_whole(self, whole: Int, units: Int, place: Int, ties: Ties) {
  require @below > 0
  claim if whole <= units and @versus(whole, place) <= 0 { @versus_tie(units, place, ties) < 0 }

  claim if whole > units and @versus(whole, place) >= 0 { @versus_tie(units, place, ties) > 0 }

  prove power(10, 30) == 1_000_000_000_000_000_000_000_000_000_000

  mark = whole * 1_000_000_000_000_000_000_000_000_000_000
  @finer_by(30, whole, place)
  @is_ordered(mark, tie_above(units) - reach(ties), place - 30)
  @is_ordered(tie_above(units) - reach(ties), mark, place - 30)
  @is_ordered(tie_above(units) + reach(ties), mark, place - 30)
}

proof fn Fraction.ties_are_ordered(self, low: Int, high: Int, place: Int, ties: Ties) {
  require @below > 0
  claim if low < high {
    @versus_tie(low, place, ties) > 0 or @versus_tie(high, place, ties) < 0
  }
}

// Compares a tie with one in the next place down, which is more than a unit there from it.
proof fn Fraction.tie_when_coarser(self, units: Int, finer: Int, place: Int, ties: Ties) {
  require @below > 0
  claim if finer > 10 * units + 5 and @versus_tie(finer, place - 1, ties) >= 0 {
    @versus_tie(units, place, ties) > 0
  }

  claim if finer < 10 * units + 4 and @versus_tie(units, place, ties) >= 0 {
    @versus_tie(finer, place - 1, ties) > 0
  }

  (low, high) = (tie_above(units) - reach(ties), tie_above(units) + reach(ties))
  @one_place_finer(low, place - 30)
  @one_place_finer(high, place - 30)
}
