// A value that's known only to some decimal place.

import big { Integer }
import ./cut { Hidden, Ties, guard_digits, lower_if_long }
import ./display { shown_to_digits, shown_to_place, vanishing_place }
import ./formula { Base, Formula }
import ./fraction { digits_fit, ties_after }
import ./numeral { Numeral, Place }
import ./problem { Problem }
import ./ratio { Ratio }
import ./root { bound_of_root, cut_root }
import ./whole_root { Degree }

pub type Measurement {
  pub readonly hidden: Hidden,  // What arithmetic works from. It includes the guard digits.
  pub readonly shown: Numeral,  // The value, rounded for display.
  pub readonly source: Text,    // The name of the input that limited its precision.
  pub readonly is_cancelled: Bool = false,
  // How large a product, quotient, power or root with no significant digits could be. Its place
  // only says so roughly, so working from the place instead would drift with each step. It's none
  // for a value with digits, and for any other zero, whose bound is half of its last place.
  pub readonly bound: Ratio? = none,
}
  claim @hidden.value.fraction().rounds_to(@shown.units(), @shown.place, :strict)
    or (@hidden.is_cut and @hidden.value.fraction().rounds_to(@shown.units(), @shown.place, :loose))
  claim not @is_cancelled or @shown.digits.is_empty()
  claim if @bound is some(bound) { bound.sign() > 0 }

Measurement is Equal

pub fn Measurement.parse(text: Str, source: Str) -> Measurement {
  claim if succeeds {
    result.hidden.value.fraction().versus(result.shown.units(), result.place()) == 0
  }

  shown = Numeral.parse(text)
  value = Ratio.from_numeral(shown)
  proof value.fraction().whole_rounds_to_itself(shown.units(), shown.place)
  Measurement { hidden: Hidden { value }, shown, source }
}

// Shows the value to that place. `is_subtraction` says whether cancellation is to blame if it has
// no digits there.
pub fn Measurement.shown_to_place(
  hidden: Hidden,
  ties: Ties,
  place: Int,
  source: Str,
  is_subtraction: Bool,
) -> Measurement {
  proved require hidden.is_cut or ties is :strict
  claim if hidden.value.fraction().fits_at(place, ties) { succeeds } else { fails :out_of_range }

  claim if succeeds {
    result.is_rounding_of(hidden.value, ties) and result.bound is none
  }

  claim if succeeds { result.hidden.records_cuts_of(hidden) }
  claim if succeeds { result.place() == place and result.source == source }
  claim if succeeds {
    result.is_cancelled == (is_subtraction and result.digits() == 0)
  }

  shown = shown_to_place(hidden.value, place, ties)
  is_cancelled = is_subtraction and shown.digits.is_empty()
  Measurement.cut_and_shown(hidden, ties, shown, source, is_cancelled)
}

// Shows the value to that many significant digits.
pub fn Measurement.shown_to_digits(
  hidden: Hidden,
  ties: Ties,
  digits: Int,
  source: Str,
) -> Measurement {
  proved require hidden.is_cut or ties is :strict
  claim if hidden.value.fraction().fits_with(digits, ties) { succeeds } else { fails :out_of_range }

  claim if succeeds {
    result.is_rounding_of(hidden.value, ties) and result.ends_as(hidden.value, ties)
  }

  claim if succeeds { result.hidden.records_cuts_of(hidden) }
  claim if succeeds {
    result.digits() == digits and result.source == source and not result.is_cancelled
  }

  shown = shown_to_digits(hidden.value, digits, ties)
  Measurement.cut_and_shown(hidden, ties, shown, source, is_cancelled: false)
}

// Returns a value that can't be told from zero, and could really be as large as `bound`. It's known
// to the finest place that the bound allows, and at which the value rounds to zero.
pub fn Measurement.near_zero(
  hidden: Hidden,
  ties: Ties,
  bound: Ratio,
  source: Str,
  is_cancelled: Bool,
) -> Measurement {
  proved require hidden.is_cut or ties is :strict
  proved require bound.sign() > 0
  claim if hidden.value.fraction().fits_as_zero(bound.fraction(), ties) {
    succeeds
  } else {
    fails :out_of_range
  }

  claim if succeeds {
    result.is_zero_for(hidden.value, bound, ties) and result.hidden.records_cuts_of(hidden)
  }

  claim if succeeds {
    result.source == source and result.is_cancelled == is_cancelled
  }

  finest = finest_place_for(bound)
  place = vanishing_place(hidden.value, finest, ties)
  proof bound.fraction().is_small_when_coarser(finest, place)
  proof hidden.value.fraction().fits_by_zero_place(bound.fraction(), place, ties)
  proof hidden.value.fraction().rounds_to_zero(place, ties)
  zero = Measurement.cut_and_shown(hidden, ties, Numeral(false, "", place), source, is_cancelled)
  kept = lower_if_long(bound, finest)
  proof kept.fraction().reaches_coarser_floor(bound.fraction(), finest - 50, place - 50)
  Measurement { ..zero, bound: kept }
}

// Pairs what's shown with the hidden value, which is cut here if it has grown long.
fn Measurement.cut_and_shown(
  hidden: Hidden,
  ties: Ties,
  take shown: Numeral,
  source: Str,
  is_cancelled: Bool,
) -> Measurement {
  proved require hidden.is_cut or ties is :strict
  proved require hidden.value.fraction().rounds_to(shown.units(), shown.place, ties)
  proved require not is_cancelled or shown.digits.is_empty()
  claim result.shown == old shown
    and result.source == source
    and result.is_cancelled == is_cancelled
  claim result.hidden.value.stands_for(hidden.value, result.place())
    and result.hidden.value.sign() == hidden.value.sign()
  claim result.hidden.records_cuts_of(hidden) and result.bound is none

  kept = hidden.cut_if_long(shown.place)
  proof kept.value.fraction().rounds_like(
    hidden.value.fraction(),
    shown.place - guard_digits,
    shown.units(),
    shown.place,
    ties,
  )
  Measurement { hidden: kept, shown, source, is_cancelled }
}

// Returns the finest place at which the bound is at most 1.6 units. A reading of zero starts at
// half a unit, so it takes a factor of about three, either way, to move its place.
fn finest_place_for(bound: Ratio) -> Int {
  proved require bound.sign() > 0
  claim bound.fraction().is_small_at(result) and not bound.fraction().is_small_at(result - 1)

  leading = bound.leading_place()
  tenths = bound.units(leading - 1, :up)
  proof bound.fraction().is_small_near_lead(tenths.value(), leading)
  if tenths.sub_int(16).sign() <= 0 { leading } else { leading + 1 }
}

pub fn Measurement.digits(self) -> Size { @shown.digits.size }

pub fn Measurement.place(self) -> Int { @shown.place }

// Returns how large the value is or, if it has no significant digits, how large it could be.
pub fn Measurement.magnitude(self) -> Ratio {
  claim if @digits() > 0 {
    result.fraction() == @hidden.value.fraction().abs()
  } else if @bound is some(bound) {
    result == bound
  } else {
    result.fraction().versus(5, @place() - 1) == 0
  }

  claim result.sign() > 0

  proof @has_shown_sign()
  if @digits() > 0 { return @hidden.value.abs() }
  @bound else Ratio.from_units(Integer.from_int(5), @place() - 1)
}

pub fn Measurement.neg(self) -> Measurement {
  // It may have been rounded by either rule for ties.
  proof @hidden.value.fraction().rounding_when_negated(@shown.units(), @place(), :strict)
  proof @hidden.value.fraction().rounding_when_negated(@shown.units(), @place(), :loose)
  Measurement { ..self, hidden: @hidden.neg(), shown: @shown.neg() }
}

// Multiplies by 10^tens. Nothing is rounded again, since a hidden 0.06 that shows as 0.1 would come
// out a place more precise.
pub fn Measurement.move_point(self, tens: Int) -> Measurement {
  claim if digits_fit(@digits(), @place() + tens) { succeeds } else { fails :out_of_range }
  claim if succeeds { result.is_moved_from(self, tens, is_negated: false) }

  shown = Numeral(@shown.is_negative, @shown.digits, @place() + tens)
  value = @hidden.value.times_ten_to(tens)
  proof value.fraction()
    .rounding_when_moved(@hidden.value.fraction(), tens, @shown.units(), @place(), :strict)
  proof value.fraction()
    .rounding_when_moved(@hidden.value.fraction(), tens, @shown.units(), @place(), :loose)
  hidden = Hidden { value, is_cut: @hidden.is_cut }
  Measurement { ..self, hidden, shown, bound: @bound.map(most => most.times_ten_to(tens)) }
}

pub fn Measurement.root(self, degree: Degree) -> Measurement {
  claim if succeeds {
    result.digits() == @digits()
      and result.source == @source
      and result.is_cancelled == @is_cancelled
  }

  claim if degree == 1 { succeeds and result == self }
  claim if succeeds and degree > 1 and @digits() > 0 { result.shows_root_of(self, degree) }
  claim if succeeds and @hidden.is_cut { result.hidden.is_cut }
  claim (fails :negative_root) == (@shown.is_negative and degree % 2 == 0)
  claim if fails :root_too_large { (@digits() + 50) * degree > 1_000_000 }
  claim succeeds or fails :negative_root | :root_too_large | :out_of_range

  proof @has_shown_sign()
  if degree == 1 { return self }

  ties = Ties.for_call(@hidden.is_cut)
  has_root = @hidden.value.sign() >= 0 or degree % 2 == 1
  if @digits() > 0 {
    if not has_root { fail Problem.negative_root }
    hidden = cut_root(@hidden.value, degree, @digits() + guard_digits).derived_from(@hidden)
    root = Measurement.shown_to_digits(hidden, ties, @digits(), @source)
    proof one_decimal(root.shown.digits)
    proof hidden.value.fraction().rounding_ignores_sign(root.shown.units(), root.place(), ties)
    proof hidden.value.fraction().rounds_as_root(
      @hidden.value.fraction(),
      degree,
      @digits(),
      root.shown.units(),
      root.place(),
      ties,
    )
    return root
  }

  // This prints as zero, and may really be zero, so the sign of its guard digits is no reason to
  // fail.
  base = if has_root { @hidden.value } else { Ratio.from_int(0) }
  hidden = cut_root(base, degree, guard_digits).derived_from(@hidden)
  bound = bound_of_root(@magnitude(), degree, guard_digits, :down)
  Measurement.near_zero(hidden, ties, bound, @source, @is_cancelled)
}

pub fn Measurement.logarithm(self, base: Base) -> Measurement {
  if @shown.is_negative or @digits() == 0 { fail Problem.no_logarithm }

  place = Place.of(-@digits()) else fail Problem.out_of_range
  formula = Formula.logarithm(base, @hidden.value)
  hidden = formula.cut_to_place(place - guard_digits).derived_from(@hidden)
  ties = Ties.for_call(@hidden.is_cut)
  Measurement.shown_to_place(hidden, ties, place, @source, is_subtraction: false)
}

pub fn Measurement.antilogarithm(self, base: Base) -> Measurement {
  if @place() > 0 { fail Problem.coarse_exponent }

  digits = max(-@place(), 1)
  formula = Formula.antilogarithm(base, @hidden.value)
  hidden = formula.cut_to_digits(digits + guard_digits).derived_from(@hidden)
  ties = Ties.for_call(@hidden.is_cut)
  Measurement.shown_to_digits(hidden, ties, digits, @source)
}

// Says in words how much is known.
pub fn Measurement.precision(self) -> Text {
  if @digits() > 0 {
    return @digits().with_noun("significant digit", "significant digits")
  }

  reason = if @is_cancelled { "every significant digit cancelled" } else { "no significant digits" }
  "{reason}, known to the nearest {@shown.unit().plain()}"
}

// Returns true if it shows that value, rounded once, and keeps the value's guard digits.
pub spec fn Measurement.is_rounding_of(self, value: Ratio, ties: Ties) -> Bool {
  value.fraction().rounds_to(@shown.units(), @place(), ties)
    and @hidden.value.stands_for(value, @place())
}

// Returns true if its last place is the finest at which that value has no more digits than it has.
pub spec fn Measurement.ends_as(self, value: Ratio, ties: Ties) -> Bool {
  value.fraction().is_last_place(@digits(), @place(), ties)
}

// Returns true if it's a zero at the finest place that the value and the bound allow, and keeps
// both for the next step.
pub spec fn Measurement.is_zero_for(self, value: Ratio, bound: Ratio, ties: Ties) -> Bool {
  @digits() == 0
    and value.fraction().is_zero_at(bound.fraction(), @place(), ties)
    and not value.fraction().is_zero_at(bound.fraction(), @place() - 1, ties)
    and (@bound is some(kept) and kept.stands_under(bound, @place()))
    and @is_rounding_of(value, ties)
}

// Returns true if it's the original with its point moved, and nothing else changed but maybe its
// sign.
pub spec fn Measurement.is_moved_from(
  self,
  original: Measurement,
  tens: Int,
  is_negated: Bool,
) -> Bool {
  value = if is_negated {
    original.hidden.value.fraction().neg()
  } else {
    original.hidden.value.fraction()
  }

  @shown.digits == original.shown.digits
    and @shown.is_negative == (@digits() > 0 and original.shown.is_negative != is_negated)
    and @place() == original.place() + tens
    and @hidden.value.fraction().is_moved_from(value, tens)
    and @source == original.source
    and @is_cancelled == original.is_cancelled
    and @hidden.is_cut == original.hidden.is_cut
    and match (@bound, original.bound) {
      (some(moved), some(bound)) => moved.fraction().is_moved_from(bound.fraction(), tens)
      (none, none) => true
      else => false
    }
}

// Returns true if it shows the true root of the base, to the nearest number with as many digits.
pub spec fn Measurement.shows_root_of(self, base: Measurement, degree: Int) -> Bool {
  @shown.is_negative == (base.hidden.value.sign() < 0)
    and base.hidden.value.fraction().root_rounds_to(
      degree,
      value_of_digits(@shown.digits, 10),
      @digits(),
      @place(),
      ties_after(base.hidden.is_cut),
    )
}

// A value that shows a digit isn't zero underneath, so it's safe to divide by.
pub proof fn Measurement.has_shown_sign(self) {
  claim if @digits() > 0 {
    @hidden.value.sign() == if @shown.is_negative { -1 } else { 1 }
  }

  one_decimal(@shown.digits)

  // Rounding keeps a number's sign, by either rule for ties.
  @hidden.value.fraction().rounding_ignores_sign(@shown.units(), @place(), :strict)
  @hidden.value.fraction().rounding_ignores_sign(@shown.units(), @place(), :loose)
}

// A sum that's no smaller than a term with digits is over half a unit of that term's place.
pub proof fn Measurement.keeps_digits_in(self, sum: Ratio) {
  claim if @digits() > 0 and @hidden.value.fraction().is_within(sum.fraction()) {
    not sum.fraction().rounds_to(0, @place(), :strict)
  }

  one_decimal(@shown.digits)
  if @digits() > 0
      and @hidden.value.fraction().is_within(sum.fraction())
      and sum.fraction().rounds_to(0, @place(), :strict) {
    is_strict = @hidden.value.fraction().rounds_to(@shown.units(), @place(), :strict)
    ties: Ties = if is_strict { :strict } else { :loose }
    @hidden.value.fraction().is_past_half(@shown.units(), @place(), ties)
    @hidden.value.fraction().larger_overflows(sum.fraction(), @place())
  }
}
