// Cuts and ties.
//
// Arithmetic works from a measurement's hidden value, which is an exact fraction for as long as it
// can be. If the fraction grows long, or the true value is irrational, it's cut: the guard digits
// are kept, and a single 5 stands for all the rest. A `Hidden` says whether that has happened to
// it, or to any value that it came from.
//
// The 5 keeps a value on its own side of every tie, so in the call that makes the first cut, only a
// true tie counts as one. But a later call works from the cut's error, and can't tell a tie from a
// near miss: (√1.5)⁴ comes out a hair from 2.25. So a call whose operand was already cut counts a
// near miss as a tie, and `Ties` says whether to. An exact number is never cut until the call that
// uses it, so it never loosens that call's ties.

import big { Integer, is_rounded_quotient }
import ./fraction { powers_grow }
import ./ratio { Ratio, Scaling, power_of_ten }

// How many digits are kept beyond the last known place.
pub const guard_digits = 50

// A number before it's rounded for display.
pub data Hidden {
  value: Ratio,
  is_cut: Bool = false,  // Whether digits were cut from the value, or from any that it came from.
}

pub fn Hidden.neg(self) -> Hidden { Hidden { value: @value.neg(), is_cut: @is_cut } }

pub fn Hidden.add(self, other: Hidden) -> Hidden {
  Hidden { value: @value.add(other.value), is_cut: @is_cut or other.is_cut }
}

pub fn Hidden.scale(self, scaling: Scaling, other: Hidden) -> Hidden {
  Hidden { value: @value.scale(scaling, other.value), is_cut: @is_cut or other.is_cut }
}

// Returns the same value, which is also cut if the operand that it was worked out from was.
pub fn Hidden.derived_from(take self, operand: Hidden) -> Hidden {
  Hidden { value: take @value, is_cut: @is_cut or operand.is_cut }
}

// This is the cut itself. It puts a 5 after digits that end at that place, on the side where the
// rest of the number lies, which is 1 for above and -1 for below. Dropping the rest, or rounding
// it, could put the number on a tie, and so change how it's shown.
pub fn just_past(kept: Integer, place: Int, side: Int) -> Ratio {
  require side == 1 or side == -1
  claim result.fraction().versus(10 * kept.value() + 5 * side, place - 1) == 0

  Ratio.from_units(kept.mul_int(10).add_int(5 * side), place - 1)
}

// Cuts the digits beyond a place, unless they're all zeros.
fn cut_at(value: Ratio, place: Int) -> Ratio {
  claim result.fraction().agrees_with(value.fraction(), place)
  claim result.sign() == value.sign()

  (dividend, divisor) = value.in_units(place)
  kept = dividend.div_rem_floor(divisor) else panic("a denominator is never zero")
  if kept.remainder.is_zero() { return value }

  cut = just_past(kept.quotient, place, side: 1)
  proof cut.fraction()
    .agrees_when_cut(value.fraction(), kept.quotient.value(), kept.remainder.value(), place)
  cut
}

// Returns what to keep of a value that's known to that place. It stays whole until its denominator
// is longer than its guard digits would be. Left alone, it could double in length with each
// product.
pub fn Hidden.cut_if_long(self, place: Int) -> Hidden {
  claim result.value.stands_for(@value, place) by { powers_grow(50, 50 + max(-place, 0)) }
  claim result.value.fraction().agrees_with(@value.fraction(), place - guard_digits)
  claim result.value.sign() == @value.sign()
  claim result.records_cuts_of(self)

  if is_short(@value, place) { return self }
  kept = cut_at(@value, place - guard_digits)
  is_cut = @is_cut or kept != @value
  Hidden { value: kept, is_cut }
}

// Does the same for a zero's bound, but adds no 5. A bound can be right on the edge of its place,
// as 0.016 is for 0.00, so it may only ever get smaller.
pub fn lower_if_long(bound: Ratio, place: Int) -> Ratio {
  proved require bound.sign() > 0, not bound.fraction().is_small_at(place - 1)
  claim result.stands_under(bound, place) by { powers_grow(50, 50 + max(-place, 0)) }
  claim result.sign() > 0

  proof bound.fraction().reaches_finer_place(place - 2, place - guard_digits)
  if is_short(bound, place) { bound } else { bound.bound_to_place(place - guard_digits, :down) }
}

fn is_short(value: Ratio, place: Int) -> Bool {
  value.denominator_is_within(guard_digits + max(-place, 0))
}

// Which numbers count as ties: only true ones, or also those within 10^-tie_digits of a unit.
pub type Ties = strict | loose

// This leaves 20 of the guard digits for a cut's error to grow into.
const tie_digits = 30

// Each of the user's calls chooses once, before it cuts anything itself.
pub fn Ties.for_call(has_cut_operand: Bool) -> Ties {
  if has_cut_operand { :loose } else { :strict }
}

// Returns the nearest count of 10^place. A tie goes to the even one.
pub fn nearest_units(value: Ratio, place: Int, ties: Ties) -> Integer {
  spec scaled = value.fraction().in_units(place)
  claim value.fraction().rounds_to(result.value(), place, ties)
  claim ties is :loose
    or is_rounded_quotient(result.value(), scaled.above, scaled.below, :half_even)

  (dividend, divisor) = value.in_units(place)
  lower = dividend.div_rem_floor(divisor) else panic("a denominator is never zero")

  // This is how far the number is past the tie, as a count of 1/(2 × divisor) units.
  excess = lower.remainder.mul_int(2).sub(divisor)
  is_tie = excess.is_zero()
    or (ties is :loose
      and excess.abs().mul(power_of_ten(tie_digits)).compare(divisor.mul_int(2)) <= 0)
  goes_up = if is_tie { lower.quotient.magnitude.is_odd() } else { excess.sign() > 0 }
  proof value.fraction()
    .rounding_by_remainder(lower.quotient.value(), lower.remainder.value(), place, ties)
  if goes_up { lower.quotient.add_int(1) } else { lower.quotient }
}

// Returns true if it's marked as cut just when the original was, or it isn't all of the original.
pub spec fn Hidden.records_cuts_of(self, original: Hidden) -> Bool {
  @is_cut == (original.is_cut or @value != original.value)
}
