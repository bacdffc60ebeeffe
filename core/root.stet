// The digits of a fraction's root. Each root here is that of the base's magnitude, with the base's
// sign.

import ./cut { Hidden, just_past }
import ./problem { Problem, max_root_size }
import ./ratio { Ratio }
import ./whole_root { Degree, whole_root }

// Returns the root whole if it's a fraction, and otherwise cut after that many digits.
pub fn cut_root(base: Ratio, degree: Degree, digits: Int) -> Hidden {
  require digits > 0
  claim if digits * degree <= 1_000_000 { succeeds } else { fails :root_too_large }
  claim if succeeds { result.value.sign() == base.sign() }
  claim if succeeds and not result.is_cut {
    result.value.fraction().is_root_of(base.fraction(), degree)
  }

  claim if succeeds and result.is_cut {
    any place: Int {
      result.value.fraction().is_cut_root_of(base.fraction(), degree, digits, place)
    }
  }

  check_size(degree, digits)
  if base.exact_root(degree) is some(value) { return Hidden { value } }
  cut_irrational_root(base, degree, digits)
}

// Does what `cut_root` does, for a root that's known to be irrational.
pub fn cut_irrational_root(base: Ratio, degree: Degree, digits: Int) -> Hidden {
  require digits > 0, base.sign() != 0
  claim if digits * degree <= 1_000_000 { succeeds } else { fails :root_too_large }
  claim if succeeds { result.is_cut and result.value.sign() == base.sign() }
  claim if succeeds {
    any place: Int {
      result.value.fraction().is_cut_root_of(base.fraction(), degree, digits, place)
    }
  }

  check_size(degree, digits)
  leading = base.leading_place()
  place = leading.floor_div(degree) - digits + 1
  scaled = base.units(place * degree, :down)
  units = whole_root(scaled.magnitude, degree).to_integer()
  value = just_past(units.mul_int(base.sign()), place, side: base.sign())
  proof base.fraction()
    .root_from_digits(degree, digits, leading, place, scaled.value(), units.value())
  proof value.fraction().is_past_its_digits(base.sign(), units.value(), place)
  Hidden { value, is_cut: true }
}

fn check_size(degree: Degree, digits: Int) {
  if digits > max_root_size / degree { fail Problem.root_too_large }
}

// Does what `cut_root` does, but rounds an irrational root, so that it's known which side it errs
// on.
pub fn bound_of_root(base: Ratio, degree: Degree, digits: Int, rounding: Round) -> Ratio {
  require digits > 0, base.sign() > 0
  claim if digits * degree <= 1_000_000 { succeeds } else { fails :root_too_large }
  claim if succeeds { result.sign() > 0 }

  root = cut_root(base, degree, digits)
  if root.is_cut { root.value.bound_to_digits(digits, rounding) } else { root.value }
}
