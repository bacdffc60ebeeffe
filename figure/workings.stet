// The private workings of the calls in sigfig.stet.

part of sigfig

// Multiplies or divides. An exact power of ten only moves a measurement's point, and it can be on
// either side of a product.
fn Figure.scale(self, scaling: Scaling, other: Figure) -> Figure {
  proved require scaling is :times or not other.is_zero()

  is_factor_first = scaling is :times and @is_exact()
  number = if is_factor_first { other } else { self }
  factor = if is_factor_first { self } else { other }
  if number.kind is :measured(measurement) and factor.tens() is some(tens) {
    moved = measurement.move_point(if scaling is :over { -tens } else { tens })
    return Figure { kind: :measured(if factor.sign() < 0 { moved.neg() } else { moved }) }
  }

  @rounded_product(scaling, other, @ties_with(other))
}

// Multiplies or divides the hidden values, and rounds the result. `ties` comes from the user's
// call, which may take several products.
fn Figure.rounded_product(self, scaling: Scaling, other: Figure, ties: Ties) -> Figure {
  proved require scaling is :times or not other.is_zero()
  proved require @is_cut() or other.is_cut() or ties is :strict
  claim if succeeds { result.keeps_fewest_digits(self, other) }
  claim if succeeds { result.is_cancelled_by(self, other, subtracts: false) }
  claim if succeeds { result.keeps_cuts_of(self, other) }
  claim if succeeds { result.is_rounded_product(self, scaling, other, ties) }
  claim if rounded_product_fits(self, scaling, other, ties) is some(fits) {
    if fits { succeeds } else { fails :out_of_range }
  }

  if @is_exact_zero() or other.is_exact_zero() { return count(0) }

  limit = match (@kind, other.kind) {
    (:exact(a), :exact(b)) => {
      return Figure { kind: :exact(a.mul(if scaling is :over { b.reciprocal() } else { b })) }
    }
    (:measured(only), :exact(_)) | (:exact(_), :measured(only)) => only
    (:measured(a), :measured(b)) => if b.digits() < a.digits() { b } else { a }
  }

  proof if other.kind is :measured(factor) { factor.has_shown_sign() }
  hidden = @as_factor(limit.digits()).scale(scaling, other.as_factor(limit.digits()))
  if limit.digits() > 0 {
    product = Measurement.shown_to_digits(hidden, ties, limit.digits(), limit.source)
    return Figure { kind: :measured(product) }
  }

  // An exact irrational number is rounded whichever way makes the bound smaller, so that it never
  // costs a place.
  bound = @magnitude().scale(scaling, other.magnitude(if scaling is :over { :up } else { :down }))
  is_cancelled = @is_cancelled() or other.is_cancelled()
  Figure { kind: :measured(Measurement.near_zero(hidden, ties, bound, limit.source, is_cancelled)) }
}

fn Figure.logarithm(self, base: Base) -> Figure {
  claim (fails :no_logarithm) == (@sign() < 0 or @is_zero())

  proof if @kind is :measured(number) { number.has_shown_sign() }
  match @kind {
    :exact(number) => Figure { kind: :exact(number.logarithm(base)) }
    :measured(measurement) => Figure { kind: :measured(measurement.logarithm(base)) }
  }
}

fn Figure.antilogarithm(self, base: Base) -> Figure {
  match @kind {
    :exact(number) => Figure { kind: :exact(number.antilogarithm(base)) }
    :measured(measurement) => Figure { kind: :measured(measurement.antilogarithm(base)) }
  }
}

fn Figure.is_exact_zero(self) -> Bool { @is_exact() and @sign() == 0 }

fn Figure.is_cut(self) -> Bool {
  @kind is :measured(measurement) and measurement.hidden.is_cut
}

fn Figure.ties_with(self, other: Figure) -> Ties { Ties.for_call(@is_cut() or other.is_cut()) }

fn Figure.sign(self) -> Int {
  match @kind {
    :exact(number) => number.sign()
    :measured(measurement) => measurement.hidden.value.sign()
  }
}

// Returns n if the figure is exactly 10^n or -10^n, and otherwise none.
fn Figure.tens(self) -> Int? {
  claim every tens: Int { (result == tens) == @is_power_of_ten(tens) }
  claim result is none or @sign() != 0

  if @kind is :exact(number) { number.tens() } else { none }
}

// Returns the unrounded value, for use in a sum that's known to this place.
fn Figure.as_term(self, place: Int) -> Hidden {
  claim if @ratio() is some(ratio) { succeeds and result.value == ratio }
  claim if succeeds { result.is_cut == (@is_cut() or @ratio() is none) }

  match @kind {
    :exact(number) => number.cut_to_place(place - guard_digits)
    :measured(measurement) => measurement.hidden
  }
}

// Returns the unrounded value, for use in a product that has this many digits.
fn Figure.as_factor(self, digits: Size) -> Hidden {
  claim if @ratio() is some(ratio) { succeeds and result.value == ratio }
  claim if succeeds { result.is_cut == (@is_cut() or @ratio() is none) }

  match @kind {
    :exact(number) => number.cut_to_digits(digits + guard_digits)
    :measured(measurement) => measurement.hidden
  }
}

// Returns how large the figure is, or could be. `rounding` only matters if it's irrational.
fn Figure.magnitude(self, rounding: Round = :down) -> Ratio {
  claim if succeeds and not @is_exact_zero() { result.sign() > 0 }
  claim if @significant_digits() != 0 and @ratio() is some(ratio) {
    succeeds and result.fraction() == ratio.fraction().abs()
  }

  claim if @kind is :measured(measurement) { succeeds and result == measurement.magnitude() }
  claim if @is_exact() and @ratio() is some(ratio) { succeeds and result == ratio.abs() }

  match @kind {
    :exact(number) => number.magnitude(guard_digits, rounding)
    :measured(measurement) => measurement.magnitude()
  }
}
