// Checks whole calculations against a slow model of the rules, which never cuts a value and finds
// each place by searching for it. It shares no code with the package.

import big { Integer }
import sigfig { Figure }

// A fraction, which is exact if it has no place.
type Model {
  above: Integer,
  below: Integer,
  place: Int? = none,
  source: Text? = none,
  is_cancelled: Bool = false,
  most: (Integer, Integer)? = none,  // How large a product with no significant digits could be.
  follows_cut: Bool = false,         // The package would have cut an operand.
  is_long: Bool = false,             // The package would cut this value.
}

fn ten_to(exponent: Int) -> Model {
  ten = Integer.from_int(10)
  Model { above: ten.pow(max(exponent, 0)), below: ten.pow(max(-exponent, 0)) }
}

fn decimal_value(units: Integer, place: Int) -> Model {
  product(Model { above: units, below: Integer.from_int(1) }, ten_to(place))
}

fn product(a: Model, b: Model) -> Model {
  Model { above: a.above.mul(b.above), below: a.below.mul(b.below) }
}

fn Model.rounded(self, place: Int) -> Integer {
  scaled = product(self, ten_to(-place))
  twice_tie = divide(scaled.above, scaled.below, :floor).mul_int(2).add_int(1)
  distance = Model {
    above: scaled.above.mul_int(2).sub(twice_tie.mul(scaled.below)),
    below: scaled.below.mul_int(2),
  }

  hairs = product(distance, ten_to(30))
  if @follows_cut and hairs.above.abs().compare(hairs.below.abs()) <= 0 {
    return divide(twice_tie, Integer.from_int(2), :half_even)
  }

  divide(scaled.above, scaled.below, :half_even)
}

fn divide(a: Integer, b: Integer, rounding: Round) -> Integer {
  a.div_rounded(b, rounding) else panic("the model divided by zero")
}

fn Model.was_cut(self) -> Bool { @follows_cut or @is_long }

// A value is cut if its denominator outgrows its guard digits, unless just a 5 comes after those.
fn Model.with_length(self) -> Model {
  place = @place else return self
  lowest = divide(@below.abs(), @above.magnitude.gcd(@below.magnitude).to_integer(), :down)
  halves = product(self, decimal_value(Integer.from_int(2), 50 - place))
  ends = divide(halves.above, halves.below, :down) == divide(halves.above, halves.below, :up)
  Model { ..self, is_long: not ends and lowest.compare(ten_to(50 + max(-place, 0)).above) > 0 }
}

fn Model.digits_at(self, place: Int) -> Int {
  if @rounded(place).is_zero() { 0 } else { @rounded(place).abs().decimal().size }
}

fn Model.digits(self) -> Int? { @digits_at(try @place) }

fn Model.is_zero(self) -> Bool { @above.is_zero() or @digits() == 0 }

fn Model.is_exact_zero(self) -> Bool { @place is none and @above.is_zero() }

fn Model.sign(self) -> Int { @above.sign() * @below.sign() }

// Returns the value or, if it has no significant digits, the furthest from zero that it could be.
fn Model.furthest(self) -> Model {
  if @most is some((above, below)) { return Model { above, below } }
  if @digits() == 0 and @place is some(place) {
    return decimal_value(Integer.from_int(5), place - 1)
  }

  self
}

fn Model.plus(self, other: Model) -> Model {
  coarsest =
    [self, other].filter(term => term.place is not none).sorted_by(term => -(term.place else 0))
  sum = Model {
    above: @above.mul(other.below).add(other.above.mul(@below)),
    below: @below.mul(other.below),
    place: coarsest.first()?.place,
    source: coarsest.first()?.source,
    follows_cut: @was_cut() or other.was_cut(),
  }

  is_to_blame = @sign() * other.sign() < 0 or @is_cancelled or other.is_cancelled
  Model { ..sum, is_cancelled: sum.digits() == 0 and is_to_blame }.with_length()
}

fn Model.inverse(self) -> Model { Model { above: @below, below: @above } }

fn Model.times(self, other: Model, is_inverted: Bool) -> Model {
  var value = product(self, if is_inverted { other.inverse() } else { other })
  if @is_exact_zero() or other.is_exact_zero() { return value }
  if @place is some(place) and other.tens() is some(tens) {
    return @moved(value, place, if is_inverted { -tens } else { tens })
  }

  if not is_inverted and other.place is some(place) and @tens() is some(tens) {
    return other.moved(value, place, tens)
  }

  value.follows_cut = @was_cut() or other.was_cut()
  if not @is_zero() and not other.is_zero() { return value.limited_by(self, other).with_length() }

  most = product(@furthest(), if is_inverted { other.inverse() } else { other.furthest() })
  Model {
    ..value,
    place: value.finest_zero_place(most),
    source: if @is_zero() { @source } else { other.source },
    is_cancelled: @is_cancelled or other.is_cancelled,
    most: (most.above, most.below),
  }.with_length()
}

// Returns n if the model is exactly 10^n or -10^n.
fn Model.tens(self) -> Int? {
  tens = @above.abs().decimal().size - @below.abs().decimal().size
  one = product(self, ten_to(-tens))
  if @place is none and one.above.abs() == one.below.abs() { tens } else { none }
}

fn Model.moved(self, value: Model, place: Int, tens: Int) -> Model {
  most = product(@furthest(), ten_to(tens))
  Model {
    ..self,
    above: value.above,
    below: value.below,
    place: place + tens,
    most: if @is_zero() { (most.above, most.below) } else { none },
  }
}

// Gives a product of two numbers that aren't zeros its precision.
fn Model.limited_by(self, a: Model, b: Model) -> Model {
  digits = [a, b].filter_map(factor => factor.digits()).min() else return self
  source = if a.digits() == digits { a.source } else { b.source }
  Model { ..self, place: @finest_place(digits), source }
}

// Returns the finest place that shows no more digits than that.
fn Model.finest_place(self, digits: Int) -> Int {
  var place = 0
  while @digits_at(place) <= digits { place -= 1 }
  while @digits_at(place) > digits { place += 1 }
  place
}

// Returns true if the value is no more than 1.6 units of that place.
fn Model.is_small_at(self, place: Int) -> Bool {
  tenths = product(self, ten_to(1 - place))
  tenths.above.abs().compare(tenths.below.abs().mul_int(16)) <= 0
}

// Returns the finest place at which the value shows no digit, and the most it could be is small.
fn Model.finest_zero_place(self, most: Model) -> Int {
  var place = 0
  while most.is_small_at(place) { place -= 1 }
  while not most.is_small_at(place) or @digits_at(place) > 0 { place += 1 }
  place
}

type Units = Int where -1200 <= it <= 1200
type Exponent = Int where -3 <= it <= 2
type Input { units: Units, place: Exponent, is_exact: Bool }
type Operation = add | sub | mul | div
type Step { operation: Operation, input: Input, is_on_left: Bool }

fn Input.enter(self, name: Str) -> (Figure, Model) {
  (text, value) = ("{@units}.e{@place}", decimal_value(Integer.from_int(@units), @place))
  if @is_exact { return (sigfig.exact(text), value) }
  (sigfig.measured(text, name), Model { ..value, place: @place, source: name })
}

fn Operation.on_figures(self, a: Figure, b: Figure) -> Figure {
  match self {
    :add => a.add(b)
    :sub => a.sub(b)
    :mul => a.mul(b)
    :div => a.div(b)
  }
}

fn Operation.on_models(self, a: Model, b: Model) -> Model {
  match self {
    :add => a.plus(b)
    :sub => a.plus(Model { ..b, above: b.above.neg() })
    :mul => a.times(b, is_inverted: false)
    :div => a.times(b, is_inverted: true)
  }
}

fn expect_agreement(figure: Figure, model: Model) {
  expect figure.limited_by() == model.source and figure.is_cancelled() == model.is_cancelled
  printed = [figure.plain(), figure.scientific(), figure.engineering()]
  for shown in [figure] + printed.map(text => sigfig.parse(text)) {
    expect shown.significant_digits() == model.digits() and shown.last_place() == model.place
    if model.place is some(place) {
      expect shown.plain() == sigfig.measured("{model.rounded(place)}.e{place}").plain()
    } else {
      expect shown == sigfig.exact("{model.above}/{model.below}")
    }
  }
}

test "a calculation agrees with the model at every step" (first: Input, steps: List<Step>) {
  var total = first.enter("first")
  for index, step in steps {
    next = step.input.enter("input {index}")
    (left, right) = if step.is_on_left { (next, total) } else { (total, next) }
    if step.operation is :div and right.1.is_zero() {
      expect left.0.div(right.0) fails :division_by_zero
      continue
    }

    total = (step.operation.on_figures(left.0, right.0), step.operation.on_models(left.1, right.1))
    expect_agreement(total.0, total.1)
  }
}

// Generated calculations seldom meet a zero, so this tries every kind of zero on either side.
fn operands() -> List<(Figure, Model)> {
  var all = List<(Figure, Model)>()
  for units in [0, 4, -10, -25] {
    for is_exact in [false, true] {
      all.push(Input { units, place: -2, is_exact }.enter("{units}"))
    }
  }

  for units in [100, 104, 105, 106, 97] {
    a = Input { units, place: -2, is_exact: false }.enter("gross")
    b = Input { units: 10, place: -1, is_exact: false }.enter("tare {units}")
    all.push((a.0.sub(b.0), Operation.sub.on_models(a.1, b.1)))
  }

  all
}

test "zeros of every kind agree with the model, guard digits included" {
  (first, second) = (each(Operation.all), each(Operation.all))
  last = Input { units: 3, place: -2, is_exact: false }.enter("last")
  for a in operands() {
    for b in operands().filter(b => first is not :div or not b.1.is_zero()) {
      (figure, model) = (first.on_figures(a.0, b.0), first.on_models(a.1, b.1))
      expect_agreement(figure, model)
      expect figure.unrounded() == model.above.divide_to_float(model.below)
      expect_agreement(second.on_figures(figure, last.0), second.on_models(model, last.1))
    }
  }
}

type Depth = Int where 28 <= it <= 60
type Hair { units: Units, depth: Depth }

fn add_exact(total: (Figure, Model), units: Int, place: Int) -> (Figure, Model) {
  term = decimal_value(Integer.from_int(units), place)
  (total.0.add(sigfig.exact("{units}e{place}")), total.1.plus(term))
}

test "sums next to a tie agree with the model, before and after a cut" (
  first: Input,
  hairs: List<Hair>,
) {
  var total = add_exact(Input { ..first, is_exact: false }.enter("first"), 5, first.place - 1)
  for hair in hairs {
    total = add_exact(total, hair.units, first.place - hair.depth)
    expect_agreement(total.0, total.1)
  }
}

test "a difference is cancelled just when no digit is left" (units: Units, nudge: i8) {
  if units == 0 { return }
  (a, a_model) = Input { units, place: -1, is_exact: false }.enter("a")
  b_units = units * 100 + nudge
  b_model = Model { ..decimal_value(Integer.from_int(b_units), -3), place: -3, source: "b" }
  difference = a.sub(sigfig.measured("{b_units}.e-3", "b"))
  expect_agreement(difference, Operation.sub.on_models(a_model, b_model))
  expect difference.is_cancelled() == (-50 <= nudge <= 50)
}

test "a product with a zero has the finest place that it can vouch for" (factors: List<Input>) {
  var figure = sigfig.measured("0.00"), most = decimal_value(Integer.from_int(5), -3)
  for input in factors.filter(factor => factor.units != 0) {
    (factor, model) = input.enter("factor")
    figure = figure.mul(factor)
    most = product(most, model)
    place = figure.last_place() else panic("it's measured")
    expect figure.significant_digits() == 0
    expect most.is_small_at(place) and not most.is_small_at(place - 1)
  }
}

type Power = Int where 1 <= it <= 40

test "a power is the exact power, rounded once" (input: Input, exponent: Power) {
  if input.units == 0 { return }
  (figure, base) = input.enter("base")
  power = Model { above: base.above.pow(exponent), below: base.below.pow(exponent) }
  expect_agreement(figure.pow(exponent), power.limited_by(base, base))
  expect_agreement(figure.pow(-exponent), power.inverse().limited_by(base, base))
}

test "a power of an exact root is its repeated product" (
  input: Input,
  degree: Power,
  exponent: Power,
) {
  if input.units == 0 or (input.units < 0 and degree % 2 == 0) { return }
  root = Input { ..input, is_exact: true }.enter("base").0.root(degree)
  var power = sigfig.count(1)
  for _ in 0..exponent { power = power.mul(root) }
  expect root.pow(exponent) == power and root.pow(-exponent) == sigfig.count(1).div(power)
}

test "a root and its power undo each other, in either order" (input: Input, degree: Power) {
  if input.units == 0 or (input.units < 0 and degree % 2 == 0) { return }
  (figure, model) = input.enter("base")
  expect_agreement(figure.root(degree).pow(degree), model)
  expect_agreement(figure.pow(degree).root(degree), model)
}
