// Checks whole calculations against a slow model of the rules, which never cuts a value and finds
// each place by searching for it. It shares no code with the package.

import big { Integer }
import sigfig { Figure }

// A fraction, which is exact if it has no place.
type Model { above: Integer, below: Integer, place: Int? = none, source: Text? = none }

fn ten_to(exponent: Int) -> Model {
  ten = Integer.from_int(10)
  Model { above: ten.pow(max(exponent, 0)), below: ten.pow(max(-exponent, 0)) }
}

fn decimal_value(units: Integer, place: Int) -> Model {
  product(Model { above: units, below: Integer.from_int(1) }, ten_to(place))
}

fn product(a: Model, b: Model) -> Model {
  Model { above: a.above.mul(b.above), below: a.below.mul(b.below) }
}

fn Model.rounded(self, place: Int) -> Integer {
  scaled = product(self, ten_to(-place))
  scaled.above.div_rounded(scaled.below, :half_even) else panic("the model divided by zero")
}

fn Model.digits_at(self, place: Int) -> Int {
  if @rounded(place).is_zero() { 0 } else { @rounded(place).abs().decimal().size }
}

fn Model.digits(self) -> Int? { @digits_at(try @place) }

fn Model.is_zero(self) -> Bool { @above.is_zero() or @digits() == 0 }

fn Model.plus(self, other: Model) -> Model {
  coarsest =
    [self, other].filter(term => term.place is not none).sorted_by(term => -(term.place else 0))
  Model {
    above: @above.mul(other.below).add(other.above.mul(@below)),
    below: @below.mul(other.below),
    place: coarsest.first()?.place,
    source: coarsest.first()?.source,
  }
}

fn Model.inverse(self) -> Model { Model { above: @below, below: @above } }

// Gives a product its precision. The spec gives no place for a product with a zero, so that has a
// test of its own.
fn Model.limited_by(self, a: Model, b: Model) -> Model {
  digits = [a, b].filter_map(factor => factor.digits()).min() else return self

  // It's the finest place that shows no more digits than that.
  var place = 0
  while @digits_at(place) <= digits { place -= 1 }
  while @digits_at(place) > digits { place += 1 }
  Model { ..self, place, source: if a.digits() == digits { a.source } else { b.source } }
}

type Units = Int where -1200 <= it <= 1200
type Exponent = Int where -3 <= it <= 2
type Input { units: Units, place: Exponent, is_exact: Bool }
type Operation = add | sub | mul | div
type Step { operation: Operation, input: Input, is_on_left: Bool }

fn Input.enter(self, name: Str) -> (Figure, Model) {
  (text, value) = ("{@units}.e{@place}", decimal_value(Integer.from_int(@units), @place))
  if @is_exact { return (sigfig.exact(text), value) }
  (sigfig.measured(text, name), Model { ..value, place: @place, source: name })
}

fn Operation.on_figures(self, a: Figure, b: Figure) -> Figure {
  match self {
    :add => a.add(b)
    :sub => a.sub(b)
    :mul => a.mul(b)
    :div => a.div(b)
  }
}

fn Operation.on_models(self, a: Model, b: Model) -> Model {
  match self {
    :add => a.plus(b)
    :sub => a.plus(Model { ..b, above: b.above.neg() })
    :mul => product(a, b).limited_by(a, b)
    :div => product(a, b.inverse()).limited_by(a, b)
  }
}

fn expect_agreement(figure: Figure, model: Model) {
  expect figure.limited_by() == model.source
  for shown in [figure, sigfig.parse(figure.plain()), sigfig.parse(figure.scientific())] {
    expect shown.significant_digits() == model.digits() and shown.last_place() == model.place
    if model.place is some(place) {
      expect shown.plain() == sigfig.measured("{model.rounded(place)}.e{place}").plain()
    } else {
      expect shown == sigfig.exact("{model.above}/{model.below}")
    }
  }
}

test "a calculation agrees with the model at every step" (first: Input, steps: List<Step>) {
  var total = first.enter("first")
  for index, step in steps {
    next = step.input.enter("input {index}")
    (left, right) = if step.is_on_left { (next, total) } else { (total, next) }
    if step.operation is :mul | :div and (left.1.is_zero() or right.1.is_zero()) { continue }

    total = (step.operation.on_figures(left.0, right.0), step.operation.on_models(left.1, right.1))
    expect_agreement(total.0, total.1)
  }
}

test "a difference is cancelled just when no digit is left" (units: Units, nudge: i8) {
  if units == 0 { return }
  (a, a_model) = Input { units, place: -1, is_exact: false }.enter("a")
  b_units = units * 100 + nudge
  b_model = Model { ..decimal_value(Integer.from_int(b_units), -3), place: -3, source: "b" }
  difference = a.sub(sigfig.measured("{b_units}.e-3", "b"))
  expect_agreement(difference, Operation.sub.on_models(a_model, b_model))
  expect difference.is_cancelled() == (-50 <= nudge <= 50)
}

test "a product with a zero has the finest place that it can vouch for" (factors: List<Input>) {
  var figure = sigfig.measured("0.00"), most = decimal_value(Integer.from_int(5), -3)
  for input in factors.filter(factor => factor.units != 0) {
    (factor, model) = input.enter("factor")
    figure = figure.mul(factor)
    most = product(most, model)
    place = figure.last_place() else panic("it's measured")
    expect figure.significant_digits() == 0
    expect most.digits_at(place) == 0 and most.digits_at(place - 1) > 0
  }
}

type Power = Int where 1 <= it <= 40

test "a power is the exact power, rounded once" (input: Input, exponent: Power) {
  if input.units == 0 { return }
  (figure, base) = input.enter("base")
  power = Model { above: base.above.pow(exponent), below: base.below.pow(exponent) }
  expect_agreement(figure.pow(exponent), power.limited_by(base, base))
  expect_agreement(figure.pow(-exponent), power.inverse().limited_by(base, base))
}

test "a root and its power undo each other, in either order" (input: Input, degree: Power) {
  if input.units == 0 or (input.units < 0 and degree % 2 == 0) { return }
  (figure, model) = input.enter("base")
  expect_agreement(figure.root(degree).pow(degree), model)
  expect_agreement(figure.pow(degree).root(degree), model)
}
